// For tests whose answers are worked out by hand: a short river with round numbers, and the keys
// that lead to a few moments on river 1.
import ../rapid { Line, Rapid }
import ../river { River }
import ../trip { Action, Trip }
import ../water { Place, Release }

fn sample_rapid(name: Str, place: Place) -> Rapid {
  Rapid {
    name,
    place,
    lines: [Line { low: 20, high: 60 }, Line { low: 50, high: 100 }, Line { low: 90, high: 140 }],
    tip: :rockiest(:right),
    run_minutes: 3,
    scout_minutes: 20,
    carry_minutes: 40,
  }
}

// At Upper, the water arrives at minute 12, crests at 109 from 23 to 162, and is gone at 176.
pub fn sample_river() -> River {
  River {
    number: 7,
    release: Release { minutes: 150, flow: 100 },
    rapids: [sample_rapid("Upper", 10), sample_rapid("Lower", 60)],
    take_out: 80,
  }
}

pub fn sample_trip(actions: [Action]) -> Trip {
  var trip = Trip.new(sample_river())
  for action in actions { trip.act(action) }
  trip
}

// On river 1, these keys lead to 11:02 at the first rapid, where the water has gone.
pub const left_behind = "u" + "w".repeat(34)

// These call at once, and lead to 13:24 at Devil's Elbow, which is scouted and rising to a surge.
pub const into_the_surge = "dc c c c suwwww"

// These lead to 13:27 there, a minute past the surge's peak.
pub const past_the_peak = "dc c c c s" + "w".repeat(8)

// These carry all day, to 21:29 at the last rapid.
pub const to_the_last_rapid = "c ".repeat(11)

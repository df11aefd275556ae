// The state of the interface. The game's rules are in trip.stet.
import ./river { River }
import ./trip { Trip }

pub data App { trip: Trip, is_briefing: Bool = false, is_asking_to_quit: Bool = false }

pub fn App.new(river_number: Int) -> App {
  App { trip: Trip.new(River.new(river_number)), is_briefing: true }
}

pub fn App.start_trip(edit self, river_number: Int) { @trip = Trip.new(River.new(river_number)) }

// Any number is a river, but a short one is easier to pass on.
pub fn random_river_number() -> Int { 1 + Random.below(99_999) }

// How long the card says that a scouted line stays clean, with the owner's own numbers.
import ./look
import ./rapid { Side }
import ./testing/player { Player, on_river }
import ./testing/sight { Sight }
import ./trip { Action }

const hazard_row = 16
const range_row = 17

fn sight_after(edit player: Player, keys: Str) -> Sight {
  screen = player.press(keys)
  Sight.new(player.app.trip, screen)
}

// One row of the three lines, from left to right.
fn lanes(sight: Sight, row: Int = hazard_row) -> List<Text> {
  List.filled_by(3, lane => "{sight.cells(row, 2 + 16 * lane, 16).trim()}")
}

fn is_at(sight: Sight, time: Str, flow: Int) -> Bool {
  sight.rows[0].contains("{time}   Score") and sight.rows[6].contains("│ {flow} m³/s")
}

test "a rapid that hasn't been scouted has no times" {
  var player = on_river(1)
  sight = sight_after(edit player, "wwwww")
  expect is_at(sight, "08:25", 113)
  expect lanes(sight) == ["not scouted", "not scouted", "not scouted"]
}

test "the clean lines have their times from scouting until the run" {
  var player = on_river(1)
  scouted = sight_after(edit player, "s")
  expect is_at(scouted, "08:31", 113)
  expect lanes(scouted) == ["Clean to 10:46", "Clean to 10:50", "Waves: flip"]
  expect lanes(scouted, range_row) == ["needs 81-136", "needs 49-113", "needs 33-91"]
  expect lanes(sight_after(edit player, "w")) == lanes(scouted)

  ran = sight_after(edit player, "m")
  expect ran.rows[0].ends_with("Score 143") and lanes(ran) == ["Clean", "Clean", "Waves: flip"]
}

test "the time can be the present minute, and a run that starts then is clean" {
  var player = on_river(1)
  sight = sight_after(edit player, "s" + "w".repeat(27))
  expect is_at(sight, "10:46", 83)
  expect lanes(sight) == ["Clean to 10:46", "Clean to 10:50", "Clean to 10:52"]
  expect player.press("l").contains("Clean! +93 points")
}

test "a line loses its time once that has passed" {
  var player = on_river(1)
  sight = sight_after(edit player, "s" + "w".repeat(28))
  expect is_at(sight, "10:51", 46)
  expect lanes(sight) == ["Rocks: pin", "Rocks: scrape", "Clean to 10:52"]
  expect lanes(sight_after(edit player, "w")) == ["Rocks: pin", "Rocks: pin", "Rocks: pin"]
}

test "a call moves the time at once, if its water comes before the drop" {
  var player = on_river(12)
  scouted = sight_after(edit player, "c s")
  expect is_at(scouted, "09:38", 119) and scouted.rows[5].contains("Washboard")
  expect lanes(scouted) == ["Rocks: scrape", "Waves: flip", "Clean to 11:00"]

  called = sight_after(edit player, "d")
  expect is_at(called, "09:48", 119) and lanes(called)[2] == "Clean to 13:10"
}

test "a call leaves the time alone, if the river drops too far between the releases" {
  var player = on_river(1)
  sight = sight_after(edit player, "sd")
  expect is_at(sight, "08:41", 113)
  expect lanes(sight) == ["Clean to 10:46", "Clean to 10:50", "Waves: flip"]
}

test "a time on a later day is whole, and clear of the next line's text" {
  (days, row) = each(
    (1, " OK to 00:16+1d  OK to 00:20+1d   Waves: flip   "),
    (9, " OK to 00:16+9d  OK to 00:20+9d   Waves: flip   "),
    (10, "  to 00:16+10d    to 00:20+10d    Waves: flip   "),
    (1000, " to 00:16+1000d  to 00:20+1000d   Waves: flip   "),
  )
  var player = on_river(1)
  for _ in 0..160 + 288 * (days - 1) { player.app.trip.act(:wait) }
  sight = sight_after(edit player, "dus")
  expect is_at(sight, if days == 1 { "22:13" } else { "22:13+{days - 1}d" }, 113)
  expect sight.cells(hazard_row, 2, 48) == row
  expect lanes(sight, range_row) == ["needs 81-136", "needs 49-113", "needs 33-91"]
}

// The water drops below these lines hours later, but a run in between would end in the waves.
test "a line that a rise or a surge will swamp is clean only until then" {
  (keys, lane, shown, waits, key) =
    each(("sduw", 2, "Clean to 11:00", 1, "r"), ("dc c c c su", 1, "Clean to 13:14", 3, "m"))
  var player = on_river(1)
  expect lanes(sight_after(edit player, keys))[lane] == shown

  var in_time = Player.new(player.app)
  expect in_time.press("w".repeat(waits - 1) + key).contains("Clean!")
  _ = player.press("w".repeat(waits) + key)
  expect player.app.trip.stage is :in_trouble(:swamped | :flipped)
}

// How far off the time at the end of this text is.
fn minutes_until(sight: Sight, text: Str) -> Int? {
  for after in 0..1200 {
    if text.ends_with(" {look.clock(sight.trip.minute + after)}") { return after }
  }

  none
}

type Carries = Int where 0 <= it <= 11
type Waits = Int where 0 <= it <= 40

test "on any river, a run is clean however long I wait, up to the time that I was shown" (
  number: Int,
  carries: Carries,
  waits: Waits,
) {
  var player = on_river(number)
  for _ in 0..carries {
    for action in [Action.carry, :paddle_on] { player.app.trip.act(action) }
  }

  _ = player.press(each("s", "sd", "sdu"))
  for _ in 0..waits { player.app.trip.act(:wait) }

  sight = sight_after(edit player, "")
  for side in Side.all {
    text = lanes(sight)[Int(side)]
    if text.starts_with("Rocks") or text.starts_with("Waves") { continue }
    to_spare = minutes_until(sight, text) else panic("{text} has no time that's still to come")

    var trip = copy sight.trip
    while trip.minute <= sight.trip.minute + to_spare {
      var ran = copy trip
      ran.act(:run(side))
      expect ran.stage is :below
      trip.act(:wait)
    }
  }
}

// How long the card says that a scouted line stays clean, with the owner's own numbers.
import ./look
import ./rapid { Side }
import ./testing/player { Carries, Player, Waits, on_river }
import ./testing/sight { Sight }

fn flow_shown(sight: Sight) -> Int? { sight.gauge_rows()[0].cut_text(" m³/s").0.to_int() }

test "a rapid that hasn't been scouted has no times" {
  var player = on_river(1)
  sight = player.press("wwwww")
  expect sight.is_at("08:25") and flow_shown(sight) == 113
  expect sight.statuses() == ["not scouted", "not scouted", "not scouted"]
}

test "the clean lines have their times from scouting until the run" {
  var player = on_river(1)
  scouted = player.press("s")
  expect scouted.is_at("08:31") and flow_shown(scouted) == 113
  expect scouted.statuses() == ["Clean to 10:46", "Clean to 10:50", "Waves: flip"]
  expect scouted.ranges() == ["needs 81-136", "needs 49-113", "needs 33-91"]
  expect player.press("w").statuses() == scouted.statuses()

  ran = player.press("m")
  expect ran.title_bar().ends_with("Score 143")
    and ran.statuses() == ["Clean", "Clean", "Waves: flip"]
}

test "the time can be the present minute, and a run that starts then is clean" {
  var player = on_river(1)
  sight = player.press("s" + "w".repeat(27))
  expect sight.is_at("10:46") and flow_shown(sight) == 83
  expect sight.statuses() == ["Clean to 10:46", "Clean to 10:50", "Clean to 10:52"]
  expect player.press("l").contains("Clean! +93 points")
}

test "a line loses its time once that has passed" {
  var player = on_river(1)
  sight = player.press("s" + "w".repeat(28))
  expect sight.is_at("10:51") and flow_shown(sight) == 46
  expect sight.statuses() == ["Rocks: pin", "Rocks: scrape", "Clean to 10:52"]
  expect player.press("w").statuses() == ["Rocks: pin", "Rocks: pin", "Rocks: pin"]
}

test "a call moves the time at once, if its water comes before the drop" {
  var player = on_river(12)
  scouted = player.press("c s")
  expect scouted.is_at("09:38")
    and flow_shown(scouted) == 119
    and scouted.panel_titles().contains("Washboard")
  expect scouted.statuses() == ["Rocks: scrape", "Waves: flip", "Clean to 11:00"]

  called = player.press("d")
  expect called.is_at("09:48")
    and flow_shown(called) == 119
    and called.statuses()[2] == "Clean to 13:10"
}

test "a call leaves the time alone, if the river drops too far between the releases" {
  var player = on_river(1)
  sight = player.press("sd")
  expect sight.is_at("08:41") and flow_shown(sight) == 113
  expect sight.statuses() == ["Clean to 10:46", "Clean to 10:50", "Waves: flip"]
}

test "a time on a later day is whole, and clear of the next line's text" {
  (days, row) = each(
    (1, " OK to 00:16+1d  OK to 00:20+1d   Waves: flip   "),
    (9, " OK to 00:16+9d  OK to 00:20+9d   Waves: flip   "),
    (10, "  to 00:16+10d    to 00:20+10d    Waves: flip   "),
    (1000, " to 00:16+1000d  to 00:20+1000d   Waves: flip   "),
  )
  var player = on_river(1)
  player.wait(160 + 288 * (days - 1))
  sight = player.press("dus")
  expect sight.is_at(if days == 1 { "22:13" } else { "22:13+{days - 1}d" })
    and flow_shown(sight) == 113
  expect sight.spaced_statuses() == row
  expect sight.ranges() == ["needs 81-136", "needs 49-113", "needs 33-91"]
}

// The water drops below these lines hours later, but a run in between would end in the waves.
test "a line that a rise or a surge will swamp is clean only until then" {
  (keys, lane, shown, waits, key) =
    each(("sduw", 2, "Clean to 11:00", 1, "r"), ("dc c c c su", 1, "Clean to 13:14", 3, "m"))
  var player = on_river(1)
  expect player.press(keys).statuses()[lane] == shown

  var in_time = Player.new(player.app)
  expect in_time.press("w".repeat(waits - 1) + key).contains("Clean!")
  _ = player.press("w".repeat(waits) + key)
  expect player.app.trip.stage is :in_trouble(:swamped | :flipped)
}

// How far off the time at the end of this text is.
fn minutes_until(sight: Sight, text: Str) -> Int? {
  for after in 0..1200 {
    if text.ends_with(" {look.clock(sight.trip.minute + after)}") { return after }
  }

  none
}

test "on any river, a run is clean however long I wait, up to the time that I was shown" (
  number: Int,
  carries: Carries,
  waits: Waits,
) {
  var player = on_river(number)
  player.carry(carries)
  _ = player.press(each("s", "sd", "sdu"))
  player.wait(waits)

  sight = player.press("")
  for side in Side.all {
    text = sight.lane(side).status
    if text.starts_with("Rocks") or text.starts_with("Waves") { continue }
    to_spare = minutes_until(sight, text) else panic("{text} has no time that's still to come")

    var trip = copy sight.trip
    while trip.minute <= sight.trip.minute + to_spare {
      var ran = copy trip
      ran.act(:run(side))
      expect ran.stage is :below
      trip.act(:wait)
    }
  }
}

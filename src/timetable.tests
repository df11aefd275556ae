// The timetable under the forecast, with one release and with two.
import ./testing/guides { on_the_way, trip_count }
import ./testing/player { Waits, called_at_once, on_river, on_sample_river }
import ./testing/samples { to_the_last_rapid }
import ./testing/sight { Sight }
import ./testing/water_model { openings, surge_end, whole_flow }

test "the timetable says when the flow here will change" {
  screen = on_sample_river().press("")
  expect screen.contains("08:12  Arrives") and screen.contains("08:23  Crests at 109")
  expect screen.contains("10:42  Starts to drop") and screen.contains("10:56  Gone")
}

test "the timetable dims what has passed" {
  var player = on_sample_river()
  _ = player.press("s")
  expect player.style_of("Arrives").dim and not player.style_of("Crests at").dim
}

test "a blank row parts the timetable from the hours, unless the menu needs it" {
  var player = on_river(1)
  hours = "now   +1h   +2h   +3h"
  expect player.press("").gauge_rows()[6..8] == [hours, "08:12  Arrives"]
  expect player.press("u").gauge_rows()[6..9] == [hours, "", "08:12  Arrives"]
}

test "the timetable is for the raft's place" {
  for sight in on_the_way(each(0..trip_count)) {
    pulse = sight.trip.river.release.pulse_at(sight.trip.place())
    if openings(sight.trip) is [_, opens] {
      times = [pulse.arrives, pulse.crests, pulse.ebbs, pulse.gone].map(
        minute => "{look.clock(minute)} {look.clock(opens + minute)}"
      )
      second_crest = whole_flow(sight.trip, sight.trip.place(), opens + pulse.crests)
      var rows: List<Text> = [
        "Arrives {times[0]}",
        "Crests {times[1]}",
        "m³/s {pulse.crest} {second_crest}",
        "Drops {times[2]}",
        "Gone {times[3]}",
      ]
      if surge_end(sight.trip) is some(ends) {
        rows.insert(3, "Down to {pulse.crest} by {look.clock(ends)}")
      }

      expect sight.timetable_rows() == rows
      continue
    }

    expect sight.gauge_rows().last_items(4) == [
      "{look.clock(pulse.arrives)}  Arrives",
      "{look.clock(pulse.crests)}  Crests at {pulse.crest}",
      "{look.clock(pulse.ebbs)}  Starts to drop",
      "{look.clock(pulse.gone)}  Gone",
    ]
  }
}

test "after a call, the timetable has a column for each release, and dims what has passed" {
  var player = on_river(1)
  rows = player.press("d").gauge_rows()[7..12]
  expect rows == [
    "Arrives 08:12 10:52",
    "Crests  08:23 11:03",
    "m³/s   113   113",
    "Drops   10:42 13:22",
    "Gone    10:56 13:36",
  ]

  expect player.press("uw").gauge_rows()[7..12] == rows
  expect player.style_of("08:12").dim and not player.style_of("13:22").dim
}

test "the second column has room for a time on the next day" {
  expect on_river(1).press("{to_the_last_rapid}d").timetable_rows()[0] == "Arrives 14:07 03:46+1d"
}

test "the timetable says when a surge is over" {
  var player = on_river(1)
  elbow = player.press("d" + "c ".repeat(4))
  expect elbow.is_at("12:18") and elbow.panel_titles().contains("Devil's Elbow")
  expect elbow.timetable_rows() == [
    "Arrives 10:24 13:04",
    "Crests 10:46 13:26",
    "m³/s 103 144",
    "Down to 103 by 13:52",
    "Drops 12:54 15:34",
    "Gone 13:52 16:32",
  ]
  expect elbow.gauge_rows()[8] == "m³/s   103   144" and not player.style_of("Down to").dim

  // The last of the first release is too little to count.
  otter = player.press("c ".repeat(3))
  expect otter.is_at("15:29") and otter.panel_titles().contains("Otter Slide")
  expect otter.timetable_rows().has("Down to 96 by 16:13")
  expect otter.timetable_rows().any(row => row.starts_with("Gone 16:14 "))
}

test "with no surge here, the timetable gives no end for one" {
  var player = on_river(1)
  maytag = player.press("d")
  expect maytag.contains("Maytag, rapid") and not maytag.contains("Down to")

  gate = player.press("c ")
  expect gate.contains("Iron Gate, rapid") and gate.contains("m³/s   111   111")
  expect not gate.contains("Down to")

  pinball = player.press("c ")
  expect pinball.contains("Pinball, rapid") and pinball.contains("Down to 109 by 12:12")

  var uncalled = on_river(1)
  for _ in 0..12 { expect not uncalled.press("c ").contains("Down to") }
}

test "a surge can outlast the second crest, and its end dims once it's past" {
  var player = on_river(40)
  sight = player.press("d" + "c ".repeat(11))
  expect sight.is_at("19:57") and sight.panel_titles().contains("Corkscrew")
  expect sight.timetable_rows().any(row => row.starts_with("Drops ") and row.ends_with(" 18:43"))
  expect sight.timetable_rows().has("Down to 73 by 18:48") and player.style_of("Down to").dim

  // That's 18:47 and 18:48.
  expect [647, 648].map(minute => whole_flow(sight.trip, sight.trip.place(), minute)) == [74, 72]
}

test "a surge's end isn't past until the minute after it" {
  (keys, now, is_past) = each(("s" + "w".repeat(13), "13:52", false), ("uswwww", "13:53", true))
  var player = called_at_once(4)
  expect player.press(keys).is_at(now)
  expect player.style_of("Down to 103 by 13:52").dim == is_past
}

// The minute of a time on the screen, such as 13:52 or 02:00+1d.
fn minute_of(time: Str) -> Int {
  (clock, days) = time.trim_suffix("d").cut('+')
  60 * (24 * number_of(days else "0") + number_of(clock[..2]) - 8) + number_of(clock[3..])
}

fn number_of(digits: Str) -> Int { digits.to_int() else panic("{digits} isn't a number") }

// The words after a row's title, if the timetable has that row.
fn timetable_cells(sight: Sight, title: Str) -> List<Text> {
  row = sight.timetable_rows().first_where(row => row.starts_with(title)) else return []
  row.trim_prefix(title).words().map(word => "{word}")
}

// This takes every time and flow from the screen, as a guide would, and then watches the river.
fn expect_the_timetable_comes_true(sight: Sight) {
  flows = List.filled_by(1500, minute => whole_flow(sight.trip, sight.trip.place(), minute))
  crests = timetable_cells(sight, "Crests").map(time => minute_of(time))
  heights = timetable_cells(sight, "m³/s").map(flow => number_of(flow))
  drops = timetable_cells(sight, "Drops").map(time => minute_of(time))
  expect flows[crests[0]..drops[0] + 1].all(flow => flow == heights[0])

  // A crest's flow lasts until it drops, unless a row says that it's down to less by some time.
  [level, "by", time] = timetable_cells(sight, "Down to").map(word => word[..]) else {
    expect flows[crests[1]..drops[1] + 1].all(flow => flow == heights[1])
    return
  }

  (lower, ends) = (number_of(level), minute_of(time))
  expect lower == heights[0] and flows[crests[1]] == heights[1] and crests[1] < ends
  expect flows[crests[1]..ends].all(flow => flow > lower)
  expect flows[ends..].all(flow => flow <= lower)
  expect flows[crests[1]..drops[1] + 1].all(flow => flow >= lower)
}

// The later the call, the farther down the river its surge begins, and the latest make none.
test "on any river, and at each rapid, the water that the timetable promises comes" (
  number: Int,
  waits: Waits,
) {
  var player = on_river(number)
  player.wait(waits)
  player.app.trip.act(:call_dam)
  while player.app.trip.stage is not :finished {
    expect_the_timetable_comes_true(player.press(""))
    player.carry(1)
  }
}

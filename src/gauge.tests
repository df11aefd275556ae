// Reads both views of the water on every screen of whole trips.
import ./testing/guides { on_the_way, trip_count }
import ./testing/player { Player, Waits, on_river }
import ./testing/sight { Sight, gauge_left, gauge_width }
import ./testing/water_model { openings, whole_flow }

// A plain model of a surge's end, if the second crest is a surge at the raft's place.
fn surge_end(trip: Trip) -> Int? {
  [_, opens] = openings(trip) else return none
  pulse = trip.pulse()
  flows = List.filled_by(900, age => whole_flow(trip, trip.place(), opens + pulse.crests + age))
  if flows[0] <= pulse.crest { return none }
  opens + pulse.crests + (try flows.find_where(flow => flow <= pulse.crest))
}

// A bar's height in eighths of a cell. It has to stand on the bottom row, with no gaps.
fn bar_height(sight: Sight, column: Int, top: Int, rows: Int) -> Int {
  var height = 0
  for level in 0..rows {
    cell = sight.cell(top + rows - 1 - level, column)
    filled = if cell == ' ' { 0 } else { Int(cell) - Int('▁') + 1 }
    expect 0 <= filled <= 8 and (filled == 0 or height == 8 * level)
    height += filled
  }

  height
}

// A full bar is the flow at the dam while the gates are open, or the highest surge if that's more.
// This tries each minute of the second release's rise, at every place.
fn fullest(trip: Trip) -> Int {
  release = trip.river.release
  var highest = release.flow_at(0, 60)
  [_, opens] = openings(trip) else return highest
  for place in 0..=trip.river.take_out {
    pulse = release.pulse_at(place)
    for minute in pulse.arrives..=pulse.crests {
      highest = max(highest, whole_flow(trip, place, opens + minute))
    }
  }

  highest
}

// Each screen on the way, and the flow that fills its bars. That changes only with the call.
fn with_scale(number: Int) -> List<(Sight, Int)> {
  sights = on_the_way(number)
  (before, after) = (fullest(sights[0].trip), fullest(sights[sights.size - 1].trip))
  sights.map(sight => (sight, if sight.trip.called is none { before } else { after }))
}

// A bar is rounded down, and a surge's is rounded up.
fn height_for(trip: Trip, place: Place, minute: Minute, rows: Int, full: Int) -> Int {
  flow = whole_flow(trip, place, minute)
  expect flow <= full
  rounding = if flow > trip.river.release.pulse_at(place).crest { full - 1 } else { 0 }
  (flow * 8 * rows + rounding) / full
}

// The words for the trend, from how many of each release's turns have come.
fn trend_for(trip: Trip) -> Str {
  pulse = trip.pulse()
  if openings(trip).has(trip.minute - pulse.arrives) { return "arriving" }

  turns = [pulse.arrives + 1, pulse.crests, pulse.ebbs + 1, pulse.gone]
  passed = openings(trip).map(opens => turns.count(minute => opens + minute <= trip.minute))
  words = ["not here yet", "rising", "at the crest", "falling", "left behind"]
  [_, opens] = openings(trip) else return words[passed[0]]
  match (passed[0], passed[1]) {
    (4, 0) => "more to come"
    (first, 0) => words[first]
    (3, 2) if trip.minute > opens + pulse.crests => "falling"
    (_, second) => words[second]
  }
}

test "the gauge gives the flow at the raft, and which way it's going" {
  for sight in on_the_way(each(0..trip_count)) {
    trip = sight.trip
    expect sight.panel_titles().contains("╭ Water at km {trip.place() / 10}.{trip.place() % 10} ─")
    expect sight.gauge_rows()[0]
      == "{whole_flow(trip, trip.place(), trip.minute)} m³/s, {trend_for(trip)}"
  }
}

test "the timetable is for the raft's place" {
  for sight in on_the_way(each(0..trip_count)) {
    pulse = sight.trip.river.release.pulse_at(sight.trip.place())
    if openings(sight.trip) is [_, opens] {
      times = [pulse.arrives, pulse.crests, pulse.ebbs, pulse.gone].map(
        minute => "{look.clock(minute)} {look.clock(opens + minute)}"
      )
      second_crest = whole_flow(sight.trip, sight.trip.place(), opens + pulse.crests)
      var rows: List<Text> = [
        "Arrives {times[0]}",
        "Crests {times[1]}",
        "m³/s {pulse.crest} {second_crest}",
        "Drops {times[2]}",
        "Gone {times[3]}",
      ]
      if surge_end(sight.trip) is some(ends) {
        rows.insert(3, "Down to {pulse.crest} by {look.clock(ends)}")
      }

      expect sight.timetable_rows() == rows
      continue
    }

    expect sight.gauge_rows().last_items(4) == [
      "{look.clock(pulse.arrives)}  Arrives",
      "{look.clock(pulse.crests)}  Crests at {pulse.crest}",
      "{look.clock(pulse.ebbs)}  Starts to drop",
      "{look.clock(pulse.gone)}  Gone",
    ]
  }
}

test "the gauge's bars begin now, and each is the water here at the time under it" {
  for (sight, full) in with_scale(each(0..trip_count)) {
    rows = if surge_end(sight.trip) is none { 5 } else { 4 }

    // The hours are six columns apart, so a column is ten minutes.
    expect sight.cells(7 + rows, gauge_left, gauge_width) == "now   +1h   +2h   +3h   "
    for column in 0..gauge_width {
      expect bar_height(sight, gauge_left + column, top: 7, rows: rows) == height_for(
        sight.trip,
        sight.trip.place(),
        sight.trip.minute + 10 * column,
        rows: rows,
        full: full,
      )
    }
  }
}

// The side view has the dam in column 4, and the take-out 71 columns to its right.
fn column_of(trip: Trip, place: Place) -> Int { 4 + 71 * place / trip.river.take_out }

test "the side view has the water as it is now, and marks the raft and each rapid" {
  for (sight, full) in with_scale(each(0..trip_count)) {
    trip = sight.trip
    for offset in 0..=71 {
      marked = trip.river.rapids.first_where(rapid => column_of(trip, rapid.place) == 4 + offset)
      place = marked?.place else (trip.river.take_out * offset / 71)
      expect bar_height(sight, 4 + offset, top: 1, rows: 3)
        == height_for(trip, place, trip.minute, rows: 3, full: full)
    }

    expect sight.cells(4, 1, 3) == "Dam" and sight.cells(4, 76, 3) == "Out"
    expect sight.rows[4].count("x") == 11 and sight.rows[4].count("▲") == 1
    for stop, rapid in trip.river.rapids {
      expect sight.cell(4, column_of(trip, rapid.place))
        == if stop == trip.stop { '▲' } else { 'x' }
    }
  }
}

test "the side view doesn't float a raft that the water has yet to reach" {
  var player = on_river(429)
  sight = player.press("ww")
  expect sight.contains("10 m³/s, not here yet")
  expect sight.cell(4, 5) == '▲'
  expect bar_height(sight, 5, top: 1, rows: 3) == bar_height(sight, 75, top: 1, rows: 3)
}

// This finds each place by its mark on the screen, and shares no arithmetic with the drawing.
test "on any river, the water over each mark in the side view is that rapid's" (number: u32) {
  for (sight, full) in with_scale(number) {
    trip = sight.trip
    marks =
      List.filled_by(80, column => column).filter(column => sight.cell(4, column) is 'x' | '▲')
    expect marks.map(column => bar_height(sight, column, top: 1, rows: 3)) == trip.river.rapids.map(
      rapid => height_for(trip, rapid.place, trip.minute, rows: 3, full: full)
    )
  }
}

// River 1, after a call at 08:00 and this many carries.
fn called_at_once(carries: Int) -> Player {
  var player = on_river(1)
  player.app.trip.act(:call_dam)
  _ = player.press("c ".repeat(carries))
  player
}

test "after a call, the timetable has a column for each release, and dims what has passed" {
  var player = called_at_once(0)
  sight = player.press("uw")
  expect sight.gauge_rows()[7..12] == [
    "Arrives 08:12 10:52",
    "Crests  08:23 11:03",
    "m³/s   113   113",
    "Drops   10:42 13:22",
    "Gone    10:56 13:36",
  ]
  expect player.style_of("08:12").dim and not player.style_of("13:22").dim
}

test "a surge stands taller than the crests on each side of it" {
  var player = called_at_once(4)
  sight = player.press("")
  expect sight.gauge_rows()[0] == "103 m³/s, at the crest"
    and sight.gauge_rows()[8] == "m³/s   103   144"

  // It's 12:18, so the eighth bar is 13:28, and the sixteenth is on the second crest alone.
  bars =
    List.filled_by(gauge_width, column => bar_height(sight, gauge_left + column, top: 7, rows: 4))
  expect bars.max() == bars[7] and bars[7] > bars[0] and bars[0] == bars[15]
}

test "the timetable says when a surge is over" {
  var player = on_river(1)
  elbow = player.press("d" + "c ".repeat(4))
  expect elbow.is_at("12:18") and elbow.panel_titles().contains("Devil's Elbow")
  expect elbow.timetable_rows() == [
    "Arrives 10:24 13:04",
    "Crests 10:46 13:26",
    "m³/s 103 144",
    "Down to 103 by 13:52",
    "Drops 12:54 15:34",
    "Gone 13:52 16:32",
  ]
  expect not player.style_of("Down to").dim

  // The last of the first release is too little to count.
  otter = player.press("c ".repeat(3))
  expect otter.is_at("15:29") and otter.panel_titles().contains("Otter Slide")
  expect otter.timetable_rows().has("Down to 96 by 16:13")
  expect otter.timetable_rows().any(row => row.starts_with("Gone 16:14 "))
}

test "with no surge here, the timetable gives no end for one" {
  var player = on_river(1)
  maytag = player.press("d")
  expect maytag.contains("Maytag, rapid") and not maytag.contains("Down to")

  gate = player.press("c ")
  expect gate.contains("Iron Gate, rapid") and gate.contains("m³/s   111   111")
  expect not gate.contains("Down to")

  pinball = player.press("c ")
  expect pinball.contains("Pinball, rapid") and pinball.contains("Down to 109 by 12:12")

  var uncalled = on_river(1)
  for _ in 0..12 { expect not uncalled.press("c ").contains("Down to") }
}

test "a surge can outlast the second crest, and its end dims once it's past" {
  var player = on_river(40)
  sight = player.press("d" + "c ".repeat(11))
  expect sight.is_at("19:57") and sight.panel_titles().contains("Corkscrew")
  expect sight.timetable_rows().any(row => row.starts_with("Drops ") and row.ends_with(" 18:43"))
  expect sight.timetable_rows().has("Down to 73 by 18:48") and player.style_of("Down to").dim

  // That's 18:47 and 18:48.
  expect [647, 648].map(minute => whole_flow(sight.trip, sight.trip.place(), minute)) == [74, 72]
}

test "a surge's end isn't past until the minute after it" {
  (keys, now, is_past) = each(("s" + "w".repeat(13), "13:52", false), ("uswwww", "13:53", true))
  var player = called_at_once(4)
  expect player.press(keys).is_at(now)
  expect player.style_of("Down to 103 by 13:52").dim == is_past
}

// The minute of a time on the screen, such as 13:52 or 02:00+1d.
fn minute_of(time: Str) -> Int {
  (clock, days) = time.trim_suffix("d").cut('+')
  60 * (24 * number_of(days else "0") + number_of(clock[..2]) - 8) + number_of(clock[3..])
}

fn number_of(digits: Str) -> Int { digits.to_int() else panic("{digits} isn't a number") }

// The words after a row's title, if the timetable has that row.
fn timetable_cells(sight: Sight, title: Str) -> List<Text> {
  row = sight.timetable_rows().first_where(row => row.starts_with(title)) else return []
  row.trim_prefix(title).words().map(word => "{word}")
}

// This takes every time and flow from the screen, as a guide would, and then watches the river.
fn expect_the_timetable_comes_true(sight: Sight) {
  flows = List.filled_by(1500, minute => whole_flow(sight.trip, sight.trip.place(), minute))
  crests = timetable_cells(sight, "Crests").map(time => minute_of(time))
  heights = timetable_cells(sight, "m³/s").map(flow => number_of(flow))
  drops = timetable_cells(sight, "Drops").map(time => minute_of(time))
  expect flows[crests[0]..drops[0] + 1].all(flow => flow == heights[0])

  // A crest's flow lasts until it drops, unless a row says that it's down to less by some time.
  [level, "by", time] = timetable_cells(sight, "Down to").map(word => word[..]) else {
    expect flows[crests[1]..drops[1] + 1].all(flow => flow == heights[1])
    return
  }

  (lower, ends) = (number_of(level), minute_of(time))
  expect lower == heights[0] and flows[crests[1]] == heights[1] and crests[1] < ends
  expect flows[crests[1]..ends].all(flow => flow > lower)
  expect flows[ends..].all(flow => flow <= lower)
  expect flows[crests[1]..drops[1] + 1].all(flow => flow >= lower)
}

// The later the call, the farther down the river its surge begins, and the latest make none.
test "on any river, and at each rapid, the water that the timetable promises comes" (
  number: Int,
  waits: Waits,
) {
  var player = on_river(number)
  player.wait(waits)
  player.app.trip.act(:call_dam)
  while player.app.trip.stage is not :finished {
    expect_the_timetable_comes_true(player.press(""))
    player.carry(1)
  }
}

test "in the minute that either release arrives, the gauge says so" {
  (keys, time, reading) = each(
    ("", "08:00", "10 m³/s, not here yet"),
    ("u", "08:12", "10 m³/s, arriving"),
    ("uw", "08:17", "56 m³/s, rising"),
    ("duu", "10:52", "39 m³/s, arriving"),
    ("u{"w".repeat(34)}d", "11:12", "10 m³/s, more to come"),
    ("u{"w".repeat(34)}du", "11:24", "10 m³/s, arriving"),
  )
  var player = on_river(1)
  sight = player.press(keys)
  expect sight.is_at(time) and sight.gauge_rows()[0] == reading
}

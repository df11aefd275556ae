// The gauge's reading of the flow and its trend, and the forecast's bars.
import ./testing/bar_model { height_for, with_scale }
import ./testing/guides { on_the_way, trip_count }
import ./testing/player { called_at_once, on_river, on_sample_river }
import ./testing/samples { into_the_surge, left_behind, past_the_peak, to_the_last_rapid }
import ./testing/sight { gauge_left, gauge_width }
import ./testing/water_model { openings, surge_end, whole_flow }

// The words for the trend, from how many of each release's turns have come.
fn trend_for(trip: Trip) -> Str {
  pulse = trip.pulse()
  if openings(trip).has(trip.minute - pulse.arrives) { return "arriving" }

  turns = [pulse.arrives + 1, pulse.crests, pulse.ebbs + 1, pulse.gone]
  passed = openings(trip).map(opens => turns.count(minute => opens + minute <= trip.minute))
  words = ["not here yet", "rising", "at the crest", "falling", "left behind"]
  [_, opens] = openings(trip) else return words[passed[0]]
  match (passed[0], passed[1]) {
    (4, 0) => "more to come"
    (first, 0) => words[first]
    (3, 2) if trip.minute > opens + pulse.crests => "falling"
    (_, second) => words[second]
  }
}

test "the gauge gives the flow here, as a release comes and goes" {
  screen = on_sample_river().press("")
  expect screen.contains("Water at km 1.0") and screen.contains("10 m³/s, not here yet")
  expect on_sample_river().press("s").contains("82 m³/s, rising")
  expect on_sample_river().press("sw").contains("109 m³/s, at the crest")
  expect on_sample_river().press("w".repeat(34)).contains("52 m³/s, falling")
  expect on_sample_river().press("w".repeat(36)).contains("10 m³/s, left behind")
}

test "the gauge gives the flow at the raft, and which way it's going" {
  for sight in on_the_way(each(0..trip_count)) {
    trip = sight.trip
    expect sight.panel_titles().contains("╭ Water at km {trip.place() / 10}.{trip.place() % 10} ─")
    expect sight.gauge_rows()[0]
      == "{whole_flow(trip, trip.place(), trip.minute)} m³/s, {trend_for(trip)}"
  }
}

test "the gauge's bars begin now, and each is the water here at the time under it" {
  for (sight, full) in with_scale(each(0..trip_count)) {
    rows = if surge_end(sight.trip) is none { 5 } else { 4 }

    // The hours are six columns apart, so a column is ten minutes.
    expect sight.cells(7 + rows, gauge_left, gauge_width) == "now   +1h   +2h   +3h   "
    for column in 0..gauge_width {
      expect sight.bar_height(gauge_left + column, top: 7, rows: rows) == height_for(
        sight.trip,
        sight.trip.place(),
        sight.trip.minute + 10 * column,
        rows: rows,
        full: full,
      )
    }
  }
}

test "a surge stands taller than the crests on each side of it" {
  var player = called_at_once(4)
  sight = player.press("")
  expect sight.gauge_rows()[0] == "103 m³/s, at the crest"

  // It's 12:18, so the eighth bar is 13:28, and the sixteenth is on the second crest alone.
  bars =
    List.filled_by(gauge_width, column => sight.bar_height(gauge_left + column, top: 7, rows: 4))
  expect bars.max() == bars[7] and bars[7] > bars[0] and bars[0] == bars[15]
}

test "in the minute that either release arrives, the gauge says so" {
  (keys, time, reading) = each(
    ("", "08:00", "10 m³/s, not here yet"),
    ("u", "08:12", "10 m³/s, arriving"),
    ("uw", "08:17", "56 m³/s, rising"),
    ("duu", "10:52", "39 m³/s, arriving"),
    ("{left_behind}d", "11:12", "10 m³/s, more to come"),
    ("{left_behind}du", "11:24", "10 m³/s, arriving"),
    ("{to_the_last_rapid}d", "21:39", "10 m³/s, more to come"),
    ("{to_the_last_rapid}du", "03:46+1d", "10 m³/s, arriving"),
  )
  var player = on_river(1)
  sight = player.press(keys)
  expect sight.is_at(time) and sight.gauge_rows()[0] == reading
}

test "a raft that was left behind can buy its water back" {
  var player = on_river(1)
  dry = player.press(left_behind)
  expect dry.says("11:02 Score 0") and dry.says("10 m³/s, left behind")

  wet = player.press("duwww")
  expect wet.says("11:39 Score -250") and wet.says("113 m³/s, at the crest")
}

test "in a surge, the gauge gives the water of both releases" {
  sight = on_river(1).press(into_the_surge)
  expect sight.is_at("13:24") and sight.says("138 m³/s, rising")
  expect sight.trip.river.release.flow_at(sight.trip.place(), sight.trip.minute) == 54
}

test "a minute past a surge's peak, the river is falling" {
  sight = on_river(1).press(past_the_peak)
  expect sight.is_at("13:27") and sight.gauge_rows()[0] == "143 m³/s, falling"
}

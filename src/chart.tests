// The take-out's score and chart. After whole trips they're compared with what was seen on the way
// down, and the rest were worked out by hand.
import ./app { App }
import ./testing/guides { trip_count, whole_trip }
import ./testing/player { Player, called_at_once, on_river, on_sample_river }
import ./testing/samples { sample_trip, to_the_last_rapid }
import ./testing/sight { Sight, squeezed }
import ./testing/water_model { openings, whole_flow }

const top_row = 5
const first_column = 16
const columns = 49

// The fewest minutes to a column that fit both the trip and the releases.
fn minutes_per_column(trip: Trip) -> Int {
  last_opens = openings(trip).last() else panic("the gates open")
  gone = last_opens + trip.river.release.pulse_at(trip.river.take_out).gone
  var minutes = 1
  while columns * minutes <= max(trip.minute, gone) { minutes += 1 }
  minutes
}

// The highest water at a place during one column, in thirds of one release, or else a surge.
fn shade(trip: Trip, place: Place, column: Int, minutes: Int) -> Char {
  release = trip.river.release
  flows = List.filled_by(minutes, minute => whole_flow(trip, place, column * minutes + minute))
  extra = (flows.max() else panic("a column has a minute")) - 10
  if extra == 0 { return ' ' }
  if extra + 10 > release.pulse_at(place).crest { return '█' }
  if 3 * extra <= release.flow { return '░' }
  if 3 * extra <= 2 * release.flow { '▒' } else { '▓' }
}

// When the raft reached a place, began to pass it and left it.
data Stay { came: Minute, passed: Minute, left: Minute }

fn expect_row(chart: Sight, row: Int, name: Str, place: Place, stay: Stay?) {
  minutes = minutes_per_column(chart.trip)
  var cells = List.filled_by(columns, column => shade(chart.trip, place, column, minutes))

  // The raft's marks cover the water, so they have to say whether it had any, minute by minute.
  if stay is some(raft) {
    for minute in raft.came..=raft.left { cells[minute / minutes] = '─' }
    for minute in raft.came..=raft.left {
      if whole_flow(chart.trip, place, minute) > 10 { cells[minute / minutes] = '━' }
    }

    cells[raft.passed / minutes] = if whole_flow(chart.trip, place, raft.passed) > 10 {
      '●'
    } else {
      '○'
    }
  }

  plot = cells.map(cell => "{cell}").join("")
  expect chart.cells(top_row + row, 1, 15 + columns) == "{name.pad_end(14)}│{plot}"
}

// This goes by the clock on each screen, and not by the log that the chart uses.
fn stay_at(sights: [Sight], stop: Int) -> Stay {
  there = sights.filter(sight => sight.trip.stop == stop and sight.trip.stage is not :finished)
  last_above = there.last_where(sight => sight.trip.is_above_rapid()) else panic("it was reached")
  Stay {
    came: if stop == 0 { 0 } else { there[0].trip.minute },
    passed: last_above.trip.minute,
    left: there[there.size - 1].trip.minute,
  }
}

fn expect_true_plot(sights: [Sight]) {
  chart = sights[sights.size - 1]
  (river, end) = (chart.trip.river, chart.trip.minute)
  expect_row(chart, 0, "Dam", 0, none)
  expect chart.rows[top_row - 1] == match openings(chart.trip) {
    [_, opens] => " ".repeat(first_column + opens / minutes_per_column(chart.trip)) + "▼"
    else => ""
  }

  for stop, rapid in river.rapids {
    expect_row(chart, 1 + stop, rapid.name, rapid.place, stay_at(sights, stop))
  }

  expect_row(chart, 13, "Take-out", river.take_out, Stay { came: end, passed: end, left: end })
}

test "the chart has the water at each place, and the raft where and when it was" {
  expect_true_plot(whole_trip(each(0..trip_count)))
}

test "on any river, the chart says when the raft had the water and when it didn't" (number: u32) {
  expect_true_plot(whole_trip(number))
}

test "each time on the axis is the hour that falls in its column" {
  sights = whole_trip(each(0..trip_count))
  chart = sights[sights.size - 1]
  minutes = minutes_per_column(chart.trip)
  ticks = List
    .filled_by(columns, column => column)
    .filter(column => chart.cell(top_row + 14, first_column + column) == '┬')
  expect ticks.size >= 3 and chart.rows[top_row + 15].words().count() == ticks.size
  for column in ticks {
    hour = (column * minutes).round_up(60)
    expect hour / minutes == column
    expect chart.cells(top_row + 15, first_column + column, 9).starts_with("{look.clock(hour)} ")
  }
}

test "the results and the score are the ones that the cards gave on the way" {
  sights = whole_trip(each(0..trip_count))
  chart = sights[sights.size - 1]
  call = chart.trip.log.first_where(step => step.action == :call_dam)
  var total = 0, clean = 0
  for stop in 0..12 {
    card =
      sights.first_where(sight => sight.trip.crossings.size > stop) else panic("it was crossed")
    result = card.card_row(0)
    [verdict, points, "points"] = result.words().list() else panic("it has a result")
    total += points.to_int() else panic("the points are a number")
    if call?.stop == stop { total -= 250 }
    if verdict == "Clean!" { clean += 1 }

    expected = if verdict == "Carried." { "Carried" } else { "{verdict.trim_suffix("!")} {points}" }
    expect squeezed(chart.cells(top_row + 1 + stop, 66, 14)) == expected
    expect card.title_bar().ends_with("Score {total}")
  }

  scouted =
    Set.of(sights.filter(sight => sight.trip.stage is :scouted).map(sight => sight.trip.stop))
  top = if call is none { 2 } else { 1 }
  expect chart.rows[top] == " Final score {total}: {score.rank(total)}"
  expect chart.rows[top + 1]
    == " You took out at {look.clock(chart.trip.minute)}, having run {clean} of 12 rapids clean and scouted {scouted.size}."

  expect chart.cells(top_row, 66, 14).trim() == if call is none { "" } else { "Called  -250" }
  if call is some(step) {
    expect chart.rows[3]
      == " You called the dam at {look.clock(step.start)}, which cost 250 points."
    expect chart.rows[22].contains("reopened at {look.clock(openings(chart.trip)[1])} ")
  }
}

test "the trip ends with a score and a chart" {
  screen = on_sample_river().press("sm wwwwwwwr ")
  expect screen.contains("Final score 266: Hiker with a boat")
  expect screen.contains("You took out at 09:45, having run 2 of 2 rapids clean and scouted 1.")
  expect screen.contains(
    "━●━ your stay, and when you passed   ─○─ on dry rocks   ░▒▓ low to high water"
  )

  // A column is 6 minutes. The raft is at Upper from minute 0 to 23, and runs it at 20. It's at
  // Lower from 54 to 92, and runs it at 89. The water reaches them at 12 and 72.
  expect screen.rows[5..11].join("\n") == """
     Dam           │▒▓▓▓▓▓▓▓▓▓▓▓▓▓▓▓▓▓▓▓▓▓▓▓▓▓▒
     Upper         │──━●▓▓▓▓▓▓▓▓▓▓▓▓▓▓▓▓▓▓▓▓▓▓▓▓▒░                     Clean   +122
     Lower         │         ───━━●━▓▓▓▓▓▓▓▓▓▓▓▓▓▓▓▓▓▓▓▓▓▓▓▒▒░░        Clean   +144
     Take-out      │                ░●▓▓▓▓▓▓▓▓▓▓▓▓▓▓▓▓▓▓▓▓▓▓▓▓▓▒▒▒░░
                   └┬─────────┬─────────┬─────────┬─────────┬────────
                    08:00     09:00     10:00     11:00     12:00
    """
}

test "a trip of many days still charts the water and the raft at every place" {
  var player = on_river(1)
  player.wait(20_000)
  screen = player.press("c ".repeat(12))
  places = screen.rows.filter(line => line.contains("│"))
  expect places.size == 14 and places[1..].all(line => line.count("○") == 1)
  expect places[0].contains("│▓") and places[1].contains("│━─")
  expect places[2..].all(line => line.contains("▒") or line.contains("▓"))
}

test "the results have the colors that their cards had" {
  var player = on_sample_river()
  _ = player.press("sm l  ")
  expect player.style_of("Clean ").color == :green and player.style_of("Pinned").color == :red
}

test "the chart tells a raft that outran the water from one that waited for it" {
  // Both reach Lower at minute 54, and the water comes at 72. One runs it at once, and is pinned
  // there until 102. The other waits, and runs it at 89. A column is 6 minutes.
  (keys, row) = each(
    ("sm m  ", "Lower         │         ○──━━━━━━▓"),
    ("sm wwwwwwwr ", "Lower         │         ───━━●━▓"),
  )
  var player = on_sample_river()
  expect player.press(keys).contains(row)
}

test "the chart shows the release going by a raft that sat it out" {
  // The water is at Upper from minute 12 to 176, and the raft is carried from 200 to 240. A column
  // is 9 minutes.
  var player = on_sample_river()
  expect player.press("w".repeat(40) + "c c ").contains("Upper         │─{"━".repeat(19)}──○────  ")
}

test "a raft that just missed the water is dry, even in a column that had some" {
  // A column is 17 minutes, and one is from 255 to 271. The water has left Lower by 256, and the
  // raft comes at 270.
  var player = on_sample_river()
  screen = player.press("w".repeat(28) + "c " + "w".repeat(90) + "c ")
  expect screen.contains("Lower         │    {"▓".repeat(10)}▒──")
}

test "the take-out shows the call, the reopening and both releases" {
  var player = Player.new(App { trip: sample_trip([:scout, :run(:middle), :paddle_on, :call_dam]) })
  rows = player.press("uuwwwr ").rows

  // A column is 10 minutes. The gates reopen at minute 160. The raft is at Lower from 54 to 250,
  // and runs it at 247, on 10 + 24 + 88 m³/s. It takes out at 263, just ahead of the surge.
  expect rows[1..11].join("\n") == """
     Final score 44: Hiker with a boat
     You took out at 12:23, having run 2 of 2 rapids clean and scouted 1.
     You called the dam at 08:54, which cost 250 points.
                                    ▼
     Dam           │▓▓▓▓▓▓▓▓▓▓▓▓▓▓▓▓▓▓▓▓▓▓▓▓▓▓▓▓▓▓▓▓                   Called  -250
     Upper         │─━●▓▓▓▓▓▓▓▓▓▓▓▓▓▓▒▓▓▓▓▓▓▓▓▓▓▓▓▓▓▓▒                 Clean   +122
     Lower         │     ──━━━━━━━━━━━━━━━━━●━▓▓▓▓▓▓▓▓▓▓▓▓▓▓▒░         Clean   +172
     Take-out      │         ░▒▓▓▓▓▓▓▓▓▓▓▓▓▓▓▓●██▓▓▓▓▓▓▓▓▓▓▓▓▓▒▒░
                   └┬───────────┬───────────┬───────────┬───────────┬
                    08:00       10:00       12:00       14:00       16:00
    """
  expect rows[22] == "  ▼  the gates reopened at 10:40   █ a surge, higher than either crest"
}

test "a call at the put-in costs its points, and doubles the dam's water" {
  ending = called_at_once(12).press("")
  expect ending.says("Final score -250: Driftwood You took out at 20:39")
  expect ending.says("You called the dam at 08:00, which cost 250 points.")

  // A column is 18 minutes, so the dam has water in 18 of them, where one release would fill 9.
  expect ending.says("Dam │{"▓".repeat(18)} Called -250")
}

test "the gates are said to reopen as the call ends, but not before they have shut" {
  (waits, reopens) = each((27, "10:40"), (28, "10:42"))
  ending = on_river(1).press("u{"w".repeat(waits)}d" + "c ".repeat(12))
  expect ending.contains("the gates reopened at {reopens}")
}

test "a guide who never scouts can run all twelve rapids clean" {
  ending = on_river(1).press("uwm uwl uwl uwwl uwr uwwm wl uwwl wwr m wwm wr ")
  expect ending.contains("Final score 1006: Guide")
  expect ending.contains("You took out at 14:46, having run 12 of 12 rapids clean and scouted 0.")
  for (name, points) in [("Maytag", "+86"), ("Tax Collector", "+84")] {
    expect ending.rows.any(row => row.starts_with(" {name} ") and row.ends_with(" {points}"))
  }
}

test "a trip that waits overnight for its call ends on the next day" {
  ending = on_river(1).press("{to_the_last_rapid}duc ")
  expect ending.contains("Final score -250") and ending.contains("You took out at 04:50+1d")
  expect ending.contains("the gates reopened at 21:39")
}

// The river from the side: its water, and the marks under it.
import ./testing/bar_model { height_for, with_scale }
import ./testing/guides { trip_count }
import ./testing/player { on_river, on_sample_river }

test "the side view shows a raft that has outrun the water" {
  rows = on_sample_river().press("sm ").grid
  raft = rows[4].find('▲') else panic("the raft isn't drawn")
  expect raft == 4 + 71 * 60 / 80
  expect rows[3][raft] == '▂' and rows[3][raft / 2] == '█' and rows[1][4] == '█'
}

// The side view has the dam in column 4, and the take-out 71 columns to its right.
fn column_of(trip: Trip, place: Place) -> Int { 4 + 71 * place / trip.river.take_out }

test "the side view has the water as it is now, and marks the raft and each rapid" {
  for (sight, full) in with_scale(each(0..trip_count)) {
    trip = sight.trip
    for offset in 0..=71 {
      marked = trip.river.rapids.first_where(rapid => column_of(trip, rapid.place) == 4 + offset)
      place = marked?.place else (trip.river.take_out * offset / 71)
      expect sight.bar_height(4 + offset, top: 1, rows: 3)
        == height_for(trip, place, trip.minute, rows: 3, full: full)
    }

    expect sight.cells(4, 1, 3) == "Dam" and sight.cells(4, 76, 3) == "Out"
    expect sight.rows[4].count("x") == 11 and sight.rows[4].count("▲") == 1
    for stop, rapid in trip.river.rapids {
      expect sight.cell(4, column_of(trip, rapid.place))
        == if stop == trip.stop { '▲' } else { 'x' }
    }
  }
}

test "the side view doesn't float a raft that the water has yet to reach" {
  var player = on_river(429)
  sight = player.press("ww")
  expect sight.contains("10 m³/s, not here yet")
  expect sight.cell(4, 5) == '▲'
  expect sight.bar_height(5, top: 1, rows: 3) == sight.bar_height(75, top: 1, rows: 3)
}

// This finds each place by its mark on the screen, and shares no arithmetic with the drawing.
test "on any river, the water over each mark in the side view is that rapid's" (number: u32) {
  for (sight, full) in with_scale(number) {
    trip = sight.trip
    marks =
      List.filled_by(80, column => column).filter(column => sight.cell(4, column) is 'x' | '▲')
    expect marks.map(column => sight.bar_height(column, top: 1, rows: 3)) == trip.river.rapids.map(
      rapid => height_for(trip, rapid.place, trip.minute, rows: 3, full: full)
    )
  }
}

// The water at the raft's place: its flow now, a forecast of the next hours, and the timetable.
import extra/term_ui as ui
import ./bars
import ./look
import ./timetable { Timetable }
import ./trip { Trip }
import ./water { Trend }

const forecast_step = 10  // minutes to a column
const most_bar_rows = 5

// The forecast's bars and the timetable have this many rows between them, at most. So the bars give
// one up when the timetable has a surge's end to show.
const shared_rows = 10

pub fn show(trip: Trip) {
  trend = trip.dam().trend(trip.place(), trip.minute)
  times = Timetable.new(trip.dam(), trip.place())
  title = "Water at km {look.kilometers(trip.place())}"
  ui.panel(title, width: :fill, padding: (1, 0), children: () => {
    ui.label("{trip.flow()} m³/s, {trend_text(trend)}", style: look.strong)
    show_forecast(trip, rows: min(most_bar_rows, shared_rows - times.height()))
    ui.spacer()
    times.show(now: trip.minute)
  })
}

table trend_text(trend: Trend) -> Str {
  :ahead    => "not here yet"
  :arriving => "arriving"
  :rising   => "rising"
  :cresting => "at the crest"
  :falling  => "falling"
  :between  => "more to come"
  :behind   => "left behind"
}

fn show_forecast(trip: Trip, rows: Size) {
  ui.canvas(height: :fixed(rows), (edit frame) => {
    full = bars.full_flow(trip)
    for column in 0..frame.columns {
      minute = trip.minute + column * forecast_step
      bars.draw(edit frame, column, rows, bars.height_at(trip, trip.place(), minute, rows, full))
    }
  })

  ui.label("now   +1h   +2h   +3h", style: look.muted)
}

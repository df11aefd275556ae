// The water at the raft's place: its flow now, a forecast of the next hours, and the timetable.
import extra/term_ui as ui
import extra/tui { Run, Style }
import ./bars
import ./look
import ./trip { Trip }
import ./water { Minute, Trend }

const forecast_rows = 5
const forecast_step = 10  // minutes to a column

pub fn show(trip: Trip) {
  trend = trip.dam().trend(trip.place(), trip.minute)

  // The bars give up a row to the timetable when it has a surge's end to show.
  rows = if trip.dam().surge_ends(trip.place()) is none { forecast_rows } else { forecast_rows - 1 }
  ui.panel(
    "Water at km {look.kilometers(trip.place())}",
    width: :fill,
    padding: (1, 0),
    children: () => {
      ui.label("{trip.flow()} m³/s, {trend_text(trend)}", style: look.strong)
      ui.canvas(height: :fixed(rows), (edit frame) => {
        full = bars.full_flow(trip)
        for column in 0..frame.columns {
          minute = trip.minute + column * forecast_step
          height = bars.height_at(trip, trip.place(), minute, rows, full)
          bars.draw(edit frame, column, rows, height)
        }
      })

      ui.label("now   +1h   +2h   +3h", style: look.muted)
      ui.spacer()
      if trip.dam().reopens is some(opens) {
        timetable_of_two(trip, opens)
      } else {
        timetable(trip)
      }
    },
  )
}

table trend_text(trend: Trend) -> Str {
  :ahead    => "not here yet"
  :arriving => "arriving"
  :rising   => "rising"
  :cresting => "at the crest"
  :falling  => "falling"
  :between  => "more to come"
  :behind   => "left behind"
}

fn timetable(trip: Trip) {
  pulse = trip.pulse()
  timetable_row("Arrives", pulse.arrives, trip.minute)
  timetable_row("Crests at {pulse.crest}", pulse.crests, trip.minute)
  timetable_row("Starts to drop", pulse.ebbs, trip.minute)
  timetable_row("Gone", pulse.gone, trip.minute)
}

fn timetable_row(title: Str, minute: Minute, now: Minute) {
  ui.label("{look.clock(minute)}  {title}", style: dim_if_past(minute, now))
}

// A column for each release. The second one's times may be on a later day, so it has the most room.
fn timetable_of_two(trip: Trip, opens: Minute) {
  pulse = trip.pulse()
  row_of_two(trip, opens, "Arrives", pulse.arrives, minute => look.clock(minute))
  row_of_two(trip, opens, "Crests", pulse.crests, minute => look.clock(minute))
  row_of_two(
    trip,
    opens,
    " m³/s",
    pulse.crests,
    minute => "{trip.dam().flow_at(trip.place(), minute)}",
  )
  if trip.dam().surge_ends(trip.place()) is some(ends) {
    ui.label("Down to {pulse.crest} by {look.clock(ends)}", style: dim_if_past(ends, trip.minute))
  }

  row_of_two(trip, opens, "Drops", pulse.ebbs, minute => look.clock(minute))
  row_of_two(trip, opens, "Gone", pulse.gone, minute => look.clock(minute))
}

fn row_of_two(trip: Trip, opens: Minute, title: Str, first: Minute, cell: fn(Minute) -> Text) {
  second = opens + first
  ui.styled_text(
    [
      Run { text: title.pad_end(8) },
      Run { text: cell(first).pad_end(6), style: dim_if_past(first, trip.minute) },
      Run { text: cell(second), style: dim_if_past(second, trip.minute) },
    ],
    wraps: false,
  )
}

fn dim_if_past(minute: Minute, now: Minute) -> Style {
  if minute < now { look.muted } else { look.plain }
}

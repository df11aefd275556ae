// Two views of the water: along the whole river now, and at the raft's place over the next hours.
import extra/term_ui as ui
import extra/tui { Frame, Run, Style }
import ./look
import ./trip { Trip }
import ./water { Flow, Minute, Place, Trend }

const eighths: [Str; 9] = [" ", "▁", "▂", "▃", "▄", "▅", "▆", "▇", "█"]
const profile_rows = 3
const forecast_rows = 5
const forecast_step = 10  // minutes to a column

// The river from the side, with the dam at the left and a mark under each rapid.
pub fn show_river(trip: Trip) {
  ui.canvas(height: :fixed(profile_rows + 1), (edit frame) => {
    (first, span) = (4, frame.columns - 9)
    if span < 1 { return }

    full = full_bar(trip)
    for offset in 0..=span {
      height = bar_eighths(trip, place_shown(trip, offset, span), trip.minute, profile_rows, full)
      draw_bar(edit frame, first + offset, profile_rows, height)
      frame.put(first + offset, profile_rows, "─", look.muted)
    }

    for row in 0..profile_rows { frame.put(first - 2, row, "▐█", look.plain) }
    frame.put(first - 3, profile_rows, "Dam", look.plain)
    frame.put(first + span + 1, profile_rows, "Out", look.plain)
    for rapid in trip.river.rapids {
      frame.put(first + along(trip, rapid.place, span), profile_rows, "x", look.plain)
    }

    frame.put(first + along(trip, trip.place(), span), profile_rows, "▲", look.raft)
  })
}

fn along(trip: Trip, place: Place, span: Int) -> Int { place * span / trip.river.take_out }

// A column is up to half a kilometer long, which can hold most of the water's rise. So one that has
// a rapid's mark shows that very place.
fn place_shown(trip: Trip, offset: Int, span: Int) -> Place {
  marked = trip.river.rapids.first_where(rapid => along(trip, rapid.place, span) == offset)
  marked?.place else (trip.river.take_out * offset / span)
}

pub fn show_here(trip: Trip) {
  trend = trip.dam().trend(trip.place(), trip.minute)

  // The bars give up a row to the timetable when it has a surge's end to show.
  rows = if trip.dam().surge_ends(trip.place()) is none { forecast_rows } else { forecast_rows - 1 }
  ui.panel(
    "Water at km {look.kilometers(trip.place())}",
    width: :fill,
    padding: (1, 0),
    children: () => {
      ui.label("{trip.flow()} m³/s, {trend_text(trend)}", style: look.strong)
      ui.canvas(height: :fixed(rows), (edit frame) => {
        full = full_bar(trip)
        for column in 0..frame.columns {
          minute = trip.minute + column * forecast_step
          height = bar_eighths(trip, trip.place(), minute, rows, full)
          draw_bar(edit frame, column, rows, height)
        }
      })

      ui.label("now   +1h   +2h   +3h", style: look.muted)
      ui.spacer()
      if trip.dam().reopens is some(opens) {
        timetable_of_two(trip, opens)
      } else {
        timetable(trip)
      }
    },
  )
}

table trend_text(trend: Trend) -> Str {
  :ahead    => "not here yet"
  :arriving => "arriving"
  :rising   => "rising"
  :cresting => "at the crest"
  :falling  => "falling"
  :between  => "more to come"
  :behind   => "left behind"
}

fn timetable(trip: Trip) {
  pulse = trip.pulse()
  timetable_row("Arrives", pulse.arrives, trip.minute)
  timetable_row("Crests at {pulse.crest}", pulse.crests, trip.minute)
  timetable_row("Starts to drop", pulse.ebbs, trip.minute)
  timetable_row("Gone", pulse.gone, trip.minute)
}

fn timetable_row(title: Str, minute: Minute, now: Minute) {
  ui.label("{look.clock(minute)}  {title}", style: dim_if_past(minute, now))
}

// A column for each release. The second one's times may be on a later day, so it has the most room.
fn timetable_of_two(trip: Trip, opens: Minute) {
  pulse = trip.pulse()
  row_of_two(trip, opens, "Arrives", pulse.arrives, minute => look.clock(minute))
  row_of_two(trip, opens, "Crests", pulse.crests, minute => look.clock(minute))
  row_of_two(
    trip,
    opens,
    " m³/s",
    pulse.crests,
    minute => "{trip.dam().flow_at(trip.place(), minute)}",
  )
  if trip.dam().surge_ends(trip.place()) is some(ends) {
    ui.label("Down to {pulse.crest} by {look.clock(ends)}", style: dim_if_past(ends, trip.minute))
  }

  row_of_two(trip, opens, "Drops", pulse.ebbs, minute => look.clock(minute))
  row_of_two(trip, opens, "Gone", pulse.gone, minute => look.clock(minute))
}

fn row_of_two(trip: Trip, opens: Minute, title: Str, first: Minute, cell: fn(Minute) -> Text) {
  second = opens + first
  ui.styled_text(
    [
      Run { text: title.pad_end(8) },
      Run { text: cell(first).pad_end(6), style: dim_if_past(first, trip.minute) },
      Run { text: cell(second), style: dim_if_past(second, trip.minute) },
    ],
    wraps: false,
  )
}

fn dim_if_past(minute: Minute, now: Minute) -> Style {
  if minute < now { look.muted } else { look.plain }
}

// The flow that fills a bar: the highest that there will be anywhere on the river. That's at the
// dam, unless a surge beats it.
fn full_bar(trip: Trip) -> Flow {
  dam = trip.dam()
  var highest = dam.release.peak()
  if dam.reopens is none { return highest }
  for place in 0..=trip.river.take_out { highest = max(highest, dam.highest_at(place)) }
  highest
}

// A surge is rounded up, so that even a small one stands taller than the crest.
fn bar_eighths(trip: Trip, place: Place, minute: Minute, rows: Int, full: Flow) -> Int {
  dam = trip.dam()
  flow = dam.flow_at(place, minute)
  if dam.is_surge(place, flow) { (flow * rows * 8).ceil_div(full) } else { flow * rows * 8 / full }
}

// A bar of `height` eighths, in the top `rows` rows.
fn draw_bar(edit frame: Frame, column: Int, rows: Int, height: Int) {
  for level in 0..rows {
    frame.put(column, rows - 1 - level, eighths[(height - 8 * level).clamp(0, 8)], look.current)
  }
}

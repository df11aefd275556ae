// Two views of the water: along the whole river now, and at the raft's place over the next hours.
import extra/term_ui as ui
import extra/tui { Frame }
import ./look
import ./trip { Trip }
import ./water { Flow, Minute, Phase, Place, Release }

const eighths: [Str; 9] = [" ", "▁", "▂", "▃", "▄", "▅", "▆", "▇", "█"]
const profile_rows = 3
const forecast_rows = 5
const forecast_step = 10  // minutes to a column

// The river from the side, with the dam at the left and a mark under each rapid.
pub fn show_river(trip: Trip) {
  ui.canvas(height: :fixed(profile_rows + 1), (edit frame) => {
    (first, span) = (4, frame.columns - 9)
    if span < 1 { return }

    for offset in 0..=span {
      flow = trip.river.release.flow_at(place_shown(trip, offset, span), trip.minute)
      draw_bar(edit frame, first + offset, profile_rows, flow, trip.river.release)
      frame.put(first + offset, profile_rows, "─", look.muted)
    }

    for row in 0..profile_rows { frame.put(first - 2, row, "▐█", look.plain) }
    frame.put(first - 3, profile_rows, "Dam", look.plain)
    frame.put(first + span + 1, profile_rows, "Out", look.plain)
    for rapid in trip.river.rapids {
      frame.put(first + along(trip, rapid.place, span), profile_rows, "x", look.plain)
    }

    frame.put(first + along(trip, trip.place(), span), profile_rows, "▲", look.raft)
  })
}

fn along(trip: Trip, place: Place, span: Int) -> Int { place * span / trip.river.take_out }

// A column is up to half a kilometer long, which can hold most of the water's rise. So one that has
// a rapid's mark shows that very place.
fn place_shown(trip: Trip, offset: Int, span: Int) -> Place {
  marked = trip.river.rapids.first_where(rapid => along(trip, rapid.place, span) == offset)
  marked?.place else (trip.river.take_out * offset / span)
}

pub fn show_here(trip: Trip) {
  pulse = trip.pulse()
  ui.panel(
    "Water at km {look.kilometers(trip.place())}",
    width: :fill,
    padding: (1, 0),
    children: () => {
      ui.label("{trip.flow()} m³/s, {trend(pulse.phase(trip.minute))}", style: look.strong)
      ui.canvas(height: :fixed(forecast_rows), (edit frame) => {
        for column in 0..frame.columns {
          flow = pulse.flow(trip.minute + column * forecast_step)
          draw_bar(edit frame, column, forecast_rows, flow, trip.river.release)
        }
      })

      ui.label("now   +1h   +2h   +3h", style: look.muted)
      ui.spacer()
      timetable_row("Arrives", pulse.arrives, trip.minute)
      timetable_row("Crests at {pulse.crest}", pulse.crests, trip.minute)
      timetable_row("Starts to drop", pulse.ebbs, trip.minute)
      timetable_row("Gone", pulse.gone, trip.minute)
    },
  )
}

table trend(phase: Phase) -> Str {
  :ahead    => "not here yet"
  :rising   => "rising"
  :cresting => "at the crest"
  :falling  => "falling"
  :behind   => "left behind"
}

fn timetable_row(title: Str, minute: Minute, now: Minute) {
  ui.label(
    "{look.clock(minute)}  {title}",
    style: if minute < now { look.muted } else { look.plain },
  )
}

// A bar that fills the top `rows` rows when the flow is as high as it gets at the dam.
fn draw_bar(edit frame: Frame, column: Int, rows: Int, flow: Flow, release: Release) {
  height = flow * rows * 8 / release.peak()
  for level in 0..rows {
    frame.put(column, rows - 1 - level, eighths[(height - 8 * level).clamp(0, 8)], look.current)
  }
}

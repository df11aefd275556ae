// The water along the whole river now, seen from the side, with the dam at the left and a mark
// under each rapid.
import extra/term_ui as ui
import ./bars
import ./look
import ./trip { Trip }
import ./water { Place }

const bar_rows = 3

pub fn show(trip: Trip) {
  ui.canvas(height: :fixed(bar_rows + 1), (edit frame) => {
    (first, span) = (4, frame.columns - 9)
    if span < 1 { return }

    full = bars.full_flow(trip)
    for offset in 0..=span {
      height = bars.height_at(trip, place_shown(trip, offset, span), trip.minute, bar_rows, full)
      bars.draw(edit frame, first + offset, bar_rows, height)
      frame.put(first + offset, bar_rows, "─", look.muted)
    }

    for row in 0..bar_rows { frame.put(first - 2, row, "▐█", look.plain) }
    frame.put(first - 3, bar_rows, "Dam", look.plain)
    frame.put(first + span + 1, bar_rows, "Out", look.plain)
    for rapid in trip.river.rapids {
      frame.put(first + along(trip, rapid.place, span), bar_rows, "x", look.plain)
    }

    frame.put(first + along(trip, trip.place(), span), bar_rows, "▲", look.raft)
  })
}

fn along(trip: Trip, place: Place, span: Int) -> Int { place * span / trip.river.take_out }

// A column is up to half a kilometer long, which can hold most of the water's rise. So one that has
// a rapid's mark shows that very place.
fn place_shown(trip: Trip, offset: Int, span: Int) -> Place {
  marked = trip.river.rapids.first_where(rapid => along(trip, rapid.place, span) == offset)
  marked?.place else (trip.river.take_out * offset / span)
}

// The bars of water that the side view and the gauge's forecast are both made of.
import extra/tui { Frame }
import ./look
import ./trip { Trip }
import ./water { Flow, Minute, Place }

const eighths: [Str; 9] = [" ", "▁", "▂", "▃", "▄", "▅", "▆", "▇", "█"]

// The flow that fills a bar: the highest that there will be anywhere on the river. That's at the
// dam, unless a surge beats it.
pub fn full_flow(trip: Trip) -> Flow {
  dam = trip.dam()
  var highest = dam.release.peak()
  if dam.reopens is none { return highest }
  for place in 0..=trip.river.take_out { highest = max(highest, dam.highest_at(place)) }
  highest
}

// In eighths of a row. A surge is rounded up, so that even a small one stands taller than the
// crest.
pub fn height_at(trip: Trip, place: Place, minute: Minute, rows: Int, full: Flow) -> Int {
  dam = trip.dam()
  flow = dam.flow_at(place, minute)
  if dam.is_surge(place, flow) { (flow * rows * 8).ceil_div(full) } else { flow * rows * 8 / full }
}

// A bar of `height` eighths, in the top `rows` rows.
pub fn draw(edit frame: Frame, column: Int, rows: Int, height: Int) {
  for level in 0..rows {
    frame.put(column, rows - 1 - level, eighths[(height - 8 * level).clamp(0, 8)], look.current)
  }
}

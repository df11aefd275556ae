// A plain model of how tall the bars of water are, in the side view and in the forecast.
import ../trip { Trip }
import ../water { Minute, Place }
import ./guides { on_the_way }
import ./sight { Sight }
import ./water_model { openings, whole_flow }

// A full bar is the flow at the dam while the gates are open, or the highest surge if that's more.
// This tries each minute of the second release's rise, at every place.
fn fullest(trip: Trip) -> Int {
  release = trip.river.release
  var highest = release.flow_at(0, 60)
  [_, opens] = openings(trip) else return highest
  for place in 0..=trip.river.take_out {
    pulse = release.pulse_at(place)
    for minute in pulse.arrives..=pulse.crests {
      highest = max(highest, whole_flow(trip, place, opens + minute))
    }
  }

  highest
}

// Each screen on the way, and the flow that fills its bars. That changes only with the call.
pub fn with_scale(number: Int) -> List<(Sight, Int)> {
  sights = on_the_way(number)
  (before, after) = (fullest(sights[0].trip), fullest(sights[sights.size - 1].trip))
  sights.map(sight => (sight, if sight.trip.called is none { before } else { after }))
}

// A bar is rounded down, and a surge's is rounded up.
pub fn height_for(trip: Trip, place: Place, minute: Minute, rows: Int, full: Int) -> Int {
  flow = whole_flow(trip, place, minute)
  expect flow <= full
  rounding = if flow > trip.river.release.pulse_at(place).crest { full - 1 } else { 0 }
  (flow * 8 * rows + rounding) / full
}

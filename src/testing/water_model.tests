// A plain model of the water, for the screen's tests to compare with. It goes by the trip's log,
// and must stay apart from dam.stet, which it checks.
import ../trip { Trip }
import ../water { Minute, Place }

// The minutes at which the gates have been told to open, worked out from the log.
pub fn openings(trip: Trip) -> List<Int> {
  call = trip.log.first_where(step => step.action == :call_dam) else return [0]
  [0, max(call.start + call.minutes, trip.river.release.minutes + 10)]
}

// The base flow, once, plus what each release brings.
pub fn whole_flow(trip: Trip, place: Place, minute: Minute) -> Int {
  begun = openings(trip).filter(opens => opens <= minute)
  10 + begun.sum(opens => trip.river.release.flow_at(place, minute - opens) - 10)
}

// A surge's end, if the second crest is a surge at the raft's place.
pub fn surge_end(trip: Trip) -> Int? {
  [_, opens] = openings(trip) else return none
  pulse = trip.pulse()
  flows = List.filled_by(900, age => whole_flow(trip, trip.place(), opens + pulse.crests + age))
  if flows[0] <= pulse.crest { return none }
  opens + pulse.crests + (try flows.find_where(flow => flow <= pulse.crest))
}

// The releases that have been ordered, and the whole flow that they make together.
import ./water { Flow, Minute, Place, Release, base_flow }

// The gates open at minute 0, and again at `reopens` if the guide has called. Both releases are
// alike, so each passes a place as the same pulse, counted from its own opening.
pub data Dam { release: Release, reopens: Minute? = none }
  where if reopens is some(minute) { minute >= release.shuts() }

pub fn Dam.flow_at(self, place: Place, minute: Minute) -> Flow {
  // It's the base flow, once, plus what each release brings.
  spec first = brought(@release, place, minute)
  claim if @reopens is none { result == 10 + first }
  claim if @reopens is some(opens) {
    result == 10 + first + brought(@release, place, minute - opens)
  }

  flow = @release.flow_at(place, minute)
  opens = @reopens else return flow
  if minute < opens { flow } else { flow + @release.flow_at(place, minute - opens) - base_flow }
}

// What a release adds to the river, this long after its gates opened.
spec fn brought(release: Release, place: Place, since: Int) -> Int {
  if Minute.of(since) is some(minute) { release.flow_at(place, minute) - 10 } else { 0 }
}

// A second release changes no water until it arrives, and from then on adds just what the first one
// did at the same age.
pub proof fn a_second_release_only_adds(dam: Dam, place: Place, minute: Minute) {
  spec alone = dam.release.flow_at(place, minute)
  claim if dam.reopens is some(opens) {
    if minute <= opens + dam.release.pulse_at(place).arrives {
      dam.flow_at(place, minute) == alone
    } else {
      dam.flow_at(place, minute) - alone == dam.release.flow_at(place, minute - opens) - 10
    }
  }
}

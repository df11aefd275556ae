// The releases that have been ordered, and the whole flow that they make together.
import ./water { Flow, Minute, Place, Pulse, Release, Trend, base_flow }

// How one release passes one place. The pulse counts from `opens`, and the methods give its times
// on the trip's clock.
pub data Passage { opens: Minute, pulse: Pulse }

pub fn Passage.arrives(self) -> Minute { @opens + @pulse.arrives }

pub fn Passage.crests(self) -> Minute { @opens + @pulse.crests }

pub fn Passage.ebbs(self) -> Minute { @opens + @pulse.ebbs }

pub fn Passage.gone(self) -> Minute { @opens + @pulse.gone }

// What the pulse's own clock reads at this minute, which is negative until the gates open.
//
// The four sums above can overflow if the gates open near the largest Minute, but this can't. So
// the trend and the wait for water go by this, and the proof that no action panics relies on that.
fn Passage.age(self, minute: Minute) -> Int { minute - @opens }

fn Passage.trend(self, minute: Minute) -> Trend {
  if @age(minute) < 0 { :ahead } else { @pulse.trend(@age(minute)) }
}

// How long it is from this minute until the release arrives, if that's still to come.
pub fn Passage.minutes_to_arrival(self, minute: Minute) -> Int? {
  if @age(minute) < @pulse.arrives { @pulse.arrives - @age(minute) } else { none }
}

// The gates open at minute 0, and again at `reopens` if the guide has called. Both releases are
// alike, so each passes a place as the same pulse, counted from its own opening.
pub data Dam { release: Release, reopens: Minute? = none }
  where if reopens is some(minute) { minute >= release.shuts() }

pub fn Dam.flow_at(self, place: Place, minute: Minute) -> Flow {
  // It's the base flow, once, plus what each release brings.
  spec first = brought(@release, place, minute)
  claim if @reopens is none { result == 10 + first }
  claim if @reopens is some(opens) {
    result == 10 + first + brought(@release, place, minute - opens)
  }

  flow = @release.flow_at(place, minute)
  opens = @reopens else return flow
  if minute < opens { flow } else { flow + @release.flow_at(place, minute - opens) - base_flow }
}

// The minute at which the gates open for the last release that has been ordered.
pub fn Dam.last_opens(self) -> Minute { @reopens else 0 }

pub fn Dam.first_at(self, place: Place) -> Passage {
  Passage { opens: 0, pulse: @release.pulse_at(place) }
}

// Until the guide calls, the first release is also the last.
pub fn Dam.last_at(self, place: Place) -> Passage {
  Passage { opens: @last_opens(), pulse: @release.pulse_at(place) }
}

// The whole flow in the first minute of the last release's crest, which is the most that this place
// ever has.
pub fn Dam.highest_at(self, place: Place) -> Flow { @flow_at(place, @last_at(place).crests()) }

// The highest flow at a place from one minute to another, both included.
pub fn Dam.highest_during(self, place: Place, first: Minute, last: Minute) -> Flow {
  // The river rises to the first crest, and to the last, and at other times it only falls or holds.
  max(
    @flow_at(place, @first_at(place).crests().clamp(first, last)),
    @flow_at(place, @last_at(place).crests().clamp(first, last)),
  )
}

// Whether this is more than one release brings to that place.
pub fn Dam.is_surge(self, place: Place, flow: Flow) -> Bool {
  flow > @release.pulse_at(place).crest
}

// If the last release crests here in a surge, the first minute after that with no surge.
pub fn Dam.surge_ends(self, place: Place) -> Minute? {
  spec pulse = @release.pulse_at(place)
  claim if @reopens is some(opens) {
    (result is not none) == (@flow_at(place, opens + pulse.crests) > pulse.crest)
  } else {
    result is none
  }

  // The river is above one release's crest from the peak until then, and never again.
  claim if result is some(ends) and @reopens is some(opens) {
    every minute: Minute {
      if minute >= opens + pulse.crests {
        (@flow_at(place, minute) > pulse.crest) == (minute < ends)
      }
    }
  }

  peak = @last_at(place).crests()
  var minute = peak
  while @is_surge(place, @flow_at(place, minute)) { minute += 1 }

  prove every later: Minute {
    if later >= minute { @flow_at(place, later) <= @flow_at(place, minute) }
  } by {
    rises_and_falls_with_each_release(self, place, minute, later)
  }

  if minute > peak { minute } else { none }
}

// What the whole river is doing at a place.
pub fn Dam.trend(self, place: Place, minute: Minute) -> Trend {
  // Water is said to be on its way only until the minute that the timetable gives for it.
  spec arrives = @release.pulse_at(place).arrives
  claim (result == :ahead) == (minute < arrives)
  claim if result == :between {
    @reopens is some(opens) and arrives < minute < opens + arrives
  }

  claim (result == :arriving) == (minute == arrives or minute == @last_opens() + arrives)

  // The raft is left behind only when all the water has gone for good.
  claim (result == :behind) == (minute >= @last_opens() + @release.pulse_at(place).gone)
  claim if result == :behind {
    every later: Minute {
      if later >= minute { @flow_at(place, later) == 10 }
    }
  }

  first = @first_at(place)
  if @reopens is none { return first.trend(minute) }

  second = @last_at(place)
  match (first.trend(minute), second.trend(minute)) {
    // Until the second release arrives, the river goes by the first.
    (:behind, :ahead) => :between
    (of_first, :ahead) => of_first

    // The second crest is level, so after its first minute the river falls with the first tail.
    (:falling, :cresting) if minute > second.crests() => :falling

    // Otherwise it goes by the second, whose front is steeper than that tail.
    (_, of_second) => of_second
  }
}

// What a release adds to the river, this long after its gates opened.
spec fn brought(release: Release, place: Place, since: Int) -> Int {
  if Minute.of(since) is some(minute) { release.flow_at(place, minute) - 10 } else { 0 }
}

// A second release changes no water until it arrives, and from then on adds just what the first one
// did at the same age.
pub proof fn a_second_release_only_adds(dam: Dam, place: Place, minute: Minute) {
  spec alone = dam.release.flow_at(place, minute)
  claim if dam.reopens is some(opens) {
    if minute <= opens + dam.release.pulse_at(place).arrives {
      dam.flow_at(place, minute) == alone
    } else {
      dam.flow_at(place, minute) - alone == dam.release.flow_at(place, minute - opens) - 10
    }
  }
}

// The whole flow never drops on its way up to a release's crest, and never comes back afterward,
// except where the second release is rising while the first still falls.
pub proof fn rises_and_falls_with_each_release(
  dam: Dam,
  place: Place,
  earlier: Minute,
  later: Minute,
) {
  spec pulse = dam.release.pulse_at(place)
  spec opens = dam.last_opens()
  spec before = dam.flow_at(place, earlier)
  spec after = dam.flow_at(place, later)

  // The first release, until a second one arrives.
  claim if earlier <= later <= pulse.ebbs { before <= after }
  claim if pulse.crests <= earlier <= later <= opens + pulse.arrives { before >= after }

  // The second one's rise, once the first has gone.
  claim if pulse.gone <= earlier <= later <= opens + pulse.ebbs { before <= after }

  // Once the last release has crested, the river never rises again.
  claim if opens + pulse.crests <= earlier <= later { before >= after }

  if earlier <= later {
    water.rises_once_and_falls_once(pulse, earlier, later)
    if opens <= later {
      water.rises_once_and_falls_once(pulse, max(earlier - opens, 0), later - opens)
    }
  }
}

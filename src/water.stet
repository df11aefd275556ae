// The pulse of water that the dam releases, and the flow that it makes at each place and minute.
// It's all in whole numbers, so that a trip comes out the same on every machine.

// Minutes since the gates first opened.
pub type Minute = Int where it >= 0

// A distance below the dam, in tenths of a kilometer.
pub type Place = Int where 0 <= it <= 400

// Cubic meters per second. There's room for the base flow and two of the largest release.
pub type Flow = Int where 0 <= it <= 310

// What the river carries while the gates are shut.
pub const base_flow = 10

const gate_minutes = 10  // The gates take this long to open, and as long to shut.

type ReleaseMinutes = Int where 120 <= it <= 240
type ReleaseFlow = Int where 60 <= it <= 150

// The dam adds `flow` to the river for `minutes`.
pub data Release { minutes: ReleaseMinutes, flow: ReleaseFlow }

// The minute by which the gates have shut again.
pub fn Release.shuts(self) -> Minute {
  claim result == @minutes + 10

  @minutes + gate_minutes
}

// A pulse counts from the opening of its own gates. The longest has passed the farthest place by
// minute 890.
type PulseMinute = Int where 0 <= it <= 890

// How a release passes one place. The flow climbs from `arrives` until `crests`, holds at `crest`
// until `ebbs`, and is back to the base flow when it's `gone`.
pub data Pulse {
  arrives: PulseMinute,
  crests: PulseMinute,
  ebbs: PulseMinute,
  gone: PulseMinute,
  crest: Flow,
} where arrives < crests <= ebbs < gone and crest > base_flow

// What the water is doing at a place, whether it's one release's or the whole river's. It's
// `arriving` in the minute that a release arrives, which brings no water yet. It's `between` from
// the end of one release until the next arrives, so a pulse by itself never is.
pub type Trend = ahead | arriving | rising | cresting | falling | between | behind

// Each part of the pulse has its own pace, from 12 minutes a kilometer at the front to 16 at the
// tail. That's what spreads it.
pub fn Release.pulse_at(self, place: Place) -> Pulse {
  // The front leaves as the gates open, and the tail once they've shut.
  claim 10 * result.arrives <= 12 * place < 10 * (result.arrives + 1)
  spec tail_minutes = result.gone - (@minutes + gate_minutes)
  claim 10 * tail_minutes <= 16 * place < 10 * (tail_minutes + 1)

  // The crest sets out once the gates are open, at 13 minutes a kilometer, and its end keeps pace
  // with the front.
  spec crest_minutes = result.crests - gate_minutes
  claim 10 * crest_minutes <= 13 * place < 10 * (crest_minutes + 1)
  claim result.ebbs == result.arrives + @minutes

  // The crest is the whole release at the dam, and never more than that.
  claim result.crest <= 10 + @flow and if place == 0 { result.crest == 10 + @flow }

  // Spreading makes no water, and loses none but for rounding the crest down. The rise and the fall
  // each carry half as much a minute as the crest does.
  spec sloping = (result.crests - result.arrives) + (result.gone - result.ebbs)
  spec level = result.ebbs - result.crests
  claim is_share(result.crest - 10, @flow * @minutes, 2, sloping + 2 * level)

  arrives = place * 12 / 10
  crests = gate_minutes + place * 13 / 10
  ebbs = @minutes + place * 12 / 10
  gone = @minutes + gate_minutes + place * 16 / 10

  // The same water takes longer to pass, so it stands lower.
  doubled_minutes = (gone - arrives) + (ebbs - crests)
  Pulse { arrives, crests, ebbs, gone, crest: base_flow + @flow * 2 * @minutes / doubled_minutes }
}

pub fn Pulse.trend(self, minute: Minute) -> Trend {
  claim (result == :ahead) == (minute < @arrives) and (result == :arriving) == (minute == @arrives)
  claim (result == :rising) == (@arrives < minute < @crests)
  claim (result == :cresting) == (@crests <= minute <= @ebbs)
  claim (result == :falling) == (@ebbs < minute < @gone)
  claim (result == :behind) == (minute >= @gone)

  if minute < @arrives { return :ahead }
  if minute == @arrives { return :arriving }
  if minute < @crests { return :rising }
  if minute <= @ebbs { return :cresting }
  if minute < @gone { :falling } else { :behind }
}

pub fn Pulse.flow(self, minute: Minute) -> Flow {
  claim base_flow <= result <= @crest
  claim if minute <= @arrives or minute >= @gone { result == base_flow }
  claim if @crests <= minute <= @ebbs { result == @crest }

  // In between, it rises and falls at a steady rate, rounded down.
  claim if @arrives < minute < @crests {
    is_share(result - base_flow, @crest - base_flow, minute - @arrives, @crests - @arrives)
  }

  claim if @ebbs < minute < @gone {
    is_share(result - base_flow, @crest - base_flow, @gone - minute, @gone - @ebbs)
  }

  height = @crest - base_flow
  match @trend(minute) {
    :ahead | :arriving | :between | :behind => base_flow
    :rising => base_flow + height * (minute - @arrives) / (@crests - @arrives)
    :cresting => @crest
    :falling => base_flow + height * (@gone - minute) / (@gone - @ebbs)
  }
}

// Whether `share` is `part` out of `whole` of an amount, rounded down.
spec fn is_share(share: Int, amount: Int, part: Int, whole: Int) -> Bool {
  share * whole <= amount * part < (share + 1) * whole
}

// The water never drops on its way up to the crest, and never comes back afterward.
pub proof fn rises_once_and_falls_once(pulse: Pulse, earlier: Minute, later: Minute) {
  require earlier <= later

  claim if later <= pulse.ebbs { pulse.flow(earlier) <= pulse.flow(later) }
  claim if earlier >= pulse.crests { pulse.flow(earlier) >= pulse.flow(later) }
}

// A rise of ten minutes or more comes within a tenth of the crest of every flow on its way.
pub proof fn rise_passes_near(pulse: Pulse, flow: Flow) {
  require pulse.crests - pulse.arrives >= 10 and base_flow < flow <= pulse.crest

  claim any minute: Minute {
    minute <= pulse.crests and flow <= pulse.flow(minute) <= flow + pulse.crest / 10
  }

  // The first minute that has at least that flow is the one.
  spec rise = pulse.crests - pulse.arrives
  spec height = pulse.crest - base_flow
  spec after = ((flow - base_flow) * rise).ceil_div(height)

  // A minute adds only about a tenth of the height, so it can't overshoot by more.
  prove flow - base_flow <= height * after / rise <= flow - base_flow + pulse.crest / 10
  prove pulse.flow(pulse.arrives + after) == base_flow + height * after / rise
}

// The highest flow anywhere, which is at the dam.
pub fn Release.peak(self) -> Flow {
  claim result == @pulse_at(0).crest

  base_flow + @flow
}

pub fn Release.flow_at(self, place: Place, minute: Minute) -> Flow {
  claim 10 <= result <= 10 + @flow

  // A raft that's faster than the front, or slower than the tail, has none of the release.
  claim if 10 * minute <= 12 * place { result == 10 }
  claim if 10 * (minute - @minutes - gate_minutes) >= 16 * place { result == 10 }

  // No minute departs from the pulse's shape, as it rises, crests and falls.
  spec pulse = @pulse_at(place)
  claim result == pulse.flow(minute)

  @pulse_at(place).flow(minute)
}

// A kilometer or more downstream, the water comes later, lasts longer and stands no higher.
pub proof fn travels_and_spreads(release: Release, upstream: Place, downstream: Place) {
  require upstream + 10 <= downstream

  spec above = release.pulse_at(upstream)
  spec below = release.pulse_at(downstream)
  claim below.arrives > above.arrives and below.gone > above.gone
  claim below.gone - below.arrives > above.gone - above.arrives
  claim below.crest <= above.crest
}

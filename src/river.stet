// Makes a river from its number: the day's release, the rapids and the take-out.
import random { Rng }
import ./dam { Dam }
import ./rapid { Line, Rapid, Side, Tip }
import ./water { Flow, Minute, Place, Pulse, Release, base_flow }

const rapid_count = 12

const names: List<Text> = [
  "Anvil", "Bad Penny", "Boneyard", "Cheese Grater", "Corkscrew", "Devil's Elbow", "Dog Leg",
  "Eye Opener", "Gunsight", "Haystacks", "Iron Gate", "Jawbone", "Last Laugh", "Lost Paddle",
  "Maytag", "Millrace", "Mule Kick", "Otter Slide", "Pinball", "Rattlesnake", "Sawtooth",
  "Tax Collector", "Three Sisters", "Thunder Hole", "Washboard", "Widow's Lace",
]

pub data River { number: Int, release: Release, rapids: List<Rapid>, take_out: Place }
  where rapids.size > 0
    and (every i in 1..rapids.size { rapids[i - 1].place < rapids[i].place })
    and (every rapid in rapids { rapid.place < take_out })

// The guidebook names the one line that needs the most water, or that can take the least.
spec fn has_true_tip(rapid: Rapid) -> Bool {
  every other: Side {
    match rapid.tip {
      :rockiest(side) => other == side or rapid.line(side).low > rapid.line(other).low
      :biggest_waves(side) => other == side or rapid.line(side).high < rapid.line(other).high
    }
  }
}

// No line is clean without the release, and one is clean at some minute while it rises.
spec fn suits_the_release(rapid: Rapid, pulse: Pulse) -> Bool {
  (every line in rapid.lines { line.low > base_flow }) and any line in rapid.lines {
    any minute: Minute {
      minute <= pulse.crests and line.low <= pulse.flow(minute) <= line.high
    }
  }
}

pub fn River.new(number: Int) -> River uses nothing {
  claim never panics
  claim terminates
  claim result.number == number and result.rapids.size == 12 and result.rapids[0].place == 10
  claim every rapid in result.rapids {
    has_true_tip(rapid) and suits_the_release(rapid, result.release.pulse_at(rapid.place))
  }

  var rng = random.new(number), rapids = List<Rapid>(), place = 10
  release = Release { minutes: 15 * rng.between(8, 10), flow: 5 * rng.between(18, 24) }
  for at, name in rng.sample(names, rapid_count) {
    invariant rapids.size == at and 10 <= place <= 10 + 32 * at
    invariant if at > 0 { rapids[0].place == 10 } else { place == 10 }

    rapids.push(new_rapid(edit rng, name, place, release.pulse_at(place)))
    place += rng.between(18, 32)
  }

  River { number, release, rapids, take_out: place }
}

// That minute is clean on the whole flow too, whenever the dam is called, since a second release
// arrives only after the first has crested.
pub proof fn every_rapid_is_clean_at_some_minute(number: Int, dam: Dam) {
  spec river = River.new(number)
  claim if dam.release == river.release {
    every rapid in river.rapids {
      any line in rapid.lines {
        any minute: Minute { line.outcome(dam.flow_at(rapid.place, minute)) == :clean }
      }
    }
  }
}

// Every rapid has a deep line that's good early and gets the biggest waves, a shallow one that
// needs the most water, and one in between. They're sized to the crest, so that the choice matters
// all the way down the river.
fn new_rapid(edit rng: Rng, name: Str, place: Place, pulse: Pulse) -> Rapid {
  proved require 65 <= pulse.crest <= 130 and pulse.crests - pulse.arrives >= 10

  claim result.place == place and has_true_tip(result) and suits_the_release(result, pulse)

  crest = pulse.crest
  deep = new_line(edit rng, crest, low: (18, 38), high: (55, 84))
  between = new_line(edit rng, crest, low: (42, 66), high: (88, 112))
  shallow = new_line(edit rng, crest, low: (70, 115), high: (120, 150))

  // The deep line's range is too wide for the rising water to step over.
  proof water.rise_passes_near(pulse, deep.low)

  var sides: [Side; 3] = [:left, :middle, :right], lines = [between; 3]
  rng.shuffle(edit sides)
  (deep_side, shallow_side) = (sides[0], sides[1])
  lines[Int(deep_side)] = deep
  lines[Int(shallow_side)] = shallow

  tip: Tip = if rng.below(2) == 0 { :rockiest(shallow_side) } else { :biggest_waves(deep_side) }
  Rapid {
    name,
    place,
    lines,
    tip,
    run_minutes: rng.between(2, 4),
    scout_minutes: rng.between(25, 40),
    carry_minutes: rng.between(35, 55),
  }
}

// `low` and `high` are ranges to draw from, in percent of the crest.
fn new_line(edit rng: Rng, crest: Flow, low: (Int, Int), high: (Int, Int)) -> Line {
  Line {
    low: crest * rng.between(low.0, low.1) / 100,
    high: crest * rng.between(high.0, high.1) / 100,
  }
}

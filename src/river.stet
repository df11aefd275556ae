// Makes a river from its number: the day's release, the rapids and the take-out.
import random { Rng }
import ./rapid { Line, Rapid, Side, Tip }
import ./water { Flow, Place, Release }

const rapid_count = 12

const names: List<Text> = [
  "Anvil", "Bad Penny", "Boneyard", "Cheese Grater", "Corkscrew", "Devil's Elbow", "Dog Leg",
  "Eye Opener", "Gunsight", "Haystacks", "Iron Gate", "Jawbone", "Last Laugh", "Lost Paddle",
  "Maytag", "Millrace", "Mule Kick", "Otter Slide", "Pinball", "Rattlesnake", "Sawtooth",
  "Tax Collector", "Three Sisters", "Thunder Hole", "Washboard", "Widow's Lace",
]

pub data River { number: Int, release: Release, rapids: List<Rapid>, take_out: Place }
  where rapids.size > 0
    and (every i in 1..rapids.size { rapids[i - 1].place < rapids[i].place })
    and (every rapid in rapids { rapid.place < take_out })

pub fn River.new(number: Int) -> River uses nothing {
  var rng = random.new(number), rapids = List<Rapid>(), place = 10
  release = Release { minutes: 15 * rng.between(8, 10), flow: 5 * rng.between(18, 24) }
  for name in rng.sample(names, rapid_count) {
    rapids.push(new_rapid(edit rng, name, place, release.pulse_at(place).crest))
    place += rng.between(18, 32)
  }

  River { number, release, rapids, take_out: place }
}

// Every rapid has a deep line that's good early and gets the biggest waves, a shallow one that
// needs the most water, and one in between. They're sized to the crest, so that the choice matters
// all the way down the river.
fn new_rapid(edit rng: Rng, name: Str, place: Place, crest: Flow) -> Rapid {
  deep = new_line(edit rng, crest, low: (18, 38), high: (55, 84))
  between = new_line(edit rng, crest, low: (42, 66), high: (88, 112))
  shallow = new_line(edit rng, crest, low: (70, 115), high: (120, 150))

  var sides: [Side; 3] = [:left, :middle, :right], lines = [between; 3]
  rng.shuffle(edit sides)
  (deep_side, shallow_side) = (sides[0], sides[1])
  lines[Int(deep_side)] = deep
  lines[Int(shallow_side)] = shallow

  tip: Tip = if rng.below(2) == 0 { :rockiest(shallow_side) } else { :biggest_waves(deep_side) }
  Rapid {
    name,
    place,
    lines,
    tip,
    run_minutes: rng.between(2, 4),
    scout_minutes: rng.between(25, 40),
    carry_minutes: rng.between(35, 55),
  }
}

// `low` and `high` are ranges to draw from, in percent of the crest.
fn new_line(edit rng: Rng, crest: Flow, low: (Int, Int), high: (Int, Int)) -> Line {
  Line {
    low: crest * rng.between(low.0, low.1) / 100,
    high: crest * rng.between(high.0, high.1) / 100,
  }
}

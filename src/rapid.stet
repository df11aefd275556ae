// A rapid's three lines, and what a flow does to each. Too little water bares a line's rocks, and
// too much makes its waves break.
import ./water { Flow, Place }

pub type Side = left | middle | right

// 0 is harmless, 1 is a nuisance and 2 is a wreck.
pub type Severity = Int where 0 <= it <= 2

// How a run ends.
pub table Outcome | rocks: Severity | waves: Severity {
  clean           | 0               | 0
  scraped         | 1               | 0
  pinned          | 2               | 0
  swamped         | 0               | 1
  flipped         | 0               | 2
}

// A line is clean at flows from `low` to `high`.
pub data Line { low: Flow, high: Flow } where low <= high

pub fn Line.outcome(self, flow: Flow) -> Outcome {
  // The range that scouting reports is exact, and it says which hazard lies on each side.
  claim (result == :clean) == (@low <= flow <= @high)
  claim (result.rocks > 0) == (flow < @low)
  claim (result.waves > 0) == (flow > @high)

  // It takes less than 70% of the low end to pin a raft, and more than 120% of the high to flip it.
  claim (result == :pinned) == (100 * flow < 70 * @low)
  claim (result == :scraped) == (70 * @low <= 100 * flow < 100 * @low)
  claim (result == :swamped) == (100 * @high < 100 * flow <= 120 * @high)
  claim (result == :flipped) == (100 * flow > 120 * @high)

  if flow * 10 < @low * 7 { return :pinned }
  if flow < @low { return :scraped }
  if flow <= @high { return :clean }
  if flow * 10 <= @high * 12 { :swamped } else { :flipped }
}

// More water never makes the rocks worse, or the waves better.
pub proof fn water_trades_rocks_for_waves(line: Line, less: Flow, more: Flow) {
  require less <= more
  claim line.outcome(more).rocks <= line.outcome(less).rocks
  claim line.outcome(more).waves >= line.outcome(less).waves
}

// The one thing that the guidebook knows about a rapid.
pub type Tip = rockiest(Side) | biggest_waves(Side)

pub type TaskMinutes = Int where 1 <= it <= 120

pub data Rapid {
  name: Text,
  place: Place,
  lines: [Line; 3],
  tip: Tip,
  run_minutes: TaskMinutes,
  scout_minutes: TaskMinutes,
  carry_minutes: TaskMinutes,
}

pub fn Rapid.line(self, side: Side) -> Line {
  claim result == match side {
    :left => @lines[0]
    :middle => @lines[1]
    :right => @lines[2]
  }

  @lines[Int(side)]
}

// Whitewater's classes I to V.
pub type Class = Int where 1 <= it <= 5

// What can be seen from the raft: the worst rocks and waves, but not which lines they're on.
pub data Glance { class: Class, rocks: Severity, waves: Severity }

pub fn Rapid.glance(self, flow: Flow) -> Glance {
  // A glance neither hides a hazard nor makes one up.
  claim every line in @lines {
    line.outcome(flow).rocks <= result.rocks and line.outcome(flow).waves <= result.waves
  }

  claim any line in @lines { line.outcome(flow).rocks == result.rocks }
  claim any line in @lines { line.outcome(flow).waves == result.waves }
  claim (result.class == 1) == every line in @lines { line.outcome(flow) == :clean }

  // The class and the worst hints, worked out from how the three runs would end.
  spec nuisances = @lines.count(line => line.outcome(flow) is :scraped | :swamped)
  spec wrecks = @lines.count(line => line.outcome(flow) is :pinned | :flipped)
  claim result.class == min(1 + nuisances + 2 * wrecks, 5)
  claim (result.rocks == 2) == any line in @lines { line.outcome(flow) == :pinned }
  claim (result.waves == 2) == any line in @lines { line.outcome(flow) == :flipped }

  left = @line(:left).outcome(flow)
  middle = @line(:middle).outcome(flow)
  right = @line(:right).outcome(flow)
  danger = left.severity() + middle.severity() + right.severity()
  Glance {
    class: min(1 + danger, 5),
    rocks: max(left.rocks, max(middle.rocks, right.rocks)),
    waves: max(left.waves, max(middle.waves, right.waves)),
  }
}

pub fn Outcome.severity(self) -> Severity { max(@rocks, @waves) }

// What a trip is worth.
import ./trip { Crossing, Trip }

pub const points_per_class = 10
pub const wreck_penalty = 50

// A clean run pays more on bigger water and at a harder rapid.
pub fn points(crossing: Crossing) -> Int {
  claim (result > 0) == (crossing is :ran(run) and run.outcome == :clean)
  claim (result < 0) == (crossing is :ran(run) and run.outcome is :pinned | :flipped)

  :ran(run) = crossing else return 0
  match run.outcome {
    :clean => run.flow + points_per_class * run.class
    :scraped | :swamped => 0
    :pinned | :flipped => -wreck_penalty
  }
}

pub fn total(trip: Trip) -> Int { trip.crossings.sum(crossing => points(crossing)) }

pub fn rank(score: Int) -> Str {
  if score >= 1400 { return "River legend" }
  if score >= 1150 { return "Head guide" }
  if score >= 800 { return "Guide" }
  if score >= 300 { return "Trainee" }
  if score >= 0 { "Hiker with a boat" } else { "Driftwood" }
}

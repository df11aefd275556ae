// What a trip is worth.
import ./trip { Crossing, Trip }

pub const points_per_class = 10
pub const wreck_penalty = 50
pub const call_price = 250

// A clean run pays more on bigger water and at a harder rapid.
pub fn points(crossing: Crossing) -> Int {
  claim (result > 0) == (crossing is :ran(run) and run.outcome == :clean)
  claim (result < 0) == (crossing is :ran(run) and run.outcome is :pinned | :flipped)
  claim if crossing is :ran(run) and result > 0 { result == run.flow + 10 * run.class }
  claim if result < 0 { result == -50 }

  :ran(run) = crossing else return 0
  match run.outcome {
    :clean => run.flow + points_per_class * run.class
    :scraped | :swamped => 0
    :pinned | :flipped => -wreck_penalty
  }
}

pub fn total(trip: Trip) -> Int {
  won = trip.crossings.sum(crossing => points(crossing))
  if trip.called is none { won } else { won - call_price }
}

// The score starts at 0, and changes only by the points of each new crossing, and by 250 for the
// call.
pub proof fn each_crossing_counts_once(earlier: Trip, later: Trip, crossing: Crossing) {
  spec paid = paid_for_call(later) - paid_for_call(earlier)
  claim if earlier.crossings.is_empty() { total(earlier) == -paid_for_call(earlier) }
  claim if later.crossings == earlier.crossings { total(later) == total(earlier) - paid }
  claim if later.crossings == earlier.crossings + [crossing] {
    total(later) == total(earlier) + points(crossing) - paid
  }
}

spec fn paid_for_call(trip: Trip) -> Int { 250 * trip.log.count(step => step.action is :call_dam) }

// Points that were won stay won: apart from the price of a call, the score falls only if a later
// run ends in a pin or a flip.
pub proof fn only_a_wreck_or_the_call_lowers_the_score(earlier: Trip, later: Trip) {
  require earlier.crossings.is_prefix_of(later.crossings)
  require every crossing in later.crossings[earlier.crossings.size..] {
    not (crossing is :ran(run) and run.outcome is :pinned | :flipped)
  }

  claim total(later) >= total(earlier) - (paid_for_call(later) - paid_for_call(earlier))
}

pub fn rank(score: Int) -> Str {
  if score >= 1400 { return "River legend" }
  if score >= 1150 { return "Head guide" }
  if score >= 800 { return "Guide" }
  if score >= 300 { return "Trainee" }
  if score >= 0 { "Hiker with a boat" } else { "Driftwood" }
}

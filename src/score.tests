import ./rapid { Outcome }
import ./samples { sample_trip }
import ./trip { Run }

fn run_that_ends(outcome: Outcome) -> Crossing {
  :ran(Run { side: :left, flow: 80, class: 3, outcome })
}

test "a clean run scores its flow and class, and a wreck loses points" {
  expect points(run_that_ends(:clean)) == 110
  expect points(run_that_ends(each(:scraped, :swamped))) == 0
  expect points(run_that_ends(each(:pinned, :flipped))) == -50
  expect points(:carried) == 0
}

test "the total adds up every rapid" {
  expect total(sample_trip([])) == 0
  expect total(sample_trip([:run(:left), :recover, :paddle_on, :carry])) == -50
}

test "each rank begins at its score" {
  expect [-1, 0, 299, 300, 800, 1150, 1399, 1400].map(score => "{rank(score)}").join(", ")
    == "Driftwood, Hiker with a boat, Hiker with a boat, Trainee, Guide, Head guide, Head guide, River legend"
}

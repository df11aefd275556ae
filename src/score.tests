import ./rapid { Outcome }
import ./testing/samples { sample_trip }
import ./trip { Run }

fn run_that_ends(outcome: Outcome) -> Crossing {
  :ran(Run { side: :left, flow: 80, class: 3, outcome })
}

test "a clean run scores its flow and class, and a wreck loses points" {
  expect points(run_that_ends(:clean)) == 110
  expect points(run_that_ends(each(:scraped, :swamped))) == 0
  expect points(run_that_ends(each(:pinned, :flipped))) == -50
  expect points(:carried) == 0
}

test "the total adds up every rapid" {
  expect total(sample_trip([])) == 0
  expect total(sample_trip([:run(:left), :recover, :paddle_on, :carry])) == -50
}

test "a call costs 250 at once, and only once" {
  expect total(sample_trip([:call_dam])) == -250
  expect total(sample_trip([:call_dam, :run(:left), :recover, :paddle_on, :carry])) == -300
}

test rank {
  -1   => "Driftwood"
  0    => "Hiker with a boat"
  299  => "Hiker with a boat"
  300  => "Trainee"
  799  => "Trainee"
  800  => "Guide"
  1149 => "Guide"
  1150 => "Head guide"
  1399 => "Head guide"
  1400 => "River legend"
}

import ./samples { sample_trip }

test "running before the water comes pins the raft, which has to be freed" {
  var trip = sample_trip([:run(:middle)])
  expect trip.stage == :in_trouble(:pinned) and trip.minute == 3
  expect trip.act(:paddle_on) fails NotOnOffer { .. }

  trip.act(:recover)
  expect trip.stage == :below and trip.minute == 48
}

test "a scout's report follows the water, and is forgotten at the next rapid" {
  expect sample_trip([]).report(:left) is none
  expect sample_trip([:scout]).report(:left)?.outcome == :clean
  expect sample_trip([:scout, :wait]).report(:left)?.outcome == :swamped
  expect sample_trip([:scout, :wait, :wait]).report(:left)?.outcome == :flipped
  expect sample_trip([:scout, :run(:left), :paddle_on]).report(:left) is none
}

test "a rapid is scouted only once" { expect sample_trip([:scout, :scout]) fails NotOnOffer { .. } }

test "a raft that leaves on the first of the water gains on it" {
  // It leaves 13 minutes after the front, on a flow of 49, and arrives 4 minutes after it.
  trip = sample_trip([:scout, :run(:left), :paddle_on])
  expect trip.minute == 20 + 3 + 41 and trip.pulse().arrives == 60
  expect trip.flow() < sample_trip([:scout]).flow()
}

test "a raft that waits too long is left behind, and crawls" {
  var trip = sample_trip([])
  for _ in 0..16 { trip.act(:wait) }
  trip.act(:carry)
  expect trip.pulse().phase(trip.minute) == :behind
  expect trip.minutes_for(:paddle_on) == 5 * 16
}

test "nothing is on offer at the take-out" (action: Action) {
  trip = sample_trip([:carry, :paddle_on, :carry, :paddle_on])
  expect trip.stage == :finished and trip.place() == 80
  expect trip.minutes_for(action) is none
}

test "the same river and choices give the same trip" (number: Int, choices: List<Action>) {
  var first = Trip.new(River.new(number)), second = Trip.new(River.new(number))
  for action in choices {
    if first.minutes_for(action) is not none { first.act(action) }
  }

  for step in first.log {
    expect (second.stop, second.minute) == (step.stop, step.start)
    second.act(step.action)
  }

  expect second == first
}

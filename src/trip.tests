import ./testing/samples { sample_river, sample_trip }

test "running before the water comes pins the raft, which has to be freed" {
  var trip = sample_trip([:run(:middle)])
  expect trip.stage == :in_trouble(:pinned) and trip.minute == 3
  expect trip.act(:paddle_on) fails NotOnOffer { .. }

  trip.act(:recover)
  expect trip.stage == :below and trip.minute == 48
}

test "recovering takes 15 minutes after a scrape or a swamping, 35 after a flip and 45 after a pin" {
  (actions, mishap, minutes) = each<(List<Action>, Outcome, Int)>(
    ([:scout, :run(:right)], :scraped, 15),
    ([:scout, :wait, :run(:middle)], :swamped, 15),
    ([:scout, :run(:left)], :flipped, 35),
    ([:run(:left)], :pinned, 45),
  )
  var trip = sample_trip(actions)
  expect trip.stage == :in_trouble(mishap)

  began = trip.minute
  trip.act(:recover)
  expect trip.minute == began + minutes
}

test "a scout's report follows the water, and is forgotten at the next rapid" {
  expect sample_trip([]).report(:left) is none
  expect sample_trip([:scout]).report(:middle)?.outcome == :clean
  expect sample_trip([:scout]).report(:right)?.outcome == :scraped
  expect sample_trip([:scout, :wait]).report(:middle)?.outcome == :swamped
  expect sample_trip([:scout, :wait]).report(:right)?.outcome == :clean
  expect sample_trip([:scout, :run(:middle), :paddle_on]).report(:left) is none
}

test "only a scouted line that's clean now has a time" {
  crest = [Action.wait, :wait, :wait, :wait, :wait]
  expect sample_trip(crest).clean_to(:right) is none
  expect sample_trip(crest + [:scout]).clean_to(:right) is not none
  expect sample_trip([:scout, :wait, :run(:right)]).clean_to(:right) is none
  expect sample_trip([:scout, :wait, :carry]).clean_to(:right) is none

  // One has waves, and the other rocks, though both will be clean later.
  expect sample_trip([:scout]).clean_to(each(:left, :right)) is none
}

test "a line is clean to the last minute that has its low end" {
  // The flow is 94 at minute 164, and 87 at 165.
  (low, last) = each((95, 163), (94, 164), (88, 164), (87, 165))
  var today = sample_river()
  today.rapids[0].lines[2].low = low
  var trip = Trip.new(today)
  for action in [Action.scout, :wait] { trip.act(action) }
  expect trip.clean_to(:right) == last
}

test "a line that needs no release stays clean for good, and so has no time" {
  var today = sample_river()
  today.rapids[0].lines[2].low = water.base_flow
  var trip = Trip.new(today)
  trip.act(:scout)
  expect trip.report(:right)?.outcome == :clean and trip.clean_to(:right) is none
}

test "a line that the rise will swamp is clean only until then" {
  // The flow is 82 at minute 20, the line's high end of 100 at 22, and 109 at 23.
  expect sample_trip([:scout]).clean_to(:middle) == 22
}

test "a rapid is scouted only once" { expect sample_trip([:scout, :scout]) fails NotOnOffer { .. } }

test "a raft that leaves on the first of the crest outruns the water" {
  trip = sample_trip([:scout, :run(:middle), :paddle_on])
  expect trip.minute == 20 + 3 + 31 and trip.pulse().arrives == 72
  expect trip.flow() == water.base_flow
}

test "a raft that waits too long is left behind, and crawls" {
  var trip = sample_trip([])
  for _ in 0..28 { trip.act(:wait) }
  trip.act(:carry)
  expect trip.pulse().trend(trip.minute) == :behind
  expect trip.minutes_for(:paddle_on) == 5 * 18
}

test "nothing is on offer at the take-out" (action: Action) {
  trip = sample_trip([:carry, :paddle_on, :carry, :paddle_on])
  expect trip.stage == :finished and trip.place() == 80
  expect trip.minutes_for(action) is none
}

test "the same river and choices give the same trip" (number: Int, choices: List<Action>) {
  var first = Trip.new(River.new(number)), second = Trip.new(River.new(number))
  for action in choices {
    if first.minutes_for(action) is not none { first.act(action) }
  }

  for step in first.log {
    expect (second.stop, second.minute) == (step.stop, step.start)
    second.act(step.action)
  }

  expect second == first
}

test "a call takes 10 minutes, and keeps the raft and its report where they are" {
  trip = sample_trip([:scout, :call_dam])
  expect trip.minute == 30 and trip.called == 20 and trip.stop == 0
  expect trip.report(:right)?.outcome == :clean
}

test "the dam is called only once, and only from above a rapid" {
  trip = sample_trip(
    each<List<Action>>([:call_dam], [:call_dam, :carry, :paddle_on], [:carry], [:run(:left)])
  )
  expect trip.minutes_for(:call_dam) is none
}

test "the gates reopen as the call ends, but not before they have shut" {
  (waits, reopens) = each((0, 160), (29, 160), (30, 160), (31, 165), (200, 1010))
  trip = sample_trip(List.filled(waits, Action.wait) + [:call_dam])
  expect trip.dam().reopens == reopens
}

test "a line that was scouted as clean can flip in a surge that's called afterward" {
  // At Lower the first release crests at 104. The second one crests at minute 248, on its tail.
  var trip = sample_trip([:scout, :run(:middle), :paddle_on, :scout])
  expect trip.report(:middle)?.line == Line { low: 50, high: 100 }

  trip.act(:call_dam)
  while trip.minute < 248 { trip.act(:wait) }
  expect trip.minute == 249 and trip.flow() == 123 and trip.report(:middle)?.outcome == :flipped

  trip.act(:run(:middle))
  expect trip.stage == :in_trouble(:flipped)
}

test "a wait for water lasts until the next arrival, and keeps the report" {
  expect sample_trip([:wait_for_water]).minute == 12
  expect sample_trip([:call_dam, :wait_for_water]).minute == 12

  trip = sample_trip([:scout, :call_dam, :wait_for_water])
  expect trip.minute == 160 + 12 and trip.stage == :scouted
}

test "there's no waiting for water that has arrived, or from below a rapid" {
  trip = sample_trip(
    each<List<Action>>(
      [:wait_for_water],
      [:scout],
      [:run(:left)],
      [:call_dam, :carry],
      [:call_dam, :wait_for_water, :wait_for_water],
    )
  )
  expect trip.minutes_for(:wait_for_water) is none
}

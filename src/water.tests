const release = Release { minutes: 150, flow: 100 }

test "at the dam, the flow follows the gates" {
  flows = [0, 5, 10, 150, 155, 160].map(minute => release.flow_at(0, minute))
  expect flows == [10, 60, 110, 110, 60, 10]
}

test "30 km down, the pulse is six hours late, longer and lower" {
  expect release.pulse_at(300)
    == Pulse { arrives: 360, crests: 400, ebbs: 510, gone: 640, crest: 86 }
}

test "the river is back to its base flow ever after" {
  expect release.flow_at(400, Int.max_value()) == base_flow
}

test "the water that leaves the dam passes every place, but for rounding" (
  any: Release,
  place: Place,
) {
  var passed = 0
  for minute in 0..1000 { passed += any.flow_at(place, minute) - base_flow }

  // Rounding down the crest, and then each minute's flow, loses less than 1 each.
  pulse = any.pulse_at(place)
  lost = any.flow * any.minutes - passed
  expect 0 <= lost < 2 * (pulse.gone - pulse.arrives)
}

test "the flow rises once and falls once" (any: Release, place: Place) {
  pulse = any.pulse_at(place)
  for minute in 0..1000 {
    change = pulse.flow(minute + 1) - pulse.flow(minute)
    expect if minute < pulse.crests { change >= 0 } else { change <= 0 }
  }
}

const release = Release { minutes: 150, flow: 100 }

type Delay = Int where 0 <= it <= 300

test "at the dam, the gates shut and then open again" {
  dam = Dam { release, reopens: 160 }
  flows = [150, 155, 160, 165, 170, 310, 320].map(minute => dam.flow_at(0, minute))
  expect flows == [110, 60, 10, 60, 110, 110, 10]
}

test "30 km down, the second front has caught the first tail, and their water adds up" {
  // Each crests at 86. The first falls from minute 510 to 640, and the second rises from 520
  // to 560.
  dam = Dam { release, reopens: 160 }
  flows = [510, 520, 540, 560, 640, 670, 800].map(minute => dam.flow_at(300, minute))
  expect flows == [86, 80, 106, 132, 86, 86, 10]
}

test "two releases bring exactly twice the water of one" (
  any: Release,
  delay: Delay,
  place: Place,
) {
  dam = Dam { release: any, reopens: any.minutes + 10 + delay }
  one = List.filled_by(1500, minute => any.flow_at(place, minute) - 10)
  two = List.filled_by(1500, minute => dam.flow_at(place, minute) - 10)
  expect two.sum() == 2 * one.sum()
}

test "a release at the end of time changes nothing before it" {
  dam = Dam { release, reopens: Int.max_value() }
  expect dam.flow_at(0, 60) == 110 and dam.flow_at(0, Int.max_value()) == 10
}

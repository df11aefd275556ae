import ./river { River }

const release = Release { minutes: 150, flow: 100 }

type Delay = Int where 0 <= it <= 300

test "at the dam, the gates shut and then open again" {
  dam = Dam { release, reopens: 160 }
  flows = [150, 155, 160, 165, 170, 310, 320].map(minute => dam.flow_at(0, minute))
  expect flows == [110, 60, 10, 60, 110, 110, 10]
}

test "30 km down, the second front has caught the first tail, and their water adds up" {
  // Each crests at 86. The first falls from minute 510 to 640, and the second rises from 520
  // to 560.
  dam = Dam { release, reopens: 160 }
  flows = [510, 520, 540, 560, 640, 670, 800].map(minute => dam.flow_at(300, minute))
  expect flows == [86, 80, 106, 132, 86, 86, 10]
}

test "each release's times at a place are on the trip's clock" {
  dam = Dam { release, reopens: 160 }
  times = [dam.first_at(300), dam.last_at(300)].map(
    passage => (passage.arrives(), passage.crests(), passage.ebbs(), passage.gone())
  )
  expect times == [(360, 400, 510, 640), (520, 560, 670, 800)]
  expect Dam { release }.last_at(300) == dam.first_at(300)
}

test "two releases bring exactly twice the water of one" (
  any: Release,
  delay: Delay,
  place: Place,
) {
  dam = Dam { release: any, reopens: any.minutes + 10 + delay }
  one = List.filled_by(1500, minute => any.flow_at(place, minute) - 10)
  two = List.filled_by(1500, minute => dam.flow_at(place, minute) - 10)
  expect two.sum() == 2 * one.sum()
}

test "a release at the end of time changes nothing before it" {
  dam = Dam { release, reopens: Int.max_value() }
  expect dam.flow_at(0, 60) == 110 and dam.flow_at(0, Int.max_value()) == 10
  expect dam.trend(10, 60) == :cresting and dam.trend(10, Int.max_value()) == :between
  expect dam.last_at(10).minutes_to_arrival(Int.max_value()) == 12
}

test "the trend is the whole river's" {
  dam = Dam { release, reopens: 160 }
  minutes = [359, 360, 400, 519, 520, 521, 560, 561, 640, 671, 800]
  expect minutes.map(minute => dam.trend(300, minute)) == [
    :ahead,
    :arriving,
    :cresting,
    :falling,
    :arriving,
    :rising,
    :cresting,
    :falling,
    :cresting,
    :falling,
    :behind,
  ]
  expect Dam { release, reopens: 500 }.trend(300, each(640, 859)) == :between
  expect Dam { release, reopens: 500 }.trend(300, 860) == :arriving
}

test "the river does what its trend says, and is never above its highest" (
  any: Release,
  delay: Delay,
  place: Place,
) {
  dam = Dam { release: any, reopens: any.minutes + 10 + delay }
  flows = List.filled_by(1500, minute => dam.flow_at(place, minute))
  expect flows.max() == dam.highest_at(place)

  // Each release is rounded down by itself. So where the front gains less than 1 a minute, which
  // takes a weaker release than any river has, the sum can slip by 1 on its way up.
  pulse = any.pulse_at(place)
  slip = if pulse.crest - 10 < pulse.crests - pulse.arrives { 1 } else { 0 }
  for minute in 1..1490 {
    (before, now, next) = (flows[minute - 1], flows[minute], flows[minute + 1])
    expect match dam.trend(place, minute) {
      :ahead => flows[..minute + 1].max() == 10
      :arriving if minute == pulse.arrives => flows[..minute + 1].max() == 10
      :rising => before <= now + slip and now <= next + slip
      :cresting => now >= next and (now == pulse.crest or now == dam.highest_at(place))
      :falling => before >= now >= next
      :between | :arriving => before >= now and flows[minute..].max() == dam.highest_at(place)
      :behind => flows[minute..].max() == 10
    }
  }
}

type Start = Int where 0 <= it <= 1200

test "the highest flow in a stretch of time is found" (
  number: Int,
  delay: Delay,
  place: Place,
  first: Start,
  length: Delay,
) {
  today = River.new(number).release
  dam = Dam {
    release: today,
    reopens: each<Minute?>(none, today.minutes + 10, today.minutes + 10 + delay),
  }

  flows = List.filled_by(length + 1, minute => dam.flow_at(place, first + minute))
  expect flows.max() == dam.highest_during(place, first, first + length)
}

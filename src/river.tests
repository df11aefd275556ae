test "a number always makes the same river, and the next number another" (number: u32) {
  expect River.new(number) == River.new(number)
  expect River.new(number).rapids != River.new(Int(number) + 1).rapids
}

// Players pass rivers on by number, so only a deliberate retuning may change these.
test "river 1 is the river that it has always been" {
  river = River.new(1)
  expect river.release == Release { minutes: 150, flow: 105 } and river.take_out == 335
  expect river.rapids[0] == Rapid {
    name: "Maytag",
    place: 10,
    lines: [Line { low: 81, high: 136 }, Line { low: 49, high: 113 }, Line { low: 33, high: 91 }],
    tip: :biggest_waves(:right),
    run_minutes: 3,
    scout_minutes: 31,
    carry_minutes: 39,
  }

  expect river.rapids[11] == Rapid {
    name: "Tax Collector",
    place: 306,
    lines: [Line { low: 51, high: 95 }, Line { low: 66, high: 123 }, Line { low: 30, high: 53 }],
    tip: :rockiest(:middle),
    run_minutes: 2,
    scout_minutes: 37,
    carry_minutes: 45,
  }
}

test "a river has twelve rapids, each with its own name" (number: Int) {
  expect Set.of(River.new(number).rapids.map(rapid => rapid.name)).size == 12
}

test "the guidebook's tip is true" (number: Int) {
  for rapid in River.new(number).rapids {
    for other in Side.all {
      expect match rapid.tip {
        :rockiest(side) => other == side or rapid.line(side).low > rapid.line(other).low
        :biggest_waves(side) => other == side or rapid.line(side).high < rapid.line(other).high
      }
    }
  }
}

test "every rapid needs the release, and has a clean line while it passes" (number: Int) {
  river = River.new(number)
  for rapid in river.rapids {
    expect rapid.lines.all(line => line.outcome(water.base_flow) != :clean)

    pulse = river.release.pulse_at(rapid.place)
    flows = List.filled_by(pulse.gone, minute => pulse.flow(minute))
    expect flows.any(flow => rapid.lines.any(line => line.outcome(flow) == :clean))
  }
}

test "the extreme numbers make rivers too" {
  expect River.new(each(Int.min_value(), -1, 0, Int.max_value())).rapids.size == 12
}

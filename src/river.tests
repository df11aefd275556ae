test "a number always makes the same river, and the next number another" (number: u32) {
  expect River.new(number) == River.new(number)
  expect River.new(number).rapids != River.new(Int(number) + 1).rapids
}

test "a river has twelve rapids, each with its own name" (number: Int) {
  expect Set.of(River.new(number).rapids.map(rapid => rapid.name)).size == 12
}

test "the guidebook's tip is true" (number: Int) {
  for rapid in River.new(number).rapids {
    for other in Side.all {
      expect match rapid.tip {
        :rockiest(side) => other == side or rapid.line(side).low > rapid.line(other).low
        :biggest_waves(side) => other == side or rapid.line(side).high < rapid.line(other).high
      }
    }
  }
}

test "every rapid needs the release, and has a clean line while it passes" (number: Int) {
  river = River.new(number)
  for rapid in river.rapids {
    expect rapid.lines.all(line => line.outcome(water.base_flow) != :clean)

    pulse = river.release.pulse_at(rapid.place)
    flows = List.filled_by(pulse.gone, minute => pulse.flow(minute))
    expect flows.any(flow => rapid.lines.any(line => line.outcome(flow) == :clean))
  }
}

test "the extreme numbers make rivers too" {
  expect River.new(each(Int.min_value(), -1, 0, Int.max_value())).rapids.size == 12
}

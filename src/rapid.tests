const rapid = Rapid {
  name: "Sample",
  place: 10,
  lines: [Line { low: 20, high: 60 }, Line { low: 40, high: 90 }, Line { low: 55, high: 130 }],
  tip: :rockiest(:right),
  run_minutes: 3,
  scout_minutes: 20,
  carry_minutes: 40,
}

test "a line pins below 70% of its range, and flips above 120%" {
  line = Line { low: 50, high: 100 }
  expect line.outcome(34) == :pinned
  expect line.outcome(each(35, 49)) == :scraped
  expect line.outcome(each(50, 100)) == :clean
  expect line.outcome(each(101, 120)) == :swamped
  expect line.outcome(121) == :flipped
}

test "one rapid goes from a rock garden to easy to huge as the water rises" {
  expect rapid.glance(10) == Glance { class: 5, rocks: 2, waves: 0 }
  expect rapid.glance(30) == Glance { class: 4, rocks: 2, waves: 0 }
  expect rapid.glance(50) == Glance { class: 2, rocks: 1, waves: 0 }
  expect rapid.glance(58) == Glance { class: 1, rocks: 0, waves: 0 }
  expect rapid.glance(80) == Glance { class: 3, rocks: 0, waves: 2 }
  expect rapid.glance(160) == Glance { class: 5, rocks: 0, waves: 2 }
}

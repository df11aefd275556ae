// The screen's tests take their times from `clock`, so this checks it by counting the minutes.
test "the clock goes up a minute at a time, through several midnights" {
  var minute = 0
  for day in 0..4 {
    for hour in (if day == 0 { 8 } else { 0 })..24 {
      for past in 0..60 {
        time = "{hour / 10}{hour % 10}:{past / 10}{past % 10}"
        expect clock(minute) == if day == 0 { time } else { "{time}+{day}d" }
        minute += 1
      }
    }
  }
}

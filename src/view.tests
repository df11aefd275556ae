// The screen as a whole: its size, its title bar, and going from one trip to the next. Each part of
// the screen has tests of its own.
import ./testing/guides { trip_count, whole_trip }
import ./testing/keys { MoveKey }
import ./testing/player { Player, called_at_once, on_river, on_sample_river }

test "a terminal that's too small takes no moves until it's larger" {
  var player = on_sample_river()
  player.session.resize(each((79, 24), (80, 23)))
  expect player.press("w").contains("at least 80 by 24") and player.app.trip.minute == 0

  player.session.resize((120, 40))
  expect player.press("w").contains("08:05   Score 0")
}

test "a larger terminal has the screen in its middle" {
  var player = on_river(1)
  player.session.resize((101, 31))
  title = " ".repeat(11) + "Ride the Dam Release"
  expect player.press("").rows[3].starts_with(title)

  asked = player.press("wq")
  expect asked.rows[3].starts_with(title)
  expect asked.rows[15].starts_with(" ".repeat(27) + "Quit this trip?")
}

test "every screen fits, under a title bar with the river, the time and the score" {
  number = each(0..trip_count)
  for sight in whole_trip(number) {
    (minute, points) = (sight.trip.minute, score.total(sight.trip))
    expect sight.title_bar().ends_with("River {number}   {look.clock(minute)}   Score {points}")
    expect sight.title_bar().starts_with(" Ride the Dam Release ")
    expect sight.title_bar().contains("? help  q quit") == (sight.trip.stage is not :finished)
    expect sight.rows.size == 24 and not sight.rows.any(row => row.contains("…"))
  }
}

test "the game's name gives way to the keys on the river alone, even while q is asking" {
  (keys, is_on_river) = each(("", true), ("wq", true), ("wq ?", false), ("wq ?q", false))
  sight = on_river(Int.min_value()).press(keys)
  expect sight.contains("Quit this trip?") == keys.ends_with("q")
  expect sight.title_bar().contains("? help  q quit") == is_on_river
  expect sight.title_bar().contains("Ride the Dam Release") == not is_on_river
}

test "the widest river number and a wait of months still leave the title and the costs whole" {
  var player = on_river(Int.min_value())
  player.wait(30_000)
  screen = player.press("c")
  expect screen.contains(
    "River -9223372036854775808   {look.clock(player.app.trip.minute)}   Score 0"
  )
  expect screen.contains("? help  q quit")
  expect screen.minutes_shown("Space") == player.app.trip.minutes_for(:paddle_on)
}

test "a call that's made months late still leaves every time and flow whole" {
  var player = on_river(Int.min_value())
  player.wait(30_000)
  for key in "wdu{"wwww".repeat(5)}c c ".chars {
    screen = player.press("{key}")
    expect screen.contains("+104d") and not screen.contains("…")
  }

  expect not player.press("c ".repeat(10)).contains("…")
}

test "any trip can be finished, and the same keys give the same chart" (
  number: Int,
  presses: List<MoveKey>,
) {
  keys = presses.map(press => "{press.typed}").join("") + "c  ".repeat(12)
  var player = on_river(number)
  ending = player.press(keys)
  expect ending.contains("Final score") and not ending.contains("…")

  // The take-out has a mark too, and the legend has both.
  expect ending.text.count("●") + ending.text.count("○") == 12 + 3

  expect player.press("a").contains("08:00   Score 0")
  expect player.press(keys) == ending
}

test "n starts a new river, but only once the trip is over" {
  var player = on_sample_river()
  expect player.press("cna").contains("Carried")
  expect player.press(" c n").contains("rapid 1 of 12")
}

test "a starts the same river afresh, and n another one" {
  sights = whole_trip(25)
  var player = Player.new(App { trip: sights[sights.size - 1].trip })
  expect player.press("lmrscwud \r").contains("Final score")

  var again = Player.new(player.app)
  _ = again.press("a")
  expect again.app.trip == sights[0].trip

  var numbers = Set<Int>()
  for _ in 0..20 {
    _ = player.press("n")
    number = player.app.trip.river.number
    expect 1 <= number <= 99_999 and player.app.trip == App.new(number).trip
    numbers.add(number)
    _ = player.press("c ".repeat(12))
  }

  expect numbers.size > 1
}

test "the next trip begins without the last one's call" {
  var player = called_at_once(12)
  key = each("a", "n")
  fresh = player.press(key)
  expect fresh.says("08:00 Score 0") and fresh.says("d Call the dam")
  expect fresh.says("08:12 Arrives") and fresh.trip.dam().reopens is none
  if key == "n" { return }

  again = player.press("c ".repeat(12))
  expect again.says("Final score 0: Hiker with a boat You took out at 23:07")
  expect not again.says("Called") and not again.says("▼")
}

const readme: [u8] = embed "../README.md"

test "the example in README.md runs as shown" {
  var player = Player.new(App.new(1))
  rows = player.press(" s").rows.filter(row => not row.is_blank())
  expect readme.contains(rows.map(row => "    {row}\n").join(""))
  expect player.press("m").card_row(0) == "Clean! +143 points"
  expect player.press(" ").panel_titles().contains("Iron Gate")

  _ = player.press("qy")
  expect player.session.has_quit()
}

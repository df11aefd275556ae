// The keys, and screens that were worked out by hand. Each part of the screen also has tests of its
// own, which read it all through whole trips.
import ./rapid { Side }
import ./testing/guides { trip_count, whole_trip }
import ./testing/keys { MoveKey, key_for }
import ./testing/player { Carries, Player, Waits, on_river, on_sample_river }
import ./testing/sight { Sight }

// The minutes in the menu's row for these keys.
fn minutes_shown(screen: Sight, keys: Str) -> Int? {
  row = try screen.rows.first_where(row => row.starts_with(" {keys}  ") and row.contains(" min "))
  (before, _) = row.cut_text(" min ")
  (try before.words().last()).to_int()
}

test "the menu shows each action's minutes, and the water that it leads to" {
  screen = on_sample_river().press("")
  expect screen.contains("l m r  Run left, middle or right   3 min   on the 10 m³/s here now")
  expect screen.contains(
    "s      Scout the three lines      20 min   until 08:20, with 82 m³/s here"
  )
  expect screen.contains(
    "c      Carry around it            40 min   until 08:40, with 109 m³/s here"
  )
  expect screen.contains(
    "w      Wait in the eddy            5 min   until 08:05, with 10 m³/s here"
  )
  expect on_sample_river()
    .press("sm")
    .contains("Paddle to Lower            31 min   until 08:54, with 10 m³/s there")
  expect on_sample_river().press("m").contains("Space  Haul the raft free         45 min")
}

test "the letters and the arrows run the lines that they name" {
  key = each(MoveKey.l, :m, :r, :left, :up, :right)
  expect on_sample_river().press(key.typed).trip.log.map(step => step.action) == key.moves
}

test "one press of Space recovers, and doesn't also paddle on" {
  var player = on_sample_river()
  _ = player.press(each("m ", "m\r"))
  expect player.app.trip.stage == :below
}

test "a key costs the minutes on the screen, or nothing if it isn't there" (
  number: Int,
  presses: List<MoveKey>,
) {
  var player = on_river(number), screen = player.press("")
  for press in presses {
    expected = player.app.trip.minute + (minutes_shown(screen, press.label) else 0)
    screen = player.press(press.typed)
    expect player.app.trip.minute == expected and screen.contains(look.clock(expected))
  }
}

test "a terminal that's too small takes no moves until it's larger" {
  var player = on_sample_river()
  player.session.resize(each((79, 24), (80, 23)))
  expect player.press("w").contains("at least 80 by 24") and player.app.trip.minute == 0

  player.session.resize((120, 40))
  expect player.press("w").contains("08:05   Score 0")
}

test "every screen fits, under a title bar with the river, the time and the score" {
  number = each(0..trip_count)
  for sight in whole_trip(number) {
    (minute, points) = (sight.trip.minute, score.total(sight.trip))
    expect sight.title_bar().ends_with("River {number}   {look.clock(minute)}   Score {points}")
    expect sight.title_bar().starts_with(" Ride the Dam Release ")
    expect sight.title_bar().contains("? help  q quit") == (sight.trip.stage is not :finished)
    expect sight.rows.size == 24 and not sight.rows.any(row => row.contains("…"))
  }
}

test "the widest river number and a wait of months still leave the title and the costs whole" {
  var player = on_river(Int.min_value())
  player.wait(30_000)
  screen = player.press("c")
  expect screen.contains(
    "River -9223372036854775808   {look.clock(player.app.trip.minute)}   Score 0"
  )
  expect screen.contains("? help  q quit")
  expect minutes_shown(screen, "Space") == player.app.trip.minutes_for(:paddle_on)
}

test "a call that's made months late still leaves every time and flow whole" {
  var player = on_river(Int.min_value())
  player.wait(30_000)
  for key in "wdu{"wwww".repeat(5)}c c ".chars {
    screen = player.press("{key}")
    expect screen.contains("+104d") and not screen.contains("…")
  }

  expect not player.press("c ".repeat(10)).contains("…")
}

test "an unscouted card gives hints, and keeps the lines hidden" {
  screen = on_sample_river().press("")
  expect screen.contains("Upper, rapid 1 of 2") and screen.contains("Class V, fearsome")
  expect screen.contains("Bare boulders") and screen.contains("Nothing is breaking")
  expect screen.contains("The right line is the rockiest")
  expect screen.text.count("not scouted") == 3 and not screen.contains("needs")
}

test "a scouted card gives each line's hazard and range" {
  screen = on_sample_river().press("s")
  expect screen.contains("Class IV, hard")
    and screen.contains("Some lurk")
    and screen.contains("A roar")
  expect screen.contains("Waves: flip    Clean to 08:22  Rocks: scrape")
  expect screen.contains("needs 20-60     needs 50-100    needs 90-140")
}

test "green is clean, yellow is a nuisance and red is a wreck" {
  (keys, text, color) = each(
    ("s", "Clean", tui.Color.green),
    ("s", "Rocks: scrape", :yellow),
    ("sw", "Waves: swamp", :yellow),
    ("s", "Waves: flip", :red),
    ("sm", "Clean!", :green),
    ("l", "Pinned!", :red),
    ("sm l  ", "Clean ", :green),
    ("sm l  ", "Pinned", :red),
  )
  var player = on_sample_river()
  _ = player.press(keys)
  expect player.style_of(text).color == color
}

test "the timetable dims what has passed" {
  var player = on_sample_river()
  _ = player.press("s")
  expect player.style_of("Arrives").dim and not player.style_of("Crests at").dim
}

test "the card says how the rapid was crossed" {
  expect on_sample_river().press("sm").contains("Clean! +122 points")
  expect on_sample_river().press("sm").contains("You ran the middle line on 82 m³/s")
  expect on_sample_river().press("sl").contains("Flipped! -50 points")
  expect on_sample_river().press("c").contains("Carried. 0 points")
}

table result_promised(hazard: Str) -> Str {
  "Clean to"      => "Clean!"
  "OK to"         => "Clean!"
  "Rocks: scrape" => "Scraped!"
  "Rocks: pin"    => "Pinned!"
  "Waves: swamp"  => "Swamped!"
  "Waves: flip"   => "Flipped!"
  else            => "something that no card says"
}

test "what a scouted card says of a line is what happens" (
  number: Int,
  carries: Carries,
  waits: Waits,
) {
  side = each(Side.all)
  var player = on_river(number)
  player.carry(carries)
  _ = player.press(each("s", "sdu"))
  player.wait(waits)

  status = player.press("").lane(side).status
  without_time = status.words().filter(word => not word[0].is_digit()).join(" ")
  expect player.press(key_for(:run(side))).contains(result_promised(without_time))
}

test "the gauge gives the flow here, and when it will change" {
  screen = on_sample_river().press("")
  expect screen.contains("Water at km 1.0") and screen.contains("10 m³/s, not here yet")
  expect screen.contains("08:12  Arrives") and screen.contains("08:23  Crests at 109")
  expect screen.contains("10:42  Starts to drop") and screen.contains("10:56  Gone")
  expect on_sample_river().press("s").contains("82 m³/s, rising")
  expect on_sample_river().press("sw").contains("109 m³/s, at the crest")
  expect on_sample_river().press("w".repeat(34)).contains("52 m³/s, falling")
  expect on_sample_river().press("w".repeat(36)).contains("10 m³/s, left behind")
}

test "the side view shows a raft that has outrun the water" {
  rows = on_sample_river().press("sm ").grid
  raft = rows[4].find('▲') else panic("the raft isn't drawn")
  expect raft == 4 + 71 * 60 / 80
  expect rows[3][raft] == '▂' and rows[3][raft / 2] == '█' and rows[1][4] == '█'
}

test "the trip ends with a score and a chart" {
  screen = on_sample_river().press("sm wwwwwwwr ")
  expect screen.contains("Final score 266: Hiker with a boat")
  expect screen.contains("You took out at 09:45, having run 2 of 2 rapids clean and scouted 1.")
  expect screen.contains(
    "━●━ your stay, and when you passed   ─○─ on dry rocks   ░▒▓ low to high water"
  )

  // A column is 6 minutes. The raft is at Upper from minute 0 to 23, and runs it at 20. It's at
  // Lower from 54 to 92, and runs it at 89. The water reaches them at 12 and 72.
  expect screen.rows[5..11].join("\n") == """
     Dam           │▒▓▓▓▓▓▓▓▓▓▓▓▓▓▓▓▓▓▓▓▓▓▓▓▓▓▒
     Upper         │──━●▓▓▓▓▓▓▓▓▓▓▓▓▓▓▓▓▓▓▓▓▓▓▓▓▒░                     Clean   +122
     Lower         │         ───━━●━▓▓▓▓▓▓▓▓▓▓▓▓▓▓▓▓▓▓▓▓▓▓▓▒▒░░        Clean   +144
     Take-out      │                ░●▓▓▓▓▓▓▓▓▓▓▓▓▓▓▓▓▓▓▓▓▓▓▓▓▓▒▒▒░░
                   └┬─────────┬─────────┬─────────┬─────────┬────────
                    08:00     09:00     10:00     11:00     12:00
    """
}

test "a trip of many days still charts the water and the raft at every place" {
  var player = on_river(1)
  player.wait(20_000)
  screen = player.press("c ".repeat(12))
  places = screen.rows.filter(line => line.contains("│"))
  expect places.size == 14 and places[1..].all(line => line.count("○") == 1)
  expect places[0].contains("│▓") and places[1].contains("│━─")
  expect places[2..].all(line => line.contains("▒") or line.contains("▓"))
}

test "any trip can be finished, and the same keys give the same chart" (
  number: Int,
  presses: List<MoveKey>,
) {
  keys = presses.map(press => "{press.typed}").join("") + "c  ".repeat(12)
  var player = on_river(number)
  ending = player.press(keys)
  expect ending.contains("Final score") and not ending.contains("…")

  // The take-out has a mark too, and the legend has both.
  expect ending.text.count("●") + ending.text.count("○") == 12 + 3

  expect player.press("a").contains("08:00   Score 0")
  expect player.press(keys) == ending
}

test "n starts a new river, but only once the trip is over" {
  var player = on_sample_river()
  expect player.press("cna").contains("Carried")
  expect player.press(" c n").contains("rapid 1 of 12")
}

test "a starts the same river afresh, and n another one" {
  sights = whole_trip(25)
  var player = Player.new(App { trip: sights[sights.size - 1].trip })
  expect player.press("lmrscwud \r").contains("Final score")

  var again = Player.new(player.app)
  _ = again.press("a")
  expect again.app.trip == sights[0].trip

  var numbers = Set<Int>()
  for _ in 0..20 {
    _ = player.press("n")
    number = player.app.trip.river.number
    expect 1 <= number <= 99_999 and player.app.trip == App.new(number).trip
    numbers.add(number)
    _ = player.press("c ".repeat(12))
  }

  expect numbers.size > 1
}

test "the briefing gives this river's numbers, and the points and minutes in NOTES.md" {
  var player = Player.new(App.new(1))
  page = player.press("")
  expect page.says("At 08:00 the dam lets out 105 m³/s for 150 minutes")
  expect page.says("You have 12 rapids and 33.5 km to go.")
  expect page.says(
    "\"Clean to\" is the last minute to start a run before the flow leaves that range."
  )
  expect page.says("A call can move a \"Clean to\" time.")
  expect page.says("or with u until a release arrives")
  expect page.says("Call the dam with d, once a trip") and page.says("Beware the surge")
  expect page.says("It takes 10 minutes and costs 250 points.")
  expect page.says("A clean run scores its flow, plus 10 for each class.")
  expect page.says("A scrape or a swamping scores nothing, and takes 15 minutes to put right.")
  expect page.says("A flip or a pin loses 50, and takes 35 or 45 minutes.")
}

test "the game opens on a briefing that fits the screen, and takes no moves" (number: Int) {
  var player = Player.new(App.new(number))
  screen = player.press("wsc")
  expect screen.contains("the dam lets out") and not screen.contains("…")
  expect screen.contains("takes 35 or 45 minutes.") and screen.contains("Space to the river")
  expect player.press(" ").contains("rapid 1 of 12") and player.app.trip.minute == 0
}

test "? brings the briefing back, and leaving it isn't a move" {
  expect on_sample_river().press("c?").contains("lets out 100 m³/s for 150 minutes")
  expect on_sample_river().press("c? ") == on_sample_river().press("c")
}

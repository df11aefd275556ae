// What the menu offers, whether that comes true, and which key makes which move.
import ./app { App }
import ./testing/guides { on_the_way, trip_count }
import ./testing/keys { MoveKey }
import ./testing/player { Player, called_at_once, on_river, on_sample_river }
import ./testing/samples { into_the_surge, to_the_last_rapid }
import ./testing/water_model { openings }

test "the menu shows each action's minutes, and the water that it leads to" {
  screen = on_sample_river().press("")
  expect screen.contains("l m r  Run left, middle or right   3 min   on the 10 m³/s here now")
  expect screen.contains(
    "s      Scout the three lines      20 min   until 08:20, with 82 m³/s here"
  )
  expect screen.contains(
    "c      Carry around it            40 min   until 08:40, with 109 m³/s here"
  )
  expect screen.contains(
    "w      Wait in the eddy            5 min   until 08:05, with 10 m³/s here"
  )
  expect on_sample_river()
    .press("sm")
    .contains("Paddle to Lower            31 min   until 08:54, with 10 m³/s there")
  expect on_sample_river().press("m").contains("Space  Haul the raft free         45 min")
}

// The keys do nothing, and the menu doesn't have them.
fn expect_not_on_offer(edit player: Player, keys: Str) {
  screen = player.press("")
  expect player.press(keys) == screen
  for key in keys.chars { expect not screen.contains("\n {key}  ") }
}

test "the menu offers u and d at the put-in, and u waits for the first release" {
  var player = on_river(1)
  menu = player.press("")
  expect menu.says("d Call the dam, -250 points 10 min its water gets here at 10:52")
  expect menu.says("u Wait until water arrives 12 min until 08:12, with 10 m³/s here")
  expect player.press("u").says("08:12 Score 0")
  expect_not_on_offer(edit player, "u")
}

test "after an early call, u waits for each release in turn" {
  var player = on_river(1)
  called = player.press("d")
  expect called.says("08:10 Score -250") and called.trip.dam().reopens == 160
  expect called.says("water arrives 2 min")
  expect_not_on_offer(edit player, "d")

  expect player.press("u").says("water arrives 160 min until 10:52, with 39 m³/s")
  expect player.press("u").says("10:52 Score -250")
  expect_not_on_offer(edit player, "u")
}

test "the wait for a call's water is longer if the gates have yet to shut" {
  (waits, now, minutes) = each((27, "10:37", 15), (28, "10:42", 12), (34, "11:12", 12))
  screen = on_river(1).press("u{"w".repeat(waits)}d")
  expect screen.says("{now} Score -250") and screen.says("water arrives {minutes} min")
}

test "a call from the last rapid brings its water on the next day" {
  var player = on_river(1)
  late = player.press(to_the_last_rapid)
  expect late.is_at("21:29") and late.panel_titles().contains("Tax Collector")
  expect late.says("d Call the dam, -250 points 10 min its water gets here at 03:46+1d")
  expect player.press("d").minutes_shown("u") == 367
}

test "a sixth row of the menu comes out of the card" {
  // The border is on the screen's 18th row, and then on its 19th.
  (keys, rows, border) = each(("", 6, 17), ("u", 5, 18))
  sight = on_river(1).press(keys)
  expect sight.menu_rows().size == rows and sight.border_row() == border
}

test "neither u nor d works in trouble or below a rapid" {
  var player = on_river(1)
  pinned = player.press("m")
  expect pinned.says("08:03 Score") and pinned.says("Pinned!")
  expect_not_on_offer(edit player, "du")
  expect player.press(" ").says("08:48 Score")
  expect_not_on_offer(edit player, "du")
}

test "the menu counts both releases, on the way into a surge and out of it" {
  expect called_at_once(4).press("s").says("water arrives 17 min until 13:04, with 86 m³/s")

  var player = on_river(1)
  run = player.press("{into_the_surge}l")
  expect run.says("Paddle to Lost Paddle 19 min until 13:47, with 99 m³/s there")

  next = player.press(" ")
  expect next.says("13:47 Score -62") and next.says("│ 99 m³/s, ")
}

fn after(take trip: Trip, action: Action) -> Trip {
  trip.act(action)
  trip
}

// What a row should have said, given what its action then did.
fn in_hindsight(before: Trip, action: Action) -> Text {
  later = after(before, action)
  minutes = later.minute - before.minute
  if action is :run(_) and later.crossings.last() is some(:ran(run)) {
    return "{minutes} min on the {run.flow} m³/s here now"
  }

  if action is :call_dam {
    // The call's water is the last that can be waited for.
    var waited = copy later
    while waited.minutes_for(:wait_for_water) is not none { waited.act(:wait_for_water) }
    price = score.total(later) - score.total(before)
    return "{price} points {minutes} min its water gets here at {look.clock(waited.minute)}"
  }

  place = if later.place() == before.place() { "here" } else { "there" }
  "{minutes} min until {look.clock(later.minute)}, with {later.flow()} m³/s {place}"
}

fn rows_in_hindsight(trip: Trip) -> List<Text> {
  if trip.is_above_rapid() {
    var rows: List<Text> = ["l m r Run left, middle or right {in_hindsight(trip, :run(:left))}"]
    if trip.stage is :unscouted {
      rows.push("s Scout the three lines {in_hindsight(trip, :scout)}")
    }

    rows.push("c Carry around it {in_hindsight(trip, :carry)}")
    rows.push("w Wait in the eddy {in_hindsight(trip, :wait)}")
    if openings(trip).any(opens => trip.minute < opens + trip.pulse().arrives) {
      rows.push("u Wait until water arrives {in_hindsight(trip, :wait_for_water)}")
    }

    if not trip.log.any(step => step.action == :call_dam) {
      rows.push("d Call the dam, {in_hindsight(trip, :call_dam)}")
    }

    return rows
  }

  if trip.stage is :below {
    later = after(trip, :paddle_on)
    destination = if later.stage is :finished { "the take-out" } else { later.rapid().name[..] }
    return ["Space Paddle to {destination} {in_hindsight(trip, :paddle_on)}"]
  }

  chore = match trip.stage {
    :in_trouble(:scraped) => "Patch the floor"
    :in_trouble(:pinned) => "Haul the raft free"
    :in_trouble(:swamped) => "Bail out the raft"
    :in_trouble(:flipped) => "Right the raft"
    else => panic("the raft is in trouble")
  }

  ["Space {chore} {in_hindsight(trip, :recover)}"]
}

// This reads the menu on every screen of whole trips, and then does what it offers.
test "the minutes, the time and the water that each row foretells all come true" {
  for sight in on_the_way(each(0..trip_count)) {
    expect sight.menu_rows() == rows_in_hindsight(sight.trip)
  }
}

test "the letters and the arrows run the lines that they name" {
  key = each(MoveKey.l, :m, :r, :left, :up, :right)
  expect on_sample_river().press(key.typed).trip.log.map(step => step.action) == key.moves
}

test "one press of Space recovers, and doesn't also paddle on" {
  var player = on_sample_river()
  _ = player.press(each("m ", "m\r"))
  expect player.app.trip.stage == :below
}

test "a key costs the minutes on the screen, or nothing if it isn't there" (
  number: Int,
  presses: List<MoveKey>,
) {
  var player = on_river(number), screen = player.press("")
  for press in presses {
    expected = player.app.trip.minute + (screen.minutes_shown(press.label) else 0)
    screen = player.press(press.typed)
    expect player.app.trip.minute == expected and screen.contains(look.clock(expected))
  }
}

test "all the way down, a key makes one move at its row's cost, or none if it has no row" {
  for sight in on_the_way(each(3, 15, 27, 39, 43, 51)) {
    for key in MoveKey.all {
      var player = Player.new(App { trip: sight.trip })
      _ = player.press(key.typed)
      later = player.app.trip
      row = sight.menu_rows().first_where(row => row.starts_with("{key.label} ")) else {
        expect later == sight.trip
        continue
      }

      expect later.log.size == sight.trip.log.size + 1
      expect row.contains(" {later.minute - sight.trip.minute} min ")
    }
  }
}

test "other keys, the briefing, a resize and the real clock leave the trip as it is" {
  var others = "\t\x7f\x1b[B"
  for char in u8('!')..=u8('~') {
    is_move = MoveKey.all.any(key => key.typed.bytes == [char])
    if not is_move and char is not 'q' | '?' { others.push(char) }
  }

  leave_briefing = each(" ", "\r", "\x1b")
  for sight in on_the_way(15) {
    var player = Player.new(App { trip: sight.trip })
    _ = player.press(others)
    _ = player.press("?lmrscwud")
    _ = player.press(leave_briefing)
    player.session.advance(1h)
    player.session.resize((40, 10))
    _ = player.press("lmrscwud \r")
    player.session.resize((80, 24))
    expect player.press("") == sight
  }
}

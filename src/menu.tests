// What the menu offers, whether that comes true, and which key makes which move.
import ./app { App }
import ./testing/guides { on_the_way, trip_count }
import ./testing/keys { MoveKey }
import ./testing/player { Player, on_river, on_sample_river }
import ./testing/water_model { openings }

test "the menu shows each action's minutes, and the water that it leads to" {
  screen = on_sample_river().press("")
  expect screen.contains("l m r  Run left, middle or right   3 min   on the 10 m³/s here now")
  expect screen.contains(
    "s      Scout the three lines      20 min   until 08:20, with 82 m³/s here"
  )
  expect screen.contains(
    "c      Carry around it            40 min   until 08:40, with 109 m³/s here"
  )
  expect screen.contains(
    "w      Wait in the eddy            5 min   until 08:05, with 10 m³/s here"
  )
  expect on_sample_river()
    .press("sm")
    .contains("Paddle to Lower            31 min   until 08:54, with 10 m³/s there")
  expect on_sample_river().press("m").contains("Space  Haul the raft free         45 min")
}

fn after(take trip: Trip, action: Action) -> Trip {
  trip.act(action)
  trip
}

// What a row should have said, given what its action then did.
fn in_hindsight(before: Trip, action: Action) -> Text {
  later = after(before, action)
  minutes = later.minute - before.minute
  if action is :run(_) and later.crossings.last() is some(:ran(run)) {
    return "{minutes} min on the {run.flow} m³/s here now"
  }

  if action is :call_dam {
    // The call's water is the last that can be waited for.
    var waited = copy later
    while waited.minutes_for(:wait_for_water) is not none { waited.act(:wait_for_water) }
    price = score.total(later) - score.total(before)
    return "{price} points {minutes} min its water gets here at {look.clock(waited.minute)}"
  }

  place = if later.place() == before.place() { "here" } else { "there" }
  "{minutes} min until {look.clock(later.minute)}, with {later.flow()} m³/s {place}"
}

fn rows_in_hindsight(trip: Trip) -> List<Text> {
  if trip.is_above_rapid() {
    var rows: List<Text> = ["l m r Run left, middle or right {in_hindsight(trip, :run(:left))}"]
    if trip.stage is :unscouted {
      rows.push("s Scout the three lines {in_hindsight(trip, :scout)}")
    }

    rows.push("c Carry around it {in_hindsight(trip, :carry)}")
    rows.push("w Wait in the eddy {in_hindsight(trip, :wait)}")
    if openings(trip).any(opens => trip.minute < opens + trip.pulse().arrives) {
      rows.push("u Wait until water arrives {in_hindsight(trip, :wait_for_water)}")
    }

    if not trip.log.any(step => step.action == :call_dam) {
      rows.push("d Call the dam, {in_hindsight(trip, :call_dam)}")
    }

    return rows
  }

  if trip.stage is :below {
    later = after(trip, :paddle_on)
    destination = if later.stage is :finished { "the take-out" } else { later.rapid().name[..] }
    return ["Space Paddle to {destination} {in_hindsight(trip, :paddle_on)}"]
  }

  chore = match trip.stage {
    :in_trouble(:scraped) => "Patch the floor"
    :in_trouble(:pinned) => "Haul the raft free"
    :in_trouble(:swamped) => "Bail out the raft"
    :in_trouble(:flipped) => "Right the raft"
    else => panic("the raft is in trouble")
  }

  ["Space {chore} {in_hindsight(trip, :recover)}"]
}

// This reads the menu on every screen of whole trips, and then does what it offers.
test "the minutes, the time and the water that each row foretells all come true" {
  for sight in on_the_way(each(0..trip_count)) {
    expect sight.menu_rows() == rows_in_hindsight(sight.trip)
  }
}

test "the letters and the arrows run the lines that they name" {
  key = each(MoveKey.l, :m, :r, :left, :up, :right)
  expect on_sample_river().press(key.typed).trip.log.map(step => step.action) == key.moves
}

test "one press of Space recovers, and doesn't also paddle on" {
  var player = on_sample_river()
  _ = player.press(each("m ", "m\r"))
  expect player.app.trip.stage == :below
}

test "a key costs the minutes on the screen, or nothing if it isn't there" (
  number: Int,
  presses: List<MoveKey>,
) {
  var player = on_river(number), screen = player.press("")
  for press in presses {
    expected = player.app.trip.minute + (screen.minutes_shown(press.label) else 0)
    screen = player.press(press.typed)
    expect player.app.trip.minute == expected and screen.contains(look.clock(expected))
  }
}

test "all the way down, a key makes one move at its row's cost, or none if it has no row" {
  for sight in on_the_way(each(3, 15, 27, 39, 43, 51)) {
    for key in MoveKey.all {
      var player = Player.new(App { trip: sight.trip })
      _ = player.press(key.typed)
      later = player.app.trip
      row = sight.menu_rows().first_where(row => row.starts_with("{key.label} ")) else {
        expect later == sight.trip
        continue
      }

      expect later.log.size == sight.trip.log.size + 1
      expect row.contains(" {later.minute - sight.trip.minute} min ")
    }
  }
}

test "other keys, the briefing, a resize and the real clock leave the trip as it is" {
  var others = "\t\x7f\x1b[B"
  for char in u8('!')..=u8('~') {
    is_move = MoveKey.all.any(key => key.typed.bytes == [char])
    if not is_move and char is not 'q' | '?' { others.push(char) }
  }

  leave_briefing = each(" ", "\r", "\x1b")
  for sight in on_the_way(15) {
    var player = Player.new(App { trip: sight.trip })
    _ = player.press(others)
    _ = player.press("?lmrscwud")
    _ = player.press(leave_briefing)
    player.session.advance(1h)
    player.session.resize((40, 10))
    _ = player.press("lmrscwud \r")
    player.session.resize((80, 24))
    expect player.press("") == sight
  }
}

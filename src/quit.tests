// Quitting, and being asked first.
import ./app { App }
import ./testing/guides { on_the_way }
import ./testing/player { Player, on_river }
import ./trip { Trip }

const question = "Quit this trip? y quits, any other key goes on"

test "in mid-trip q asks first, and only y then quits" {
  var player = on_river(1)
  before = player.press("sm ")
  asked = player.press("q")
  expect not player.session.has_quit() and asked.contains(question)
  expect asked.title_bar() == before.title_bar()
    and before.title_bar().ends_with("08:49   Score 143")
  expect player.press("w") == before

  later = player.press("w")
  expect later.contains("08:54   Score 143")
  expect player.press("qq") == later and player.press("y") == later
  expect not player.session.has_quit()

  _ = player.press("qy")
  expect player.session.has_quit()
}

test "q asks on the briefing that ? brings back, and Space then stays there" {
  var player = on_river(1)
  briefing = player.press("w?")
  expect player.press("q").contains(question) and not player.session.has_quit()
  expect player.press(" ") == briefing and briefing.contains("the dam lets out")
}

test "q quits at once before the first move, and at the take-out" {
  var player = on_river(1)
  _ = player.press(each("", "?", "c ".repeat(12), "c ".repeat(12) + "a", "c ".repeat(12) + "n"))
  _ = player.press("y")
  expect not player.session.has_quit()

  _ = player.press("q")
  expect player.session.has_quit()
}

test "q quits at once from every screen that's too small, and y never does" {
  var player = on_river(1)
  _ = player.press(each("", "?", "m", "m?", "mq", "c ".repeat(12)))
  player.session.resize(each((40, 10), (1, 1)))
  _ = player.press("y")
  expect not player.session.has_quit()

  _ = player.press("q")
  expect player.session.has_quit()
}

test "only a key answers the question, and only while it can be read" {
  var player = on_river(1)
  asked = player.press("mq")
  player.session.send_event(:paste("y"))
  player.session.advance(1h)
  expect player.press("") == asked

  player.session.resize((40, 10))
  _ = player.press("wy")
  player.session.resize((80, 24))
  expect player.press("") == asked and not player.session.has_quit()
}

// What a terminal sends for each key but Ctrl-C, which is meant to quit from anywhere.
fn keyboard() -> List<Text> {
  var keys: List<Text> = ["é", "\x1by", "\x1bq", "\x1bOP", "\x1b[Z", "\x1b[1;5A"]
  for code in u8(0)..128 {
    if code != 3 { keys.push("{Char(code)}") }
  }

  keys + ["A", "B", "C", "D", "F", "H", "2~", "3~", "5~", "6~"].map(ending => "\x1b[{ending}")
}

// A screen of each stage that a trip meets after its first move, and the briefing as ? brings it
// back there.
fn mid_trip(number: Int) -> List<App> {
  var trips = List<Trip>()
  for sight in on_the_way(number)[1..] {
    if not trips.any(trip => trip.stage == sight.trip.stage) { trips.push(sight.trip) }
  }

  trips.flat_map(trip => [false, true].map(is_briefing => App { trip, is_briefing }))
}

test "no one key loses a trip that's under way" {
  set_time_limit(120s)
  for app in mid_trip(each(15, 43)) {
    for key in keyboard() {
      var player = Player.new(app)
      _ = player.press(key)
      expect not player.session.has_quit() and player.app.trip.log.starts_with(app.trip.log)
    }
  }
}

test "after q, y quits, and any other key only puts everything back as it was" {
  set_time_limit(120s)
  for app in mid_trip(each(15, 43)) {
    var player = Player.new(app)
    before = player.press("")
    asked = player.press("q")
    expect asked.contains(question) and asked.title_bar() == before.title_bar()
    for key in keyboard().filter(key => key != "y") {
      expect player.press(key) == before and player.app == app
      expect player.press("q") == asked and not player.session.has_quit()
    }

    _ = player.press("y")
    expect player.session.has_quit()
  }
}

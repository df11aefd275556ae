// A Session runs the view with no terminal.
import ./rapid { Side }
import ./samples { sample_trip }

type Player { app: App, session: ui.Session }

fn Player.new(take app: App) -> Player { Player { app, session: ui.Session.new((80, 24)) } }

// Types these keys, and returns the text on the screen afterward.
fn Player.press(edit self, keys: Str) -> Text {
  @session.send_keys(keys)
  edit app = @app
  @session.render((edit provider) => with ui.View = edit provider { show(edit app) }).text()
}

fn on_sample_river() -> Player { Player.new(App { trip: sample_trip([]) }) }

fn screen_after(keys: Str) -> Text {
  var player = on_sample_river()
  player.press(keys)
}

// The minutes in the menu's row for these keys, read from the screen as a person would.
fn minutes_shown(screen: Str, keys: Str) -> Int? {
  row = try screen.lines()
    .first_where(line => line.starts_with(" {keys}  ") and line.contains(" min "))
  (before, _) = row.cut_text(" min ")
  (try before.words().last()).to_int()
}

test "the menu shows each action's minutes, and the water that it leads to" {
  screen = screen_after("")
  expect screen.contains("l m r  Run left, middle or right   3 min   on the 10 m³/s here now")
  expect screen.contains(
    "s      Scout the three lines      20 min   until 08:20, with 82 m³/s here"
  )
  expect screen.contains(
    "c      Carry around it            40 min   until 08:40, with 109 m³/s here"
  )
  expect screen.contains(
    "w      Wait in the eddy            5 min   until 08:05, with 10 m³/s here"
  )
  expect screen_after("sm")
    .contains("Paddle to Lower            31 min   until 08:54, with 10 m³/s there")
  expect screen_after("m").contains("Space  Haul the raft free         45 min")
}

test "the letters and the arrows run the lines that they name" {
  (keys, side) = each(
    ("l", Side.left),
    ("m", :middle),
    ("r", :right),
    ("\x1b[D", :left),
    ("\x1b[A", :middle),
    ("\x1b[C", :right),
  )
  var player = on_sample_river()
  _ = player.press(keys)
  expect player.app.trip.log.map(step => step.action) == [:run(side)]
}

test "one press of Space recovers, and doesn't also paddle on" {
  var player = on_sample_river()
  _ = player.press(each("m ", "m\r"))
  expect player.app.trip.stage == :below
}

table Press | key: Str | row: Str {
  left      | "l"      | "l m r"
  middle    | "m"      | "l m r"
  right     | "r"      | "l m r"
  scout     | "s"      | "s"
  carry     | "c"      | "c"
  wait      | "w"      | "w"
  space     | " "      | "Space"
}

test "a key costs the minutes on the screen, or nothing if it isn't there" (
  number: Int,
  presses: List<Press>,
) {
  var player = Player.new(App.new(number)), screen = player.press("")
  for press in presses {
    expected = player.app.trip.minute + (minutes_shown(screen, press.row) else 0)
    screen = player.press(press.key)
    expect player.app.trip.minute == expected and screen.contains(look.clock(expected))
  }
}

test "a terminal that's too small takes no moves until it's larger" {
  var player = on_sample_river()
  player.session.resize(each((79, 24), (80, 23)))
  expect player.press("w").contains("at least 80 by 24") and player.app.trip.minute == 0

  player.session.resize((120, 40))
  expect player.press("w").contains("08:05   Score 0")
}

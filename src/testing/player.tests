// Plays the game through its keys, with no terminal.
import extra/term_ui as ui
import extra/tui { Frame, Style }
import ../app { App }
import ../view
import ./samples { sample_trip }
import ./sight { Sight }

pub data Player { app: App, session: ui.Session }

pub fn Player.new(take app: App) -> Player { Player { app, session: ui.Session.new((80, 24)) } }

// Types these keys, and returns the screen afterward.
pub fn Player.press(edit self, keys: Str) -> Sight {
  @session.send_keys(keys)
  text = @render().text()
  Sight.new(@app.trip, text)
}

// How far a generated test goes before it looks. Fifty waits outlast the first release at the first
// rapid, and eleven carries reach the last one.
pub type Waits = Int where 0 <= it <= 50
pub type Carries = Int where 0 <= it <= 11

// This draws no screens on the way, so it's quick enough for a wait of months.
pub fn Player.wait(edit self, times: Int) {
  for _ in 0..times { @app.trip.act(:wait) }
}

// Carries around this many rapids, and paddles on from each. It draws no screens either.
pub fn Player.carry(edit self, rapids: Int) {
  for _ in 0..rapids {
    @app.trip.act(:carry)
    @app.trip.act(:paddle_on)
  }
}

// The style of the one piece of the screen that has this text.
pub fn Player.style_of(edit self, text: Str) -> Style {
  pieces = @render().runs().flat_map(row => row.filter(run => run.text.contains(text)))
  [piece] = pieces else panic("{text} is on the screen {pieces.size} times")
  piece.style
}

fn Player.render(edit self) -> Frame {
  edit app = @app
  @session.render((edit provider) => with ui.View = edit provider { view.show(edit app) })
}

// Past the briefing, and above the first rapid.
pub fn on_river(number: Int) -> Player { Player.new(App { ..App.new(number), is_briefing: false }) }

pub fn on_sample_river() -> Player { Player.new(App { trip: sample_trip([]) }) }

// River 1, after a call at 08:00 and this many carries.
pub fn called_at_once(carries: Int) -> Player {
  var player = on_river(1)
  _ = player.press("d" + "c ".repeat(carries))
  player
}

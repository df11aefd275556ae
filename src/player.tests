// Plays the game through its keys with no terminal, and reads the screen as a person would.
import random { Rng }
import extra/term_ui as ui
import extra/tui { Frame, Style }
import ./app { App }
import ./rapid { Outcome, Side }
import ./trip { Action, Trip }
import ./view
import ./water { Phase }

pub data Player { app: App, session: ui.Session }

pub fn Player.new(take app: App) -> Player { Player { app, session: ui.Session.new((80, 24)) } }

// Types these keys, and returns the text on the screen afterward.
pub fn Player.press(edit self, keys: Str) -> Text {
  @session.send_keys(keys)
  @render().text()
}

// The style of the one piece of the screen that has this text.
pub fn Player.style_of(edit self, text: Str) -> Style {
  pieces = @render().runs().flat_map(row => row.filter(run => run.text.contains(text)))
  [piece] = pieces else panic("{text} is on the screen {pieces.size} times")
  piece.style
}

fn Player.render(edit self) -> Frame {
  edit app = @app
  @session.render((edit provider) => with ui.View = edit provider { view.show(edit app) })
}

// Past the briefing, and above the first rapid.
pub fn on_river(number: Int) -> Player { Player.new(App { ..App.new(number), is_briefing: false }) }

// A screen, and the trip that it has to be true to.
pub data Sight { trip: Trip, rows: List<Text>, grid: List<List<Char>> }

pub fn Sight.new(take trip: Trip, screen: Str) -> Sight {
  rows = screen.split('\n').map(row => "{row}")
  Sight { trip, grid: rows.map(row => row.char_list()), rows }
}

// A row is blank past its end.
pub fn Sight.cell(self, row: Int, column: Int) -> Char { @grid[row].get(column) else ' ' }

pub fn Sight.cells(self, row: Int, column: Int, width: Int) -> Text {
  var text = ""
  for at in column..column + width { text.push_char(@cell(row, at)) }
  text
}

// The row with the bottom border of the card and the gauge, which is higher over a full menu.
pub fn Sight.border_row(self) -> Size {
  @rows.find_where(row => row.starts_with("╰")) else panic("the card has a border")
}

// The tests of the screen's parts each play this many trips.
pub const trip_count = 40

// Every screen of one whole trip, from the first rapid to the chart. The number chooses the river,
// and how well it's run.
pub fn whole_trip(number: Int) -> List<Sight> {
  var player = on_river(number), rng = random.new(number), sights = List<Sight>()

  // One guide sleeps through the release.
  var keys = if number == 0 { "w".repeat(150) } else { "" }
  loop {
    screen = player.press(keys)
    sights.push(Sight.new(player.app.trip, screen))
    if player.app.trip.stage is :finished { return sights }
    keys = key_for(
      choose(player.app.trip, edit rng, skill: number % 10, is_hurried: number >= trip_count / 2)
    )
  }
}

// The screens before the chart.
pub fn on_the_way(number: Int) -> List<Sight> {
  whole_trip(number).filter(sight => sight.trip.stage is not :finished)
}

// Random keys would lose the water within a few rapids, and then see nothing but dry rocks. So this
// mostly waits for the water, and takes a clean line more often the nearer `skill` is to 9. In a
// hurry it goes on the rise, which gets it ahead of the release.
fn choose(trip: Trip, edit rng: Rng, skill: Int, is_hurried: Bool) -> Action {
  if trip.stage is :in_trouble(_) { return :recover }
  if trip.stage is :below { return :paddle_on }

  clean = Side.all.first_where(side => trip.rapid().line(side).outcome(trip.flow()) == :clean)
  is_early = trip.minute < trip.pulse().crests and not (is_hurried and clean is not none)
  can_spare_it = trip.minute + trip.rapid().scout_minutes < trip.pulse().crests
  if trip.stage is :unscouted and (can_spare_it or rng.below(10) == 0) { return :scout }
  if rng.below(10) < (if is_early { 9 } else { 1 }) { return :wait }
  if rng.below(15) == 0 { return :carry }
  if clean is some(side) and rng.below(10) <= skill { return :run(side) }
  :run(Side.all[rng.below(3)])
}

table key_for(action: Action) -> Str {
  :run(:left)            => "l"
  :run(:middle)          => "m"
  :run(:right)           => "r"
  :scout                 => "s"
  :carry                 => "c"
  :wait                  => "w"
  :wait_for_water        => "u"
  :call_dam              => "d"
  :recover or :paddle_on => " "
}

// The screen's tests can only catch a lie on a screen that these trips reach.
test "the trips meet every kind of water, card and mishap, even far down the river" {
  var trips = List<Trip>()
  for number in 0..trip_count {
    for sight in on_the_way(number) {
      if sight.trip.stop >= 6 { trips.push(sight.trip) }
    }
  }

  for phase in Phase.all {
    there = trips.filter(trip => trip.pulse().phase(trip.minute) == phase)
    expect there.any(trip => trip.stage is :unscouted)

    // Scouting takes longer than a raft's lead over the water.
    expect phase == :ahead or there.any(trip => trip.stage is :scouted)
  }

  glances =
    trips.filter(trip => trip.is_above_rapid()).map(trip => trip.rapid().glance(trip.flow()))
  expect Set.of(glances.map(seen => seen.class)).size == 5
  expect Set.of(glances.map(seen => seen.rocks)).size == 3
  expect Set.of(glances.map(seen => seen.waves)).size == 3
  for mishap in [Outcome.scraped, :pinned, :swamped, :flipped] {
    expect trips.any(trip => trip.stage == :in_trouble(mishap))
  }

  expect trips.any(trip => trip.stage is :below and trip.crossings.last() is some(:carried))
  expect trips.any(trip => trip.minute > 16 * 60)  // It's past midnight.
}

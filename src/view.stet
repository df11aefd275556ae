// Chooses the screen and lays it out, and handles the keys that aren't moves in the game.
import extra/term_ui as ui
import extra/tui { Style }
import ./app { App, random_river_number }
import ./briefing
import ./card
import ./chart
import ./gauge
import ./look
import ./menu
import ./score
import ./side_view
import ./trip { Trip }

const width = 80
const height = 24

type Page = briefing | river | take_out

// The question hides a page, but keeps that page's title bar.
type Screen = too_small | page(Page) | quit_question(over: Page)

fn current_screen(app: App, columns: Size, rows: Size) -> Screen {
  // No move is taken while its cost might be cut off.
  if columns < width or rows < height { return :too_small }

  page: Page = if app.is_briefing {
    :briefing
  } else if app.trip.stage is :finished {
    :take_out
  } else {
    :river
  }

  if app.is_asking_to_quit { :quit_question(over: page) } else { :page(page) }
}

// This runs again after every key, so it changes the state only inside a handler.
pub fn show(edit app: App) {
  ui.with_size((columns, rows) => {
    screen = current_screen(app, columns, rows)
    match screen {
      :too_small => ui.text("Make the terminal at least {width} by {height}, or press q to quit.")
      :page(page) => centered(columns, rows, () => {
        title_bar(app.trip, page)
        show_page(edit app, page)
      })
      :quit_question(page) => centered(columns, rows, () => {
        title_bar(app.trip, page)
        ask_to_quit(edit app)
      })
    }

    handle_quit_key(edit app, screen)
  })
}

fn centered(columns: Size, rows: Size, children: fn()) {
  margins = ((columns - width) / 2, (rows - height) / 2)
  ui.column(
    padding: margins,
    () => ui.column(width: :fixed(width), height: :fixed(height), children: children),
  )
}

fn show_page(edit app: App, page: Page) {
  match page {
    :briefing => at_the_briefing(edit app)
    :river => on_the_river(edit app)
    :take_out => at_the_take_out(edit app)
  }
}

// q asks first if there's a trip to lose, and room for the question. At the question itself it goes
// on, as any other key does.
fn handle_quit_key(edit app: App, screen: Screen) {
  if screen is :quit_question(_) or not ui.is_pressed(:char('q')) { return }
  if screen is :page(_) and is_under_way(app.trip) {
    app.is_asking_to_quit = true
  } else {
    ui.quit()
  }
}

fn is_under_way(trip: Trip) -> Bool { not trip.log.is_empty() and trip.stage is not :finished }

const name = "Ride the Dam Release"
const river_keys = "? help  q quit"

// On the river the menu needs the bottom row, so the other keys are up here.
fn title_bar(trip: Trip, page: Page) {
  status = "River {trip.river.number}   {look.clock(trip.minute)}   Score {score.total(trip)}"
  ui.row(padding: (1, 0), style: Style { reverse: true }, () => {
    // The game's name gives way to a very long river number.
    if page is not :river or " {name}  {river_keys}  {status} ".size <= width {
      ui.label("{name}  ", style: look.strong)
    }

    if page is :river { ui.label(river_keys) }
    ui.spacer()
    ui.label(status)
  })
}

// This stands in for the whole screen under the title bar, so no key can make a move meanwhile.
fn ask_to_quit(edit app: App) {
  ui.spacer()
  ui.label("Quit this trip? y quits, any other key goes on", style: look.strong, align: :center)
  ui.spacer()
  ui.intercept_keys(event => {
    match event {
      :key(:char('c'), :ctrl) => return false  // It interrupts the program, as it does anywhere.
      :key(:char('y'), :plain) => ui.quit()
      :key(..) => app.is_asking_to_quit = false
      else => return false
    }

    true
  })
}

fn at_the_briefing(edit app: App) {
  briefing.show(app.trip.river)
  ui.label("Space to the river   q quit ", style: look.key, align: :right)
  if ui.is_pressed(:char(' ')) or ui.is_pressed(:enter) or ui.is_pressed(:escape) {
    app.is_briefing = false
  }
}

fn on_the_river(edit app: App) {
  side_view.show(app.trip)
  ui.row(height: :fill, () => {
    card.show(app.trip)
    gauge.show(app.trip)
  })

  menu.show(app.trip)
  menu.handle_keys(edit app.trip)
  if ui.is_pressed(:char('?')) { app.is_briefing = true }
}

fn at_the_take_out(edit app: App) {
  chart.show(app.trip)
  ui.label("a this river again   n new river   q quit ", style: look.muted, align: :right)
  if ui.is_pressed(:char('a')) { app.start_trip(app.trip.river.number) }
  if ui.is_pressed(:char('n')) { app.start_trip(random_river_number()) }
}

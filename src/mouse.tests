// Runs the real main on a simulated terminal that has a mouse.
import tasks
import extra/tui { MouseAction, MouseEvent, Pane }
import server/scenarios { HostProcess, start_command }
import ./main

// A terminal that has shown all that the game has written. Like many, it sends arrow keys for the
// wheel unless a full-screen program tells it otherwise.
fn terminal_of(game: HostProcess) -> Pane {
  _ = tasks.sleep(1s)
  var pane = Pane.new(80, 24, 0)
  _ = pane.push(game.terminal_output().bytes)
  pane
}

fn screen_of(game: HostProcess) -> Text { terminal_of(game).frame(0).text() }

fn on_river_one(keys: Str) -> HostProcess {
  game = start_command("--river 1", has_terminal: true)
  expect screen_of(game).contains("the dam lets out")
  game.type_text(keys)
  game
}

// What that terminal sends the game when the mouse does this.
fn mouse_bytes(pane: Pane, act: MouseAction, column: Int = 40, row: Int = 12) -> List<u8> {
  pane.encode_event(:mouse(MouseEvent { act, column, row, mods: :plain }), 0, 0)
}

test "the wheel and a click don't run a rapid, and the up arrow does" with scenarios {
  scenarios.run(main.main, autostart: false, () => {
    game = on_river_one(" ")
    for act in [MouseAction.scroll_up, :scroll_down, :press(:left), :release(:left)] {
      game.type_bytes(mouse_bytes(terminal_of(game), act))
      expect screen_of(game).contains("08:00   Score 0")
    }

    game.type_text("\x1b[A")
    expect screen_of(game).contains("08:03   Score -50") and screen_of(game).contains("Pinned!")
  })
}

fn mouse_actions() -> List<MouseAction> {
  var actions: List<MouseAction> = [:scroll_up, :scroll_down, :scroll_left, :scroll_right, :move]
  for button in [tui.Button.left, :middle, :right] {
    actions.extend([MouseAction.press(button), :drag(button), :release(button)])
  }

  actions
}

test "nothing that the mouse does changes any screen, wherever it points" with scenarios {
  // The briefing, each stage of a rapid, the briefing again, the question and the take-out.
  keys = each("", " ", " s", " m", " c", " w?", " wq", " " + "c ".repeat(12))
  scenarios.run(main.main, autostart: false, () => {
    game = on_river_one(keys)
    pane = terminal_of(game)
    for act in mouse_actions() {
      // These are the title bar's keys, a lane of the card, the gauge and each end of the menu.
      for (column, row) in [(31, 0), (26, 12), (60, 9), (1, 19), (75, 23)] {
        game.type_bytes(mouse_bytes(pane, act, column, row))
      }

      expect screen_of(game) == pane.frame(0).text() and game.exit_code() is none
    }
  })
}

test "however the game ends, the mouse then works as it did before" with scenarios {
  keys = each<Str?>("q", "wqy", "\x03", none)
  scenarios.run(main.main, autostart: false, () => {
    game = on_river_one(" ")
    if keys is some(typed) { game.type_text(typed) } else { game.signal(:term) }
    expect game.wait_for_exit(10s) is not none

    (before, after) = (Pane.new(80, 24, 0), terminal_of(game))
    for act in mouse_actions() { expect mouse_bytes(after, act) == mouse_bytes(before, act) }
  })
}

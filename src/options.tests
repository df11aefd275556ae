// The command line. These run the real main on a simulated machine, since --help ends the program.
import tasks
import server/scenarios { run_command, start_command }
import ./main

test "--river chooses the river" with scenarios {
  scenarios.run(main.main, autostart: false, () => {
    game = start_command("--river 4242", has_terminal: true)
    _ = tasks.sleep(1s)
    game.type_text("q")
    expect game.wait_for_exit(10s) == 0 and game.terminal_output().contains("River 4242")
  })
}

test "--help prints the usage" with scenarios {
  scenarios.run(main.main, autostart: false, () => {
    help = run_command("--help")
    expect help.exit_code == 0 and help.stdout.contains("--river NUMBER")
  })
}

test "anything but a whole number for --river is refused on standard error" with scenarios {
  (arguments, reason) = each(
    ("--river nile", "--river"),
    ("--river 1.5", "--river"),
    ("--river 9223372036854775808", "--river"),
    ("--river", "--river needs a value"),
    ("extra", "it doesn't take any operands"),
  )
  scenarios.run(main.main, autostart: false, () => {
    refused = run_command(arguments)
    expect refused.exit_code == 2 and refused.stderr.contains(reason) and refused.stdout.is_empty()
  })
}

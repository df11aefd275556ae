// Quitting, and being asked first.
import ./player { Player, on_river }

const question = "Quit this trip? y quits, any other key goes on"

test "in mid-trip q asks first, and only y then quits" {
  var player = on_river(1)
  before = player.press("sm ")
  asked = player.press("q")
  expect not player.session.has_quit() and asked.contains(question)
  expect asked.lines()[0] == before.lines()[0] and before.lines()[0].ends_with("08:49   Score 143")
  expect player.press("w") == before

  later = player.press("w")
  expect later.contains("08:54   Score 143")
  expect player.press("qq") == later and player.press("y") == later
  expect not player.session.has_quit()

  _ = player.press("qy")
  expect player.session.has_quit()
}

test "q asks on the briefing that ? brings back, and Space then stays there" {
  var player = on_river(1)
  briefing = player.press("w?")
  expect player.press("q").contains(question) and not player.session.has_quit()
  expect player.press(" ") == briefing and briefing.contains("the dam lets out")
}

test "q quits at once before the first move, and at the take-out" {
  var player = on_river(1)
  _ = player.press(each("", "?", "c ".repeat(12), "c ".repeat(12) + "a", "c ".repeat(12) + "n"))
  _ = player.press("y")
  expect not player.session.has_quit()

  _ = player.press("q")
  expect player.session.has_quit()
}

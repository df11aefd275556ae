// The page that says how to play.
import ./app { App }
import ./testing/player { Player, on_sample_river }

test "the briefing gives this river's numbers, and the game's points and minutes" {
  var player = Player.new(App.new(1))
  page = player.press("")
  expect page.says("At 08:00 the dam lets out 105 m³/s for 150 minutes")
  expect page.says("You have 12 rapids and 33.5 km to go.")
  expect page.says(
    "\"Clean to\" is the last minute to start a run before the flow leaves that range."
  )
  expect page.says("A call can move a \"Clean to\" time.")
  expect page.says("or with u until a release arrives")
  expect page.says("Call the dam with d, once a trip") and page.says("Beware the surge")
  expect page.says("It takes 10 minutes and costs 250 points.")
  expect page.says("A clean run scores its flow, plus 10 for each class.")
  expect page.says("A scrape or a swamping scores nothing, and takes 15 minutes to put right.")
  expect page.says("A flip or a pin loses 50, and takes 35 or 45 minutes.")
}

test "the game opens on a briefing that fits the screen, and takes no moves" (number: Int) {
  var player = Player.new(App.new(number))
  screen = player.press("wsc")
  expect screen.contains("the dam lets out") and not screen.contains("…")
  expect screen.contains("takes 35 or 45 minutes.") and screen.contains("Space to the river")
  expect player.press(" ").contains("rapid 1 of 12") and player.app.trip.minute == 0
}

test "? brings the briefing back, and leaving it isn't a move" {
  expect on_sample_river().press("c?").contains("lets out 100 m³/s for 150 minutes")
  expect on_sample_river().press("c? ") == on_sample_river().press("c")
}

// Trips on river 1 that call the dam or wait for water, with the owner's own numbers.
import ./testing/player { Player, on_river }

// The keys do nothing, and the menu doesn't have them.
fn expect_not_on_offer(edit player: Player, keys: Str) {
  screen = player.press("")
  expect player.press(keys) == screen
  for key in keys.chars { expect not screen.contains("\n {key}  ") }
}

test "the menu offers both keys at the put-in, and u waits for the first release" {
  var player = on_river(1)
  menu = player.press("")
  expect menu.says("d Call the dam, -250 points 10 min its water gets here at 10:52")
  expect menu.says("u Wait until water arrives 12 min until 08:12, with 10 m³/s here")
  expect player.press("u").says("08:12 Score 0")
  expect_not_on_offer(edit player, "u")
}

test "an early call has to wait for the gates to shut" {
  var player = on_river(1)
  screen = player.press("d")
  expect screen.says("08:10 Score -250") and player.app.trip.dam().reopens == 160
  for row in [
    "Arrives 08:12 10:52",
    "Crests 08:23 11:03",
    "m³/s 113 113",
    "Drops 10:42 13:22",
    "Gone 10:56 13:36",
  ] {
    expect screen.says(row)
  }

  expect_not_on_offer(edit player, "d")
  expect screen.says("water arrives 2 min")
  expect player.press("u").says("water arrives 160 min until 10:52, with 39 m³/s")

  later = player.press("u")
  expect later.says("10:52 Score -250") and later.says("39 m³/s, arriving")
  expect_not_on_offer(edit player, "u")
}

test "a call that ends after the gates have shut reopens them at once" {
  (waits, now, reopens, minutes) = each((27, "10:37", "10:40", 15), (28, "10:42", "10:42", 12))
  var player = on_river(1)
  screen = player.press("u{"w".repeat(waits)}d")
  expect screen.says("{now} Score -250") and screen.says("water arrives {minutes} min")
  expect player.press("c ".repeat(12)).contains("the gates reopened at {reopens}")
}

test "a raft that was left behind can buy its water back" {
  var player = on_river(1)
  dry = player.press("u" + "w".repeat(34))
  expect dry.says("11:02 Score 0") and dry.says("10 m³/s, left behind")

  called = player.press("d")
  expect called.says("11:12 Score -250") and called.says("10 m³/s, more to come")
  expect called.says("water arrives 12 min")

  wet = player.press("uwww")
  expect wet.says("11:39 Score -250") and wet.says("113 m³/s, at the crest")

  run = player.press("m")
  expect run.says("Clean! +143 points") and run.says("Score -107")
}

const into_the_surge = "dc c c c suwwww"

test "a surge flips the line that was clean at the crest, as the report says" {
  var player = on_river(1)
  came = player.press("dc c c c ")
  expect came.says("12:18 Score") and came.says("Devil's Elbow") and came.says("103 m³/s, at")
  expect came.says(" 13:04 │") and came.says(" 13:26 │") and came.says("m³/s 103 144")

  scouted = player.press("s")
  expect scouted.says("needs 79-143 needs 55-113 needs 29-82")
  expect scouted.says("Clean to 13:25 Clean to 13:14 Waves: flip")
  expect scouted.says("water arrives 17 min until 13:04, with 86 m³/s")

  surge = player.press("uwwww")
  trip = player.app.trip
  expect surge.says("13:24 Score") and surge.says("138 m³/s, rising")
  expect trip.river.release.flow_at(trip.place(), trip.minute) == 54
  expect surge.says("Class V,") and surge.says("Clean to 13:25 Waves: flip Waves: flip")

  run = player.press("m")
  expect run.says("Flipped!") and run.says("Score -300")
}

test "a clean run in a surge scores the whole flow, and paddles on it" {
  var player = on_river(1)
  run = player.press("{into_the_surge}l")
  expect run.says("Clean! +188 points") and run.says("Score -62")
  expect run.says("Paddle to Lost Paddle 19 min until 13:47, with 99 m³/s there")

  next = player.press(" ")
  expect next.says("13:47 Score -62") and next.says("│ 99 m³/s, ")
}

test "neither key works in trouble or below a rapid" {
  var player = on_river(1)
  pinned = player.press("m")
  expect pinned.says("08:03 Score") and pinned.says("Pinned!")
  expect_not_on_offer(edit player, "du")
  expect player.press(" ").says("08:48 Score")
  expect_not_on_offer(edit player, "du")
}

test "the take-out shows the call, and the next trip begins without it" {
  var player = on_river(1)
  ending = player.press("d" + "c ".repeat(12))
  expect ending.says("Final score -250: Driftwood You took out at 20:39")
  expect ending.says("You called the dam at 08:00, which cost 250 points.")

  // A column is 18 minutes, so the dam has water in 18 of them, where one release would fill 9.
  expect ending.says("Dam │{"▓".repeat(18)} Called -250")

  key = each("a", "n")
  fresh = player.press(key)
  expect fresh.says("08:00 Score 0") and fresh.says("d Call the dam")
  expect fresh.says("08:12 Arrives") and player.app.trip.dam().reopens is none
  if key == "n" { return }

  again = player.press("c ".repeat(12))
  expect again.says("Final score 0: Hiker with a boat You took out at 23:07")
  expect not again.says("Called") and not again.says("▼")
}

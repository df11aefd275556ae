// Trips on river 1 that call the dam or wait for water, with the owner's own numbers.
import ./testing/player { Player, on_river }

// The screen after these keys, with single spaces between its words.
fn words_after(edit player: Player, keys: Str) -> Text {
  player.press(keys).words().list().join(" ")
}

// The keys do nothing, and the menu doesn't have them.
fn expect_not_on_offer(edit player: Player, keys: Str) {
  screen = player.press("")
  expect player.press(keys) == screen
  for key in keys.chars { expect not screen.contains("\n {key}  ") }
}

test "the menu offers both keys at the put-in, and u waits for the first release" {
  var player = on_river(1)
  menu = words_after(edit player, "")
  expect menu.contains("d Call the dam, -250 points 10 min its water gets here at 10:52")
  expect menu.contains("u Wait until water arrives 12 min until 08:12, with 10 m³/s here")
  expect words_after(edit player, "u").contains("08:12 Score 0")
  expect_not_on_offer(edit player, "u")
}

test "an early call has to wait for the gates to shut" {
  var player = on_river(1)
  screen = words_after(edit player, "d")
  expect screen.contains("08:10 Score -250") and player.app.trip.dam().reopens == 160
  for row in [
    "Arrives 08:12 10:52",
    "Crests 08:23 11:03",
    "m³/s 113 113",
    "Drops 10:42 13:22",
    "Gone 10:56 13:36",
  ] {
    expect screen.contains(row)
  }

  expect_not_on_offer(edit player, "d")
  expect screen.contains("water arrives 2 min")
  expect words_after(edit player, "u").contains("water arrives 160 min until 10:52, with 39 m³/s")

  later = words_after(edit player, "u")
  expect later.contains("10:52 Score -250") and later.contains("39 m³/s, arriving")
  expect_not_on_offer(edit player, "u")
}

test "a call that ends after the gates have shut reopens them at once" {
  (waits, now, reopens, minutes) = each((27, "10:37", "10:40", 15), (28, "10:42", "10:42", 12))
  var player = on_river(1)
  screen = words_after(edit player, "u{"w".repeat(waits)}d")
  expect screen.contains("{now} Score -250") and screen.contains("water arrives {minutes} min")
  expect player.press("c ".repeat(12)).contains("the gates reopened at {reopens}")
}

test "a raft that was left behind can buy its water back" {
  var player = on_river(1)
  dry = words_after(edit player, "u" + "w".repeat(34))
  expect dry.contains("11:02 Score 0") and dry.contains("10 m³/s, left behind")

  called = words_after(edit player, "d")
  expect called.contains("11:12 Score -250") and called.contains("10 m³/s, more to come")
  expect called.contains("water arrives 12 min")

  wet = words_after(edit player, "uwww")
  expect wet.contains("11:39 Score -250") and wet.contains("113 m³/s, at the crest")

  run = words_after(edit player, "m")
  expect run.contains("Clean! +143 points") and run.contains("Score -107")
}

const into_the_surge = "dc c c c suwwww"

test "a surge flips the line that was clean at the crest, as the report says" {
  var player = on_river(1)
  came = words_after(edit player, "dc c c c ")
  expect came.contains("12:18 Score")
    and came.contains("Devil's Elbow")
    and came.contains("103 m³/s, at")
  expect came.contains(" 13:04 │") and came.contains(" 13:26 │") and came.contains("m³/s 103 144")

  scouted = words_after(edit player, "s")
  expect scouted.contains("needs 79-143 needs 55-113 needs 29-82")
  expect scouted.contains("Clean to 13:25 Clean to 13:14 Waves: flip")
  expect scouted.contains("water arrives 17 min until 13:04, with 86 m³/s")

  surge = words_after(edit player, "uwwww")
  trip = player.app.trip
  expect surge.contains("13:24 Score") and surge.contains("138 m³/s, rising")
  expect trip.river.release.flow_at(trip.place(), trip.minute) == 54
  expect surge.contains("Class V,") and surge.contains("Clean to 13:25 Waves: flip Waves: flip")

  run = words_after(edit player, "m")
  expect run.contains("Flipped!") and run.contains("Score -300")
}

test "a clean run in a surge scores the whole flow, and paddles on it" {
  var player = on_river(1)
  run = words_after(edit player, "{into_the_surge}l")
  expect run.contains("Clean! +188 points") and run.contains("Score -62")
  expect run.contains("Paddle to Lost Paddle 19 min until 13:47, with 99 m³/s there")

  next = words_after(edit player, " ")
  expect next.contains("13:47 Score -62") and next.contains("│ 99 m³/s, ")
}

test "neither key works in trouble or below a rapid" {
  var player = on_river(1)
  pinned = words_after(edit player, "m")
  expect pinned.contains("08:03 Score") and pinned.contains("Pinned!")
  expect_not_on_offer(edit player, "du")
  expect words_after(edit player, " ").contains("08:48 Score")
  expect_not_on_offer(edit player, "du")
}

test "the take-out shows the call, and the next trip begins without it" {
  var player = on_river(1)
  ending = words_after(edit player, "d" + "c ".repeat(12))
  expect ending.contains("Final score -250: Driftwood You took out at 20:39")
  expect ending.contains("You called the dam at 08:00, which cost 250 points.")

  // A column is 18 minutes, so the dam has water in 18 of them, where one release would fill 9.
  expect ending.contains("Dam │{"▓".repeat(18)} Called -250")

  key = each("a", "n")
  fresh = words_after(edit player, key)
  expect fresh.contains("08:00 Score 0") and fresh.contains("d Call the dam")
  expect fresh.contains("08:12 Arrives") and player.app.trip.dam().reopens is none
  if key == "n" { return }

  again = words_after(edit player, "c ".repeat(12))
  expect again.contains("Final score 0: Hiker with a boat You took out at 23:07")
  expect not again.contains("Called") and not again.contains("▼")
}

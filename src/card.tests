// The card: its hints, its lanes, its results, and how long it says that a line stays clean. The
// wording is spelled out again here, so that a slip in one of the card's tables shows.
import ./testing/guides { on_the_way, trip_count }
import ./testing/keys { key_for }
import ./testing/player { Carries, Player, Waits, called_at_once, on_river, on_sample_river }
import ./testing/samples { into_the_surge, left_behind, past_the_peak }
import ./testing/sight { Sight, range_row }
import ./testing/water_model { whole_flow }

table Wording | hazard: Str     | verdict: Str | story: Str      | drawn_with: Str {
  clean       | "Clean"         | "Clean!"     | "whooping"      | "/"
  scraped     | "Rocks: scrape" | "Scraped!"   | "grind over"    | "▂"
  pinned      | "Rocks: pin"    | "Pinned!"    | "wraps around"  | "█"
  swamped     | "Waves: swamp"  | "Swamped!"   | "wallow"        | "^^^"
  flipped     | "Waves: flip"   | "Flipped!"   | "wall of water" | "@"
}

fn wording(outcome: Outcome) -> Wording {
  Wording.from_name(outcome.name) else panic("every outcome has its wording")
}

// A plain model: the last minute before the water drops below the line's low end, unless it goes
// over the high end sooner.
fn last_clean_minute(trip: Trip, side: Side) -> Int {
  line = trip.rapid().line(side)
  coming = List.filled_by(1200, after => whole_flow(trip, trip.place(), trip.minute + 1 + after))
  drop = coming.find_where(flow => flow < line.low) else panic("the water always drops")
  trip.minute + (coming[..drop].find_where(flow => flow > line.high) else drop)
}

fn clean_wording(last: Minute) -> Text {
  days = (8 * 60 + last) / (24 * 60)
  words = if days == 0 { "Clean to" } else if days < 10 { "OK to" } else { "to" }
  "{words} {look.clock(last)}"
}

// Each lane has its own line's range, and the hazard that this flow gives it. Above the rapid, a
// clean one has its time.
fn expect_lanes(sight: Sight, flow: Int) {
  for side in Side.all {
    line = sight.trip.rapid().line(side)
    expected = wording(line.outcome(flow))
    lane = sight.lane(side)
    picture = lane.picture.join("\n")
    expect Wording.all.filter(kind => picture.contains(kind.drawn_with)) == [expected]
    expect lane.name == side.name
    expect lane.status
      == if expected == :clean and sight.trip.is_above_rapid() {
        clean_wording(last_clean_minute(sight.trip, side))
      } else {
        expected.hazard
      }

    expect lane.range == "needs {line.low}-{line.high}"
  }
}

test "an unscouted card gives hints, and keeps the lines hidden" {
  screen = on_sample_river().press("")
  expect screen.contains("Upper, rapid 1 of 2") and screen.contains("Class V, fearsome")
  expect screen.contains("Bare boulders") and screen.contains("Nothing is breaking")
  expect screen.contains("The right line is the rockiest")
  expect screen.text.count("not scouted") == 3 and not screen.contains("needs")
}

test "a scouted card gives each line's hazard and range" {
  screen = on_sample_river().press("s")
  expect screen.contains("Class IV, hard")
    and screen.contains("Some lurk")
    and screen.contains("A roar")
  expect screen.contains("Waves: flip    Clean to 08:22  Rocks: scrape")
  expect screen.contains("needs 20-60     needs 50-100    needs 90-140")
}

test "green is clean, yellow is a nuisance and red is a wreck" {
  (keys, text, color) = each(
    ("s", "Clean", tui.Color.green),
    ("s", "Rocks: scrape", :yellow),
    ("sw", "Waves: swamp", :yellow),
    ("s", "Waves: flip", :red),
    ("sm", "Clean!", :green),
    ("l", "Pinned!", :red),
  )
  var player = on_sample_river()
  _ = player.press(keys)
  expect player.style_of(text).color == color
}

test "the card says how the rapid was crossed" {
  expect on_sample_river().press("sm").contains("Clean! +122 points")
  expect on_sample_river().press("sm").contains("You ran the middle line on 82 m³/s")
  expect on_sample_river().press("sl").contains("Flipped! -50 points")
  expect on_sample_river().press("c").contains("Carried. 0 points")
}

test "a clean run scores the whole flow, on a second release or in a surge" {
  (keys, points, total) = each(("{left_behind}duwwwm", 143, -107), ("{into_the_surge}l", 188, -62))
  run = on_river(1).press(keys)
  expect run.says("Clean! +{points} points") and run.says("Score {total}")
}

test "the card names the rapid that the raft is at" {
  for sight in on_the_way(each(0..trip_count)) {
    title = "╭ {sight.trip.rapid().name}, rapid {sight.trip.stop + 1} of 12 ─"
    expect sight.panel_titles().starts_with(title)
  }
}

test "the class and the hints say what the three runs would meet now" {
  for sight in on_the_way(each(0..trip_count)) {
    if not sight.trip.is_above_rapid() { continue }
    runs = sight.trip.rapid().lines.map(line => line.outcome(sight.trip.flow()))

    danger = runs.count(run => run != :clean) + runs.count(run => run is :pinned | :flipped)
    classes = ["I, easy", "II, lively", "III, tricky", "IV, hard", "V, fearsome"]
    expect sight.card_row(0) == "Class {classes[min(danger, 4)]}"

    expect sight.card_row(1)
      == if runs.has(:pinned) {
        "Rocks  Bare boulders stand in the way."
      } else if runs.has(:scraped) {
        "Rocks  Some lurk just under the surface."
      } else {
        "Rocks  All deep under water."
      }

    expect sight.card_row(2)
      == if runs.has(:flipped) {
        "Waves  A roar, and spray over the horizon."
      } else if runs.has(:swamped) {
        "Waves  Whitecaps, enough to fill a raft."
      } else {
        "Waves  Nothing is breaking."
      }
  }
}

test "the book names the line that needs the most water, or the one that can take the least" {
  for sight in on_the_way(each(0..trip_count)) {
    if not sight.trip.is_above_rapid() { continue }
    here = sight.trip.rapid()
    rockiest = Side.all.max_by(side => here.line(side).low) else panic("there are three sides")
    wildest = Side.all.min_by(side => here.line(side).high) else panic("there are three sides")
    expect sight.card_row(3) == match here.tip {
      :rockiest(_) => "Book   \"The {rockiest.name} line is the rockiest.\""
      :biggest_waves(_) => "Book   \"The {wildest.name} line has the biggest waves.\""
    }
  }
}

test "the lanes give nothing away until they're scouted, and then they're true" {
  for sight in on_the_way(each(0..trip_count)) {
    if sight.trip.stage is :scouted { expect_lanes(sight, sight.trip.flow()) }
    if sight.trip.stage is not :unscouted { continue }
    for side in Side.all {
      lane = sight.lane(side)
      expect lane.picture[2] == "░░░░░ ?? ░░░░░"
      expect lane.status == "not scouted"
      expect lane.range == if sight.border_row() == range_row { "─".repeat(16) } else { "" }
    }
  }
}

test "below a rapid, the card shows the crossing as it was, whatever the water does next" {
  for sight in on_the_way(each(0..trip_count)) {
    if sight.trip.is_above_rapid() { continue }
    crossing = sight.trip.crossings.last() else panic("the rapid has been crossed")
    :ran(run) = crossing else {
      expect sight.card_row(0) == "Carried. 0 points"
      continue
    }

    expected = wording(run.outcome)
    sign = if run.outcome == :clean { "+" } else { "" }
    expect sight.card_row(0) == "{expected.verdict} {sign}{score.points(crossing)} points"
    expect sight.card_row(1) == "You ran the {run.side.name} line on {run.flow} m³/s."
    expect "{sight.card_row(2)} {sight.card_row(3)}".contains(expected.story)
    expect Side.all.filter(side => sight.lane(side).picture[2].contains("(=o=)")) == [run.side]
    expect_lanes(sight, run.flow)
  }
}

test "a surge flips the line that was clean at the crest, as the report says" {
  var player = called_at_once(4)
  scouted = player.press("s")
  expect scouted.ranges() == ["needs 79-143", "needs 55-113", "needs 29-82"]
  expect scouted.statuses() == ["Clean to 13:25", "Clean to 13:14", "Waves: flip"]

  surge = player.press("uwwww")
  expect surge.says("Class V,")
  expect surge.statuses() == ["Clean to 13:25", "Waves: flip", "Waves: flip"]

  run = player.press("m")
  expect run.says("Flipped!") and run.says("Score -300")
}

table result_promised(hazard: Str) -> Str {
  "Clean to"      => "Clean!"
  "OK to"         => "Clean!"
  "Rocks: scrape" => "Scraped!"
  "Rocks: pin"    => "Pinned!"
  "Waves: swamp"  => "Swamped!"
  "Waves: flip"   => "Flipped!"
  else            => "something that no card says"
}

test "what a scouted card says of a line is what happens" (
  number: Int,
  carries: Carries,
  waits: Waits,
) {
  side = each(Side.all)
  var player = on_river(number)
  player.carry(carries)
  _ = player.press(each("s", "sdu"))
  player.wait(waits)

  status = player.press("").lane(side).status
  without_time = status.words().filter(word => not word[0].is_digit()).join(" ")
  expect player.press(key_for(:run(side))).contains(result_promised(without_time))
}

// The rest are about how long a scouted line stays clean.

fn flow_shown(sight: Sight) -> Int? { sight.gauge_rows()[0].cut_text(" m³/s").0.to_int() }

test "a rapid that hasn't been scouted has no times" {
  var player = on_river(1)
  sight = player.press("wwwww")
  expect sight.is_at("08:25") and flow_shown(sight) == 113
  expect sight.statuses() == ["not scouted", "not scouted", "not scouted"]
}

test "the clean lines have their times from scouting until the run" {
  var player = on_river(1)
  scouted = player.press("s")
  expect scouted.is_at("08:31") and flow_shown(scouted) == 113
  expect scouted.statuses() == ["Clean to 10:46", "Clean to 10:50", "Waves: flip"]
  expect scouted.ranges() == ["needs 81-136", "needs 49-113", "needs 33-91"]
  expect player.press("w").statuses() == scouted.statuses()

  ran = player.press("m")
  expect ran.title_bar().ends_with("Score 143")
    and ran.statuses() == ["Clean", "Clean", "Waves: flip"]
}

test "the time can be the present minute, and a run that starts then is clean" {
  var player = on_river(1)
  sight = player.press("s" + "w".repeat(27))
  expect sight.is_at("10:46") and flow_shown(sight) == 83
  expect sight.statuses() == ["Clean to 10:46", "Clean to 10:50", "Clean to 10:52"]
  expect player.press("l").contains("Clean! +93 points")
}

test "a line loses its time once that has passed" {
  var player = on_river(1)
  sight = player.press("s" + "w".repeat(28))
  expect sight.is_at("10:51") and flow_shown(sight) == 46
  expect sight.statuses() == ["Rocks: pin", "Rocks: scrape", "Clean to 10:52"]
  expect player.press("w").statuses() == ["Rocks: pin", "Rocks: pin", "Rocks: pin"]
}

test "a call moves the time at once, if its water comes before the drop" {
  var player = on_river(12)
  scouted = player.press("c s")
  expect scouted.is_at("09:38")
    and flow_shown(scouted) == 119
    and scouted.panel_titles().contains("Washboard")
  expect scouted.statuses() == ["Rocks: scrape", "Waves: flip", "Clean to 11:00"]

  called = player.press("d")
  expect called.is_at("09:48")
    and flow_shown(called) == 119
    and called.statuses()[2] == "Clean to 13:10"
}

test "a call leaves the time alone, if the river drops too far between the releases" {
  var player = on_river(1)
  sight = player.press("sd")
  expect sight.is_at("08:41") and flow_shown(sight) == 113
  expect sight.statuses() == ["Clean to 10:46", "Clean to 10:50", "Waves: flip"]
}

test "a time on a later day is whole, and clear of the next line's text" {
  (days, row) = each(
    (1, " OK to 00:16+1d  OK to 00:20+1d   Waves: flip   "),
    (9, " OK to 00:16+9d  OK to 00:20+9d   Waves: flip   "),
    (10, "  to 00:16+10d    to 00:20+10d    Waves: flip   "),
    (1000, " to 00:16+1000d  to 00:20+1000d   Waves: flip   "),
  )
  var player = on_river(1)
  player.wait(160 + 288 * (days - 1))
  sight = player.press("dus")
  expect sight.is_at(if days == 1 { "22:13" } else { "22:13+{days - 1}d" })
    and flow_shown(sight) == 113
  expect sight.spaced_statuses() == row
  expect sight.ranges() == ["needs 81-136", "needs 49-113", "needs 33-91"]
}

// The water drops below these lines hours later, but a run in between would end in the waves.
test "a line that a rise or a surge will swamp is clean only until then" {
  (keys, lane, shown, waits, key) =
    each(("sduw", 2, "Clean to 11:00", 1, "r"), ("dc c c c su", 1, "Clean to 13:14", 3, "m"))
  var player = on_river(1)
  expect player.press(keys).statuses()[lane] == shown

  var in_time = Player.new(player.app)
  expect in_time.press("w".repeat(waits - 1) + key).contains("Clean!")
  _ = player.press("w".repeat(waits) + key)
  expect player.app.trip.stage is :in_trouble(:swamped | :flipped)
}

test "a line that a surge's peak has topped has a new time a minute later" {
  expect on_river(1).press(past_the_peak).statuses()
    == ["Clean to 15:48", "Waves: flip", "Waves: flip"]
}

// How far off the time at the end of this text is.
fn minutes_until(sight: Sight, text: Str) -> Int? {
  for after in 0..1200 {
    if text.ends_with(" {look.clock(sight.trip.minute + after)}") { return after }
  }

  none
}

test "on any river, a run is clean however long I wait, up to the time that I was shown" (
  number: Int,
  carries: Carries,
  waits: Waits,
) {
  var player = on_river(number)
  player.carry(carries)
  _ = player.press(each("s", "sd", "sdu"))
  player.wait(waits)

  sight = player.press("")
  for side in Side.all {
    text = sight.lane(side).status
    if text.starts_with("Rocks") or text.starts_with("Waves") { continue }
    to_spare = minutes_until(sight, text) else panic("{text} has no time that's still to come")

    var trip = copy sight.trip
    while trip.minute <= sight.trip.minute + to_spare {
      var ran = copy trip
      ran.act(:run(side))
      expect ran.stage is :below
      trip.act(:wait)
    }
  }
}

// Pretend guides, who play the whole trips that the screen's tests read.
import random { Rng }
import ../rapid { Outcome, Side }
import ../trip { Action, Stage, Trip }
import ../water { Trend }
import ./keys { key_for }
import ./player { on_river }
import ./sight { Sight }

// The tests of the screen's parts each play this many trips. The last twenty call the dam.
pub const trip_count = 60
const first_caller = 40

// Every screen of one whole trip, from the first rapid to the chart. The number chooses the river,
// and how well it's run.
pub fn whole_trip(number: Int) -> List<Sight> {
  var player = on_river(number), rng = random.new(number), sights = List<Sight>()

  // One guide sleeps through the release, one through both, and one calls only after midnight.
  var keys = match number {
    0 => "w".repeat(150)
    40 => "d" + "w".repeat(80)
    41 => "w".repeat(200)
    else => ""
  }

  loop {
    sights.push(player.press(keys))
    if player.app.trip.stage is :finished { return sights }
    trip = player.app.trip
    style = number % trip_count
    call = if style >= first_caller {
      choose_call(trip, edit rng, style - first_caller)
    } else {
      none
    }

    keys =
      key_for(call else choose(trip, edit rng, skill: number % 10, is_hurried: 20 <= style < 50))
  }
}

// The screens before the chart.
pub fn on_the_way(number: Int) -> List<Sight> {
  whole_trip(number).filter(sight => sight.trip.stage is not :finished)
}

// Callers 0 to 7 call at the first rapid or the second, and so have a surge. Each of the rest calls
// at a rapid of its own. They all wait for water now and then.
fn choose_call(trip: Trip, edit rng: Rng, caller: Int) -> Action? {
  stop = if caller < 8 { caller % 2 } else { caller - 8 }
  if trip.stop == stop and trip.minutes_for(:call_dam) is not none { return :call_dam }
  if trip.minutes_for(:wait_for_water) is not none and rng.below(4) == 0 { return :wait_for_water }

  // Sitting in the second release's rise is what meets a surge.
  is_rising = trip.dam().trend(trip.place(), trip.minute) == :rising
  if trip.is_above_rapid() and is_rising and rng.below(10) < 8 { :wait } else { none }
}

// Random keys would lose the water within a few rapids, and then see nothing but dry rocks. So this
// mostly waits for the water, and takes a clean line more often the nearer `skill` is to 9. In a
// hurry it goes on the rise, which gets it ahead of the release.
fn choose(trip: Trip, edit rng: Rng, skill: Int, is_hurried: Bool) -> Action {
  if trip.stage is :in_trouble(_) { return :recover }
  if trip.stage is :below { return :paddle_on }

  clean = Side.all.first_where(side => trip.rapid().line(side).outcome(trip.flow()) == :clean)
  is_early = trip.minute < trip.pulse().crests and not (is_hurried and clean is not none)
  can_spare_it = trip.minute + trip.rapid().scout_minutes < trip.pulse().crests
  if trip.stage is :unscouted and (can_spare_it or rng.below(10) == 0) { return :scout }
  if rng.below(10) < (if is_early { 9 } else { 1 }) { return :wait }
  if rng.below(15) == 0 { return :carry }
  if clean is some(side) and rng.below(10) <= skill { return :run(side) }
  :run(Side.all[rng.below(3)])
}

// The screen's tests can only catch a lie on a screen that these trips reach.
test "the trips meet every kind of water, card and mishap, even far down the river" {
  var trips = List<Trip>()
  for number in 0..first_caller {
    for sight in on_the_way(number) {
      if sight.trip.stop >= 6 { trips.push(sight.trip) }
    }
  }

  for trend in [Trend.ahead, :rising, :cresting, :falling, :behind] {
    there = trips.filter(trip => trip.pulse().trend(trip.minute) == trend)
    expect there.any(trip => trip.stage is :unscouted)

    // Scouting takes longer than a raft's lead over the water.
    expect trend == :ahead or there.any(trip => trip.stage is :scouted)
  }

  glances =
    trips.filter(trip => trip.is_above_rapid()).map(trip => trip.rapid().glance(trip.flow()))
  expect Set.of(glances.map(seen => seen.class)).size == 5
  expect Set.of(glances.map(seen => seen.rocks)).size == 3
  expect Set.of(glances.map(seen => seen.waves)).size == 3
  for mishap in [Outcome.scraped, :pinned, :swamped, :flipped] {
    expect trips.any(trip => trip.stage == :in_trouble(mishap))
  }

  expect trips.any(trip => trip.stage is :below and trip.crossings.last() is some(:carried))
  expect trips.any(trip => trip.minute > 16 * 60)  // It's past midnight.
}

test "the callers meet every trend, and run, scout and flip in a surge" {
  set_time_limit(120s)
  var trips = List<Trip>()
  for number in first_caller..trip_count {
    for sight in on_the_way(number) {
      if sight.trip.called is not none { trips.push(sight.trip) }
    }
  }

  expect Set.of(trips.map(trip => trip.dam().trend(trip.place(), trip.minute))).size
    == Trend.all.size
  surges = trips.filter(trip => trip.dam().is_surge(trip.place(), trip.flow()))
  for stage in [Stage.unscouted, :scouted, :in_trouble(:flipped), :below] {
    expect surges.any(trip => trip.stage == stage)
  }

  expect trips.any(trip => trip.dam().last_opens() > 16 * 60)  // The gates reopen after midnight.
}

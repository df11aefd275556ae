// Plays many rivers in a few fixed styles, to check that the game rewards thought.
import ./rapid { Side }
import ./river { River }
import ./score
import ./trip { Action, Trip }
import ./water { Trend }

// `hurrying` is like `reading_the_water`, but never waits for the crest.
type Habit = carrying | guessing | always_scouting | hurrying | reading_the_water

// The line that the card's hints point to, if they settle it.
fn hinted_line(trip: Trip) -> Side? {
  seen = trip.rapid().glance(trip.flow())
  match trip.rapid().tip {
    _ if seen.class == 1 => :middle
    :rockiest(side) if seen.rocks == 0 => side
    :rockiest(side) if seen.class == 1 + seen.rocks => other_than(side)
    :biggest_waves(side) if seen.waves == 0 => side
    :biggest_waves(side) if seen.class == 1 + seen.waves => other_than(side)
    else => none
  }
}

fn other_than(side: Side) -> Side {
  if side == :left { :right } else { :left }
}

fn choose(habit: Habit, trip: Trip) -> Action {
  if trip.stage is :in_trouble(_) { return :recover }
  if trip.stage is :below { return :paddle_on }
  if habit is :carrying { return :carry }
  if trip.stage is :scouted {
    side = Side.all.first_where(side => trip.report(side)?.outcome == :clean) else return :carry
    return :run(side)
  }

  hinted = if habit is :hurrying | :reading_the_water { hinted_line(trip) } else { none }
  if habit is not :guessing and hinted is none { return :scout }
  if habit is not :hurrying and trip.minute < trip.pulse().crests { return :wait }
  :run(hinted else :middle)
}

fn play(habit: Habit, number: Int) -> Trip {
  var trip = Trip.new(River.new(number))
  while trip.stage is not :finished { trip.act(choose(habit, trip)) }
  trip
}

fn average_score(habit: Habit) -> Int {
  List.filled_by(200, number => score.total(play(habit, number))).sum() / 200
}

test "reading the water beats doing the same thing at every rapid" {
  expect average_score(:reading_the_water) > average_score(:always_scouting) + 200
  expect average_score(:always_scouting) > average_score(:guessing) + 200
  expect average_score(:guessing) > average_score(:carrying)
}

// Whether the raft ever reached a rapid, after the first, while the pulse had one of these trends.
fn arrives_while(trip: Trip, trends: [Trend]) -> Bool {
  trip.log.any(step => {
    next = trip.river.rapids.get(step.stop + 1) else return false
    step.action is :paddle_on
      and trends.has(trip.river.release.pulse_at(next.place).trend(step.start + step.minutes))
  })
}

test "a hurried guide often outruns the water, and one who always scouts often loses it" {
  outran =
    List.filled_by(200, number => arrives_while(play(:hurrying, number), [:ahead, :arriving]))
  lost = List.filled_by(200, number => arrives_while(play(:always_scouting, number), [:behind]))
  expect outran.count(did => did) >= 50 and lost.count(did => did) >= 50
}

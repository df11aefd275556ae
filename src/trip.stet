// A trip down a river: what the guide may do, what it costs and what comes of it.
import ./dam { Dam, Passage }
import ./rapid { Class, Line, Outcome, Rapid, Side }
import ./river { River }
import ./water { Flow, Minute, Place, Pulse, base_flow }

pub const wait_minutes = 5
pub const call_minutes = 10

pub type Action = run(Side) | scout | carry | wait | wait_for_water | call_dam | recover | paddle_on

// The raft is above its rapid at the first two stages, and below it at the next two.
pub type Stage = unscouted | scouted | in_trouble(Outcome) | below | finished

pub data Run { side: Side, flow: Flow, class: Class, outcome: Outcome }

// How the raft got past a rapid.
pub type Crossing = ran(Run) | carried

// One action, and the rapid and minute at which it began.
pub data Step { action: Action, stop: Size, start: Minute, minutes: Int }

// What scouting says of a line: the flows that suit it, and how a run would end now.
pub data Report { line: Line, outcome: Outcome }

pub type Trip {
  pub readonly river: River,
  pub readonly minute: Minute = 0,
  // The rapid that the raft is at, or the last one once the trip is finished.
  pub readonly stop: Size = 0,
  pub readonly stage: Stage = :unscouted,
  pub readonly crossings: List<Crossing> = [],
  pub readonly log: List<Step> = [],
  // The minute at which the guide began to call the dam, if they have.
  pub readonly called: Minute? = none,
}
  claim @stop < @river.rapids.size
  // The clock is the sum of what the actions cost.
  claim @minute == @log.sum(step => step.minutes)
  // Each rapid is crossed once, and none is skipped.
  claim @crossings.size == if @stage is :unscouted | :scouted { @stop } else { @stop + 1 }
  claim if @stage is :finished { @crossings.size == @river.rapids.size }
  claim if @stage is :in_trouble(outcome) { outcome != :clean }
  // The dam is called at most once, and the call is over by now.
  claim @log.count(step => step.action is :call_dam) == if @called is none { 0 } else { 1 }
  claim if @called is some(began) { began + 10 <= @minute }
  // Nothing that has happened is ever rewritten.
  claim every method {
    @river == old @river
      and (old @crossings).is_prefix_of(@crossings)
      and (old @log).is_prefix_of(@log)
      and (old @called is none or @called == old @called)
  }

pub fn Trip.new(take river: River) -> Trip {
  claim result.river == old river and result.minute == 0
  claim result.stop == 0 and result.stage is :unscouted and result.log.is_empty()
  claim result.called is none

  Trip { river }
}

pub fn Trip.rapid(self) -> read Rapid { @river.rapids[@stop] }

pub fn Trip.is_above_rapid(self) -> Bool { @stage is :unscouted | :scouted }

pub fn Trip.place(self) -> Place {
  if @stage is :finished { @river.take_out } else { @rapid().place }
}

pub fn Trip.next_rapid(self) -> read Rapid? { @river.rapids.get(@stop + 1) }

pub fn Trip.next_place(self) -> Place { @next_rapid()?.place else @river.take_out }

// The releases that have been ordered so far.
pub fn Trip.dam(self) -> Dam {
  began = @called else return Dam { release: @river.release }
  Dam { release: @river.release, reopens: @reopening(began) }
}

// When the gates reopen for a call that begins at this minute.
fn Trip.reopening(self, began: Minute) -> Minute {
  max(began + call_minutes, @river.release.shuts())
}

// How either release passes the raft's place.
pub fn Trip.pulse(self) -> Pulse { @river.release.pulse_at(@place()) }

pub fn Trip.flow(self) -> Flow { @dam().flow_at(@place(), @minute) }

// The claims below, and the screen, take the raft's surroundings from those helpers. So this says
// what they give in terms of the river alone, where a slip in one of them can't hide.
pub proof fn knows_where_it_is(trip: Trip) {
  spec rapids = trip.river.rapids
  spec here = if trip.stage is :finished { trip.river.take_out } else { rapids[trip.stop].place }
  claim trip.rapid() == rapids[trip.stop] and trip.place() == here
  claim trip.is_above_rapid() == (trip.crossings.size == trip.stop)
  claim trip.pulse() == trip.river.release.pulse_at(here)
  claim trip.flow() == trip.dam().flow_at(here, trip.minute)
  claim trip.dam().release == trip.river.release
  claim (trip.dam().reopens is none) == (trip.called is none)

  // The gates reopen as the call ends, but never before they've shut on the first release.
  claim if trip.called is some(began) {
    trip.dam().reopens is some(opens) and opens == max(began + 10, trip.river.release.minutes + 10)
  }

  claim trip.next_place()
    == if trip.stop + 1 < rapids.size { rapids[trip.stop + 1].place } else { trip.river.take_out }
}

pub fn Trip.report(self, side: Side) -> Report? {
  claim (result is not none) == (@stage is :scouted)
  claim if result is some(report) {
    (report.outcome == :clean) == (report.line.low <= @flow() <= report.line.high)
  }

  // The range is right for every flow that may come, and not just for the present one.
  claim if result is some(report) { report.line == @river.rapids[@stop].lines[Int(side)] }

  if @stage is not :scouted { return none }
  line = @rapid().line(side)
  Report { line, outcome: line.outcome(@flow()) }
}

// A guide who scouts and then waits, however long, can rely on the range that they were first
// shown, even if they call the dam in between.
pub proof fn a_scouted_range_holds(earlier: Trip, later: Trip, side: Side) {
  require earlier.river == later.river and earlier.stop == later.stop

  claim if earlier.report(side) is some(shown) and later.report(side) is some(now) {
    (now.outcome == :clean) == (shown.line.low <= later.flow() <= shown.line.high)
  }
}

// The last minute at which a run can start, before a scouted line that's clean now stops being so.
// Mostly that's when the water drops below its range, but a rise or a surge can top it first.
pub fn Trip.clean_to(self, side: Side) -> Minute? {
  spec range = @river.rapids[@stop].lines[Int(side)]

  // Only a scouted line that's clean now has a time. So does every such line that needs a release,
  // as all of a river's do.
  spec is_known_clean = @stage is :scouted and @suits(range, @minute)
  claim if result is not none { is_known_clean }
  claim if is_known_clean and range.low > 10 { result is not none }

  // The flow is in the line's range from now until then, and out of it a minute later.
  claim if result is some(last) {
    last >= @minute
      and not @suits(range, last + 1)
      and every minute in @minute..=last { @suits(range, minute) }
  }

  report = try @report(side)
  if report.outcome != :clean { return none }

  dam = @dam()
  for minute in @minute..dam.last_at(@place()).gone() {
    if report.line.outcome(dam.flow_at(@place(), minute + 1)) != :clean { return minute }
  }

  // The line has outlasted the last release, so it's clean at the base flow and stays so for good.
  // River.new makes no such line.
  none
}

// Whether the releases that have been ordered put the flow here in a line's range at this minute.
spec fn Trip.suits(self, line: Line, minute: Int) -> Bool {
  Minute.of(minute) is some(then) and line.low <= @dam().flow_at(@place(), then) <= line.high
}

// A guide who holds back, but no later than the time that they were shown, meets neither rocks nor
// waves on that line, unless they order more water meanwhile.
pub proof fn holding_back_is_safe(earlier: Trip, later: Trip, side: Side) {
  require earlier.river == later.river and earlier.stop == later.stop
  require earlier.called == later.called and later.is_above_rapid()

  claim if earlier.clean_to(side) is some(shown) and earlier.minute <= later.minute <= shown {
    later.rapid().line(side).outcome(later.flow()) == :clean
  }
}

pub table recovery_minutes(outcome: Outcome) -> Int {
  :clean               => 0
  :scraped or :swamped => 15
  :flipped             => 35
  :pinned              => 45
}

// A kilometer takes 18 minutes at the base flow, and about 6 at the crest. The pulse takes 12 to
// 16, so a raft on good water gains on it, and one on a dry river doesn't.
fn paddle_minutes(distance: Place, flow: Flow) -> Int {
  proved require distance > 0 and flow >= base_flow

  // It's 5 + 130 / flow minutes a kilometer, rounded up to a whole minute.
  claim 10 * flow * (result - 1) < distance * (5 * flow + 130) <= 10 * flow * result
  claim if flow == base_flow { 18 * distance <= 10 * result < 18 * distance + 10 }
  claim if flow >= 65 { 5 * distance < 10 * result < 7 * distance + 10 }

  (distance * (5 * flow + 130)).ceil_div(10 * flow)
}

// When the water would arrive here, if the guide called now. The menu shows this.
pub fn Trip.arrival_if_called(self) -> Minute {
  Passage { opens: @reopening(@minute), pulse: @pulse() }.arrives()
}

// How long it is until a release next arrives here, if one is still to come.
fn Trip.minutes_to_water(self) -> Int? {
  claim (result is not none) == @has_water_coming()
  claim if result is some(minutes) { minutes >= 1 and @is_arrival(@minute + minutes) }
  claim if result is some(minutes) {
    every sooner in 1..minutes { not @is_arrival(@minute + sooner) }
  }

  (first, last) = (@dam().first_at(@place()), @dam().last_at(@place()))
  first.minutes_to_arrival(@minute) else last.minutes_to_arrival(@minute)
}

// Whether the first release, or one that has been called, arrives here at this minute.
spec fn Trip.is_arrival(self, minute: Int) -> Bool {
  minute == @pulse().arrives
    or (@dam().reopens is some(opens) and minute == opens + @pulse().arrives)
}

spec fn Trip.has_water_coming(self) -> Bool { @minute < (@dam().reopens else 0) + @pulse().arrives }

// What an action costs now, or none if it isn't on offer. The screen shows this, and `act` charges
// it.
pub fn Trip.minutes_for(self, action: Action) -> Int? {
  claim if result is some(minutes) { minutes >= 1 }
  claim (result is not none) == @offers(action)
  claim if result is some(minutes) { minutes == @price(action) }

  if not @is_above_rapid() {
    return match (action, @stage) {
      (:recover, :in_trouble(outcome)) => recovery_minutes(outcome)
      (:paddle_on, :below) => paddle_minutes(@next_place() - @place(), @flow())
      else => none
    }
  }

  match action {
    :run(_) => @rapid().run_minutes
    :scout if @stage is :unscouted => @rapid().scout_minutes
    :carry => @rapid().carry_minutes
    :wait => wait_minutes
    :wait_for_water => @minutes_to_water()
    :call_dam if @called is none => call_minutes
    else => none
  }
}

// The menu and its prices, as README.md gives them.
spec fn Trip.offers(self, action: Action) -> Bool {
  match action {
    :run(_) | :carry | :wait => @crossings.size == @stop
    :wait_for_water => @crossings.size == @stop and @has_water_coming()
    :call_dam => @crossings.size == @stop and not @log.any(step => step.action is :call_dam)
    :scout => @stage is :unscouted
    :recover => @stage is :in_trouble(_)
    :paddle_on => @stage is :below
  }
}

spec fn Trip.price(self, action: Action) -> Int {
  match action {
    :run(_) => @rapid().run_minutes
    :scout => @rapid().scout_minutes
    :carry => @rapid().carry_minutes
    :wait => 5
    :wait_for_water => @minutes_to_water() else 0
    :call_dam => 10
    :recover if @stage is :in_trouble(:pinned) => 45
    :recover if @stage is :in_trouble(:flipped) => 35
    :recover => 15
    :paddle_on => paddle_minutes(@next_place() - @place(), @flow())
  }
}

pub type NotOnOffer { action: Action }

pub fn Trip.act(edit self, action: Action) uses nothing {
  // The screen undoes a move that panics, which could strand the raft.
  claim never panics except [clock_is_full]
  claim terminates

  // An action costs what was shown, and one that isn't on offer changes nothing.
  spec before = old self
  claim fails == (before.minutes_for(action) is none)
  claim if fails { identical(self, before) }
  claim if before.minutes_for(action) is some(shown) { @minute == before.minute + shown }

  // The log, which the chart is drawn from, gains just this action.
  claim if before.minutes_for(action) is some(shown) {
    @log == before.log + [Step { action, stop: before.stop, start: before.minute, minutes: shown }]
  }

  // These are spelled out below.
  claim if succeeds { does_its_job(action, before, self) }
  claim leaves_the_rest_alone(action, before, self)
  claim if succeeds { nears_the_take_out(action, before, self) }

  minutes = @minutes_for(action) else fail NotOnOffer { action }
  step = Step { action, stop: @stop, start: @minute, minutes }
  match action {
    :run(side) => {
      run = run_line(@rapid(), side, @flow())
      @crossings.push(:ran(run))
      @stage = if run.outcome == :clean { :below } else { :in_trouble(run.outcome) }
    }
    :scout => @stage = :scouted
    :carry => {
      @crossings.push(:carried)
      @stage = :below
    }
    :wait | :wait_for_water => {}
    :call_dam => @called = @minute
    :recover => @stage = :below
    :paddle_on if @stop + 1 == @river.rapids.size => @stage = :finished
    :paddle_on => (@stop, @stage) = (@stop + 1, :unscouted)
  }

  @minute = @minute.checked_add(minutes) else clock_is_full()
  @log.push(step)
}

// There's no limit on waiting, but it would take over 10^18 waits to get here.
fn clock_is_full() -> never { panic("the clock can't count any more minutes") }

fn run_line(rapid: Rapid, side: Side, flow: Flow) -> Run {
  Run { side, flow, class: rapid.glance(flow).class, outcome: rapid.line(side).outcome(flow) }
}

// What each action has to bring about.
spec fn does_its_job(action: Action, before: Trip, after: Trip) -> Bool {
  match action {
    :run(side) => is_true_run(side, before, after)
    :scout => after.stage is :scouted
    :carry => after.crossings.last() is some(:carried) and after.stage is :below
    :recover => after.stage is :below

    // Waiting and calling keep the stage, and with it any report. The water comes when the menu
    // said.
    :wait => after.stage == before.stage
    :wait_for_water => after.stage == before.stage and after.is_arrival(after.minute)
    :call_dam => after.stage == before.stage
      and after.called == before.minute
      and after.dam().reopens is some(opens)
      and opens + after.pulse().arrives == before.arrival_if_called()

    // Paddling on leads to the next rapid, which has yet to be scouted, or else to the take-out.
    :paddle_on if before.stop + 1 < after.river.rapids.size =>
      after.stop == before.stop + 1 and after.stage is :unscouted
    :paddle_on => after.stage is :finished
  }
}

spec fn is_true_run(side: Side, before: Trip, after: Trip) -> Bool {
  some(:ran(run)) = after.crossings.last() else return false

  // A run is decided by the flow at that place, in the minute that it starts.
  goes_by_the_flow = run.side == side
    and run.flow == before.dam().flow_at(before.rapid().place, before.minute)
    and run.outcome == before.rapid().line(side).outcome(run.flow)
    and run.class == before.rapid().glance(run.flow).class
    and after.stage == if run.outcome == :clean { Stage.below } else { :in_trouble(run.outcome) }

  // It goes as the scout said, and a line that was reported clean never leaves me in trouble.
  goes_as_scouted = if before.report(side) is some(report) {
    run.outcome == report.outcome and (after.stage is :below) == (report.outcome == :clean)
  } else {
    true
  }

  goes_by_the_flow and goes_as_scouted
}

// Only a run or a carry gets the raft past a rapid, only paddling on takes it to another, and only
// a call orders more water. No action changes the water at a minute that has come.
spec fn leaves_the_rest_alone(action: Action, before: Trip, after: Trip) -> Bool {
  (action is :run(_) | :carry or after.crossings == before.crossings)
    and (action is :paddle_on or after.stop == before.stop)
    and (action is :call_dam or after.called == before.called)
    and every place: Place {
      every minute: Minute {
        if minute <= after.minute {
          after.dam().flow_at(place, minute) == before.dam().flow_at(place, minute)
        }
      }
    }
}

// Every action but waiting brings the take-out nearer, and waiting takes it no farther off.
spec fn nears_the_take_out(action: Action, before: Trip, after: Trip) -> Bool {
  if action is :wait | :wait_for_water {
    after.most_moves_left() == before.most_moves_left()
  } else {
    after.most_moves_left() < before.most_moves_left()
  }
}

// Apart from waiting, a rapid takes at most four moves: scout, run, recover and paddle on. The
// call is one more.
spec fn Trip.most_moves_left(self) -> Int {
  here = match @stage {
    :unscouted => 4
    :scouted => 3
    :in_trouble(_) => 2
    :below => 1
    :finished => 0
  }

  4 * (@river.rapids.size - @stop - 1) + here + (if @called is none { 1 } else { 0 })
}

// Until the trip is over, there's a way on that needs no water.
pub proof fn never_stuck(trip: Trip) {
  claim trip.most_moves_left() >= 0
  claim (trip.stage is not :finished)
    == (trip.minutes_for(:carry) is not none
      or trip.minutes_for(:recover) is not none
      or trip.minutes_for(:paddle_on) is not none)
}

# Ride the Dam Release

A rafting game for the terminal. A dam lets out water for a couple of hours, and you guide a raft
down twelve rapids on it. Scouting is slow and guessing is risky, and all the while the water moves
on, so you can outrun it or be left behind. Once a trip you can buy a second release, which makes a
surge where it catches the first. The trip ends with a score and a chart of your progress against
the water.

    stet build
    tmp/main              # a random river
    tmp/main --river 1    # the same river every time

It needs a UTF-8 terminal of at least 80 by 24, and opens on a page that says how to play.

| Key | What it does |
|-|-|
| `l` `m` `r`, or ← ↑ → | Run the left, middle or right line |
| `s` | Scout: see each line's hazard, the flows that it needs and how long it stays clean |
| `c` | Carry around the rapid |
| `w` | Wait five minutes |
| `u` | Wait until the next release arrives here |
| `d` | Call the dam for a second release: once a trip, for 10 minutes and 250 points |
| Space or Enter | Recover from a mishap, or paddle on |
| `a`, `n` | At the take-out: this river again, or a new one |
| `?` | On the river: how to play |
| `q` | Quit. From a trip's first move until its take-out it asks first: `y` quits, and any other key goes on |
| Ctrl-C | Quit at once |

The mouse does nothing. While the game runs, most terminals select text only with Shift held.

Once you've scouted, a line that's clean now reads like `Clean to 10:46`. That's the last minute at
which you can start a run before the water drops below what the line needs, or rises above it, if
that comes first. It counts the releases that have been ordered so far, so a call can move it. On a
later day the words are shorter, as in `OK to 00:16+1d`.

Where the second release crests in a surge, the timetable has a row like `Down to 103 by 13:52`.
That's one release's crest at this place, and the first minute after the surge's peak at which the
whole flow is no higher than that.

## What's proved
The proofs are about the rules, and stop short of the screen. Each holds for every river and trip.

- **Time.** An action moves the clock by exactly its quoted cost, which is at least a minute, and
  the clock is always the sum of those costs. Running, scouting and carrying cost that rapid's own
  minutes, a wait 5, a call 10, recovering 15, 35 or 45 as NOTES.md says, and paddling
  5 + 130 / flow minutes a kilometer, rounded up. An action that isn't on offer changes nothing.
- **The call** is on offer above a rapid, until it's been made. The gates reopen as it ends, but
  never before they've shut, and its water arrives in the minute that was quoted. It changes no
  water anywhere until its release arrives there, and from then on adds exactly that release's.
- **Waiting for water** is on offer above a rapid whenever a release has yet to arrive there, and
  ends in the minute that the next one does. Neither this nor the call moves the raft, or loses what
  you've scouted.
- **Scouting.** The report gives each line's true range, which holds however long you then wait,
  even in a surge. A run ends as the report says at that minute. A line is clean exactly when the
  flow is in its range, with rocks below that and waves above. It pins below 70% of the low end, and
  flips above 120% of the high end.
- **How long a line stays clean.** A line has a time exactly when you're above its rapid, you've
  scouted it and it's clean now. On the releases ordered so far, the flow is in its range in every
  minute from now to that time, and out of it in the next. So unless you call meanwhile, a run that
  starts by then is clean.
- **Difficulty.** A run's outcome and class come from the flow at that rapid in the minute that the
  run starts. The class counts the three lines' mishaps as NOTES.md says, and the hints go by the
  worst rocks and the worst waves on any line. A carry never ends in trouble.
- **The water.** A release's front takes 12 minutes a kilometer and its tail 16. Before and after
  that it brings nothing, and in between it rises once and falls once, each at a steady rate,
  rounded down. A kilometer or more downstream, it arrives later, ends later, lasts longer and
  crests no higher. Spreading lowers the crest just enough to keep the same amount of water, apart
  from rounding. In every minute, the flow that you meet is the base flow, once, plus what each
  release brings.
- **The trend** is "not here yet" exactly until the first release arrives, and "arriving" exactly in
  the minute that either does. It's "more to come" only between those two minutes. It's "left behind"
  exactly when the last release has gone, and then no more water comes unless you call.
- **A surge's end.** A place has one exactly when the second crest there is a surge. The whole flow
  is above one release's crest from the second crest's first minute until that time, and never again.
- **The past.** No action changes the river, an earlier result, the log of earlier moves or the
  water at an earlier minute. No rapid is skipped or crossed twice.
- **The score** is the sum of the rapids' points, less 250 for a call. A clean run gains its flow
  plus 10 for each class, a pin or a flip loses 50, and anything else scores 0.
- **Finishing.** Until the take-out there's always a move besides waiting, and making such moves
  always gets you there. Taking an action can't panic, unless the clock passes 2^63 minutes.
- **Rivers.** Every number makes a river, without a panic, of twelve rapids in order. The
  guidebook's tips are true. No line is clean at the base flow, and every rapid has a line that's
  clean at some minute, whether or not you call. That isn't a promise that the raft can be there in
  that minute.

The compiler also checks that making a river and taking an action use no clock, randomness or other
input.

## What's only tested
- Everything on the screen, including that the minutes, hints, scouting reports, `Clean to` times and
  surges' ends that you read there are the ones that the rules use. The tests play sixty whole trips by their
  keys, twenty of them with a call, and on every screen they compare the card, the gauge, the side
  view and the title bar with the rules.
  They also do what each row of the menu offers, to see that its minutes and its water come true,
  and compare the chart with what was seen on the way. The side view's water at each rapid and the
  chart's plot are checked on generated rivers too, and so is the water that the timetable promises
  after a call.
- The other words for the trend, and finding the highest flow, which scales the bars and shades the
  chart.
- Which key makes which move, and that other keys, the briefing, a resize and real time make none.
- That the wheel and clicks do nothing on any screen, and that the mouse is left as it was.
- That no one key but Ctrl-C quits a trip that's under way, unless the terminal is too small, and
  that being asked and going on changes nothing.
- The same river and keys give the same trip, and river 1 stays the river that it is.
- The flows at a place, added up minute by minute, come to the water that left the dam, apart from
  rounding.
- The ranks, and that a river's rapids have different names.
- You can outrun the water or lose it, and reading the hints scores better on average than always
  scouting, guessing or carrying.
- That drawing the screen doesn't panic. Its indexes and arithmetic are checked as it runs.

## The code
The rules are in src/water.stet, dam.stet, rapid.stet, river.stet, trip.stet and score.stet, which
know nothing of the screen. src/view.stet lays the screen out from card.stet, gauge.stet, menu.stet,
chart.stet and briefing.stet.

src/testing/guides.tests plays the trips that the screen's tests read.

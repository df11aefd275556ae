# Ride the Dam Release

This is a rafting game for the terminal, about judging water and spending time well. A dam lets out
water for a couple of hours, and you guide a raft down twelve rapids on it. Scouting is slow and
guessing is risky, and all the while the water moves on, so you can outrun it or be left behind. The
trip ends with a score and a chart of your progress against the water.

## Try it
You need a UTF-8 terminal of at least 80 by 24.

    stet build
    tmp/main --river 1

The game opens on a page that says how to play. Press Space to go to the river, and then `s` to
scout the first rapid. The screen now reads:

     Ride the Dam Release  ? help  q quit                 River 1   08:31   Score 0
      ▐██▇▇▇▃
      ▐██████▁
      ▐███████▂▂▂▂▂▂▂▂▂▂▂▂▂▂▂▂▂▂▂▂▂▂▂▂▂▂▂▂▂▂▂▂▂▂▂▂▂▂▂▂▂▂▂▂▂▂▂▂▂▂▂▂▂▂▂▂▂▂▂▂▂▂▂▂▂▂
     Dam──▲───x─────x─────x──────x──────x────x──────x─────x───x─────x───x───────Out
    ╭ Maytag, rapid 1 of 12 ───────────────────────────╮╭ Water at km 1.0 ─────────╮
    │ Class III, tricky                                ││ 113 m³/s, at the crest   │
    │ Rocks  All deep under water.                     ││ ▇▇▇▇▇▇▇▇▇▇▇▇▇▇           │
    │ Waves  A roar, and spray over the horizon.       ││ ██████████████           │
    │ Book   "The right line has the biggest waves."   ││ ██████████████           │
    │  ~  ~  /\  ~  ~  ~  ~  /\  ~  ~   * . *  * . *   ││ ███████████████          │
    │   ~   /  \   ~    ~   /  \   ~   .@@@@. * .@@@.  ││ ███████████████▃▃▃▃▃▃▃▃▃ │
    │  ~   /    \   ~  ~   /    \   ~  @@^^@@@@@@^^@@  ││ now   +1h   +2h   +3h    │
    │     /      \        /      \     ^^~~^^@@^^~~^^  ││                          │
    │  ~ /        \ ~  ~ /        \ ~  ~ ^^ ~^^~ ^^ ~  ││ 08:12  Arrives           │
    │       left           middle          right       ││ 08:23  Crests at 113     │
    │  Clean to 10:46  Clean to 10:50   Waves: flip    ││ 10:42  Starts to drop    │
    │   needs 81-136    needs 49-113    needs 33-91    ││ 10:56  Gone              │
    ╰──────────────────────────────────────────────────╯╰──────────────────────────╯
     l m r  Run left, middle or right   3 min   on the 113 m³/s here now
     c      Carry around it            39 min   until 09:10, with 113 m³/s here
     w      Wait in the eddy            5 min   until 08:36, with 113 m³/s here
     d      Call the dam, -250 points  10 min   its water gets here at 10:52

Press `m` to run down the middle, and the card on the left reads `Clean! +143 points`. Press Space
to paddle on to Iron Gate, or `q` and then `y` to quit.

The same number always gives the same river. Without `--river`, you get a random one.

## How to play a trip
The trip begins at 08:00, as the dam's gates open, with your raft above the first rapid. At each
rapid you choose a move from the menu at the bottom, which shows how many minutes it will take. The
clock moves only when you do. After the twelfth rapid you paddle to the take-out, where the trip
ends.

### The water
The flow is the amount of water that's passing a place, in m³/s. With the gates shut, the river has
only its base flow of 10, which is too little to run any rapid. The water that the dam lets out is a
release. At each place it arrives, rises to a level top called its crest, and later drops and is
gone. Its front takes 12 minutes a kilometer and its tail 16, so it grows longer and lower as it
travels.

The top of the screen shows the whole river from the side, with `▲` for your raft. The gauge on the
right shows the flow where you are, a forecast of the next hours, and the release's timetable.

Paddling to the next rapid takes 5 + 130 / flow minutes a kilometer, rounded up, on the flow that
you leave with. That's about 6 minutes at the crest and 18 at the base flow, so a raft on good water
gains on the release, and one on a dry river falls behind.

### A rapid
A rapid has three ways through it, which are its left, middle and right lines. Each line needs a
range of flows, and the flow in the minute that you start decides how your run ends. After a mishap,
recovering is a move of its own.

| The flow is | The raft | Points | Minutes to recover |
|-|-|-|-|
| below 70% of the range's low end | is pinned on a rock | -50 | 45 |
| otherwise below the range | scrapes over the rocks | 0 | 15 |
| in the range, or at either end | runs clean | the flow, plus 10 for each class | none |
| above the range, up to 120% of its high end | is swamped by the waves | 0 | 15 |
| higher than that | flips | -50 | 35 |

The rapid's card gives its class, from I to V, which rises with the trouble that its lines have now.
It hints at the worst rocks and waves, and gives one tip from the guidebook. You can run a line on
those hints, wait for the water to change, or carry around the rapid, which is safe and scores
nothing.

You can also scout, which shows each line's range and how a run would end now. A line that's clean
then reads like `Clean to 10:46`. That's the last minute at which you can start a run before the
flow next leaves its range, at either end.

### A second release
Once a trip, from above a rapid, you can call the dam for a second release just like the first. The
call takes 10 minutes and costs 250 points. The gates reopen as it ends, but never before they've
shut. The timetable then has a column for each release. Forecasts count only the releases that have
been ordered so far, so a call can move a `Clean to` time.

Where the second release catches the first one's tail, their water adds up. A flow above one
release's crest is a surge, and it can flip you on a line that's clean at the crest. Where the
second release crests in a surge, the timetable has a row like `Down to 103 by 13:52`. That gives
one release's crest at this place, and the first minute after the surge's peak at which the flow is
no higher than that.

### The score
Your score is the sum of the rapids' points, less the price of a call. The finishing time doesn't
count, and nothing is saved.

### The keys
| Key | What it does |
|-|-|
| `l` `m` `r`, or ← ↑ → | Run the left, middle or right line |
| `s` | Scout the three lines |
| `c` | Carry around the rapid |
| `w` | Wait five minutes above a rapid |
| `u` | Wait there until the next release arrives |
| `d` | Call the dam for a second release |
| Space or Enter | Recover from a mishap, or paddle on |
| `?` | On the river, show how to play |
| `a`, `n` | At the take-out, start this river again, or a new one, at once |
| `q` | Quit. From a trip's first move until its take-out it asks first: `y` quits, and any other key goes on |
| Ctrl-C | Quit at once |

The mouse does nothing, with one exception. If your link to the game stalls at the very start of a
mouse report, the rest of the report can be read as keys, and a click can then run the middle line.
A stall of 60 ms has been enough. While the game runs, most terminals select text only with Shift
held.

NOTES.md has the finer rules.

## What's proved
The proofs are about the rules, and stop short of the screen. Each holds for every river and trip,
and `stet prove` checks them.

- **Time.** A move takes exactly the minutes that were quoted, and nothing else moves the clock.
  Those are the rapid's own minutes for running, scouting and carrying, and the ones given above for
  the rest. A move that isn't on offer changes nothing.
- **The water.** A release travels at the paces given above, and at each place it rises once and
  falls once, at steady rates, rounded down. A kilometer or more downstream it arrives later, lasts
  longer and crests no higher. Spreading lowers the crest just enough to keep the same amount of
  water, apart from rounding. The flow that you meet is always the base flow plus what each release
  brings.
- **A run** ends as the table above says, on the flow at that rapid in the minute that it starts.
  Its class comes from that flow too, as NOTES.md says. At any flow, the hints go by the worst rocks
  and the worst waves on any line. A carry never ends in trouble.
- **Scouting** gives each line's true range, which holds however long you wait, even in a surge. A
  run ends as the report says in that minute.
- **`Clean to`** has a time for just those lines that you've scouted, have yet to pass and could run
  clean now. Unless you call meanwhile, a run that starts by then is clean, and one that starts a
  minute later isn't.
- **The call** is on offer above a rapid until it's been made. The gates reopen as described above,
  and its water arrives in the minute that was quoted. It changes no water at any place until its
  release arrives there.
- **Waiting for water** is on offer above a rapid whenever a release has yet to arrive there, and
  ends in the minute that the next one does. Neither waiting nor calling moves the raft, or loses
  what you've scouted.
- **`Down to`** has a time exactly where the second crest is a surge. The flow is above one
  release's crest from the surge's peak until that time, and never again.
- **The gauge's trend** is "not here yet" exactly until the first release arrives, and "arriving"
  exactly in the minute that either does. It's "more to come" only between those two minutes. It's
  "left behind" exactly when the last release has gone, and then no more water comes unless you
  call.
- **The score** is the sum of the points in the table above, less 250 for a call.
- **The past** stays as it was. No move changes the river, an earlier result, the log of earlier
  moves or the water at an earlier minute. No rapid is skipped or crossed twice.
- **You can always finish.** Until the take-out there's a move besides waiting, and making such
  moves gets you there. Making a move can't panic, unless the clock passes 2^63 minutes.
- **Every number makes a river** of twelve rapids in order, whose guidebook's tips are true. No line
  is clean at the base flow. Every rapid has a line that's clean at some minute, whether or not you
  call, though the raft may not be able to get there by then.

The compiler also checks that making a river and making a move use no clock, randomness or other
input.

## What's only tested
`stet test --scripts` runs the tests.

- **The screen.** It's only tested that what you read there is what the rules use, and that drawing
  it doesn't panic. The tests play sixty whole trips by their keys, and compare each part of the
  screen with the rules. They also do what the menu offers, and watch the water that the timetable
  promises, to see that both come true.
- **The keys.** The tests check which key makes which move, and that other keys, a resize and real
  time make none. They check that the mouse's reports do nothing when they arrive whole, and that
  the mouse is left as it was.
- **Quitting.** No one key but Ctrl-C ends a trip that's under way, unless the terminal is too
  small. Being asked and going on changes nothing.
- **The rest of the water.** The gauge's "rising", "at the crest" and "falling" are only tested. So
  is finding the highest flow, which scales the bars and shades the chart. So is the rule that a
  place's flows, added up minute by minute, come to the water that left the dam, apart from
  rounding.
- **Rivers and ranks.** The same river and keys give the same trip, river 1 stays the river that it
  is, and a river's rapids have different names. Each rank begins at the score that NOTES.md gives.
- **The balance.** You can outrun the water or lose it. On average, reading the hints scores better
  than always scouting, guessing or carrying.

## The code
The rules are in these files in src, which know nothing of the screen.

| File | What it holds |
|-|-|
| water.stet | One release, and how it spreads |
| dam.stet | The releases that have been ordered, their times at each place, and their whole flow |
| rapid.stet | A rapid's lines, and what a flow does to each |
| river.stet | How a number makes a river |
| trip.stet | The moves, what they cost and what comes of them |
| score.stet | The points and the ranks |

These make the screen.

| File | What it holds |
|-|-|
| main.stet, app.stet | The command line and the terminal, and the state of the interface |
| view.stet | Which screen is showing, its layout, the title bar and the keys that aren't moves |
| briefing.stet | The page that says how to play |
| side_view.stet | The river from the side |
| card.stet | The rapid's card |
| gauge.stet, timetable.stet | The gauge with its forecast, and the timetable in it |
| menu.stet | The moves on offer, and their keys |
| chart.stet | The score and the chart at the take-out |
| bars.stet, look.stet | The bars of water, colors and wording that those parts share |

A file's tests are beside it, as card.tests is beside card.stet. The subjects that have no file of
their own are in balance.tests, mouse.tests, options.tests and quit.tests. test/run.stet plays the
built program on a terminal. The tests' helpers are in src/testing.

| File | What it holds |
|-|-|
| player.tests, keys.tests | A player who types keys with no terminal, and the keys that make moves |
| sight.tests | The reader of the screen |
| guides.tests | The pretend guides who play the sixty trips |
| water_model.tests, bar_model.tests | Plain models of the water and its bars, to compare the screen with |
| samples.tests | A short river with round numbers, and the keys to a few moments on river 1 |

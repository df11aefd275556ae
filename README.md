# Ride the Dam Release

A rafting game for the terminal. A dam lets out water for a couple of hours, and you guide a raft
down twelve rapids on it. Scouting is slow and guessing is risky, and all the while the water moves
on, so you can outrun it or be left behind. The trip ends with a score and a chart of your progress
against the water.

    stet build
    tmp/main              # a random river
    tmp/main --river 1    # the same river every time

It needs a UTF-8 terminal of at least 80 by 24, and opens on a page that says how to play.

| Key | What it does |
|-|-|
| `l` `m` `r`, or ← ↑ → | Run the left, middle or right line |
| `s` | Scout: see each line's hazard, and the flows that it needs |
| `c` | Carry around the rapid |
| `w` | Wait five minutes |
| Space or Enter | Recover from a mishap, or paddle on |
| `a`, `n` | At the take-out: this river again, or a new one |
| `?`, `q` | How to play, and quit |

## What's proved
- An action moves the clock by exactly its quoted cost, which is at least a minute, and the clock is
  always the sum of those costs. An action that isn't on offer changes nothing.
- A run ends as the scout's report says at that minute. A line is clean exactly when the flow is in
  its reported range, with rocks below that and waves above.
- A run's outcome and class come from the flow at that rapid in the minute that the run starts.
- The hints have the worst rocks and the worst waves of the three lines, and Class I means that all
  three are clean.
- A kilometer or more downstream, the release arrives later, ends later, lasts longer and crests no
  higher. Before and after it, there's only the base flow.
- Until the take-out there's always a move besides waiting, and each such move brings the end
  nearer. No rapid is skipped or crossed twice.
- Only a clean run gains points, and only a pin or a flip loses them.

The compiler also checks that making a river and taking an action use no clock, randomness or other
input.

## What's only tested
- Everything on the screen, including that the minutes and scouting reports that you read there are
  the ones that the rules use, and the chart.
- The same river and keys give the same trip.
- The guidebook's tips are true, and every rapid has a clean line at some time during the release.
- The water that leaves the dam passes every place, apart from rounding.
- You can outrun the water or lose it, and reading the hints scores better on average than always
  scouting, guessing or carrying.
- That the game doesn't panic. Number ranges that aren't proved, and the order of a river's rapids,
  are checked as it runs.

## The code
The rules are in src/water.stet, rapid.stet, river.stet, trip.stet and score.stet, which know nothing
of the screen. src/view.stet lays the screen out from card.stet, gauge.stet, menu.stet, chart.stet
and briefing.stet.

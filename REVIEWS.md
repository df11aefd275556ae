# Reviews

## 2027-01-07, at 998bd1d
No bug found.

### What I tried
All of it was on the built program, on a pseudo-terminal.
- Three trips on each of 204 rivers, including 0, -1 and the two extreme numbers, with random runs,
  scouts, carries, waits of up to 12 days, calls at any rapid, and `a` between trips. On about
  30,000 screens, a separate model agreed with the clock, score, flow, trend, hints, timetable
  times, menu forecasts and `Clean to` times, and with every cell of each chart's plot.
- A call after 30,000 waits (day 104). The card, the timetable and the chart stay whole.
- Terminals from 1 by 1 to 1000 by 500, moves typed while it's too small or on the briefing, a
  paste, Ctrl and Alt keys, escape sequences, Ctrl-Z, four signals, a hang-up, no terminal, and bad
  values of `--river`.
- The top rank, which NOTES.md says may be out of reach. It can be reached without a call on all
  204 rivers. Without a call the best on river 2248 is 1389, just short of it.

### For the owner to decide
These aren't bugs, since the game does what its notes say, but each could hurt a player.
1. **One slip of the finger ends a trip.** `q` is next to `w`, the key that's pressed most. On river
   1, `s`, `m`, Space and `q` quit at once with 143 points lost. Nothing is saved or printed, so a
   random river's number is lost too. `n` at the take-out also drops the number and the chart.
   Should `q` ask first in mid-trip, or print the river's number as it quits?
2. **A scout can be paid for and show no clean line.** About one rapid in seven (375 of 2,448) has
   none at the crest. On river 3, `s` takes 39 minutes and shows a flip, a swamping and a scrape,
   and none of them changes until the water drops two hours later. Should the briefing warn of it?
3. **A mouse wheel may run a rapid.** ↑ runs the middle line, and many terminals send ↑ for the
   wheel in a full-screen program. On river 1, a first ↑ pins the raft for -50. I had no wheel to
   try, and saw only that the program doesn't turn that terminal mode off.

### What's called proved
One gap, which README.md now names. "Rises once and falls once" is proved of a release's shape, but
not of the flow that the game reads from it. In a scratch copy, I made `Release.flow_at` give the
base flow for one minute of the rise, and all 122 claims were still proved. src/dam.tests caught it.
"Every rapid has a line that's clean at some minute" rests on the same step.

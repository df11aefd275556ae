# Reviews

## 2027-01-07, at 998bd1d
No bug found.

### What I tried
All of it was on the built program, on a pseudo-terminal.
- Three trips on each of 204 rivers, including 0, -1 and the two extreme numbers, with random runs,
  scouts, carries, waits of up to 12 days, calls at any rapid, and `a` between trips. On about
  30,000 screens, a separate model agreed with the clock, score, flow, trend, hints, timetable
  times, menu forecasts and `Clean to` times, and with every cell of each chart's plot.
- A call after 30,000 waits (day 104). The card, the timetable and the chart stay whole.
- Terminals from 1 by 1 to 1000 by 500, moves typed while it's too small or on the briefing, a
  paste, Ctrl and Alt keys, escape sequences, Ctrl-Z, four signals, a hang-up, no terminal, and bad
  values of `--river`.
- The top rank, which NOTES.md says may be out of reach. It can be reached without a call on all
  204 rivers. Without a call the best on river 2248 is 1389, just short of it.

### For the owner to decide
These aren't bugs, since the game does what its notes say, but each could hurt a player.
1. **One slip of the finger ends a trip.** `q` is next to `w`, the key that's pressed most. On river
   1, `s`, `m`, Space and `q` quit at once with 143 points lost. Nothing is saved or printed, so a
   random river's number is lost too. `n` at the take-out also drops the number and the chart.
   Should `q` ask first in mid-trip, or print the river's number as it quits?
2. **A scout can be paid for and show no clean line.** About one rapid in seven (375 of 2,448) has
   none at the crest. On river 3, `s` takes 39 minutes and shows a flip, a swamping and a scrape,
   and none of them changes until the water drops two hours later. Should the briefing warn of it?
3. **A mouse wheel may run a rapid.** ↑ runs the middle line, and many terminals send ↑ for the
   wheel in a full-screen program. On river 1, a first ↑ pins the raft for -50. I had no wheel to
   try, and saw only that the program doesn't turn that terminal mode off.

### What's called proved
One gap, which README.md now names. "Rises once and falls once" is proved of a release's shape, but
not of the flow that the game reads from it. In a scratch copy, I made `Release.flow_at` give the
base flow for one minute of the rise, and all 122 claims were still proved. src/dam.tests caught it.
"Every rapid has a line that's clean at some minute" rests on the same step.

## 2027-01-07, at 26b7c5b
No bug found. I looked where the review above didn't, and its three questions still stand.

### What I tried
- A trip on each of 400 other rivers, 271 of them with a call, on the built program at three
  terminal sizes. On about 21,000 screens, a separate model agreed with every bar of the gauge and
  the side view, the rapids' marks, the timetable's flows and dimming, the lanes' pictures, colors
  and ranges, the guidebook's tips and the result cards. It also agreed with each briefing's
  numbers, and each chart's summary, rank, results, time axis and ▼. No unscouted card showed a
  range.
- The trend and the highest flow, which are only tested, in a scratch program. I took all 21
  releases, every place, every reopening at which two releases meet, and every minute of their
  water. No trend went against the flow, and no highest flow was missed.
- The ticket's seven cases, on the built program.
- Doing things twice or too fast: a held Space, `??`, `aa`, `nn`, moves typed at the take-out, and a
  whole trip typed in one burst. Also other terminals' keys and replies, a paste that comes in two
  parts, `TERM=dumb`, `LANG=C` and `NO_COLOR`. None made a move that I hadn't asked for.
- README.md's warning that the raft may miss a rapid's clean minute, in the model and for the first
  rapid only. On all 99,999 random rivers, some choice of keys runs it clean without a call.

### For the owner to decide
These aren't bugs, since the game does what its tickets or notes say. The first two are both on
river 1, after `d`, four times `c` and Space, `s`, `u` and four waits. It's 13:24 at Devil's Elbow.
1. **The timetable makes a surge look two hours long.** Its second column reads `Crests 13:26`,
   `144` and `Drops 15:34`. But the river has 144 for one minute, and is down to 103 by 13:54. The
   bars and `Clean to` are right, but a guide who goes by the timetable could wait for water that
   has gone. Should it say when the surge ends?
2. **`Clean to` can hurry you for nothing.** The left line (79-143) reads `Clean to 13:25`, because
   the flow is 144 at 13:26 alone. After one more wait it reads `Clean to 15:48`, which is the time
   that the ticket's words would give. This is the other side of the open question in NOTES.md.
3. **For a player who knows the river, the call always pays.** Its ticket wanted a price that makes
   it a real choice. On each of rivers 1 to 200, the model's best trip that begins with `d` beats
   its best with no call, by 51 to 293 points after the price. On the built program, I scored 1788
   against 1582 on river 1, and 1532 against 1389 on river 2248, where the call brings the top rank
   within reach. I didn't measure this for a first trip down a river. Is 250 the price you want?

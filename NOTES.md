# Notes

## Open questions about the spec
None.

## Rules that must always hold
1. An action costs exactly the whole minutes and the points that I was shown, and nothing else moves the clock.
2. The screen never misleads me. Its hints are true, the water that it foretells comes when I was told, and what scouting says of a line is what happens when I run that line, even in a surge that I called after scouting.
3. How hard a rapid is depends only on the flow at that place and minute. There are no dice, so the same river and the same choices give me the same trip.
4. A release travels downstream and spreads out, so I can outrun it or be left behind it.
5. A call changes no water anywhere until its release arrives there, and from then on adds exactly that release's water.
6. I'm never stuck: I can always reach the take-out, and get my score and chart there.
7. What has happened stays as it was: nothing that I do later changes an earlier result, on the chart either.
8. Being asked whether to quit, and going on, changes nothing in my trip.

## Other rules that a player would notice
### The river and the trip
- Any 64-bit whole number is a river. A random one is from 1 to 99999, and by chance may be the one just run.
- The first rapid is 1 km below the dam.
- A release brings nothing yet in the minute that it arrives. The gates have shut on it 10 minutes after its stated length.
- A call is dated by the minute that it began. Its price is paid at once, even if that takes the score below 0.
- A rapid's class is I, plus one for each line that would scrape or swamp and two for each that would pin or flip, up to V.
- A rapid is scouted once, and its report then follows the flow for as long as the raft stays there. Scouting and waiting needn't lead to a clean line.
- There's no nightfall and no limit on waiting.
- The ranks begin at 0, 300, 800, 1150 and 1400 points on every river, even one where the top rank is out of reach.

### The screen
- A time on a later day reads like 02:00+1d, and the timetable has room for up to +999d. The card makes room with `OK to 00:16+1d`, and from +10d with just `to 00:16+10d`.
- After a call, the timetable gives a crest as the whole flow in its first minute.
- A surge can end after the second release's `Drops`, and the flow then can be just under the one named. While the timetable has that row, the forecast's bars are drawn in four rows in place of five.
- The trend is the whole river's, so a surge is "falling" while the first release drains from under the second's crest. It's "more to come" from the end of the first release until the second arrives.
- A full bar is the highest flow that the ordered releases will make anywhere, so a call that makes a surge can redraw the same water lower. A surge's bar is always taller than the crest's at that place.
- In the side view, the water over a rapid's mark or the raft's is the flow at that very place.
- The chart runs until the last release has passed the take-out. Its shades are thirds of one release, █ is a surge, and ▼ marks the minute that the gates reopened.
- On the chart, the raft's marks cover the water. They're thick (━●━) where the raft had any of either release, and thin (─○─) where it had only the base flow. The round one goes by the minute that the run or carry started.
- On the river, the hint for ? and q is in the title bar, where the game's name gives way to a very long river number.

### The keys
- At the take-out, the only keys are a, n and q.
- The question whether to quit takes the place of everything under the title bar. A paste or a resize doesn't answer it.
- Capital letters do nothing, except that at that question they go on, as any other key does. So `Y` doesn't quit, and Ctrl-Z there doesn't suspend the game.
- A terminal that's too small takes no key but quit, so that no move is made with its cost cut off. There q quits at once, and y does nothing.

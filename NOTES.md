# Notes

## Open questions about the spec
None.

## Rules that must always hold
1. An action costs exactly the whole minutes that I was shown, and nothing else moves the clock.
2. Scouting never lies: what it says of a line is what happens when I run that line, even in a surge that I called after scouting.
3. How hard a rapid is depends only on the flow at that place and minute. There are no dice.
4. A release travels downstream and spreads out, so I can outrun it or be left behind it.
5. The same river and the same choices give me the same trip.
6. I'm never stuck: I can always reach the take-out, and get my score and chart there.
7. What has happened stays as it was: nothing that I do later changes an earlier result, on the chart either.
8. The screen never misleads me: its hints are true, and the water that it foretells comes.
9. A call changes no water anywhere until its release arrives there, and from then on adds exactly that release's water.
10. Calling and waiting for water cost exactly the minutes and points shown, and the water comes when I was told.
11. Being asked whether to quit, and going on, changes nothing in my trip.

## Other rules that a player would notice
- The gates open at 08:00, with the raft already above the first rapid, 1 km down. The water takes 12 minutes to get there.
- A release's front takes 12 minutes a kilometer and its tail 16. Without one the river carries 10 m³/s, which is too little for any line.
- The dam can be called once a trip, above a rapid. The call takes 10 minutes and costs 250 points at once, even if that takes the score below 0. Its time is the minute that it began.
- The gates reopen in the minute that the call ends, but never before they have shut on the first release, which is 10 minutes after its stated length. The second release is just like the first, counted from that minute.
- The flow is the base flow, once, plus what each release brings, and every rule goes by that whole flow. A surge is a flow above the crest that one release has at that place.
- Waiting for water lasts until the next minute at which an ordered release arrives here, and is on offer only if that's later than now. It costs no points. A release brings nothing yet in the minute that it arrives.
- A run is a choice of three lines, and never takes longer than it said. Recovering from a mishap is an action of its own.
- A run is decided by the flow in the minute that it starts, and the time to paddle on by the flow where and when the raft leaves: 18 minutes a kilometer at the base flow, and about 6 at the crest.
- Below a line's range the raft scrapes, and below 70% of its low end it pins. Above the range it swamps, and above 120% of its high end it flips.
- The class is I, plus one for each line that would scrape or swamp and two for each that would pin or flip, up to V.
- A rapid is scouted once. Its report then follows the flow for as long as the raft stays there, waiting or calling. Scouting and waiting needn't lead to a clean line, and the briefing doesn't warn of that.
- Above a scouted rapid, a line that's clean now reads `Clean to 10:46`. That's the last minute before the flow there next leaves the line's range, whose ends are both clean, and it may be the present minute. Leaving it at either end counts, even for one minute, and the hazard isn't named. A later clean spell doesn't count. No other line has a time, and nor does the card after a run.
- Where a later day leaves no room for `Clean to`, the line reads `OK to 00:16+1d`, and from +10d just `to 00:16+10d`.
- The raft can wait only above a rapid. There's no nightfall and no limit on waiting, and a time on a later day reads like 02:00+1d. The timetable has room for up to +999d.
- A clean run scores its flow plus 10 for each class, a pin or a flip loses 50, and anything else scores 0. The finishing time doesn't count.
- Recovering takes 15 minutes after a scrape or a swamping, 35 after a flip and 45 after a pin.
- Forecasts, including a line's `Clean to`, count the releases that have been ordered so far. After a call the timetable has a column for each, and gives a crest as the whole flow in its first minute.
- Where the second crest is a surge, the row under the crests' flows reads like `Down to 103 by 13:52`, and the forecast's bars are drawn in four rows in place of five. The time can be later than the second release's `Drops`, and the flow then can be just under the one named.
- The trend is the whole river's, so a surge is "falling" while the first release drains from under the second's crest. It's "arriving" in the minute that either release arrives. Between the end of the first and that minute it's "more to come", and "left behind" only once the last has gone.
- A full bar is the highest flow that the ordered releases will make anywhere, so a call that makes a surge can redraw the same water lower. A surge's bar is always taller than the crest's at that place.
- In the side view, the water over a rapid's mark or the raft's is the flow at that very place.
- On the chart, the raft's marks cover the water. They're thick (━●━) where the raft had any of either release, and thin (─○─) where it had only the base flow. The round one goes by the minute that the run or carry started.
- The chart runs until the last release has passed the take-out. ▼ marks the minute that the gates reopened, and █ a surge. A call doesn't change what the other shades mean.
- The ranks begin at 0, 300, 800, 1150 and 1400 points on every river, even one where the top rank is out of reach.
- Any 64-bit whole number is a river. A random one is from 1 to 99999, and by chance may be the one just run.
- A terminal that's smaller than 80 by 24 takes no key but quit, so that no move is made with its cost cut off.
- On the river, the hint for ? and q is in the title bar, where the game's name gives way to a very long river number.
- At the take-out, the only keys are a, n and q, so ? doesn't bring the briefing back there.
- Capital letters do nothing, except that at the question whether to quit they go on, as any other key does. So `Y` doesn't quit, and Ctrl-Z there doesn't suspend the game.
- That question takes the place of everything under the title bar. A paste or a resize doesn't answer it. While the terminal is too small, q quits at once, and y does nothing.
- Nothing is saved, and n at the take-out doesn't ask first.

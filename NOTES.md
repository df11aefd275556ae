# Notes

## Open questions about the spec
- Does a mishap cost time? The spec says that an action costs exactly the minutes shown, so a run never takes longer than it said. Getting going again is an action of its own, with its own minutes shown.
- Is running a rapid one choice or several? Here it's three: the left, middle or right line. That gives scouting something to find.
- Should scouting and then waiting always lead to a clean line? Here it needn't. On river 1902, a guide who scouts the first rapid at 08:00 misses the rise, no line is clean at the crest, and five-minute waits step over the clean flows as it falls. The alternatives are a one-minute wait, or a clean line at every crest, which would change the rivers.
- Should the top rank be in reach on every river? The ranks are fixed, and the best trip found on river 373 scores 1396. The alternative is to rank a trip against its own river's best.
- Should ? open the briefing at the take-out too? Here it doesn't, and that screen doesn't offer it.

## Rules that must always hold
1. An action costs exactly the whole minutes that I was shown, and nothing else moves the clock.
2. Scouting never lies: what it says of a line is what happens when I run that line.
3. How hard a rapid is depends only on the flow at that place and minute. There are no dice.
4. The release travels downstream and spreads out, so I can outrun it or be left behind it.
5. The same river and the same choices give me the same trip.
6. I'm never stuck: I can always reach the take-out, and get my score and chart there.
7. What has happened stays as it was: nothing that I do later changes an earlier result.
8. The screen never misleads me: its hints are true, and the water that it foretells comes.

## Other rules that a player would notice
- The gates open at 08:00, with the raft already above the first rapid, 1 km down. The water takes 12 minutes to get there.
- The release's front takes 12 minutes a kilometer and its tail 16. Without it the river carries 10 m³/s, which is too little for any line.
- A run is decided by the flow in the minute that it starts, and the time to paddle on by the flow where and when the raft leaves: 18 minutes a kilometer at the base flow, and about 6 at the crest.
- Below a line's range the raft scrapes, and below 70% of its low end it pins. Above the range it swamps, and above 120% of its high end it flips.
- The class is I, plus one for each line that would scrape or swamp and two for each that would pin or flip, up to V.
- A rapid is scouted once. Its report then follows the flow for as long as the raft waits there.
- The raft can wait only above a rapid. There's no nightfall and no limit on waiting, and a time on a later day reads like 02:00+1d.
- A clean run scores its flow plus 10 for each class, a pin or a flip loses 50, and anything else scores 0. The finishing time doesn't count.
- Recovering takes 15 minutes after a scrape or a swamping, 35 after a flip and 45 after a pin.
- In the side view, the water over a rapid's mark or the raft's is the flow at that very place.
- On the chart, the raft's marks cover the water. They're thick (━●━) where the raft had any of the release, and thin (─○─) where it had only the base flow. The round one goes by the minute that the run or carry started.
- The ranks begin at 0, 300, 800, 1150 and 1400 points.
- Any 64-bit whole number is a river. A random one is from 1 to 99999, and by chance may be the one just run.
- A terminal that's smaller than 80 by 24 takes no key but quit, so that no move is made with its cost cut off.
- At the take-out, the only keys are a, n and q, so ? doesn't bring the briefing back there.
- Capital letters do nothing.
- Nothing is saved, and q quits at once.

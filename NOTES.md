# Notes

## Open questions about the spec
- Does a mishap cost time? The spec says that an action costs exactly the minutes shown, so a run never takes longer than it said. Getting going again is an action of its own, with its own minutes shown.
- Is running a rapid one choice or several? Here it's three: the left, middle or right line. That gives scouting something to find.

## Rules that must always hold
1. An action costs exactly the whole minutes that I was shown, and nothing else moves the clock.
2. Scouting never lies: what it says of a line is what happens when I run that line.
3. How hard a rapid is depends only on the flow at that place and minute. There are no dice.
4. The release travels downstream and spreads out, so I can outrun it or be left behind it.
5. The same river and the same choices give me the same trip.
6. I'm never stuck: I can always reach the take-out, and get my score and chart there.

# Notes

## Open questions
- **What does "walked past unseen" cover?** Here it's a clue that she came within three squares of, where a careful look would have shown it, and never saw. Clues that she never came near are counted separately.
- **Is the hour real time?** Here it isn't. Steps and looks spend it, and thinking is free.

## Rules that must always hold
1. Nothing serious happens to my camp without warning. Its clue lies within two squares, and a careful look from that spot shows it.
2. I can reach and see any clue from the trailhead before dark.
3. I get one hour of daylight, and I find nothing after it.
4. Every spot is judged against the same night. What the report says of a spot is what I'd have got by camping there.
5. The report lists exactly the clues that I saw, and exactly those that I walked past unseen.
6. The report never ranks a dangerous spot above a safe one.
7. Every valley has somewhere safe to get a good night's sleep.

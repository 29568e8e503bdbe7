# Notes

## Open questions
- **What does "walked past unseen" cover?** Here it's a clue that she came within three squares of, where a careful look would have shown it, and never saw. Clues that she never came near are counted separately.
- **Is the hour real time?** Here it isn't. Steps and looks spend it, and thinking is free.
- **Should a flood reach a hollow that the stream can't?** Here a square floods whenever the stream rises above it, whatever lies between, and flood debris warns of it. In valley 18, J4 floods behind a bank a metre above the water. The alternative is to flood only ground that the water can get to, which would change about one valley in fifteen.
- **Should a lucky spot be called the best?** Here it can be, since only tonight's safety counts, and only the report's second page says that it was lucky. The alternative is to rank it below spots that are safe on any night.
- **Should the map show that a square has a third clue?** Here it doesn't, and about one valley in eight has such a square. The alternative is a mark that means "more".

## Rules that must always hold
1. Nothing serious happens to my camp without warning. Its clue lies within two squares, and a careful look from that spot shows it.
2. I can reach and see any clue from the trailhead before dark.
3. I get one hour of daylight, and I find nothing after it.
4. Every spot is judged against the same night. What the report says of a spot is what I'd have got by camping there.
5. The report lists exactly the clues that I saw, and exactly those that I walked past unseen.
6. The report never ranks a dangerous spot above a safe one.
7. Every valley has somewhere safe to get a good night's sleep.
8. While I scout, the screen shows the clues that I've seen and no others. Where it says "No warning signs", nothing serious strikes.

## Other rules
- A valley is 26 by 18 squares, each about ten metres across. A step takes 30 seconds on meadow, 40 in forest, 45 on rock and 60 in the stream, and up to 20 more uphill.
- Walking shows the clues within one square, or two for leaning trees. A look shows all within three.
- A square of the map has room for two clues' symbols. The notes and the report list any more.
- Below the map, the list of what she has just found comes before any lesson or prompt that there's no room for.
- A look that there's no time for is refused. A step that there's no time for ends the day.
- The tent goes on any dry square that she has stood on, and walking back to it is free. The fire goes on dry ground one to three squares from it.
- The serious hazards are flood, swamping, falling limb, rockfall, gale, hard frost and wildfire. Wildfire starts at the fire's square, and the rest strike the tent's. She sleeps no more after one.
- Clues come mostly from the valley's worst past nights, so a clue doesn't mean that its hazard comes tonight. The sky at dusk always tells truly which of five kinds of night it will be.
- The notes show the wind as it will be at 20:00. Before a dry, windy night that's a steady wind, which never turns. Otherwise it's the day's breeze.
- The night runs from 20:00 to 06:00. She puts the fire out and goes to bed at 22:00, so eight hours is the most that she can sleep.
- Another spot gets its fire in the same place beside the tent as hers, or the nearest place that's allowed. If she had no fire, nor does it.
- Spots rank by tonight's safety and then by sleep, and ties share the first of their places. If none is safe, the report says so and names no best. A safe spot that the valley's worst storm or worst frost would have struck is called lucky, and keeps its rank.
- The report suggests a fire in dry needles only if it was safe tonight and every fire clear of them would have cost more sleep, and then it says that she'd have risked a wildfire.
- After an emergency the report names one warning, and prefers one that she saw. For a falling limb or a wildfire it's always a clue within one square, since two is far enough from those.
- Nothing is saved between runs.

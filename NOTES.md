# Notes

## Open questions
None.

## Rules that must always hold
1. Nothing serious happens to my camp without warning, on any of the six nights. Its clue lies within two squares, and a careful look from that spot shows it. For a wildfire, the look is from the fire's square.
2. I can reach and see any clue from the trailhead before dark.
3. I get one hour of daylight, and I find nothing after it.
4. Every spot is judged against the same night, or for its poorest night against the same six. What the report says of a spot is what I'd have got by camping there.
5. The report lists exactly the clues that I saw, and exactly those that I walked past unseen.
6. The report never ranks a dangerous spot above a safe one.
7. Every valley has somewhere safe to get a good night's sleep.
8. While I scout, the screen shows the clues that I've seen and no others. Where it says "No warning signs", nothing serious strikes on any of the six nights.
9. A spot that the report's first page names as a better place for my tent is sound: it was safe tonight, and isn't lucky.
10. If my camp wasn't sound and a spot on my trail was, the first page names one. That may be my own, with another fire.
11. Nothing is cut off in a window of 80 by 24.
12. Looking at other nights and spots never changes my own night or its report.
13. A spot is sound exactly when none of its six rows on the report's fourth page is an emergency.
14. Both lists on the report's second page have the same spots, each with the same fire.
15. The sleep that the poorest-night list gives a spot is what the fourth page gives it on the night named.
16. In the poorest-night list, a row is red exactly when its spot isn't sound, and ranks below every sound spot.
17. A best spot on the fourth page, or a fire named after "Only your fire was unsafe here", is sound if I camp as it says, and gives the sleep that it says.
18. The lessons on broken rock and flood debris are true. No rockfall strikes three squares or more from all broken rock, and no flood strikes ground that the notes or the heights put at 2 m or more.
19. No symbol on any map has its background's color.

## Other rules
- A valley is 26 by 18 squares, each about ten metres across. A step takes 30 seconds on meadow, 40 in forest, 45 on rock and 60 in the stream, and up to 20 more uphill.
- Steps and looks spend the hour, and thinking is free.
- Walking shows the clues within one square, or two for leaning trees. A look shows all within three.
- A clue is "walked past unseen" if she came within three squares of it and never saw it. Clues that she never came near are counted separately.
- A square shows two clues' symbols at most, and the notes and the report list the rest.
- On a terminal with 256 colors, searched meadow and forest are green or olive while she scouts and makes camp, and unsearched ground never is. Under a clue, or out of the fire's range, they're the darkest green.
- With 16 or 256 colors, a symbol that would round to its background's color is drawn paler, or darker on pale ground. Backgrounds and other symbols keep their colors.
- Below the map, the list of what she has just found comes before any lesson or prompt that there's no room for.
- A look that finds nothing new says so until her first step to another square. A list of finds stays as she walks on.
- A look that there's no time for is refused. A step that there's no time for ends the day.
- The tent goes on any dry square that she has stood on, and walking back to it is free. The fire goes on dry ground one to three squares from it.
- The serious hazards are flood, swamping, falling limb, rockfall, gale, hard frost and wildfire. Wildfire starts at the fire's square, and the rest strike the tent's. She sleeps no more after one.
- A hollow behind a bank floods when the stream rises above it, as water seeps into low ground.
- The six nights are her own and five past ones: each kind of night at full strength, with its wind and rain hardest at 01:00.
- Clues are laid for the worst storm and frost, then for tonight, and then for the other three past nights, each only where a danger still lacks one.
- Clues come mostly from the valley's worst past nights, so a clue doesn't mean that its hazard comes tonight. The sky at dusk always tells truly which of five kinds of night it will be.
- The notes show the wind as it will be at 20:00. Before a dry, windy night that's a steady wind, which never turns. Otherwise it's the day's breeze.
- The night runs from 20:00 to 06:00. She puts the fire out and goes to bed at 22:00, so eight hours is the most that she can sleep.
- Another spot gets its fire in the same place beside the tent as hers, or else the nearest in a straight line, of the places that are allowed and two squares or more from every clue of dry needles, seen or not. Ties go north, then west. If there's no such place, or she had no fire, it has none. Her own square keeps her own fire, except as a best spot on the fourth page, where it's treated as any other.
- In last night's list, spots rank by tonight's safety and then by sleep, and ties share the first of their places. A safe spot that any of the five past nights would have struck is lucky, and risks every hazard that they bring there. It keeps its rank, and its row in the list ends in "lucky".
- A night with an emergency is poorer than any night without one. Within either kind, a spot's poorest night is the one that gives the least sleep, or the first in the fourth page's order if they tie.
- On the second page, p switches between last night's list and "Sleep, poorest night", and the selected spot stays selected. Reached by anything but Esc from the fourth page, even by 2 while it's open, the page shows last night's list from the top.
- The poorest-night list ranks spots by that night's safety and then by its sleep. Ties share the first of their places, and keep the order of last night's list. Its rows, map and details are about each spot's poorest night, which the details name. They don't mention luck, or compare the spot with her camp.
- The report's first page compares her camp, by last night's list, with the first of these that applies:
  - Her camp isn't sound, but would be with no fire: "Only your fire was unsafe here.", and no rank. The next line is the only advice on the fire. Of the allowed fires that make her camp sound, and no fire, it names the one with the most sleep last night, even if that's less than she had. Ties go north, then west, with no fire last. The first sound spot in the list is named as "The safe bet" only if it gave more sleep than that. Her night, her luck and the second page keep the fire that she lit.
  - There's no other spot, or no spot was safe. It says so, and gives no rank.
  - No spot is sound: her rank, and "None was safe without luck."
  - Her camp is sound, and no sound spot gave more sleep. If she ranks first, it says that none was better. If not: her rank, and "Only lucky spots did better."
  - Otherwise: her rank, and the first sound spot in the list as "The safe bet", even if it gave less sleep than her own lucky camp.
- The report suggests a fire in dry needles only if it was safe tonight and every fire clear of them would have cost more sleep, and then it says that she'd have risked a wildfire.
- After an emergency the report names one warning, and prefers one that she saw. For a falling limb or a wildfire it's always a clue within one square, since two is far enough from those.
- The fourth page, "What if", gives a camp's sleep or first hazard on each of the six nights. Enter on the second page opens it for the selected spot, on the night that its row is about, and only then does Esc go back, to that list and row. Reached any other way, even by 4 while it's open, it's about her own camp.
- Its map marks every square that the selected night strikes, with another symbol where that's only a wildfire. It shows the tent in place of its square's mark, and doesn't show the fire.
- That map also shows each clue that she saw or walked past and that has a strike of its kind within two squares. One clue takes half of a mark or of the tent, and two leave only its color.
- v there plays the selected night over that camp, and comes back to the same spot and row. On other pages it plays her own night, and comes back to the first page.
- "Best in any weather" is the sound spot whose poorest of the six nights gives the most sleep, on her trail and among all dry squares. Ties go to the fewest squares from her own tent, where a diagonal is one, then north, then west. A line under each gives its fire, as "with a fire at H4" or "with no fire".
- Nothing is saved between runs.

# Notes

## Open questions
None.

## Rules that must always hold
1. **Fair warning.** Nothing serious happens to my camp without warning, on any of the six nights. Its clue lies within two squares, and a careful look from that spot shows it. For a wildfire, the look is from the fire's square. So the lesson on broken rock is true, that three squares from it is far enough. So is the one on flood debris: no flood strikes ground that the notes or the heights put at 2 m or more.
2. **One hour.** I get one hour of daylight, and I find nothing after it. That's enough to reach and see any one clue from the trailhead.
3. **Honest scouting.** While I scout, the screen shows the clues that I've seen and no others. Where it says "No warning signs", nothing serious strikes on any of the six nights.
4. **Somewhere to sleep.** Every valley has somewhere safe to get a good night's sleep.
5. **The same night.** Every spot is judged against the same night, or for its poorest night against the same six. What the report says of a spot is what I'd have got by camping there.
6. **Sound spots.** A spot is sound exactly when none of its six rows on the report's fourth page is an emergency.
7. **Poorest nights.** Both lists on the report's second page have the same spots, each with the same fire. The sleep that the poorest-night list gives a spot is what the fourth page gives it on the night named.
8. **Safety first.** The report never ranks a dangerous spot above a safe one. In the poorest-night list, a spot is dangerous, and its row is red, exactly when it isn't sound.
9. **Sound advice.** A spot that the first page names as a better place for my tent is sound. If my camp wasn't sound and a spot on my trail was, it names one, which may be my own with another fire. Such a fire, or a best spot on the fourth page, is sound if I camp as it says, and gives the sleep that it says.
10. **Exact clues.** The report lists exactly the clues that I saw, and exactly those that I walked past unseen.
11. **A settled report.** Looking at other nights and spots never changes my own night or its report.
12. **A readable screen.** Nothing is cut off in a window of 80 by 24, and no symbol on any map has its background's color.

## Other rules

### The valley and its nights
- A valley is 26 by 18 squares, each about ten metres across.
- The night runs from 20:00 to 06:00. She puts the fire out and goes to bed at 22:00, so eight hours is the most that she can sleep.
- The serious hazards are flood, swamping, falling limb, rockfall, gale, hard frost and wildfire. Wildfire starts at the fire's square, and the rest strike the tent's.
- A hollow behind a bank floods when the stream rises above it, as water seeps into low ground.
- A past night's wind and rain are hardest at 01:00.
- Clues are laid for the worst storm and frost, then for tonight, and then for the other three past nights, each only where a danger still lacks one. So a clue doesn't mean that its hazard comes tonight.
- The sky at dusk always tells truly which of five kinds of night it will be.

### Scouting and making camp
- A step takes 30 seconds on meadow, 40 in forest, 45 on rock and 60 in the stream, and up to 20 more uphill.
- A look that there's no time for is refused. A step that there's no time for ends the day.
- Heights hide the trail. They stay on while she makes camp, but the night's map and a retry have none.
- The notes show the wind as it will be at 20:00. Before a dry, windy night that's a steady wind, which never turns. Otherwise it's the day's breeze.
- Below the map, the list of what she has just found stays as she walks on, and comes before any lesson or prompt that there's no room for. A look that finds nothing new says so until her first step to another square.

### The report
- A copied fire that can't keep its place takes the nearest in a straight line, and ties go north, then west. It keeps clear of dry needles whether or not she saw them. Her own square keeps her own fire, except as a best spot on the fourth page.
- The first page compares her camp, by last night's list, with the first of these that applies:
  - Only her fire is blamed: "Only your fire was unsafe here.", any safe bet, and no rank. The next line names the sound fire, even if that gives less sleep than she had. Ties go north, then west, with no fire last.
  - There's no other spot, or no spot was safe. It says so, and gives no rank.
  - No spot is sound: her rank, and "None was safe without luck."
  - Her camp is sound, and no sound spot gave more sleep. If she ranks first, it says that none was better. If not: her rank, and "Only lucky spots did better."
  - Otherwise: her rank, and "The safe bet", even if it gave less sleep than her own lucky camp.
- Unless only her fire is blamed, "safely" in the advice on it means last night alone.
- After an emergency the report names one warning, and prefers one that she saw. For a falling limb or a wildfire it's always a clue within one square.
- Spots that tie share the first of their places. In last night's list, a lucky spot's row ends in "lucky", and it risks every hazard that the five past nights bring there.
- In the poorest-night list, a spot's row, square and details are about its poorest night, which the details name. They don't mention luck, or compare the spot with her camp. Spots that tie keep the order of last night's list.
- Reached by anything but Esc from the fourth page, even by 2 while it's open, the second page shows last night's list from the top.
- The third page lists the clues that she missed and then the ones that she saw, each from west to east. On its map, a clue hides the tent.
- The fourth page gives a camp's sleep or first hazard on each night. Esc only goes back if Enter on the second page opened it, and then to the same list and row. Reached any other way, even by 4 while it's open, it's about her own camp.
- Its map marks every square that the selected night strikes, with another symbol where that's only a wildfire. It shows the tent in place of its square's mark, and doesn't show the fire. It also shows each clue that she saw or walked past and that has a strike of its kind within two squares. One clue takes half of a mark or of the tent, and two leave only its color.
- After v there, she comes back to the same spot and row. From other pages she comes back to the first.
- A line under each best spot gives its fire, as "with a fire at H4" or "with no fire". In a tie between best spots, a diagonal counts as one square.

### Colors
- On a terminal with 256 colors, searched meadow and forest are green or olive while she scouts and makes camp, and unsearched ground never is. Under a clue, or out of the fire's range, they're the darkest green.
- With 16 or 256 colors, a symbol that would round to its background's color is drawn paler, or darker on pale ground.

# Reviews

## 2027-01-09, at 1c3635c
In the keys below, ⏎ is Enter and ␣ is Space.

### What I tried
- The built program in a terminal: odd valley numbers, keys in bursts, a paste, Home, End and the
  page keys, resizing in the report, stepping past the night's end, and Ctrl-C.
- True color, 256 colors, 16 colors and NO_COLOR, looking for symbols that can't be seen.
- 45 random games, 900 screens in all. None had a panic, or a line shortened with "…".
- Every square of 60,000 valleys, 40,000 of them past 99,999. Each valley had a safe six and a half
  hours and a sound spot, and what a look adds to the walk always fitted below the map.
- The gaps that README.md and NOTES.md name, which are under "For the owner to decide".

I found one bug, a small one, and no wrong sleep, lost clue or crash.

### Bugs
**1. With 16 colors, a quarter of the heights are invisible.**
- Input: `env -u COLORTERM TERM=xterm tmp/main 8`, then `m`. TERM=screen and TERM=linux do it too.
- Right answer: every dry square shows its height. README.md says that m shows them, and only that
  the game "looks best" in true color. With 256 colors or NO_COLOR, no height is lost.
- What it did: 110 of the 434 heights, such as those at A1, B1, A2 and B2, are drawn in the same color
  as their background. Without `m`, the same happens to the stream's ~ and its arrows, to many trees,
  and on other walks to dots of the trail, which mark where the tent may go. I saw no clue hidden.

### For the owner to decide
**1. The list of poorest nights can rank a camp that flooded last night above a sound one.** In valley
170, `wwwddddwwwwwtsssss⏎x⏎` camps at E10, and page 1 says "This camp wasn't safe." Then `2p` lists
"2 You 2h 33m", not in red, above "3 E5 1h 51m", and says nothing of a flood. E10 floods on three of
its six nights, and E5 on none. The ticket asks for this, but rule 6 in NOTES.md says that the report
never ranks a dangerous spot above a safe one. With no fire, 446 of the first 20,000 valleys have a
square whose poorest night hides an emergency, and in 285 it would outrank a sound square. Should any
spot with an emergency on one of its nights be red, and rank below the sound ones?

**2. That list also departs from its ticket, to keep rule 6.** In valley 15, `sssst⏎x⏎2p` puts her own
2h 08m above A11's 2h 14m and A12's 2h 10m, which end in swamping. The ticket ranks by sleep alone.
So today the list follows neither the ticket nor rule 6 in full. Decide this together with 1.

**3. The valley's best spot is named without the fire that makes it safe.** In valley 10, `t⏎s⏎⏎4`
has the fire just south of the tent, and says "Valley I3 7h 20m". Making that same camp at I3, by
`rwwwwddddddddt⏎s⏎⏎`, ends in a wildfire and 0h 00m. The report had moved the fire out of dry
needles, and no page shows where to, since I3 wasn't on her trail. With that fire at the trailhead,
this happens in 154 of the first 2,000 valleys. Should page 4 name the fire?

**4. A look from the tent can miss the clue to a wildfire.** In valley 22, `␣t⏎sss⏎⏎` looks from A10,
pitches there and lights the fire at A13. She gets 0h 00m, and "You never went near the warning: dry
needles at A14." The notes did say "Not all searched yet" at A13, and README.md gives this limit. But
the field guide only says to look before you pitch, and rule 1 in NOTES.md has no such exception.
Should they mention the fire?

## 2027-01-09, second review, at 3647e5e
The code is the same as in the review above, so its bug and its questions still stand.

### What I tried
- Whether following a clue's lesson keeps her safe, on every struck square of 2,000 valleys.
- The gap that README.md names, that a spot is only tried with one fire, in 300 valleys.
- The night in real time, interrupted by the guide, a pause, a small window, SIGSTOP, and Ctrl-Z
  and `fg`. It picked up where it was each time.
- A closed terminal, no terminal, windows from 1 by 1 to 300 by 100, Tab in a list, stray mouse and
  focus codes, and 100 new games in one run, in which memory stayed at about 6 MB.
- 100,000 valleys spread over all the numbers up to 4,294,967,295. Each had a safe six and a half
  hours, and a dry square with no clue within two.
- The rows of the ticket's six cases, in the built program.

I found no new bug.

### For the owner to decide
**1. When only her fire was wrong, page 1 blames the spot.** Her own square is only tried with her own
fire, while every other square has its fire moved out of dry needles. README.md gives this limit, but
the screen doesn't.
- In valley 24, `ddwwwwt⏎dw⏎⏎` sleeps 8h 00m at C9, and "risks wildfire". It then says "The safe bet
  was A13, with 5h 25m", and suggests no other fire. Yet `ddwwwwt⏎aw⏎⏎`, the same tent with the fire
  at B8, is sound and sleeps 8h 00m.
- In valley 17, `dddssst⏎dw⏎⏎` says "None was safe without luck", and page 4 says "Trail none". With
  the fire at C14, by `dddssst⏎aw⏎⏎`, her own square is sound.
- In valley 270, `aaat⏎as⏎⏎` says "None of the 4 spots on your trail was safe." The next line is "With
  a fire at W11, you'd have slept 6h 56m here safely."

In 80 of the first 300 valleys, a camp within four squares of the trailhead is lucky for its fire
alone and is told of no other fire. Should page 1 name a fire that makes her own spot sound, even if
it gives no more sleep?

**2. She can follow a lesson, be struck, and be told the same lesson.** A clue may lie at the low end
of the ground that it warns of. Rule 1 holds, and the notes did list the clue in both cases.
- In valley 61, `ssss␣t⏎x⏎` camps at A16, 7.7 m above the stream. The only broken rock that the look
  shows is at A15, at 5.0 m. Rocks strike her, and page 1 names A15 and says "Keep out of their way
  downhill." She was uphill. In the first 2,000 valleys, 2,538 of the 8,650 squares where rockfall is
  tonight's first emergency are higher than all the broken rock within three squares.
- In valley 400, `wd␣t⏎x⏎` camps at B6, at 1.2 m, above the flood debris at D7 (0.4 m) and A8 (0.5 m).
  It floods, and page 1 names D7 and says "Camp above it." The lesson means the flat, but a beginner
  may well take the debris for the high-water mark.

Should those clues mark the top of the danger, or their lessons say to keep three squares away?

**3. Two maps hide what she needs to find.** Both are small.
- In valley 10, `wwwdmtd` says "You can only pitch where you've stood, on the dotted trail", but while
  heights are shown there are no dots. Should the trail show while she places the tent?
- In valley 61, `ssst⏎x⏎3` has no tent on page 3's map. The clue on its square, A15, takes both its
  symbol and its bright color. Page 4 keeps the color and half of the tent. Should page 3 do so too?

## What the owner decided of those two reviews
The 16-color bug is fixed. Questions 1 to 4 of the first review, and 1 and 2 of the second, are
settled by rules 1 and 16 to 18 in NOTES.md. The rest stands as built: the field guide doesn't say to
look from the fire's square, heights hide the trail, and a clue can hide the tent on page 3.

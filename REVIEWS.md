# Reviews

## 2027-01-09, at 1c3635c
In the keys below, ⏎ is Enter and ␣ is Space.

### What I tried
- The built program in a terminal: odd valley numbers, keys in bursts, a paste, Home, End and the
  page keys, resizing in the report, stepping past the night's end, and Ctrl-C.
- True color, 256 colors, 16 colors and NO_COLOR, looking for symbols that can't be seen.
- 45 random games, 900 screens in all. None had a panic, or a line shortened with "…".
- Every square of 60,000 valleys, 40,000 of them past 99,999. Each valley had a safe six and a half
  hours and a sound spot, and what a look adds to the walk always fitted below the map.
- The gaps that README.md and NOTES.md name, which are under "For the owner to decide".

I found one bug, a small one, and no wrong sleep, lost clue or crash.

### Bugs
**1. With 16 colors, a quarter of the heights are invisible.**
- Input: `env -u COLORTERM TERM=xterm tmp/main 8`, then `m`. TERM=screen and TERM=linux do it too.
- Right answer: every dry square shows its height. README.md says that m shows them, and only that
  the game "looks best" in true color. With 256 colors or NO_COLOR, no height is lost.
- What it did: 110 of the 434 heights, such as those at A1, B1, A2 and B2, are drawn in the same color
  as their background. Without `m`, the same happens to the stream's ~ and its arrows, to many trees,
  and on other walks to dots of the trail, which mark where the tent may go. I saw no clue hidden.

### For the owner to decide
**1. The list of poorest nights can rank a camp that flooded last night above a sound one.** In valley
170, `wwwddddwwwwwtsssss⏎x⏎` camps at E10, and page 1 says "This camp wasn't safe." Then `2p` lists
"2 You 2h 33m", not in red, above "3 E5 1h 51m", and says nothing of a flood. E10 floods on three of
its six nights, and E5 on none. The ticket asks for this, but rule 6 in NOTES.md says that the report
never ranks a dangerous spot above a safe one. With no fire, 446 of the first 20,000 valleys have a
square whose poorest night hides an emergency, and in 285 it would outrank a sound square. Should any
spot with an emergency on one of its nights be red, and rank below the sound ones?

**2. That list also departs from its ticket, to keep rule 6.** In valley 15, `sssst⏎x⏎2p` puts her own
2h 08m above A11's 2h 14m and A12's 2h 10m, which end in swamping. The ticket ranks by sleep alone.
So today the list follows neither the ticket nor rule 6 in full. Decide this together with 1.

**3. The valley's best spot is named without the fire that makes it safe.** In valley 10, `t⏎s⏎⏎4`
has the fire just south of the tent, and says "Valley I3 7h 20m". Making that same camp at I3, by
`rwwwwddddddddt⏎s⏎⏎`, ends in a wildfire and 0h 00m. The report had moved the fire out of dry
needles, and no page shows where to, since I3 wasn't on her trail. With that fire at the trailhead,
this happens in 154 of the first 2,000 valleys. Should page 4 name the fire?

**4. A look from the tent can miss the clue to a wildfire.** In valley 22, `␣t⏎sss⏎⏎` looks from A10,
pitches there and lights the fire at A13. She gets 0h 00m, and "You never went near the warning: dry
needles at A14." The notes did say "Not all searched yet" at A13, and README.md gives this limit. But
the field guide only says to look before you pitch, and rule 1 in NOTES.md has no such exception.
Should they mention the fire?

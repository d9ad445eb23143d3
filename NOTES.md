# Notes

## Open questions
- **Does a hold-up pause the game if it begins in the grace of a slow save?** Here it doesn't, since a save never pauses the game. Only another hold-up's grace counts.

## Rules that must always hold
1. A ladder undoes only the loops that the dropped stitch really held, and takes both branches where two were knitted together.
2. The stitch count always reflects every increase, decrease, drop and rescue.
3. Nothing beyond the doorstep ever changes.
4. My score is just what has passed the doorstep, and it never goes down.
5. One beat costs me at most one loop, and the right key on the beat never costs me any, however the machine stutters.
6. While I hold the hook, nothing is knitted and nothing more is dropped.
7. What has passed the doorstep is saved, and no game overwrites another's scarf.
8. No pause, and no wait of 0.15 s or less, ever excuses an unplayed beat.
9. From a pause to the end of its count, no beat passes, no loop drops and no ladder runs.

## Other rules
- A pattern has 400 beats, and quickens from 76 to 210 a minute. Each game has a new one, which steers the scarf toward 6 to 9 stitches. A row never has more than 11 loops and gaps.
- A game starts with a cast-on edge and seven plain rows, which are worth nothing.
- A key counts within about 30% of a beat either way. A wrong key, one that's just too early, or none at all is a miss. Only a beat's first key counts.
- Any miss drops the next loop on the needle, even a missed increase or decrease. It doesn't end the flow.
- Flow rises by a point after every three stitches.
- A decrease that falls on a row's last loop slips that loop, for no points, and begins the next row. One that would find only one loop on the needles becomes a plain stitch.
- A dropped loop leaves a gap in the later rows. The hook mends a ladder from its foot, and a decrease only after both of its branches. What's mended stays mended, and the loop counts again once it's back on the needle.
- Once a hole has passed the doorstep, the ladder above it can't be mended, and its gap closes.
- The points at stake are the most that the ladders can cost: all that's in their path and indoors now. The screen says "Up to 12 points", or "No points", and the whole advice fits in 80 columns.
- Space does nothing if there's nothing to mend. The hook starts on the ladder that's worth most, and still works while the scarf is running out of the door.
- A beat that goes unplayed during a rescue drops nothing. It's gone for good and knits nothing, and the tempo goes on rising.
- After a rescue or a hold-up, that beat and the next two drop nothing if they go unplayed.
- A wait of up to 0.15 s between frames gives no grace. The right key is knitted if its window was open at any moment of the wait in which it was typed.
- A hold-up is a wait of over 0.15 s. Its grace counts from the beat in which it began. A key that's read within 150 ms after it can knit, but can't miss, and the first Q or Esc then only pauses.
- The game pauses itself if the window is too small, or if a hold-up is over 0.4 s. So it does if I'm knitting, and a hold-up begins in the grace of another. If a hold-up paused it, the screen says so.
- The beat waits while a row is being saved. A save of over 0.15 s protects me as a hold-up does, and no save pauses the game.
- A pause is free and keeps the flow. It gives no grace, and grace that I had is neither lost nor lengthened.
- Carrying on from any pause counts 3, 2, 1 between the bars, one number a beat at the current tempo. Then play goes on from just where the screen stopped.
- If the game stopped in an unplayed beat's window, with me at the needles, its right key knits it during the count. So does one that I typed in the hold-up that paused the game.
- In the count, Esc or Q pauses again, and the next count starts from 3. No other key does anything then.
- The count waits for a save, and a hold-up of over 0.4 s pauses it. A shorter one counts as a hold-up only if it lasts beyond the count.
- A game ends with its pattern or its last loop. The rest of the scarf then runs out of the door, and is scored as it passes.
- Quitting abandons the rows that are still on the floor.
- A scarf whose file name is taken, by another scarf, a damaged file or something that can't be opened, is saved beside it as NAME-2, NAME-3 and so on.
- If a save fails, the screen says so, play goes on, and it's tried again every two seconds and at the end. If that fails too, the exit code is 1. A saved file that can't be read is left alone, and the drawer names as many of those as fit on a line.

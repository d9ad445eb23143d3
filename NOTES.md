# Notes

## Rules that must always hold
1. A ladder undoes only the loops that the dropped stitch really held, and takes both branches where two were knitted together.
2. The stitch count always reflects every increase, decrease, drop and rescue.
3. Nothing beyond the doorstep ever changes.
4. My score is just what has passed the doorstep, and it never goes down.
5. One beat costs me at most one loop, and the right key on the beat never costs me any, however the machine stutters.
6. While I hold the hook, nothing is knitted and nothing more is dropped.
7. What has passed the doorstep is saved, and no game overwrites another's scarf.
8. No pause, and no wait of 0.15 s or less, ever excuses an unplayed beat.
9. From a pause to the end of its count, no beat passes, no loop drops and no ladder runs. If I paused with Esc, no open beat drops a loop from the moment that I pressed it.
10. If I knit every beat, I'm asked for exactly the chart, at any pace, every time.
11. A scarf keeps its pattern and pace for good, and is ranked only against scarves that share both.
12. With any pattern and pace, however I play, the stitch that's due can be knitted, and no row has more than 11 loops and gaps.
13. The pin is spent at most once a game, and only if it puts a loop back on the needle.
14. The pin never costs me a loop, a beat or my flow, and never excuses a beat.
15. No save of up to 0.4 s moves the beat, so the right key in steady time knits. Where that clashes with rule 5, rule 5 wins: if one short save spans the last window of a grace and the next window, a key that's right for both knits the later beat. I may lose a stitch that way, but never a loop.
16. The key that the track shows for a beat, as the beat before it ends, is never "wrong".

## Other rules
### Patterns
- A game's pattern and pace are its *pair*. The tempo rises evenly over the game, rounded down.
- A chart gives one key a beat, and repeats. A missed or unplayed beat uses up its key.
- A chart's stitch is chosen when the beat eight before its own begins, by the count that there would be if all before it on the track were knitted. These apply in order:
  1. If that count is under 6, the stitch becomes an increase.
  2. A decrease that would leave fewer than 7 becomes plain.
  3. An increase becomes plain if the loops and gaps on the needles, plus the increases on the track, make 11 or more.
- Freehand steers the scarf toward 6 to 9 stitches, and has no small letters. Its share of increases and decreases rises from a quarter to a half over the whole game, and its width ripples every 24 beats at any pace.

### Knitting
- A game starts with a cast-on edge and seven plain rows, which are worth nothing. So is a loop that a decrease slips.
- A beat's window is about 30% of a beat either way. A miss doesn't end the flow.
- A dropped loop leaves a gap in the later rows. Once a hole has passed the doorstep, the ladder above it is past saving, and its gap closes.
- When knitting ends, the rest of the scarf is scored as it runs out of the door, and the hook and the pin still work. Quitting abandons the rows that are on the floor.

### Rescues
- Space does nothing if there's nothing to mend. The hook starts on the ladder that's worth most, and what it mends stays mended. The loop counts again once it's back on the needle.
- The points at stake are the most that the ladders can cost: all that's in their path and indoors now. The screen says "Up to 12 points", or "No points".
- The tempo goes on rising during a rescue.
- The pin passes over a loop that's back on the needle or past saving, and the loop that it mends counts as one rescued. It works at any moment of a beat, and doesn't make up the stitch that I missed or change the track. An unused pin is worth nothing.
- While I'm at the needles, the line of keys shows "F pin" until it's spent, and then "Pin used". In a pause or its count, it shows neither.

### Waits, hold-ups and saves
- A *wait* is the time between two frames. A key's wait is taken to begin at the frame before last, and the right key knits if its window was open at any moment of it.
- A key that's right for two beats of its wait knits the earlier, unless only the later could drop a loop.
- A key that's right for none is a miss, unless it may have been a second key in the last beat's window, that beat's own key come too late, or typed in the count after a pause. Then it does nothing.
- F doesn't close a window that's being kept open for its key, so it only mends a loop that has already fallen.
- A *hold-up* is a wait of over 0.15 s. It gives grace from the beat in which it began, or to beats 1 to 3 if that was in the opening count. A key that's read within 150 ms after it can knit, but can't miss, and the first Q or Esc then only pauses.
- The game pauses itself if the window is too small, or if a hold-up is over 0.4 s. So it does if I'm knitting, and a hold-up begins in the grace of another hold-up, but not that of a slow save or a rescue. If a hold-up paused it, the screen says so.
- A save of over 0.15 s protects me as a hold-up does, but no save pauses the game. The beat waits for one of over 0.4 s, and in that save's grace, the right key pressed too early does nothing, and leaves the beat open.

### Pauses
- Esc takes 50 ms to tell from an arrow key, and the screen stands still meanwhile. If it was an arrow, the game catches up.
- The count shows between the bars, one number a beat at the current tempo. Then play goes on from just where the screen stopped.
- If the game stopped in an unplayed beat's window, with me at the needles, its right key knits it during the count. So does one that I typed in the hold-up that paused the game.
- In the count, Esc or Q pauses again, and the next count starts from 3. No other key does anything then.
- The count waits for a save, and a hold-up of over 0.4 s pauses it. A shorter one counts as a hold-up only if it lasts beyond the count.

### Screens
- The title and every screen of a game name the current pair, which only casting on changes. At the start it's the pair of the most recently started scarf in the drawer, or else Eyelet at Gentle.
- The book opens on the current pair, and its arrows stop at the ends. It shows the chart, a swatch, the pace's beats and tempos, and my best score for the pair, or "Not knitted yet". Freehand has a line of description in place of a chart and swatch.
- The drawer is ordered by pattern, pace and place, and places start from 1 for each pair. It opens on the current pair's best scarf, or else on the first.
- With 16 colors, every word and stitch can be read: stitches are then black or white on their stripes, and the grass is black.

### Files
- A scarf that was saved before there was a book counts as Freehand at Brisk, and its file isn't rewritten.
- A file that can't be read is left alone, and the drawer names as many of those as fit on a line.
- A scarf whose file name is taken, by another scarf, a damaged file or something that can't be opened, is saved beside it as NAME-2, NAME-3 and so on.
- A save that finds the scarves' folder gone makes it again, private to me, and saves the whole of the scarf that it was saving. Other scarves that I removed aren't written back, though the drawer lists them until I quit. If the folder can't be made, the save fails.
- If a save fails, the screen says so, play goes on, and it's tried again every two seconds and at the end. Meanwhile the scarf is ranked, and can be my best.

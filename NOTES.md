# Notes

## Rules that must always hold
1. A ladder undoes only the loops that the dropped stitch really held, and takes both branches where two were knitted together.
2. The stitch count always reflects every increase, decrease, drop and rescue.
3. Nothing beyond the doorstep ever changes.
4. My score is just what has passed the doorstep, and it never goes down.
5. One beat costs me at most one loop, and the right key on the beat never costs me any, however the machine stutters.
6. While I hold the hook, nothing is knitted and nothing more is dropped.
7. What has passed the doorstep is saved, and no game overwrites another's scarf.
8. No pause, and no wait of 0.15 s or less, ever excuses an unplayed beat.
9. From a pause to the end of its count, no beat passes, no loop drops and no ladder runs.
10. If I knit every beat, I'm asked for exactly the chart, at any pace, every time.
11. A scarf keeps its pattern and pace for good, and is ranked only against scarves that share both.
12. With any pattern and pace, however I play, the stitch that's due can be knitted, and no row has more than 11 loops and gaps.
13. The pin is spent at most once a game, and only if it puts a loop back on the needle.
14. The pin never costs me a loop, a beat or my flow, and never excuses a beat.
15. No save of up to 0.4 s moves the beat, so the right key in steady time knits. Where that clashes with rule 5, rule 5 wins: if one short save spans the last window of a grace and the next window, a key that's right for both knits the later beat. I may lose a stitch that way, but never a loop.
16. From the moment that I press Esc to the end of its count, no open beat drops a loop.
17. The key that the track shows for a beat, as the beat before it ends, is never "wrong".

## Other rules
- A game has a pattern and a pace, which are its *pair*. Gentle has 200 beats at 60 to 120 a minute, Brisk 400 at 76 to 210, and Wild 600 at 140 to 210. The tempo rises evenly, rounded down.
- Eyelet, Zigzag, Leaf and Lace have charts. A chart gives one key a beat, and repeats. A missed or unplayed beat uses up its key.
- A chart's stitch is chosen when the beat eight before its own begins, by the count that there would be if all before it on the track were knitted. These apply in order:
  1. If that count is under 6, the stitch becomes an increase.
  2. A decrease that would leave fewer than 7 becomes plain.
  3. An increase becomes plain if the loops and gaps on the needles, plus the increases on the track, make 11 or more.
- A stitch that differs from its chart, for whatever reason, shows as a small letter. It plays and scores as usual.
- Freehand is random and new each game, and steers the scarf toward 6 to 9 stitches. It has no chart, so it has no small letters. Its share of increases and decreases rises from a quarter to a half over the whole game, and its width ripples every 24 beats at any pace.
- P opens the book on the current pair, from the title or a finished game. Its arrows stop at the ends, and only casting on changes the current pair. It shows the chart, a swatch, the pace's beats and tempos, and my best score for the pair, or "Not knitted yet". Freehand has a line of description in place of a chart and swatch.
- The title and every screen of a game name the current pair. At the start that's the pair of the most recently started scarf in the drawer, or else Eyelet at Gentle.
- The drawer is ordered by pattern, pace and place. Places start from 1 for each pair, and of two equal scores the older comes first. It opens on the current pair's best scarf, or else on the first.
- A scarf that was saved before there was a book counts as Freehand at Brisk, and its file stays untouched.
- Every screen fits 80 by 24. With 16 colors, every word and stitch can be read: stitches are then black or white on their stripes, and the grass is black.
- A game starts with a cast-on edge and seven plain rows, which are worth nothing.
- A key counts within about 30% of a beat either way. A wrong key, one that's just too early, or none at all is a miss. Only a beat's first key counts.
- Any miss drops the next loop on the needle, even a missed increase or decrease. It doesn't end the flow.
- Flow rises by a point after every three stitches.
- A decrease that falls on a row's last loop slips that loop, for no points, and begins the next row. One that would find only one loop on the needles becomes a plain stitch.
- If a decrease turns plain as its own beat begins, both L and J are right keys for that beat, and either knits the plain stitch. One that turned plain any earlier takes only J.
- A dropped loop leaves a gap in the later rows. The hook mends a ladder from its foot, and a decrease only after both of its branches. What's mended stays mended, and the loop counts again once it's back on the needle.
- Once a hole has passed the doorstep, the ladder above it can't be mended, and its gap closes.
- The points at stake are the most that the ladders can cost: all that's in their path and indoors now. The screen says "Up to 12 points", or "No points", and the whole advice fits in 80 columns.
- Space does nothing if there's nothing to mend. The hook starts on the ladder that's worth most, and still works while the scarf is running out of the door.
- Each game starts with one safety pin. An unused one is worth nothing, and isn't carried over.
- F, small or capital, spends the pin on my most recently dropped loop that's still off the needle and can be saved. It passes over one that's past saving, because a hole in its ladder has passed the doorstep. The chosen loop's whole ladder is mended at once, with every branch, and has its points back. The loop counts as one rescued, and other ladders run on.
- F isn't the beat's key. It's never a miss, it gives no grace, and I still have that beat to knit. The stitch that I missed isn't made up, and the stitches on the track stay as they are.
- F works at any moment of a beat, and while the scarf is running out of the door, though it doesn't bring the scarf back. It does nothing while I hold the hook, in a pause or its count, or when it has nothing to mend, and I then keep the pin.
- While I'm at the needles, the line of keys shows "F pin" until it's spent, and then "Pin used". In a pause or its count, that line shows neither.
- A beat that goes unplayed during a rescue drops nothing. It's gone for good and knits nothing, and the tempo goes on rising.
- After a rescue or a hold-up, that beat and the next two drop nothing if they go unplayed.
- A wait of up to 0.15 s between frames gives no grace. The right key is knitted if its window was open at any moment of the wait in which it was typed.
- A hold-up is a wait of over 0.15 s. Its grace counts from the beat in which it began, and one in the opening count gives its grace to beats 1 to 3. A key that's read within 150 ms after it can knit, but can't miss, and the first Q or Esc then only pauses.
- The game pauses itself if the window is too small, or if a hold-up is over 0.4 s. So it does if I'm knitting, and a hold-up begins in the grace of another hold-up, but not that of a slow save or a rescue. If a hold-up paused it, the screen says so.
- The beat goes on through a save of up to 0.4 s, as through any other wait. A save of over 0.15 s protects me as a hold-up does, and no save pauses the game.
- The beat waits for a save of over 0.4 s. In that save's grace, the right key pressed too early does nothing, and leaves the beat open. Any other key is judged as usual.
- Esc takes 50 ms to tell from an arrow key, and the screen stands still meanwhile. If it was an arrow, the game catches up, so no window is wider and the tempo is kept.
- A pause is free and keeps the flow. It gives no grace, and grace that I had is neither lost nor lengthened.
- Carrying on from any pause counts 3, 2, 1 between the bars, one number a beat at the current tempo. Then play goes on from just where the screen stopped.
- If the game stopped in an unplayed beat's window, with me at the needles, its right key knits it during the count. So does one that I typed in the hold-up that paused the game.
- In the count, Esc or Q pauses again, and the next count starts from 3. No other key does anything then.
- The count waits for a save, and a hold-up of over 0.4 s pauses it. A shorter one counts as a hold-up only if it lasts beyond the count.
- A game ends with its pattern or its last loop. The rest of the scarf then runs out of the door, and is scored as it passes.
- Quitting abandons the rows that are still on the floor.
- A scarf whose file name is taken, by another scarf, a damaged file or something that can't be opened, is saved beside it as NAME-2, NAME-3 and so on.
- A save that finds the scarves' folder gone makes it again, private to me, and saves the whole of the scarf that it was saving. Other scarves that I removed aren't written back, though the drawer lists them until I quit. If the folder can't be made, the save fails.
- If a save fails, the screen says so, play goes on, and it's tried again every two seconds and at the end. Meanwhile the scarf is ranked, and can be my best. If the last try fails too, the exit code is 1. A saved file that can't be read is left alone, and the drawer names as many of those as fit on a line.

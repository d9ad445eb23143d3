# Reviews
Each review is of the program as it was then. These findings have since been mended: the drop after Esc, the loops lost to slow saves, the L that turns into a j too late, the colors that can't be seen, and the removed folder. The owner has settled the opening count's grace and the pin's choice of ladder as they are.

## 2027-01-08, after the safety pin (d0474ad)
I found two small bugs, both in timing. I found no wrong score, count or ladder, no panic, and no scarf that was lost without warning.

### Bugs, worst first
1. **A loop can drop after Esc has been pressed to pause.**
   - Input: cast on Eyelet at Gentle, and leave beat 1 unplayed. Press Esc about 90 ms after its J reaches the last place in its window (two columns left of the middle), which is about 35 ms before the window closes.
   - Right answer: the game pauses with 7 stitches, and the beat is still open. README.md says that pausing is free, and rule 9 in NOTES.md that no loop drops from a pause to the end of its count. Q at the same moment does just that, 5 times of 5.
   - What it did: it played on for about 50 ms, and paused with "Stitches 6 = 7 +0 inc -0 dec -1 dropped", 5 times of 5. That was the built program on a terminal, with no stutter. Esc took 52 ms to pause, and Q took 2 ms. Esc is the key that the screen offers, and at 210 bpm a whole window is only 179 ms.
2. **A hold-up in the opening count has its grace up to four beats late.**
   - Input: cast on Eyelet at Gentle. While the count shows 4, stop the process for 0.25 s (SIGSTOP, SIGCONT). Press nothing.
   - Right answer: beat 1 drops a loop, as it does with no hold-up. NOTES.md says that grace counts from the beat in which the hold-up began, and covers that beat and the next two. Here those are 4, 3 and 2 of the count.
   - What it did: beats 1 to 3 dropped nothing, and the first drop came at beat 4. In another game I knitted those three, and stopped it for 0.25 s again in beat 3. It paused with "play was held up", though the first hold-up was six beats before.

### For the owner to decide
README.md or NOTES.md names each of these gaps. I saw each, and each could hurt a player.
- **F in a count can spend the pin.** I typed F at "Get ready", in a stutter of 0.125 s that ran past the count's end, and got "Pin used". The ticket says that F does nothing in a count. A wrong stitch key from that same wait is ignored.
- **A save of just under 0.15 s can cost a loop, where a slower one doesn't.** The beat waits for the save, so a player who keeps steady time is early for the next. In a test of Eyelet at Wild, the right key for beat 583, on the steady beat, lost a loop after a save of 100 or 140 ms. It lost none after one of 40, 80 or 200 ms. Rule 5 says that the right key on the beat never costs a loop.
- **The pin can go to an older ladder than I meant.** In Eyelet at Wild, I missed beats 17 and 19, and pressed F after beat 60. Beat 19's loop was past saving, so the pin went on beat 17's, for 4 points. This is the open question in NOTES.md.
- **F just after the last loop drops spends the pin, but doesn't save the game.** Once that beat is over, F puts the loop back and mends its ladder, and the game still ends with "Stitches 1" and "The scarf got away". At 210 bpm there are about 70 ms in which to be in time.
- **If the scarves' folder is removed during play, it isn't made again.** The screen says "Not saved" from then on, and the program exits with 1, so the scarf is lost with a warning.
- **A key that's delayed on its way is judged as late.** One that reached the program about 65 ms after its window closed dropped a loop, as it would over a slow connection.

### What else I tried, and found right
All but the last were in the built program, on a terminal of 80 by 24.
- Play: all 600 beats of Freehand at Wild, twice, once with the last beat missed and F in the run to the door. F with several ladders in Lace. F once and 30 times before the right key, in a stutter that crossed the window's end. A minute of random keys and pastes.
- Interruptions: Ctrl-Z and `fg`, Ctrl-C, closing the terminal in a game, and windows of 1 by 1, 79 by 24 and 80 by 23.
- The drawer: 5,000 scarves with one score, two games at once, and a file emptied during its game. Files that were cut short, empty, doubled or oddly named, and a folder, a pipe and links in a file's place. A link to a scarf outside the folder is listed as unreadable.
- The folder: reached through a link, and with `XDG_DATA_HOME` empty, relative, unset or not ASCII.
- `stet test --for 2m` passed.

## 2027-01-08, a second look (9088407)
I looked where the review above didn't: the hook, terminals with fewer colors, slow and failing disks, and the keys of the book and the drawer. It was all in the built program. I found one small bug, in drawing, and no wrong score, count or ladder, no panic, and no saved row that was lost. I didn't try the two bugs above again, and no code has changed since.

### The bug
1. **On a terminal of 16 colors, the word "doorstep" can't be seen.**
   - Input: run with `TERM=xterm` or `TERM=linux`, and no `COLORTERM`. Cast on, and knit a few rows.
   - Right answer: the word can be read, as it can with 256 colors or with `NO_COLOR`. It's all that names the line where rows become final, and README.md asks only for 80 columns and 24 rows.
   - What it did: it drew the word in green on the same green. It also drew the teal stripes' `>>>` in cyan on the same cyan, so those stitches are blank blocks. The ladders, the hook and the track kept distinct colors, so the game can still be played.

### For the owner to decide
README.md or NOTES.md names the rule behind each of the first three. Neither mentions the last three.
- **A save of over 0.15 s can cost a loop too, even at Gentle.** The review above found that a slower save was safe, but that depends on the tempo. In Eyelet at Gentle, I slowed the save at beat 43 to 250 ms, and pressed J one beat later, in steady time. It was "early" and dropped a loop, 3 times of 3. So it did after saves of 220 and 280 ms, but not of 180, 350 or 400 ms. A hold-up of 250 ms at the same moment dropped none, 3 times of 3. The beat waits for a save, as NOTES.md says, but it also says that such a save "protects me as a hold-up does".
- **An L can turn into a j too late to react, and that ends the game.** In Eyelet at Wild, I missed beats 3 to 7 and 10, which left one loop. Beat 11 showed L until its own beat began, and turned into j 158 ms before it was due. L was then "wrong", and the scarf got away. A decrease only becomes plain when there's one loop for it, so that miss drops the last.
- **Space that's typed in time can still drop a loop in a stutter.** In Eyelet at Wild, I missed beat 1, and typed Space at the end of beat 3's window, in a wait of 0.11 s. Beat 3 dropped a loop, 3 times of 3, and the hook started on that loop in place of the ladder that I was after. With no wait, or with J in the same wait, nothing dropped.
- **A second copy of the game gives a wrong place and a wrong best.** I started two, and knitted 26 points of Eyelet at Wild in one. After it had quit, I scored 0 in the other. That said "It ranks 1 of 1" and "Your best is 0 points". Nothing is lost, and the next run says 26.
- **In a window that's too small, one Q quits a game with no warning.** I narrowed the window to 79 columns with 302 points on the floor. The screen showed only the size that it needs and "q quit", without the pause's warning that the floor's points are lost. One Q lost them.
- **A damaged file can read as a sound scarf with another score.** I flipped one bit in each of the 2,190 bytes of a scarf of 298 points, a copy for each. The drawer took 351 copies as sound, and 38 of those scored from 294 to 302.

### What else I tried, and found right
- The hook: four whole games, in Lace, Leaf, Zigzag and Freehand, with random misses and 57 trips with the hook. I followed the screen's advice, with stray keys and pauses on the way, and it never led in a circle. Each final score matched the drawer's, in that run and the next. One game was in a window of 300 by 80.
- The ticket's cases 2, 3 and 4, played to the end in real time.
- The disk: saves of a second each, a full disk, I/O errors, and a folder that was removed and then put back. SIGTERM and Ctrl-C in the middle of a save kept its row. SIGKILL there kept the rows before it, and left a hidden temporary file, which the next run ignored.
- The drawer and the book: scrolling to each end, stray keys, resizing, and opening on a scarf that's far down the list. File names that have escape codes, or aren't UTF-8.
- Starting with no terminal, with no `HOME`, with an argument, and with a file in place of the data folder.

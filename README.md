# The Runaway Scarf

A game for the terminal. Knit to a quickening beat while dropped stitches run down the scarf, and decide when a rescue is worth leaving the needles. A game takes two to four minutes, and needs 80 columns and 24 rows.

    stet build
    tmp/main

## Playing
| Key | What it does |
|-|-|
| Enter | Casts on the pattern and pace that the title names |
| P | Opens the pattern book, between games. ↑ ↓ choose the pattern, ← → the pace, Enter casts on and Esc goes back |
| J, K, L | Knit a plain stitch, an increase or a decrease. Press each when it's between the bars |
| Space | Takes the hook, or goes back to the needles |
| Arrows, or W A S D | Move the hook. → chases a ladder to its foot, and ← works it back up |
| F | Spends your safety pin, once a game |
| Esc | Pauses, which is free. Carrying on counts 3, 2, 1, and then play goes on from where it stopped |
| O | Opens the drawer of saved scarves, between games |
| Q | Quits. If a game is running, the first press pauses it |

A miss drops a loop. Its ladder runs a row at each beat, branches at decreases and ends at increases. The loops in its path turn red, and you're told the most that they can cost.

A stitch is worth from one to four points, by your *flow*, which builds as you knit. Taking the hook ends the flow, and the beats that pass meanwhile are lost, so a small ladder may be best left alone. But if you drop every loop, the scarf runs away.

You have one *safety pin* for each game. F spends it on your most recently dropped loop that's still off the needle. That loop's whole ladder is mended at once, its stitches have their points back, and the loop is back on the needle. You keep your flow, and still have the beat to knit. F works while the scarf runs out of the door too, but not while you hold the hook, or in a pause or its count. A loop whose ladder has a hole beyond the doorstep can't be saved, so the pin passes over it. If there's nothing to mend you keep the pin, though it's worth nothing at the end.

The book has four charts to learn, Eyelet, Zigzag, Leaf and Lace, and also Freehand, which is random and new each game. Each can be knitted at three paces:

| Pace | Beats | Beats a minute |
|-|-|-|
| Gentle | 200 | 60 to 120 |
| Brisk | 400 | 76 to 210 |
| Wild | 600 | 140 to 210 |

Knit every beat, and you're asked for exactly the chart. After a miss or a rescue, some stitches may be altered to keep the scarf's width, and those come as small letters. The program starts with the pattern and pace of your latest scarf, or with Eyelet at Gentle.

On a machine that stutters, a wait of up to 0.15 s excuses nothing, and the right key still knits if its window was open at any moment of the wait. A longer hold-up gives grace: that beat and the next two drop nothing if they go unplayed. The game pauses itself instead if the hold-up is over 0.4 s, or if you're knitting and it begins in the grace of another.

There's no telling when in a wait a key was typed, so:
- A key that's right for two beats of its wait knits the earlier, unless only the later could drop a loop. So if you skip a stitch and play the next, the game may take it the other way round, for the same one loop. A wait of 0.15 s can only reach two windows above 150 beats a minute.
- A key that's right for none is a miss, unless it may have been a second key in the last beat's window, that beat's own key come too late, or typed in the count after a pause. Then it does nothing.
- Space and F count from when they're read. F doesn't close a window that's being kept open for its key, so it only mends a loop that has already fallen.
- A key's wait is taken to begin at the frame before last. If the terminal holds a key back for longer, as a slow connection may, it's judged as if you had typed it later.

Each row is scored and saved as it passes the doorstep. A scarf is ranked only against those of the same pattern and pace, and one that was saved before there was a book counts as Freehand at Brisk. Scarves are kept in a folder called runaway-scarf, under `$XDG_DATA_HOME`, `%LOCALAPPDATA%` or `~/.local/share`.

## What's proved
The proofs are about calls that return. They don't rule out a panic or a hang.

**Stitches**
- A new stitch lies one row up, and holds the next knitted loops on the needles: one for a plain stitch, none for an increase and two for a decrease. A decrease slips a loop just when that's the last of its row. Each knitted loop that leaves the needles is held by a new one, and no loop is held twice.
- The stitch count is the knitted loops on the needles. It's always the seven that were cast on, plus increases and rescues, less decreases and drops.
- There are always loops enough for the stitch that's due. Knitting ends just when the pace's beats or the loops have run out.
- No row has more than 11 loops and gaps, with any pattern and pace.

**Charts**
- A stitch that joins the track is its chart's stitch for that beat, altered by just the three rules in NOTES.md. After that it changes only if it's a decrease that would find one loop.
- That a chart's letters are read rightly, that knitting every beat alters none, and which letters are small, are only tested. The tests knit every chart at every pace.

**Beats.** A beat has eight ticks, and these proofs count those. That ticks keep time with the clock, which key does what, and at which tick a key is judged, if at any, are only tested. So it's only tested that no stutter makes the right key cost a loop.
- Each beat stays open until its first key, or until its window has passed. At the needles, the right key in that window makes its stitch, worth the flow of that moment, and drops nothing.
- A wrong or early key drops the next loop. So does no key, except in a rescue or a grace of at most three beats. A beat drops at most one loop, and its later keys do nothing.
- Leaving the hook gives grace, and no stitch, miss or tick does. Nor does a wait or a save of 0.15 s or less, once the game has caught up with the last longer one. That a hold-up or a slow save gives it, and that a key typed in one can't miss, are only tested.
- While you hold the hook, no loop is added or dropped.

**Pauses**
- While the game is paused, nothing in it changes. No save pauses it.
- Carrying on starts a count of three beats. While that lasts, no beat passes, no loop drops or changes, the hook and any grace stay as they were, and the flow is kept.
- That the count runs down in time with the clock, that the right key knits in it, and that play goes on from the same instant, are only tested.

**Ladders**
- Every ladder runs by one row, once a beat. That loosens exactly the indoor loops that its loose ends held, which is both of them at a decrease, but for one that the hook catches.
- No other tick or key undoes a knitted loop, apart from the one that a miss drops. None comes undone while a knitted one holds it.
- Apart from the pin's ladder, only the loop under the hook is ever mended. The hook mends a loop that it moves to just if that's indoors, and all that it held are whole. That a waiting hook catches a ladder is only tested.

**The pin**
- A game starts with one pin. Only its own key spends it, never in a pause or its count, and only casting on gives another.
- Using it spends it just if you have it, you aren't holding the hook, and there's a gap on the needles that isn't past saving. Otherwise nothing changes.
- Spending it puts one loop back on the needle, and counts one rescue. That loop's whole ladder is mended, with its points, and no other loop changes.
- It drops no loop, passes no beat, keeps the flow and gives no grace, and a beat that was open stays open.
- That F is its key, that it goes to the most recent drop, which loops are past saving, and that F doesn't make the beat's key late after a wait, are only tested.

**The doorstep and the drawer**
- A row is beyond the doorstep just when it's 14 or more rows from the needles, and all are when a game is over. No key or beat changes anything there. The score is the points of the knitted loops there, and never falls.
- After every tick and key, the drawer has what has passed the doorstep, with that score. No scarf there is replaced, except by itself with all of its loops. That the shorter version then goes is only tested.
- Only casting on changes the current pattern and pace. A scarf is put in the drawer with its game's, and is never replaced by one with another's.
- A scarf's place comes after all of its pattern and pace that beat it, by score and then by age, and before all that it beats. No other scarf counts, and none beats the one that's found as the best. That the screens show those numbers is only tested.
- A saved file is replaced on the same terms, judged by what was just read from it. The program has no other way to change or remove one.
- A new version counts as saved only once it has been written, as bytes that read back the same. When play ends the drawer is saved, or else `main` returns 1. That a save succeeds on a working disk is only tested. These proofs stop at the calls to Stet's file library, which is trusted to replace a file whole, and only if it hasn't changed since it was read.

## What's only tested
Besides what's named above:
- Freehand's choice of stitches, and the tempo.
- The book's keys, which pattern and pace the program starts with, the order of the pairs in the drawer, and reading scarves from before the book.
- When a gap closes, the points at stake, where the hook moves, when the game pauses itself, what keys do after a wait or a hold-up, and the screens. That following the screen's advice mends all that can be, and that a scarf keeps its shape in the drawer.
- That rows are saved during play, which file they go to, and that the next run finds them. The tests have rescues, pauses, signals, crashes, power cuts, a full disk, a slow one, and several games at once, even under one name.

# The Runaway Scarf

A game for the terminal. Knit to a quickening beat while dropped stitches run down the scarf, and decide when a rescue is worth leaving the needles. A game takes two to four minutes, and needs 80 columns and 24 rows. It can be played with 16 colors, or none.

    stet build
    tmp/main

## Playing
| Key | What it does |
|-|-|
| Enter | Casts on the pattern and pace that the title names |
| P | Opens the pattern book, between games. ↑ ↓ choose the pattern, ← → the pace, Enter casts on and Esc goes back |
| J, K, L | Knit a plain stitch, an increase or a decrease. Press each when it's between the bars |
| Space | Takes the hook, or goes back to the needles |
| Arrows, or W A S D | Move the hook. → chases a ladder to its foot, and ← works it back up |
| F | Spends your safety pin, once a game |
| Esc | Pauses, which is free, and leaves an open beat open. Carrying on counts 3, 2, 1, and then play goes on from where it stopped |
| O | Opens the drawer of saved scarves, between games |
| Q | Quits. If a game is running, the first press pauses it |

A miss drops a loop. Its ladder runs a row at each beat, branches at decreases and ends at increases. The loops in its path turn red, and you're told the most that they can cost.

A stitch is worth from one to four points, by your *flow*, which builds as you knit. Taking the hook ends the flow, and the beats that pass meanwhile are lost, so a small ladder may be best left alone. But if you drop every loop, the scarf runs away.

You have one *safety pin* for each game. F spends it on your most recently dropped loop that's still off the needle. That loop's whole ladder is mended at once, its stitches have their points back, and the loop is back on the needle. You keep your flow, and still have the beat to knit. F works while the scarf runs out of the door too, but not while you hold the hook, or in a pause or its count. A loop whose ladder has a hole beyond the doorstep can't be saved, so the pin passes over it. If there's nothing to mend you keep the pin, though it's worth nothing at the end.

The book has four charts to learn, Eyelet, Zigzag, Leaf and Lace, and also Freehand, which is random and new each game. Each can be knitted at three paces:

| Pace | Beats | Beats a minute |
|-|-|-|
| Gentle | 200 | 60 to 120 |
| Brisk | 400 | 76 to 210 |
| Wild | 600 | 140 to 210 |

Knit every beat, and you're asked for exactly the chart. After a miss or a rescue, some stitches may be altered to keep the scarf's width, and those come as small letters. If an L turns into a j just as its own beat begins, either key knits it. The program starts with the pattern and pace of your latest scarf, or with Eyelet at Gentle.

On a machine that stutters, a wait of up to 0.15 s excuses nothing, and the right key still knits if its window was open at any moment of the wait. A longer hold-up gives grace: that beat and the next two drop nothing if they go unplayed. In the opening count, those are beats 1 to 3. The game pauses itself instead if the hold-up is over 0.4 s, or if you're knitting and it begins in the grace of another.

The beat goes on through a save of up to 0.4 s, and waits for a longer one. A save of over 0.15 s gives grace, and none pauses the game. In the grace of a save that the beat waited for, the right key does nothing if it's early, so you can press it again.

There's no telling when in a wait a key was typed, so:
- A key that's right for two beats of its wait knits the earlier, unless only the later could drop a loop. So if you skip a stitch and play the next, the game may take it the other way round, for the same one loop. A wait of 0.15 s can only reach two windows above 150 beats a minute.
- A key that's right for none is a miss, unless it may have been a second key in the last beat's window, that beat's own key come too late, or typed in the count after a pause. Then it does nothing.
- Space and F count from when they're read. F doesn't close a window that's being kept open for its key, so it only mends a loop that has already fallen.
- A key's wait is taken to begin at the frame before last. If the terminal holds a key back for longer, as a slow connection may, it's judged as if you had typed it later.

Each row is scored and saved as it passes the doorstep. A scarf is ranked only against those of the same pattern and pace, and one that was saved before there was a book counts as Freehand at Brisk. Scarves are kept in a folder called runaway-scarf, under `$XDG_DATA_HOME`, `%LOCALAPPDATA%` or `~/.local/share`. If you remove it with the program open, the next save makes it again.

## What's proved
The proofs are about calls that return. They don't rule out a panic or a hang.

The game divides each beat into eight *ticks*. The proofs say what a tick does, and what a key does once the game acts on it. That ticks keep time with the clock, which key does what, and when the game acts on a key, if at all, are only tested. So it's only tested that a stutter never makes the right key cost a loop, and that Esc, Space and F work whenever they should. REVIEWS.md lists the gaps in timing that reviews have found.

**Stitches**
- A new stitch lies one row up, and holds the next knitted loops on the needles: one for a plain stitch, none for an increase and two for a decrease. A decrease first passes over a loop if, and only if, that's the last of its row. Each knitted loop that leaves the needles is held by a new one, and no loop is held twice.
- The stitch count is the knitted loops on the needles. It's always the seven that were cast on, plus increases and rescues, less decreases and drops.
- There are always loops enough for the stitch that's due. Knitting ends just when the pace's beats or the loops have run out.
- No row has more than 11 loops and gaps, with any pattern and pace.

**Charts**
- A stitch that joins the track is its chart's stitch for that beat, altered only by the three rules in NOTES.md. After that it stays the same, except that a decrease becomes plain if it would find only one loop.
- That a chart's letters are read rightly, that knitting every beat alters none, and which letters are small, are only tested. The tests knit every chart at every pace.

**Beats**
- Each beat stays open until its first key, or until its window has passed. At the needles, the right key in that window makes its stitch, worth the flow of that moment, and drops nothing.
- A beat's right keys are the one that it had on the track as the beat before it ended, and the one that it has now. Either makes the stitch that it has now, and no other key is right.
- A wrong or early key that the game acts on drops the next loop. So does a beat that you leave unplayed, unless you hold the hook or have grace. A beat drops at most one loop, and only its first stitch key counts.
- Leaving the hook gives grace for that beat and the next two. A stitch or a miss gives none. Nor does a wait or a save of 0.15 s or less, unless the game is still catching up after a longer one.
- That a longer wait or save gives grace, that this grace ever ends, that a key typed in such a wait can't miss, that the beat goes on through a save of up to 0.4 s, and that an early key is forgiven after a longer one, are only tested.
- While you hold the hook, no loop is added or dropped.

**Pauses**
- While the game is paused, nothing in it changes.
- Carrying on starts a count of three beats. While that lasts, no beat passes, no loop drops or changes, the hook and any grace stay as they were, and the flow is kept.
- That no loop drops between pressing Esc and the pause, that the count runs down in time with the clock, that the right key knits in it, that play goes on from the same instant, and that a slow save never pauses the game, are only tested.

**Ladders**
- Every ladder runs by one row, once a beat. It runs into exactly the indoor loops that its loose ends held, which is two at a decrease. The only exception is a loop that the hook catches.
- No other tick or key undoes a knitted loop, apart from the one that a miss drops. None comes undone while a knitted one holds it.
- Apart from the pin's ladder, only the loop under the hook is ever mended. The hook mends a loop that it moves to if, and only if, that loop is indoors and the loops that it held are whole. That a waiting hook catches a ladder is only tested.

**The pin**
- A game starts with one pin, and only casting on gives another. Only its own key spends it, and never while the game is paused or counting. But an F that's typed at the very end of a count may be read after it, and then does spend it.
- When the game acts on that key, the pin is spent if you still have it, you aren't holding the hook, and a dropped loop can still be saved. Otherwise nothing changes.
- Spending it puts one loop back on the needle, and counts one rescue. That loop's whole ladder is mended, with its points, and no other loop changes.
- It drops no loop, passes no beat, keeps the flow and gives no grace, and a beat that was open stays open.
- That F works at any moment of a beat and in the run to the door, that it goes to the most recent drop, which loops can still be saved, and that F doesn't make the beat's key late after a wait, are only tested.

**The doorstep and the drawer**
- The rows beyond the doorstep are exactly those that are 14 or more from the needles. When a game is over, that's all of them. No key or beat changes anything there. The score is the points of the knitted loops there, and never falls.
- After every tick and key, the drawer in memory has what has passed the doorstep, with that score. A scarf there is only ever replaced by a later version of itself, which has all of its loops. That the earlier version then goes is only tested.
- Only casting on changes the current pattern and pace. A scarf in the drawer has the pattern and pace of its game, and keeps them.
- A scarf is ranked only against those of its pattern and pace. The higher score comes first, and in a tie the older scarf. Your best is one that none of them beats. That the screens show those numbers is only tested.
- A saved file is only ever replaced by a later version of the scarf that was just read from it. The program has no other way to change or remove one.
- A scarf counts as saved only once it has been written, in a form that gives the same scarf when it's read. When play ends the drawer is saved, or else the exit code is 1, unless a signal stopped the program. That a save succeeds on a working disk is only tested. These proofs stop at the calls to Stet's file library, which is trusted to replace a file whole, and only if it hasn't changed since it was read.

## What's only tested
Besides what's named above:
- Freehand's choice of stitches, and the tempo.
- The book's keys, which pattern and pace the program starts with, the order of the pairs in the drawer, and reading scarves from before the book.
- When a gap closes, the points at stake, where the hook moves, when the game pauses itself, what keys do after a wait or a hold-up, and the screens, with their contrast in 16 colors. That following the screen's advice mends all that can be, and that a scarf keeps its shape in the drawer.
- That rows are saved during play, which file they go to, and that the next run finds them. The tests have rescues, pauses, signals, crashes, power cuts, a full disk, a slow one, a folder that's removed, and several games at once, even under one name.

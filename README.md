# The Runaway Scarf

This is a rhythm game for the terminal. You knit to a quickening beat, while the scarf grows across the floor and out of the front door. A miss drops a loop, which runs down the scarf as a *ladder*, and you have to decide whether a rescue is worth leaving the needles. Whatever passes the doorstep is final, and is scored and saved.

A game takes two to four minutes. It needs 80 columns and 24 rows, and can be played with 16 colors or with none.

## A first game
Build the program with Stet, and run it:

    stet build
    tmp/main

1. Press Enter to cast on. Your first scarf is the pattern Eyelet, at the pace Gentle. The game counts down from 4, while letters slide toward the two bars at the top left.
2. Let the first J go by, to see what a miss does. Press J when the second is between the bars. If you're right on the beat, the screen then has these lines, among others:

   ```text
    plain     ┃   *   ┃┄┄ J ┄┄┄┄┄ J ┄┄┄┄┄ J ┄┄┄┄┄ J ┄┄┄┄┄ J ┄┄┄┄┄ J ┄┄┄┄┄ J ┄┄┄┄┄┄┄

   __________|__││││││ @ ~~~~~~~~~~~~~~~~~~________|______░░░
   ___|_________>>>>>>>>>>>>>>>>>>>>>>>>╞══_|_____________░░░
   _ .---. _╭──────>>>>>>>>>>>>>>>>>>>>>╞══_____________|_░░░             ,

    Stitches 6 = 7 +0 inc -0 dec -1 dropped +0 rescued           Flow x1 ■········
    Ladder! No points at stake. Space takes the hook.
   ```

   The scarf lies on its side, with the doorstep on the right. The `@` is the running foot of the ladder, and the `~~~` are the loops in its path.
3. Press Space at once, to take the hook. You drop nothing more while you hold it. Press → until the advice says "← Work it back up to the needles", and then ← until it says "Nothing more to mend". The count is back to `Stitches 7`, with `+1 rescued`.
4. Press Space to go back to the needles, and press each letter when it's between the bars. J is a plain stitch, K an increase and L a decrease.
5. After 200 beats, the rest of the scarf runs out of the door, and you're told its score. Press O to see it in the drawer, and Q to quit.

## The keys
A capital does the same as its small letter.

| Key | What it does |
|-|-|
| J, K, L | These knit a plain stitch, an increase and a decrease. |
| Space | It takes the hook, or goes back to the needles. |
| Arrows, or W A S D | These move the hook. |
| F | It spends your safety pin. |
| Esc | It pauses the game. Enter or Esc carries on, after a count of 3, 2, 1. |
| Enter | Between games, it casts on. |
| P | Between games, it opens the pattern book. There ↑ and ↓ choose the pattern, ← and → choose the pace, Enter casts on and Esc goes back. |
| O | Between games, it opens the drawer of saved scarves. |
| Q | It quits. If a game is running, the first press only pauses it. |

## Playing well
A stitch is worth from one to four points, by your *flow*, which rises after every three stitches. A ladder runs a row at each beat, branches at decreases and ends at increases, and the stitches that it undoes lose their points. Taking the hook ends your flow, and the beats that pass meanwhile are lost, so a small ladder may be best left alone. But if you drop every loop, the scarf runs away.

You have one *safety pin* for each game. It mends the whole ladder of your latest dropped loop at once, gives its points back and puts the loop back on the needle. You keep your flow, and still have the beat to knit.

The book has four charts to learn, which are Eyelet, Zigzag, Leaf and Lace. It also has Freehand, which is random and new each game. After a miss or a rescue, some of a chart's stitches may be altered to keep the scarf's width, and those come as small letters. Each pattern can be knitted at three paces:

| Pace | Beats | Beats a minute |
|-|-|-|
| Gentle | 200 | 60 to 120 |
| Brisk | 400 | 76 to 210 |
| Wild | 600 | 140 to 210 |

After a rescue you have *grace*: that beat and the next two drop nothing if they go unplayed. If your machine stalls, the game gives you grace or pauses itself. NOTES.md has the exact rules.

A scarf is ranked only against those of the same pattern and pace. Scarves are kept in a folder called runaway-scarf, under the first of `$XDG_DATA_HOME`, `%LOCALAPPDATA%` and `$HOME/.local/share` whose variable is set.

## Limits
- In a window that's too small, one Q quits with no warning.
- A second copy of the program doesn't see scarves that were saved since it started, so its place and best can be wrong.
- A damaged file can read as a sound scarf with another score.
- Space and F count from when they're read, and a key that's delayed on its way is judged late.
- F after the beat that drops the last loop is spent, and doesn't save the game.

## What's proved
`stet prove` proves these for every input. The game divides each beat into eight *ticks*, and the proofs say what a tick does, and what a key does once the game acts on it. They're about calls that return, so they don't rule out a panic or a hang.

- **Stitches.** A new stitch holds the next loops on the needles: one for a plain stitch, none for an increase and two for a decrease, which first slips a row's last loop. No loop is held twice. The stitch count is always the seven that were cast on, plus increases and rescues, less decreases and drops.
- **The track.** There are always loops enough for the stitch that's due, and no row has more than 11 loops and gaps. A chart's stitch is altered only by the three rules in NOTES.md, or by turning a decrease plain if it would find one loop. Knitting ends just when the beats or the loops run out.
- **Beats.** A beat's right keys are the one that it has now, and the one that it had as the beat before it ended. At the needles, a right key in the beat's window makes its stitch, worth the flow of that moment. A wrong or early key drops the next loop, and so does an unplayed beat, unless you hold the hook or have grace. Only a beat's first stitch key counts, and a beat drops at most one loop.
- **Grace.** Leaving the hook gives grace. A stitch, a miss or a pause gives none. Nor does a wait or a save of 0.15 s or less, unless the game is still catching up after a longer one.
- **Ladders.** Each ladder runs by one row a beat, into exactly the indoor loops that its loose ends held, unless the hook catches one. Nothing else undoes a loop, apart from a miss.
- **The hook.** While you hold it, no loop is added or dropped. It mends a loop that it moves to just if that loop is indoors and those that it held are whole. Only the hook and the pin mend anything.
- **The pin.** A game has one, which only its own key spends, and never while the game is paused or counting after a pause. It's spent just if you aren't holding the hook and a dropped loop can still be saved. It then mends one whole ladder, with its points, and changes no other loop. It drops no loop, passes no beat, keeps the flow and gives no grace.
- **Pauses.** Nothing in a paused game changes. Carrying on starts a count of three beats, in which no beat passes, no loop drops or changes, and the hook, any grace and the flow are kept.
- **The doorstep.** The rows beyond it are those that are 14 or more from the needles, which is all of them once the game is over. Nothing there ever changes. The score is the points of the knitted loops there, and never falls.
- **The drawer.** After every frame and key, the drawer in memory has what has passed the doorstep, with its game's pattern and pace. A scarf is ranked only against those that share both, by score and then with the older first.
- **Saving.** A scarf, in memory or in a file, is only ever replaced by a later version of itself. It counts as saved only once it has been written in a form that reads back the same. When play ends the drawer is saved, or else the exit code is 1, unless a signal stopped the program. These proofs trust Stet's file library to replace a file whole, and only if it hasn't changed since it was read.

## What's only tested
`stet test --scripts` checks the rest on chosen and generated games.

- **Time.** It's only tested that ticks and counts keep time with the clock, and when the game acts on a key, if at all. That includes the promises that no stutter makes the right key cost a loop, that no loop drops between Esc and the pause, and that Space and F work whenever they should. It also includes the tempo, when grace ends, when the game pauses itself, and what a wait or a save of over 0.15 s does.
- **Patterns.** The tests knit every chart at every pace, to check that its letters are read rightly and that knitting every beat alters none. They also check Freehand's choice of stitches.
- **Rescues.** The tests check where the hook moves, that a waiting hook catches a ladder, which loops can still be saved, that the pin goes to the latest drop, when a gap closes and how many points are at stake.
- **Screens.** The tests check which key does what, and all that the screens show, including ranks, small letters and contrast in 16 colors. They also check that following the advice mends all that can be mended.
- **Files.** The tests check that rows are saved during play, which file they go to, that the drawer lists each scarf once and in order, and that the next run finds old and new scarves and starts with the latest one's pattern and pace. They try signals, crashes, power cuts, a full or slow disk, a removed folder and several games at once.

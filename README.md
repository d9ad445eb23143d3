# The Runaway Scarf

A game for the terminal. Knit to a quickening beat while dropped stitches run down the scarf, and decide when a rescue is worth leaving the needles. A game takes about three minutes, and needs 80 columns and 24 rows.

    stet build
    tmp/main

## Playing
| Key | What it does |
|-|-|
| Enter | Starts a game |
| J, K, L | Knit a plain stitch, an increase or a decrease. Press each when it's between the bars |
| Space | Takes the hook, or goes back to the needles |
| Arrows, or W A S D | Move the hook. → chases a ladder to its foot, and ← works it back up |
| Esc | Pauses |
| O | Opens the drawer of saved scarves, between games |
| Q | Quits. During a game, press it twice |

A miss drops a loop. Its ladder runs a row at each beat, branches at decreases and ends at increases. The loops in its path turn red, and you're told how many points they're worth.

A stitch is worth from one to four points, by your *flow*, which builds as you knit. Taking the hook ends the flow, and the beats that pass meanwhile are lost, so a small ladder may be best left alone. But if you drop every loop, the scarf runs away.

Each row is scored and saved as it passes the doorstep. Scarves are kept in a folder called runaway-scarf, under `$XDG_DATA_HOME`, `%LOCALAPPDATA%` or `~/.local/share`.

## What's proved
- Each step of a ladder loosens exactly the indoor loops that its loose ends held, which is both of them at a decrease, and touches no other knitted loop. No loop is held twice, and none comes undone while a knitted one holds it.
- The stitch count is always the seven that were cast on, plus increases and rescues, less decreases and drops.
- No key or beat changes anything beyond the doorstep. The score is the points of the knitted loops there, and never falls.
- A beat drops at most one loop, and the right key drops none while its beat is open.
- While you hold the hook, no loop is added or dropped.

## What's only tested
Which loops a new stitch picks up, when a row reaches the doorstep, when a beat is open, the pattern, the points at stake, the hook's movement and the screens. So is saving, with crashes, power cuts, a full disk and two games at once.

That there are loops enough for each stitch is checked on every call.

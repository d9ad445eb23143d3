# Notes

## Open questions
- **Does a beat that goes unplayed during a rescue drop a loop?** Here it doesn't, or each rescue would start more ladders than it mends. The beat is gone for good and knits nothing, and the tempo goes on rising.
- **How does a game end?** SPEC.md doesn't say. Here it ends when the pattern does, or when the last loop is dropped. The rest of the scarf then runs out of the door, and is scored as it passes.

## Rules that must always hold
1. A ladder undoes only the loops that the dropped stitch really held, and takes both branches where two were knitted together.
2. The stitch count always reflects every increase, decrease, drop and rescue.
3. Nothing beyond the doorstep ever changes.
4. My score is just what has passed the doorstep, and it never goes down.
5. One beat costs me at most one loop, and the right key on the beat never costs me any.
6. While I hold the hook, nothing is knitted and nothing more is dropped.
7. What has passed the doorstep is saved, and no game overwrites another's scarf.

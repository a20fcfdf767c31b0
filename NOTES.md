# Notes
## Open questions about the spec
- **Does a dot with no links fire?** It always holds "one counter for each of its links", so a stray dot would keep every game going forever. Here it never fires, and keeps its counters.
- **What is a link from a dot to itself?** Here it's one link. It asks for one counter, which comes straight back. Some books count it twice.
- **Is a position a repeat if counters were added in between?** Here it isn't, even if the drains have swallowed as many as were added. So a repeat always means that the game goes on forever.
- **Do the piles in the middle of an avalanche count as positions, once it's over?** Here they don't. An avalanche looks for repeats among its own waves and its start, and `repeats` looks at the positions between moves. So `repeats` can say none just after an avalanche has ended in a repeat, and avalanches of 100 waves never see a cycle of 420. To count them, a game would have to keep or replay every wave, and an avalanche could report a cycle that's longer than its list of waves.
- **Does a forecast need a limit on its work?** Here it has none, so it always gives its answer, but can take minutes on a long, thin drawing of thousands of dots. With a limit, it would need a third answer, "don't know yet".

## What must always hold
1. A dot fires only when it holds at least one counter for each of its links, and then it sends one along each. A drain never fires.
2. No counter appears or vanishes. Each one that was put down is on a dot, or was swallowed by a drain.
3. If a game settles, every legal firing order gives the same final piles and the same firing counts.
4. We're never told that a game goes on forever when it could settle, or that it settles when it can't.
5. Undo puts everything back as it was, and a move that's refused changes nothing.
6. The reason that's given for a refusal is true.
7. Every call ends. A forecast recognizes every endless game, and only fails for one that settles with a firing count past 2^63 - 1.
8. The piles and firings that a C caller was lent last until the next move or undo.
9. Running out of memory inside `chips_TRY` doesn't end the C program.

## Other rules
- Two links between the same dots count as two, and each carries a counter.
- Counters that are put on a drain are swallowed at once. Naming a drain twice is the same as naming it once.
- A drain is refused as `drain`, even if it has no links. Any other dot with no links is refused as `no_links`, whatever it holds.
- If several things are wrong with a drawing or with counters, the failure names just one of them.
- Undo takes back one call that added counters or fired something. A call that did neither isn't a move. There's no redo.
- A whole avalanche is one move.
- In a comparison, a child's mistake isn't an error. That order is played up to the mistake, and compared as it stands there.

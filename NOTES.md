# Notes
## Open questions about the spec
None.

## What must always hold
1. A dot fires only when it holds at least one counter for each of its links, and then it sends one along each. A drain never fires.
2. No counter appears or vanishes. Each one that was put down is on a dot, or was swallowed by a drain. A drag alters only the two piles that it names, and a change to the drawing alters no remaining dot's pile or firing count.
3. If a game settles, every legal firing order gives the same final piles and the same firing counts.
4. We're never told that a game goes on forever when it could settle, or that it settles when it can't.
5. Undo puts back the drawing, the numbering, the piles and the counts exactly, and never needs memory. A move that's refused changes nothing.
6. The reason that's given for a refusal is true.
7. Every call ends. A forecast recognizes every endless game, and only fails for one that settles with a firing count past 2^63 - 1.
8. The piles, firings and links that a C caller was lent last until the next move or undo.
9. Running out of memory inside `chips_TRY` doesn't end the C program.
10. After any changes or drags, the game plays on just as a new game with that drawing and those piles would, apart from the earlier firing counts and what can be undone.
11. A repeat is reported exactly when a move since the last drag or change began with the same piles, and it's the latest such move, also after undo. Positions from before a drag or a change don't count until it's undone, even if everything has been put back by hand. The piles in the middle of a finished avalanche never count, even if it ended in a repeat.

## Other rules
### Playing
- A dot with no links never fires, and keeps its counters.
- A link from a dot to itself is one link. It asks for one counter, which comes straight back.
- Two links between the same dots count as two, and each carries a counter.
- Counters that are added or dragged to a drain are swallowed at once. Naming a drain twice is the same as naming it once.
- A call that did nothing isn't a move, such as a wave in a settled game, or asking for a dot to be what it already is.
- There's no redo.
- Nothing repeats across added counters, even if the drains have swallowed as many as were added.
- In a comparison, a child's mistake isn't an error. That order is compared as it stands just before the mistake.

### Changing the drawing
- A new dot is ordinary, has no links, and gets the next number.
- A link that's drawn can be a loop, or repeat another.
- A link to erase is named by its ends, in either order.
- A new drain has swallowed what it held, and a former drain has what it swallowed back in play.
- The links are read back in the order in which they were given or drawn, each with its ends in the order given.
- On 400 dots, each of a thousand changes has to feel instant.

### Refusals
- Firing a drain is refused as `drain`, even if it has no links. Any other dot with no links is refused as `no_links`, whatever it holds.
- If several things are wrong with a new game's drawing or with counters, the failure names just one of them.
- If neither end of a link or a drag is a dot, `no_such_dot` names the first.
- A drain that has swallowed counters can't be erased. As for any dot, `holds_counters` says how many it holds.

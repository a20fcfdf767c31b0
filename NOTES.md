# Notes
## Open questions about the spec
None.

## What must always hold
1. A dot fires only when it holds at least one counter for each of its links, and then it sends one along each. A drain never fires.
2. No counter appears or vanishes. Each one that was put down is on a dot, or was swallowed by a drain.
3. If a game settles, every legal firing order gives the same final piles and the same firing counts.
4. We're never told that a game goes on forever when it could settle, or that it settles when it can't.
5. Undo puts back the drawing, the numbering, the piles and the counts exactly, and never needs memory. A move that's refused changes nothing.
6. The reason that's given for a refusal is true.
7. Every call ends. A forecast recognizes every endless game, and only fails for one that settles with a firing count past 2^63 - 1.
8. The piles, firings and links that a C caller was lent last until the next move or undo.
9. Running out of memory inside `chips_TRY` doesn't end the C program.
10. Changing the drawing never makes, loses or moves a counter, and never alters a remaining dot's firing count.
11. After any changes or drags, the game plays on just as a new game with that drawing and those piles would, apart from the earlier firing counts and what can be undone.
12. A drag never makes or loses a counter, and alters only the two piles that it names.
13. A repeat is reported exactly when a move since the last drag or change began with the same piles, and it's the latest such move, also after undo.

## Other rules
- A dot with no links never fires, and keeps its counters.
- A link from a dot to itself is one link. It asks for one counter, which comes straight back.
- Two links between the same dots count as two, and each carries a counter.
- Counters that are put on a drain are swallowed at once. Naming a drain twice is the same as naming it once.
- A drain is refused as `drain`, even if it has no links. Any other dot with no links is refused as `no_links`, whatever it holds.
- If several things are wrong with a new game's drawing or with counters, the failure names just one of them.
- Undo takes back one call that added or dragged counters, fired something or changed the drawing, all in one sequence. A call that did none of those isn't a move. There's no redo.
- A whole avalanche is one move.
- Nothing repeats across added counters, even if the drains have swallowed as many as were added.
- In a comparison, a child's mistake isn't an error. That order is played up to the mistake, and compared as it stands there.

### Settled by the owner
- A position never repeats one from before a drag, even if the counters have been dragged back. Undoing the drag makes the earlier positions count again.
- The piles in the middle of a finished avalanche aren't positions, even if it ended in a repeat, so nothing later repeats them.
- Undo history can't be trimmed.
- Running out of memory in a heap loses the game, even during a question.
- A forecast has no limit on its work.

### Big games
- Asking for a repeat mustn't slow down as a game gets longer, or depend on where the counters are.
- Adding a dot, drawing a link and setting a drain each keep only a little for undo, however large the drawing is. Erasing may keep a copy of it.
- If a connected piece has links, no drain, and more counters than its dots can hold at rest, the forecast says `forever` at once, whatever else is in the drawing.
- A forecast mustn't be much slower for the same game with its dots numbered another way.

### Changing the drawing
- Each change is one move, and fires nothing.
- A new dot gets the next number. It's ordinary, with no links, counters or firings.
- Erasing a dot erases its links. Each higher dot's number goes down by one, and it keeps its pile, its firing count and its other links, and stays a drain if it was one.
- A dot that holds counters, swallowed ones included, can't be erased. The refusal says how many it holds.
- A link that's drawn can be a loop, or repeat another.
- A link to erase is named by its ends, in either order. Of several, only the latest goes. If there's none, that's refused as `no_such_link`.
- A new drain has swallowed what it held, and a former drain has what it swallowed back in play. Asking for what a dot already is succeeds, and isn't a move.
- A number that isn't a dot is refused as `no_such_dot`, naming it, before any other reason. If neither end of a link is a dot, the first is named.
- The links are read back in the order in which they were given or drawn, each with its ends in the order given. The drains come in increasing order, once each.
- Firing counts carry on through a change, also for a dot that becomes a drain, and a forecast's counts include the earlier firings.
- A position never repeats one from before a change, even if the drawing has been changed back. Undoing the change makes the earlier positions count again.
- On 400 dots, each of a thousand changes has to feel instant. A game whose drawing never changes mustn't be slowed by any of this.

### Dragging counters
- Counters can be dragged from a dot to any other, linked or not. Those that land on a drain are swallowed at once.
- A drag is one move and fires nothing. Firing counts carry on through it, and a forecast's counts include the earlier firings.
- A drag is refused for the first of these that fits:
  1. `no_such_dot`, naming the number that isn't a dot, or the one dragged from if neither is.
  2. `negative_count`, naming the count.
  3. `drain`, if the dot dragged from is one.
  4. `short_by`, with how many counters that dot lacks.
- If none fits, then dragging no counters, or from a dot to itself, succeeds and isn't a move.
- The memory that a drag keeps for undo mustn't grow with the number of links. A game in which nothing is dragged mustn't be slowed by any of this.

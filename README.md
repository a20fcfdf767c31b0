# Toppling Piles of Chips
A library that plays chip-firing games for a C program. Children put counters on dots, and a dot that holds a counter for each of its links can *fire*, sending one along each. Drains swallow counters. Your program keeps the drawing and the mouse, and passes in the network, which can change in the middle of a game.

## Build it, and run the demo
```sh
stet release chips.stet --lib c -o out
cc -O2 -iquote out hosts/c/demo.c out/chips_rt.c out/libchips.a -pthread -o out/demo
out/demo
```
The [demo](hosts/c/demo.c) shows an avalanche, an undo, two children's orders and a game that never ends, which it stops with a drain and then sets going again by undo. It prints [this](hosts/c/demo.txt).

## Call it
```c
#include <stdio.h>
#include "chips.h"

int main(void) {
  // A triangle of dots 0, 1 and 2, where dot 2 is a drain.
  int64_t piles[] = {2, 1, 0}, drains[] = {2};
  chips_Link links[] = {{.a = 0, .b = 1}, {.a = 1, .b = 2}, {.a = 2, .b = 0}};
  chips_GameOrBadInput made = chips_Game_new(
    (chips_IntSlice){piles, 3}, (chips_LinkSlice){links, 3}, (chips_IntSlice){drains, 1});
  if (made.kind != chips_GameOrBadInput_ok) return 1;

  chips_Avalanche avalanche = chips_Game_run_avalanche(&made.ok, 100);
  for (size_t at = 0; at < avalanche.waves.size; at++) {
    const int64_t *now = avalanche.waves.data[at].piles.data;
    printf("%d %d %d\n", (int)now[0], (int)now[1], (int)now[2]);  // 0 2 1, and then 1 0 2
  }

  chips_drop_Avalanche(&avalanche);
  chips_drop_Game(&made.ok);
}
```
Dots are numbered from 0, and a drain's pile is what it has swallowed. Each name below begins with `chips_Game_`, and out/chips.h has the details.

| Call | What it does |
|-|-|
| `new(piles, links, drains)` | Begins a game. |
| `add(dot, count)` | Puts counters on a dot. |
| `drag(from, to, count)` | Drags counters from one dot to any other, or says why it can't. |
| `fire(dot)` | Fires one dot, or says why it can't. |
| `fire_wave()` | Fires all the dots that are ready, once each, and returns them. |
| `run_avalanche(max_waves)` | Fires waves until the game settles or repeats, or the limit is reached. It returns each wave's dots and piles, the firing counts, and why it stopped. |
| `add_dot()` | Adds a dot, and returns its number. |
| `erase_dot(dot)` | Erases a dot with its links, unless it holds counters. Each higher dot's number goes down by one. |
| `draw_link(a, b)`, `erase_link(a, b)` | Draws a link, or erases the latest one between two dots. |
| `set_drain(dot, is_drain)` | Makes a dot a drain, or an ordinary dot again. Its pile stays. |
| `undo()`, `move_count()` | Takes back one of the moves above, from `add` on, and says how many there are to take back. |
| `piles()`, `firings()`, `links()`, `drains()`, `ready_dots()`, `is_settled()` | Say what to draw. |
| `repeats()` | Says how many moves ago the piles were last the same, if ever. It doesn't look at the piles in the middle of an avalanche, or from before the last drag or change to the drawing. |
| `forecast()` | Says whether the game settles, and with which piles and counts, or goes on forever. It doesn't have to wait for a repeat. |
| `compare(first, second)` | Plays two orders from the current position, and returns each one's piles, counts and first mistake, and whether they agree. It makes no move. |

`piles`, `firings` and `links` lend you their lists until the next move or undo, or until the game is freed or lost. They last through a call that's refused or does nothing. Free any other result that holds a list with its `chips_drop_` function. Use a game on one thread at a time.

Bad dots and counts come back as failures. Counters, and each dot's firings, can number up to 2^63 - 1.

### Dragging counters
A drag is one move, and fires nothing. The two dots needn't be linked, and firing counts carry on through it. A drain swallows what's dragged onto it, and nothing can be dragged off one. A drag that's refused gives a `chips_BadDrag`, which is the first that fits of `no_such_dot`, `negative_count`, `drain` and `short_by`. If none fits, dragging no counters, or from a dot to itself, succeeds and isn't a move.

A drag keeps at most 300 bytes for undo, however large the drawing is.

### Changing the drawing
Each change is one move, and fires nothing. Piles and firing counts carry on through it. A change that's refused gives a `chips_BadChange`, which is `no_such_dot`, `no_such_link` or `holds_counters`. [NOTES.md](NOTES.md) has the finer points.

Adding a dot, drawing a link or setting a drain keeps at most 300 bytes for undo, however large the drawing is. A drawing that grows also takes spare room, of up to about 100 bytes a dot and 50 bytes a link in all. Drawing a 101 by 101 grid in 30,801 moves took 1 ms and 3 MB.

Each erasure keeps a whole copy of the drawing, until it's undone or the game is freed. That costs up to about 120 bytes a dot and 64 bytes a link, and a few hundred bytes besides. Undo itself never needs memory.

| 400 dots | One erasure | A thousand erasures |
|-|-|-|
| In a grid, with 760 links | 0.03 ms and 50 to 70 KB | 50 to 70 MB |
| Each joined to every other, with 79,800 links | 1 ms and 3 to 4 MB | 3 to 4 GB |

### Long games
Each move that isn't a drag or a change keeps 16 bytes a dot for undo, and at most 300 bytes besides, and that history can't be trimmed. Each wave takes about as much while an avalanche runs. So take a long avalanche a few hundred waves at a time. Even a small drawing needs that limit: seven rings with 60 dots in all can go a million waves, and use over 1 GB, before they repeat.

An avalanche only looks for repeats among its own waves, so with a cycle that's longer than `max_waves`, every call ends as `unfinished`. Ask `repeats` between the calls, which finds the cycle in the end, or ask `forecast` first, which doesn't wait for it.

`repeats` takes about as long as a move, or less, however long the game is and wherever its counters are. Taking those seven rings 256 waves at a time took 34 s to find a repeat, of which the 255,255 questions took 0.3 s.

20,000 counters in the middle of a 101 by 101 grid take 17,124 waves, which ran in about 2 s and 50 MB, 200 at a time. With a move for each wave, and `repeats` after each, they take about 3 s and 2.8 GB.

### How long a forecast takes
If a connected piece has links, no drain, and more counters than its dots can hold at rest, the forecast says `forever` at once, whatever else is in the drawing. Otherwise it plays the game, and its time goes by how many firings that takes, however the dots are numbered. The grid above was forecast in 0.1 s.

**Even a few hundred dots can take minutes,** if counters have far to go, since a forecast has no limit on its work and can't be interrupted. Join dots 0 to 199 each to every other, and put 199 to 399 in a row, with a drain at 399. With 100,000 counters on dot 0, the forecast took about two minutes. A million counters in a row of 1,000 dots with a drain at one end took 14 s.

### If memory runs out
That aborts the process, unless the call is inside `chips_TRY(heap, call)`, which then gives `chips_OUT_OF_MEMORY`. Your program survives, but the game may not, so keep your own copy of the drawing and the piles if you'd want to begin again from them.

| The heap | What's left |
|-|-|
| A `chips_Heap` that you use for all of that game's calls, including `new` and the drops | Whichever call it was, even a change to the drawing, the game is lost, with its drawing, its undo history, its lent lists and every result that you hadn't freed. Their memory has been freed, so don't read or drop them. Later calls with that heap give `chips_HEAP_LOST`, until you zero it for a new game. Games in other heaps carry on. |
| `NULL` | After `add`, `drag`, `fire`, `fire_wave`, `run_avalanche` or a change to the drawing, the game is lost, so don't use or drop it. After `new`, `drains`, `ready_dots`, `forecast` or `compare`, it's as it was. Either way, some memory leaks. |

## What's proved
These hold for every network and every sequence of calls. Where one says how a game will end, it means if you only fire dots from here on, without adding or dragging counters or changing the drawing.
- **Firing.** A dot can fire exactly when it isn't a drain, has a link, and holds a counter for each of its links. It then sends one along each. A wave fires just the dots that were ready.
- **Conservation.** No pile is negative, and the piles, with what the drains have swallowed, add up to what was put down.
- **Order doesn't matter.** If one order settles a game, no legal order fires any dot more often, and each one that settles it has the same piles and firing counts.
- **Endless means endless.** If the library reports a repeat or forecasts `forever`, no order settles the game. If it forecasts an outcome, every order ends there.
- **Repeats.** `repeats` finds the latest move that began with the piles as they are now, looking back as far as the last drag or change. If it finds none, the game may still be endless.
- **A forecast gives an answer** on any drawing of up to two billion dots and two billion links. An endless game is forecast as `forever`, however many counters it has. The one failure, `too_many_firings`, means that the game settles, but only after some dot has fired more than 2^63 - 1 times. To rule that out, multiply the number of dots by the number of counters, swallowed ones included, and add the highest firing count at the last drag or change. If that's at most 2^63 - 1, the forecast can't fail.
- **Drags.** One pile goes down by the number dragged, and the other goes up by it. Every other pile, the total, the firing counts and the drawing stay as they are. A drag that isn't refused is one move, unless it's of no counters or from a dot to itself, and then it changes nothing.
- **Changes.** Each does just what was asked to the links, their order, the drains and the numbering. Every remaining dot keeps its pile and its firing count, a new dot has neither, and only an empty dot is erased. `drains` lists just the drains, in increasing order.
- **A changed game plays as a new one would.** All of these rules go by the drawing as it is now. Just after a drag or a change, the forecast is that of a new game with the same drawing and piles, but with the earlier firings added to its counts. The one exception is where either fails as `too_many_firings`.
- **Undo** restores the drawing, the numbering, the piles, the counts and what can be undone next, as they were before the last move, and never allocates memory. A move that's refused changes nothing. `move_count` goes up by one with each move, and down by one with each undo.
- **Reasons are true.** `fire` and a comparison give the one reason that fits a dot, and `short_by` is exactly what it lacks. `new`, `add` and the changes accept all valid input, and otherwise name something that's really wrong. A change names a number that isn't a dot before any other reason. A drag is refused only if one of its four reasons fits, and then for the first, with the right number.
- **Reports are true.** An avalanche's waves follow from each other by the rules, and its counts and its ending match them. It stops as soon as it comes back to piles that it has had in that same call. A comparison plays each order exactly as far as it's legal, and its piles, counts and agreement match that.
- **Every call ends,** with no index out of range and no sum overflowing. Each firing checks that the dot's count stays within 2^63 - 1. A move that took it further would panic, which ends your program unless the call is inside `chips_TRY`. There's no other panic.

The proofs are about the Stet source, and stop at the C interface. They suppose that there's enough memory, and don't say how long a call takes.

## What's only tested
- How fast `forecast` is. The tests give it piles of up to 2^63 - 1 on small drawings, and 20,000 counters on a large one. hosts/c/forecast_speed.c allows a second each for crowded pieces and long avalanches, drawn at random and numbered in several ways.
- How fast `repeats` is, which hosts/c/repeat_speed.c asks after each move of some long games. The seven rings were timed by hand.
- The time and memory that changes take. hosts/c/drawing_costs.c draws the 101 by 101 grid, and weighs changes to drawings that are made at random. hosts/c/erasing_costs.c makes a thousand on the grid of 400 dots, with erasures among them, and the other drawing was measured by hand.
- That a drag keeps little memory. hosts/c/dragging_costs.c compares 400 dots with no links and with 79,800.
- That an avalanche taken in pieces comes to an end, if you ask `repeats` between them.
- The C interface, which the programs in hosts/c and the sample above call. All but the three big ones in test/big_games.sh run under the address and undefined-behavior sanitizers. Those watch the C code and the blocks that the library allocates, but not the library's own reads and writes.
- That the lent piles, firings and links last through refused calls, calls that do nothing and questions (hosts/c/lending.c).
- What's left after memory runs out. hosts/c/memory.c fails each allocation of each call in turn on one small game, with a heap and without, and undoes a drag and each kind of change with no memory left, also after a question has run out of it.

Generated games also check the library against a plain model, in model.tests. They mix adds, drags, firings, waves, avalanches, changes, undos, forecasts and comparisons, with mistakes among them, and check `repeats` and the drawing after each. Others, in restarts.tests, play a game beside a new one after each change or drag.

## Where things are
chips.stet has the exports. network.stet holds the drawing and makes its changes, pieces.stet finds its connected pieces, and position.stet moves the counters and carries them through a change. For undo, history.stet keeps the earlier positions and finds repeats among them, and restarts.stet takes back drags and changes. avalanche.stet, forecast.stet and comparison.stet build on those. rules.stet states the rules for the proofs, lemmas.stet, tardos.stet and trapping.stet have the mathematics, and proved.stet has the laws about several calls. [NOTES.md](NOTES.md) has the choices made where the spec is silent.

# Toppling Piles of Chips
This library plays chip-firing games for a math circle. Children put counters on dots that are joined by links. A dot that holds a counter for each of its links can *fire*, which sends one along each. Some dots are *drains*, which swallow counters.

The leader's C program looks after the screen and the mouse. The library makes and undoes the moves, shows avalanches wave by wave, and says whether a game will settle or go on forever.

Before you play a big game, read [what it costs](#costs-and-warnings) and [what's left if memory runs out](#if-memory-runs-out).

## Play a game from C
Save this program as first_game.c, beside this README.
```c
#include <stdio.h>
#include "chips.h"

int main(void) {
  // Dots 0, 1 and 2 make a triangle, and dot 2 is a drain.
  int64_t piles[] = {2, 1, 0}, drains[] = {2};
  chips_Link links[] = {{.a = 0, .b = 1}, {.a = 1, .b = 2}, {.a = 2, .b = 0}};
  chips_GameOrBadInput made = chips_Game_new(
    (chips_IntSlice){piles, 3}, (chips_LinkSlice){links, 3}, (chips_IntSlice){drains, 1});
  if (made.kind != chips_GameOrBadInput_ok) return 1;

  chips_Avalanche avalanche = chips_Game_run_avalanche(&made.ok, 100);
  for (size_t at = 0; at < avalanche.waves.size; at++) {
    const int64_t *now = avalanche.waves.data[at].piles.data;
    printf("%d %d %d\n", (int)now[0], (int)now[1], (int)now[2]);
  }

  chips_drop_Avalanche(&avalanche);
  chips_drop_Game(&made.ok);
}
```
These commands build the library and the program, and run it.
```sh
stet release chips.stet --lib c -o out
cc -O2 -iquote out first_game.c out/chips_rt.c out/libchips.a -pthread -o out/first_game
out/first_game
```
It prints the piles after each wave. A drain's pile is what it has swallowed.
```text
0 2 1
1 0 2
```
For a longer example, build [hosts/c/demo.c](hosts/c/demo.c) in the same way. It prints [a short session](hosts/c/demo.txt).

### The calls
Each name begins with `chips_Game_`. You'll find the details in out/chips.h, and the finer rules in [NOTES.md](NOTES.md).

| Call | What it does |
|-|-|
| `new(piles, links, drains)` | It begins a game, with dots numbered from 0. |
| `add(dot, count)` | It puts counters on a dot. |
| `fire(dot)`, `fire_wave()` | They fire one dot, or each ready dot once. |
| `run_avalanche(max_waves)` | It fires waves until the game settles, repeats or reaches the limit. It returns the waves, the firing counts and why it stopped. |
| `drag(from, to, count)` | It drags counters to any other dot, linked or not. Nothing can be dragged off a drain. |
| `add_dot()`, `erase_dot(dot)` | They add a dot, or erase an empty one with its links. Each higher dot's number then goes down by one. |
| `draw_link(a, b)`, `erase_link(a, b)` | They draw a link, or erase the latest one between two dots. |
| `set_drain(dot, is_drain)` | It makes a dot a drain, or an ordinary dot again. |
| `undo()`, `move_count()` | They take back a move, and say how many there are. Each call from `add` to `set_drain` is one move, even a whole avalanche. |
| `piles()`, `firings()`, `links()`, `drains()`, `ready_dots()`, `is_settled()` | They tell you what to draw. |
| `repeats()` | It says how many moves ago the piles were last the same, if ever. It skips the piles in the middle of an avalanche. |
| `forecast()` | It says whether the game goes on forever, or else with which piles and counts it settles. The counts include the firings so far. |
| `compare(first, second)` | It tries two children's orders from here, without making a move. It returns each one's piles, counts and first mistake, and whether they agree. |

The calls from `add_dot` to `set_drain` are *changes* to the drawing. Drags and changes fire nothing, and firing counts carry on through them.

A call that's refused says why. A change is refused as `no_such_dot`, `no_such_link` or `holds_counters`. A drag is refused for the first that fits of `no_such_dot`, `negative_count`, `drain` and `short_by`. A game can have up to 2^63 - 1 counters.

`piles`, `firings` and `links` lend you their lists until the next move or undo, or until the game is freed or lost. Free any other result that holds a list with its `chips_drop_` function. Use a game on one thread at a time.

## What's proved
These rules hold for every drawing and every sequence of calls. Where one says how a game will end, it supposes that you only fire dots from here on.
- **Firing follows the rule.** A dot can fire exactly when it isn't a drain, has a link, and holds a counter for each of its links. It then sends one along each. A wave fires just the dots that were ready.
- **Counters are conserved.** No pile is negative, and the piles, drains included, add up to what was put down.
- **Order doesn't matter.** If one order settles a game, no legal order fires any dot more often, and each one that settles it has the same piles and firing counts.
- **Endless means endless.** If the library reports a repeat or forecasts `forever`, no order settles the game. If it forecasts an outcome, every order ends there.
- **The latest repeat is found.** `repeats` looks back as far as the last drag or change for a move that began with these piles. If it finds none, the game may still be endless.
- **A forecast recognizes every endless game** of up to two billion dots and two billion links. Its one failure there, `too_many_firings`, means that the game settles, but only after some dot has fired more than 2^63 - 1 times. To rule that out, multiply the number of dots by the number of counters, swallowed ones included, and add the highest firing count at the last drag or change. If that's at most 2^63 - 1, the forecast can't fail.
- **A drag moves just the counters that it names.** The other piles, the firing counts and the drawing stay as they are. Dragging no counters, or from a dot to itself, changes nothing and isn't a move.
- **A change does just what was asked** to the links, their order, the drains and the numbering. Every remaining dot keeps its pile and its firing count, and a new dot has neither. `drains` lists just the drains, in increasing order.
- **A game plays on from a drag or a change as a new one would.** Its forecast is the new game's with the earlier firings added, unless either fails as `too_many_firings`.
- **Undo takes back the last move exactly.** It restores the drawing, the numbering, the piles, the counts and what can be undone next, and never allocates memory. A move that's refused changes nothing, and `move_count` follows each move and undo.
- **Reasons are true.** A valid call is accepted, and any other is told something that's really wrong, with the right number. A change names a number that isn't a dot before any other reason.
- **Reports are true.** An avalanche's waves, counts and ending follow the rules, and it stops as soon as it comes back to piles that it has had. A comparison plays each order exactly as far as it's legal, and reports what comes of that.
- **Every call ends,** with no index out of range and no overflow. The only panic is for a move that takes a dot past 2^63 - 1 firings. It ends your program unless the call is inside `chips_TRY`.

The proofs are about the Stet source. They stop at the C interface, suppose that there's enough memory, and say nothing about time.

## What's only tested
The C tests are in hosts/c. `stet test --scripts` runs them with the rest, and needs nearly 3 GB of memory.
- tests.c calls the C interface, and lending.c checks that lent lists last through calls that aren't moves.
- memory.c fails each allocation of each call on a small game, and checks what's left. It also undoes a drag and each kind of change with no memory, even after a forecast has run out of it.
- forecast_speed.c and repeat_speed.c time forecasts and repeats on big games, and waves_match_forecast.c checks a big avalanche against its forecast.
- drawing_costs.c, erasing_costs.c and dragging_costs.c check what changes and drags cost. The times below, and the figures for drawings that they don't build, were measured by hand.
- model.tests plays generated games beside a plain model, and restarts.tests plays them beside a new game after each drag or change.
- avalanche.tests checks that an avalanche taken in pieces comes to an end, if you ask `repeats` between them.

The C tests run under the sanitizers, except for the three in test/big_games.sh. The sanitizers don't see the library's own reads and writes.

## Costs and warnings
**Undo history can't be trimmed.** Each move keeps this much until it's undone or the game is freed.

| Move | The most that it keeps |
|-|-|
| Adding counters or firing | 16 bytes a dot, and 300 bytes besides |
| Dragging, adding a dot, drawing a link or setting a drain | 300 bytes, however large the drawing is |
| Erasing a dot or a link | About 120 bytes a dot and 64 bytes a link, and a few hundred bytes besides |

A drawing that grows also takes spare room, of up to about 100 bytes a dot and 50 bytes a link. Drawing a 101 by 101 grid a move at a time took 1 ms and 3 MB.

**Erasures add up.** On a grid of 400 dots, each takes 0.03 ms and 50 to 70 KB. With those dots all joined, each takes 1 ms and 3 to 4 MB, so a thousand take 3 to 4 GB.

**Take a long avalanche a few hundred waves at a time,** since each wave holds about 16 bytes a dot while it runs. Even seven rings with 60 dots in all can go a million waves, and use over 1 GB. On the 101 by 101 grid, 20,000 counters took 2 s and 50 MB at 200 waves a call, but 3 s and 2.8 GB with a move for each wave.

**An avalanche can't see a cycle that's longer than `max_waves`,** and ends as `unfinished` every time. Ask `forecast` first, or ask `repeats` between the calls. `repeats` takes no longer than about a move, however long the game is and wherever its counters are. The seven rings took 34 s to repeat that way.

**A forecast can take minutes, and can't be interrupted,** since it has no limit on its work. If any connected piece has links, no drain, and more counters than it can hold at rest, the answer is `forever` at once. Otherwise the time goes by the number of firings, however the dots are numbered. The grid took 0.1 s, and a million counters in a row of 1,000 dots with a drain took 14 s. It took two minutes for 100,000 counters to leave 200 dots that were all joined, along a row of 200 more that ended in a drain.

## If memory runs out
That aborts your program, unless the call is inside `chips_TRY(heap, call)`, which then gives `chips_OUT_OF_MEMORY`. The game may be lost even so. Keep your own copy of the drawing and the piles if you'd want to begin again from them.

**If you use one `chips_Heap` for all of a game's calls,** including `new` and the drops, the game is lost, even if the call was only a question. Its memory is freed, with its lent lists and every result that you hadn't freed, so don't read or drop them. Later calls give `chips_HEAP_LOST` until you zero that heap for a new game. Games in other heaps carry on.

**If the heap is `NULL`,** the game is lost after any call from `add` to `set_drain`, so don't use or drop it. After `new`, `drains`, `ready_dots`, `forecast` or `compare`, it's as it was. Either way, some memory leaks.

## Where things are
The code calls a move that adds counters or fires a *turn*, and a drag or a change a *restart*.
- chips.stet has the exports.
- network.stet holds the drawing, pieces.stet finds its connected pieces, and position.stet moves the counters.
- moves.stet keeps the moves for undo, with history.stet for turns and restarts.stet for restarts.
- avalanche.stet, comparison.stet and forecast.stet build on those. A forecast counts in crowding.stet, and plays in playout.stet.
- rules.stet and forecast_rules.stet state the rules for the proofs. lemmas.stet, tardos.stet and trapping.stet have the mathematics, and proved.stet has the laws about several calls.

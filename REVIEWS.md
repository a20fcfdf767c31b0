# Reviews
## 2027-01-09, at bd4216a
I found no wrong answer, lost data or crash. There's one bug, which is about time.

### What I tried
All of it went through the released library, from C and C++ callers that aren't committed.
- 221,000 random games of 120 steps against a model of my own, comparing every answer, refusal and lent list. They mixed all the calls, on drawings of up to 9 dots with loops, repeated links, lone dots and drains, with piles of up to 2^63 - 1 and numbers far out of range. About 4,000 forecasts rightly failed as `too_many_firings`. 20,000 of the games ran under the sanitizers, and 1,000 under valgrind.
- Running out of memory at each allocation of a forecast whose counts overflow, after a drag, and undoing with no memory left.
- Four games on four threads, a game with no dots, one of five million moves, and one with a million dots and two million links.
- The memory that moves, drags and changes keep on 1,000 dots, which is within README.md's figures.
- The time that forecasts take on rows, rings, grids and dense drawings, with the piles and the numbering varied, and before and after a drag.

### Bug: finding a repeat in the way that README.md advises takes minutes on 60 dots
- **Input.** The seven rings under "Long games", which have 3, 4, 5, 7, 11, 13 and 17 dots, and no drain. The piles around each ring are 2, 0, 1, 1, and so on with 1s. Call `run_avalanche(256)` and then `repeats()`, again and again, until one reports a repeat.
- **Right answer.** A repeat, in seconds. README.md says to take this very drawing "a few hundred waves at a time", and to ask `repeats` between the calls. One `run_avalanche(2000000)` finds the cycle of 1,021,020 waves in 1.2 s, though it takes 1.1 GB.
- **What it did.** It reported the repeat after 497 s and 255,255 calls of each, and 449 s of that were spent in `repeats`. With 200 waves a call, it took 18 s. Nothing tells the leader that the choice matters, or that `repeats` slows down as a game goes on.

### For the owner to decide
README.md or NOTES.md names each of these, so I haven't counted them as bugs.
1. **A forecast can hold up the leader's program for minutes, and can't be interrupted.** You've ruled that it has no limit on its work. These are the slow cases that I found, and all are larger than children would draw by hand.
   - On 400 dots, join dots 0 to 199 each to every other, and put 199 to 399 in a row, with a drain at 399. With 50,000 counters on dot 0 it took 39 s, and with 100,000 it took 114 s. I stopped it on a million after 280 s. README.md's one slow case of over a minute has 10,000 dots.
   - On a ring of 10,000 dots, 20,000 counters on one dot took 106 s to be called endless, and 2^63 - 1 took under 0.01 s. The ring can't rest with more than 10,000.
   - Take a row of 100,000 dots with a drain at each end, and a counter on each other dot. One more on dot 1 took under 0.01 s, and its mirror image, on dot 99,998, took 44 s.
2. **`repeats` can say "no" just after an avalanche has said "yes".** On the triangle with piles 6, 0, 0, an avalanche ends after three waves as `repeats(1)`, and `repeats()` then gives none. That follows from your rule that the piles in the middle of an avalanche aren't positions, but a program that draws its "never ends" sign from `repeats` alone would miss it.
3. **Undo history can't be trimmed.** A program that keeps an endless game running, a wave a move, grows by 16 bytes a dot with each wave. It can only get that back by undoing, or by beginning a new game, which loses the firing counts.

## 2027-01-09, at a29e9c7
This is a second look at the same code, where the review above didn't look. I found no wrong answer, lost data or crash. There's one bug, and it's again about the time that `repeats` takes, but in a game that settles.

### What I tried
All of it went through the released library, from C and C++ callers that aren't committed.
- 60,000 random games, of 8.7 million steps in all, against a model of my own. They began with 10 to 299 dots, as rows, trees, grids, stars, sets of rings and random drawings, and mixed all the calls.
- Those games took turns, three at a time, and most had a `chips_Heap`, some with their own allocator or a limit. 18,089 ran out of memory along the way, and each was lost as README.md says, with no harm to the others. Undo never needed memory, and a dropped game left its heap empty.
- Known answers. On grids of up to 66 by 66, the sandpile identity came back from a billion times itself, and adding the border's counters to it fired each dot once. 3,000 drawings of up to 201 dots were built to be endless with one counter a link, and were forecast so. Each settled with one counter fewer.
- The time of a comparison of two orders of 26 million firings (0.2 s), and of avalanches whose piles differ in only two dots. Forecasts with up to 2^63 - 1 counters, on a thousand repeated links, a thousand loops or a star of 2,000 dots, each took under a second.
- Whether a heap can use again the memory of a thousand changes that were undone. It can.
- The demo and hosts/c/tests.c under nine sets of compiler flags, such as `-O0`, `-std=c99`, `-flto` and `-static`, and the demo in a shared object. All passed. hosts/c/memory.c fails its own check on line 214 without the address sanitizer, unless it's built with `-Dchips_WITHOUT_SPANS`. That check expects every call in a heap to ask for memory, so it isn't a fault in the library.

### Bug: asking `repeats` after each wave takes four minutes on a game whose mirror image takes two seconds
- **Input.** The 101 by 101 grid of hosts/c/large.c, numbered row by row, with drains all around its edge. Put 20,000 counters on dot 8,130, which is in row 80 and column 50. Call `fire_wave()` and then `repeats()`, again and again, until the game settles, as a program would that shows each wave and watches for a repeat.
- **Right answer.** No repeat, and settled after 16,202 waves, in seconds. The waves alone take 0.8 s. With the pile on its mirror image, dot 2,070 in row 20, the same calls take 2.3 s.
- **What it did.** It gave the right answers after 241 s, and 239 s of that were spent in `repeats`. With the pile in the middle, as in README.md, it took 68 s, against 2.3 s without `repeats`. No one call took over 0.04 s, so the leader would see a game that drags, and not one that hangs. The undo history takes about 2.5 GB in each case, as README.md's figures say it will.
- **Beside the bug above.** This needs no cycle and far fewer moves, so try both inputs on any cure.

### For the owner to decide
README.md names both of these, so I haven't counted them as bugs. The three above still stand.
1. **Running out of memory loses the game, even in a call that only asks a question.** With a heap at its limit, `forecast` on a 20 by 20 grid gave `chips_OUT_OF_MEMORY`, and the next `undo` gave `chips_HEAP_LOST`. README.md advises keeping a copy of the drawing and the piles, but `new` can't take back the firing counts or the undo history.
2. **A drawing that's made a link at a time takes far more memory than the same one given to `new`.** A button that draws a grid, or joins every dot, could easily be written with `draw_link`. A 20 by 20 grid took 24 MB that way, 100 dots each joined to every other took 516 MB, and a 51 by 51 grid took 1.1 GB. Given to `new`, each took under 0.3 MB. The 101 by 101 grid filled a heap of 4 GB after a third of its links, and the game was lost.

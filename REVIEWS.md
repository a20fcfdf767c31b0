# Reviews
## 2027-01-09, at bd4216a
I found no wrong answer, lost data or crash. There's one bug, which is about time.

### What I tried
All of it went through the released library, from C and C++ callers that aren't committed.
- 221,000 random games of 120 steps against a model of my own, comparing every answer, refusal and lent list. They mixed all the calls, on drawings of up to 9 dots with loops, repeated links, lone dots and drains, with piles of up to 2^63 - 1 and numbers far out of range. About 4,000 forecasts rightly failed as `too_many_firings`. 20,000 of the games ran under the sanitizers, and 1,000 under valgrind.
- Running out of memory at each allocation of a forecast whose counts overflow, after a drag, and undoing with no memory left.
- Four games on four threads, a game with no dots, one of five million moves, and one with a million dots and two million links.
- The memory that moves, drags and changes keep on 1,000 dots, which is within README.md's figures.
- The time that forecasts take on rows, rings, grids and dense drawings, with the piles and the numbering varied, and before and after a drag.

### Bug: finding a repeat in the way that README.md advises takes minutes on 60 dots
- **Input.** The seven rings under "Long games", which have 3, 4, 5, 7, 11, 13 and 17 dots, and no drain. The piles around each ring are 2, 0, 1, 1, and so on with 1s. Call `run_avalanche(256)` and then `repeats()`, again and again, until one reports a repeat.
- **Right answer.** A repeat, in seconds. README.md says to take this very drawing "a few hundred waves at a time", and to ask `repeats` between the calls. One `run_avalanche(2000000)` finds the cycle of 1,021,020 waves in 1.2 s, though it takes 1.1 GB.
- **What it did.** It reported the repeat after 497 s and 255,255 calls of each, and 449 s of that were spent in `repeats`. With 200 waves a call, it took 18 s. Nothing tells the leader that the choice matters, or that `repeats` slows down as a game goes on.

### For the owner to decide
README.md or NOTES.md names each of these, so I haven't counted them as bugs.
1. **A forecast can hold up the leader's program for minutes, and can't be interrupted.** You've ruled that it has no limit on its work. These are the slow cases that I found, and all are larger than children would draw by hand.
   - On 400 dots, join dots 0 to 199 each to every other, and put 199 to 399 in a row, with a drain at 399. With 50,000 counters on dot 0 it took 39 s, and with 100,000 it took 114 s. I stopped it on a million after 280 s. README.md's one slow case of over a minute has 10,000 dots.
   - On a ring of 10,000 dots, 20,000 counters on one dot took 106 s to be called endless, and 2^63 - 1 took under 0.01 s. The ring can't rest with more than 10,000.
   - Take a row of 100,000 dots with a drain at each end, and a counter on each other dot. One more on dot 1 took under 0.01 s, and its mirror image, on dot 99,998, took 44 s.
2. **`repeats` can say "no" just after an avalanche has said "yes".** On the triangle with piles 6, 0, 0, an avalanche ends after three waves as `repeats(1)`, and `repeats()` then gives none. That follows from your rule that the piles in the middle of an avalanche aren't positions, but a program that draws its "never ends" sign from `repeats` alone would miss it.
3. **Undo history can't be trimmed.** A program that keeps an endless game running, a wave a move, grows by 16 bytes a dot with each wave. It can only get that back by undoing, or by beginning a new game, which loses the firing counts.

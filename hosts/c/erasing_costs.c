// Makes a thousand changes to a grid of 400 dots, and checks their time and their memory.
#include <time.h>
#include "chips.h"
#include "expect.h"

enum { SIDE = 20, DOT_COUNT = SIDE * SIDE, LINK_COUNT = 2 * SIDE * (SIDE - 1), CHANGES = 1000 };

// README.md gives these as the most that an erasure costs. Two in five of the changes are erasures.
enum { BYTES_A_DOT = 120, BYTES_A_LINK = 64, ERASURES = CHANGES * 2 / 5 };

static int64_t piles[DOT_COUNT];
static chips_Link links[LINK_COUNT];

static chips_Game grid_game(void) {
  size_t link_count = 0;
  for (int dot = 0; dot < DOT_COUNT; dot++) {
    if (dot % SIDE > 0) links[link_count++] = (chips_Link){.a = dot, .b = dot - 1};
    if (dot / SIDE > 0) links[link_count++] = (chips_Link){.a = dot, .b = dot - SIDE};
    piles[dot] = dot % 4;
  }

  chips_GameOrBadInput made = chips_Game_new(
    (chips_IntSlice){piles, DOT_COUNT}, (chips_LinkSlice){links, LINK_COUNT}, (chips_IntSlice){0});
  EXPECT(made.kind == chips_GameOrBadInput_ok);
  return made.ok;
}

// Takes the five kinds of change in turn. Each round ends with the grid as it was.
static bool change(chips_Game *game, int step) {
  int64_t dot = step / 5;
  switch (step % 5) {
    case 0: return chips_Game_add_dot(game) == DOT_COUNT;
    case 1: return chips_Game_draw_link(game, dot, DOT_COUNT).kind == chips_NothingOrBadChange_ok;
    case 2: return chips_Game_set_drain(game, DOT_COUNT, true).kind == chips_NothingOrBadChange_ok;
    case 3: return chips_Game_erase_link(game, DOT_COUNT, dot).kind == chips_NothingOrBadChange_ok;
    default: return chips_Game_erase_dot(game, DOT_COUNT).kind == chips_NothingOrBadChange_ok;
  }
}

static void play(void) {
  chips_Game game = grid_game();
  clock_t slowest = 0;
  for (int step = 0; step < CHANGES; step++) {
    clock_t start = clock();
    EXPECT(change(&game, step) && !chips_Game_repeats(&game).is_some);
    clock_t taken = clock() - start;
    if (taken > slowest) slowest = taken;
  }

  // People notice a delay of a tenth of a second.
  printf("The slowest of %d changes took %.2f ms.\n", CHANGES, 1000.0 * (double)slowest / CLOCKS_PER_SEC);
  EXPECT(slowest < CLOCKS_PER_SEC / 10);

  for (int step = 0; step < CHANGES; step++) EXPECT(chips_Game_undo(&game));
  EXPECT(!chips_Game_undo(&game) && has_links(&game, links, LINK_COUNT));
  EXPECT(are_equal(chips_Game_piles(&game), (chips_IntSlice){piles, DOT_COUNT}));
  chips_drop_Game(&game);
}

int main(void) {
  chips_Heap heap = {.limit = ERASURES * (DOT_COUNT * BYTES_A_DOT + LINK_COUNT * BYTES_A_LINK)};
  EXPECT(chips_TRY(&heap, play()) == chips_RETURNED);
}

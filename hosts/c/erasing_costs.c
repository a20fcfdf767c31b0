// Makes a thousand changes to a grid of 400 dots, with erasures among them, and checks their time and
// their memory.
#include "costs.h"
#include "drawing.h"
#include "timer.h"

enum { SIDE = 20, DOT_COUNT = SIDE * SIDE, LINK_COUNT = 2 * SIDE * (SIDE - 1) };
enum { CHANGES = 1000, ERASURES = CHANGES * 2 / 5 };

// Takes the five kinds of change in turn. Each round ends with the grid as it was.
static bool change(chips_Game *game, int step) {
  int64_t dot = step / 5;
  switch (step % 5) {
    case 0: return chips_Game_add_dot(game) == DOT_COUNT;
    case 1: return is_ok(chips_Game_draw_link(game, dot, DOT_COUNT));
    case 2: return is_ok(chips_Game_set_drain(game, DOT_COUNT, true));
    case 3: return is_ok(chips_Game_erase_link(game, DOT_COUNT, dot));
    default: return is_ok(chips_Game_erase_dot(game, DOT_COUNT));
  }
}

static void change_and_undo(void) {
  chips_Game game = begin_drawn_game();
  double slowest = 0;
  for (int step = 0; step < CHANGES; step++) {
    double start = seconds_used();
    EXPECT(change(&game, step) && !chips_Game_repeats(&game).is_some);
    double taken = seconds_used() - start;
    if (taken > slowest) slowest = taken;
  }

  // People notice a delay of a tenth of a second.
  printf("The slowest of %d changes took %.2f ms.\n", CHANGES, 1000 * slowest);
  EXPECT(slowest < 0.1);

  for (int step = 0; step < CHANGES; step++) EXPECT(chips_Game_undo(&game));
  EXPECT(!chips_Game_undo(&game) && has_links(&game, drawing.links, LINK_COUNT));
  EXPECT(are_equal(chips_Game_piles(&game), drawn_piles()));
  chips_drop_Game(&game);
}

int main(void) {
  add_grid(SIDE);
  for (int dot = 0; dot < DOT_COUNT; dot++) drawing.piles[dot] = dot % 4;

  chips_Heap heap = {.limit = ERASURES * (DOT_COUNT * ERASURE_BYTES_A_DOT + LINK_COUNT * ERASURE_BYTES_A_LINK)};
  EXPECT(chips_TRY(&heap, change_and_undo()) == chips_RETURNED);
}

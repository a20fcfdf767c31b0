// Asks for a repeat after each move of a long game, and checks that the asking stays quick.
#include "big.h"

static void fire_wave(chips_Game *game) {
  chips_IntList wave = chips_Game_fire_wave(game);
  chips_drop_IntList(&wave);
}

static void test_pile_on_the_grid(int dot, int wave_count) {
  clear_drawing();
  add_grid(101);
  drawing.piles[dot] = 20000;
  chips_Game game = begin_game();

  start_timer(10, "Watching the pile on dot", dot);
  while (!chips_Game_is_settled(&game)) {
    fire_wave(&game);
    EXPECT(!chips_Game_repeats(&game).is_some);
  }

  stop_timer();
  EXPECT(chips_Game_move_count(&game) == wave_count);
  chips_drop_Game(&game);
}

// One pulse runs around each ring, so they first line up after 3 * 4 * 5 * 7 * 11 * 13 waves.
static void test_rings(void) {
  enum { PERIOD = 60060 };
  const int sizes[] = {3, 4, 5, 7, 11, 13};
  clear_drawing();
  for (int at = 0; at < 6; at++) {
    int first = add_ring(sizes[at], 1);
    drawing.piles[first] = 2;
    drawing.piles[first + 1] = 0;
  }

  chips_Game game = begin_game();
  start_timer(1, "Finding a repeat after wave", PERIOD);
  for (int wave = 1; wave <= PERIOD; wave++) {
    fire_wave(&game);
    EXPECT(chips_Game_repeats(&game).is_some == (wave == PERIOD));
  }

  stop_timer();
  EXPECT(chips_Game_repeats(&game).value == PERIOD);
  chips_drop_Game(&game);
}

int main(void) {
  test_rings();
  test_pile_on_the_grid(8130, 16202);
  test_pile_on_the_grid(2070, 16202);
  test_pile_on_the_grid(5100, 17124);
}

// Asks for a repeat after each move of a long game, and checks that the asking stays quick.
#include "drawing.h"
#include "random.h"
#include "timer.h"

static void fire_wave(chips_Game *game) {
  chips_IntList wave = chips_Game_fire_wave(game);
  chips_drop_IntList(&wave);
}

static void test_pile_on_the_grid(int dot, int wave_count) {
  clear_drawing();
  add_drained_grid(101);
  drawing.piles[dot] = 20000;
  chips_Game game = begin_drawn_game();

  start_timer(10, "Watching the pile on dot", dot);
  while (!chips_Game_is_settled(&game)) {
    fire_wave(&game);
    EXPECT(!chips_Game_repeats(&game).is_some);
  }

  stop_timer();
  EXPECT(chips_Game_move_count(&game) == wave_count);
  chips_drop_Game(&game);
}

// One pulse runs around each ring, so they first line up after 3 * 4 * 5 * 7 * 11 * 13 waves.
static void test_rings(void) {
  enum { PERIOD = 60060 };
  const int sizes[] = {3, 4, 5, 7, 11, 13};
  clear_drawing();
  for (int at = 0; at < 6; at++) {
    int first = add_ring(sizes[at], 1);
    drawing.piles[first] = 2;
    drawing.piles[first + 1] = 0;
  }

  chips_Game game = begin_drawn_game();
  start_timer(1, "Finding a repeat after wave", PERIOD);
  for (int wave = 1; wave <= PERIOD; wave++) {
    fire_wave(&game);
    EXPECT(chips_Game_repeats(&game).is_some == (wave == PERIOD));
  }

  stop_timer();
  EXPECT(chips_Game_repeats(&game).value == PERIOD);
  chips_drop_Game(&game);
}

// Mostly fires a wave. Drags and changes are rare, since each hides the moves before it.
static void take_a_step(chips_Game *game) {
  int dot = between(0, (int)drawing.dot_count - 1), choice = between(0, 99999);
  if (choice < 90000) fire_wave(game);
  else if (choice < 93000) chips_Game_fire(game, dot);
  else if (choice < 94000) chips_Game_add(game, dot, 1);
  else if (choice < 99998) chips_Game_undo(game);
  else if (choice < 99999) chips_Game_drag(game, dot, 0, 1);
  else chips_Game_draw_link(game, dot, dot);
}

// A question may take about as long as a move, however many moves there have been, and wherever
// the counters are moving. Each of these games takes a few tenths of a second.
static void test_drawn_game(int number) {
  clear_drawing();
  add_dots(between(0, 200), between(0, 3));
  for (int shapes = between(1, 6); shapes > 0; shapes--) {
    int size = between(3, 40);
    int first = between(0, 1) ? add_ring(size, 1) : add_row(size, 1);
    drawing.piles[first + between(0, size - 1)] += between(0, 1) ? 1 : 1000000;
    if (between(0, 2) == 0) add_drain(first + between(0, size - 1));
  }

  add_dots(between(0, 200), between(0, 3));
  chips_Game game = begin_drawn_game();
  start_timer(3, "Watching drawn game", number);
  for (int step = 0; step < 100000; step++) {
    take_a_step(&game);
    chips_Game_repeats(&game);
  }

  stop_timer();
  chips_drop_Game(&game);
}

int main(void) {
  for (int number = 1; number <= 10; number++) test_drawn_game(number);
  test_rings();
  test_pile_on_the_grid(8130, 16202);
  test_pile_on_the_grid(2070, 16202);
  test_pile_on_the_grid(5100, 17124);
}

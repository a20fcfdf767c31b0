// Draws big tables a move at a time, and checks the time and the memory that it takes.
#include "allocator.h"
#include "costs.h"
#include "drawing.h"
#include "random.h"
#include "timer.h"

static chips_Outcome outcome_of(const chips_Game *game) {
  chips_ForecastOrOverflow forecast = chips_Game_forecast(game);
  EXPECT(forecast.kind == chips_ForecastOrOverflow_ok && forecast.ok.kind == chips_Forecast_settles);
  return forecast.ok.settles;
}

static void draw_the_grid(void) {
  clear_drawing();
  chips_Game game = begin_drawn_game();
  add_drained_grid(101);

  start_timer(10, "Drawing a grid of side", 101);
  for (size_t dot = 0; dot < drawing.dot_count; dot++) EXPECT(chips_Game_add_dot(&game) == (int64_t)dot);
  for (size_t at = 0; at < drawing.link_count; at++) {
    EXPECT(is_ok(chips_Game_draw_link(&game, drawing.links[at].a, drawing.links[at].b)));
  }

  for (size_t at = 0; at < drawing.drain_count; at++) {
    EXPECT(is_ok(chips_Game_set_drain(&game, drawing.drains[at], true)));
  }

  stop_timer();
  EXPECT(chips_Game_move_count(&game) == 30801);

  EXPECT(chips_Game_add(&game, 5100, 20000).kind == chips_NothingOrBadInput_ok);
  drawing.piles[5100] = 20000;
  chips_Game given = begin_drawn_game();
  chips_Outcome outcome = outcome_of(&game), expected = outcome_of(&given);
  EXPECT(are_equal(SLICE(outcome.piles), SLICE(expected.piles)));
  EXPECT(are_equal(SLICE(outcome.firings), SLICE(expected.firings)));
  chips_drop_Outcome(&outcome);
  chips_drop_Outcome(&expected);
  chips_drop_Game(&given);

  allocations_left = 0;
  while (chips_Game_undo(&game)) {}
  allocations_left = NO_LIMIT;
  EXPECT(chips_Game_piles(&game).size == 0 && chips_Game_links(&game).size == 0);
  chips_drop_Game(&game);
}

static void test_the_grid(void) {
  chips_Heap heap = {.limit = 200 * 1000 * 1000};
  EXPECT(chips_TRY(&heap, draw_the_grid()) == chips_RETURNED);

  // A heap could give undo memory that it already has, so do it again without one.
  draw_the_grid();
}

// Makes a move or an undo at random, and returns how much it may keep.
static size_t take_a_step(chips_Game *game) {
  int last = (int)chips_Game_piles(game).size - 1, choice = between(0, 99);
  if (choice < 30) {
    chips_Game_add_dot(game);
  } else if (choice < 60) {
    EXPECT(is_ok(chips_Game_draw_link(game, between(0, 1) ? 0 : between(0, last), between(0, last))));
  } else if (choice < 85) {
    EXPECT(is_ok(chips_Game_set_drain(game, between(0, last), between(0, 1))));
  } else if (choice < 90) {
    allocations_left = 0;
    chips_Game_undo(game);
    allocations_left = NO_LIMIT;
    return 0;
  } else {
    EXPECT(chips_Game_add(game, between(0, last), 1).kind == chips_NothingOrBadInput_ok);
    return BYTES_A_MOVE + TURN_BYTES_A_DOT * (size_t)(last + 1);
  }

  return BYTES_A_MOVE;
}

// A change keeps only a little, whatever the drawing is and whatever moves come before and after it.
static void test_drawn_game(void) {
  static chips_Game game;
  static size_t allowed;
  clear_drawing();
  int dot_count = between(2000, 10000);
  add_dots(dot_count, 1);
  for (int left = between(0, 10) * dot_count; left > 0; left--) {
    add_link(between(0, dot_count - 1), between(0, dot_count - 1));
  }

  chips_Heap heap = {0};
  EXPECT(chips_TRY(&heap, game = begin_drawn_game()) == chips_RETURNED);
  allowed = heap.size + ROOM_A_DOT * drawing.dot_count + ROOM_A_LINK * drawing.link_count;
  for (volatile int step = 0; step < 3000; step++) {
    EXPECT(chips_TRY(&heap, allowed += take_a_step(&game)) == chips_RETURNED);
    EXPECT(heap.size <= allowed);
  }

  EXPECT(chips_TRY(&heap, chips_drop_Game(&game)) == chips_RETURNED && heap.size == 0);
}

int main(void) {
  use_test_allocator(WITHOUT_BLOCK_LIST);
  for (int count = 0; count < 20; count++) test_drawn_game();
  test_the_grid();
}

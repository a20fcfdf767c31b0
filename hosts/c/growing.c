// Draws big tables a move at a time, and checks the time and the memory that it takes.
#include "big.h"

// ---- An allocator that can be switched off ----

static bool has_memory = true;

static void *allocate(size_t size) { return has_memory ? malloc(size) : NULL; }
static void *allocate_zeros(size_t size) { return has_memory ? calloc(1, size) : NULL; }
static void *resize(void *block, size_t size) { return has_memory ? realloc(block, size) : NULL; }

static bool is_ok(chips_NothingOrBadChange changed) { return changed.kind == chips_NothingOrBadChange_ok; }

static chips_Outcome outcome_of(const chips_Game *game) {
  chips_ForecastOrOverflow forecast = chips_Game_forecast(game);
  EXPECT(forecast.kind == chips_ForecastOrOverflow_ok && forecast.ok.kind == chips_Forecast_settles);
  return forecast.ok.settles;
}

static void draw_the_grid(void) {
  clear_drawing();
  chips_Game game = begin_game();
  add_grid(101);

  start_timer(10, "Drawing a grid of side", 101);
  for (size_t dot = 0; dot < drawing.dot_count; dot++) EXPECT(chips_Game_add_dot(&game) == (int64_t)dot);
  for (size_t at = 0; at < drawing.link_count; at++) {
    EXPECT(is_ok(chips_Game_draw_link(&game, drawing.links[at].a, drawing.links[at].b)));
  }

  for (size_t at = 0; at < drawing.drain_count; at++) {
    EXPECT(is_ok(chips_Game_set_drain(&game, drawing.drains[at], true)));
  }

  stop_timer();
  EXPECT(chips_Game_move_count(&game) == 30801);

  EXPECT(chips_Game_add(&game, 5100, 20000).kind == chips_NothingOrBadInput_ok);
  drawing.piles[5100] = 20000;
  chips_Game given = begin_game();
  chips_Outcome outcome = outcome_of(&game), expected = outcome_of(&given);
  EXPECT(are_equal(SLICE(outcome.piles), SLICE(expected.piles)));
  EXPECT(are_equal(SLICE(outcome.firings), SLICE(expected.firings)));
  chips_drop_Outcome(&outcome);
  chips_drop_Outcome(&expected);
  chips_drop_Game(&given);

  has_memory = false;
  while (chips_Game_undo(&game)) {}
  has_memory = true;
  EXPECT(chips_Game_piles(&game).size == 0 && chips_Game_links(&game).size == 0);
  chips_drop_Game(&game);
}

static void test_the_grid(void) {
  chips_Heap heap = {.limit = 200 * 1000 * 1000};
  EXPECT(chips_TRY(&heap, draw_the_grid()) == chips_RETURNED);

  // A heap could give undo memory that it already has, so do it again without one.
  draw_the_grid();
}

int main(void) {
  static const chips_Allocator allocator = {allocate, allocate_zeros, resize, free};
  chips_use_allocator(&allocator);
  test_the_grid();
}

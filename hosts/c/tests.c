// Calls each export from C, and frees all that it returns.
#include "chips.h"
#include "expect.h"

static const chips_IntSlice no_drains = {0};
static const chips_LinkSlice triangle = {
  (const chips_Link[]){{.a = 0, .b = 1}, {.a = 1, .b = 2}, {.a = 2, .b = 0}}, 3};

static chips_Game triangle_game(chips_IntSlice piles, chips_IntSlice drains) {
  return begin_game(piles, triangle, drains);
}

static void test_bad_input(void) {
  chips_GameOrBadInput made = chips_Game_new(INTS(0, 0), triangle, no_drains);
  EXPECT(made.kind == chips_GameOrBadInput_failed);
  EXPECT(made.failed.kind == chips_BadInput_no_such_dot && made.failed.no_such_dot == 2);

  chips_Game game = triangle_game(INTS(1, 0, 0), no_drains);
  chips_NothingOrBadInput added = chips_Game_add(&game, 1, INT64_MAX);
  EXPECT(added.kind == chips_NothingOrBadInput_failed);
  EXPECT(added.failed.kind == chips_BadInput_too_many_counters);

  chips_NothingOrRefusal fired = chips_Game_fire(&game, INT64_MIN);
  EXPECT(fired.kind == chips_NothingOrRefusal_failed);
  EXPECT(fired.failed.kind == chips_Refusal_no_such_dot);
  chips_drop_Game(&game);
}

static void test_reading_the_drawing(void) {
  chips_Game game = triangle_game(INTS(0, 0, 0), INTS(2, 0, 2));
  chips_IntList drains = chips_Game_drains(&game);
  EXPECT(HAS_LINKS(&game, {0, 1}, {1, 2}, {2, 0}) && HOLDS(drains, 0, 2));
  chips_drop_IntList(&drains);
  chips_drop_Game(&game);
}

static void test_changing_the_drawing(void) {
  chips_Game game = triangle_game(INTS(0, 2, 1), no_drains);
  EXPECT(chips_Game_add_dot(&game) == 3 && is_ok(chips_Game_draw_link(&game, 3, 1)));
  EXPECT(is_ok(chips_Game_erase_link(&game, 2, 1)) && is_ok(chips_Game_set_drain(&game, 3, true)));
  EXPECT(is_ok(chips_Game_erase_dot(&game, 0)));

  chips_IntList drains = chips_Game_drains(&game);
  EXPECT(HAS_LINKS(&game, {2, 0}) && HOLDS(drains, 2) && HOLDS(chips_Game_piles(&game), 2, 1, 0));
  EXPECT(chips_Game_move_count(&game) == 5);

  while (chips_Game_undo(&game)) {}
  EXPECT(HAS_LINKS(&game, {0, 1}, {1, 2}, {2, 0}) && HOLDS(chips_Game_piles(&game), 0, 2, 1));
  chips_drop_IntList(&drains);
  chips_drop_Game(&game);
}

static void test_dragging(void) {
  chips_Game game = triangle_game(INTS(1, 1, 0), INTS(2));
  EXPECT(chips_Game_drag(&game, 1, 0, 1).kind == chips_NothingOrBadDrag_ok);
  EXPECT(HOLDS(chips_Game_piles(&game), 2, 0, 0) && HOLDS(chips_Game_firings(&game), 0, 0, 0));
  EXPECT(HAS_LINKS(&game, {0, 1}, {1, 2}, {2, 0}) && chips_Game_move_count(&game) == 1);
  EXPECT(chips_Game_undo(&game) && HOLDS(chips_Game_piles(&game), 1, 1, 0));
  chips_drop_Game(&game);
}

static void test_firing(void) {
  chips_Game game = triangle_game(INTS(1, 0, 0), INTS(2));
  chips_NothingOrRefusal fired = chips_Game_fire(&game, 0);
  EXPECT(fired.kind == chips_NothingOrRefusal_failed);
  EXPECT(fired.failed.kind == chips_Refusal_short_by && fired.failed.short_by == 1);

  EXPECT(chips_Game_add(&game, 0, 2).kind == chips_NothingOrBadInput_ok);
  EXPECT(!chips_Game_is_settled(&game));
  EXPECT(chips_Game_fire(&game, 0).kind == chips_NothingOrRefusal_ok);
  EXPECT(chips_Game_is_settled(&game));
  EXPECT(HOLDS(chips_Game_piles(&game), 1, 1, 1));
  EXPECT(HOLDS(chips_Game_firings(&game), 1, 0, 0));
  chips_drop_Game(&game);
}

static void test_undo(void) {
  chips_Game game = triangle_game(INTS(2, 0, 0), no_drains);
  EXPECT(chips_Game_fire(&game, 0).kind == chips_NothingOrRefusal_ok);
  EXPECT(chips_Game_move_count(&game) == 1);
  EXPECT(chips_Game_undo(&game) && !chips_Game_undo(&game));
  EXPECT(HOLDS(chips_Game_piles(&game), 2, 0, 0));
  chips_drop_Game(&game);
}

static void test_wave(void) {
  chips_Game game = triangle_game(INTS(2, 1, 2), no_drains);
  chips_IntList ready = chips_Game_ready_dots(&game);
  chips_IntList fired = chips_Game_fire_wave(&game);
  EXPECT(HOLDS(ready, 0, 2) && HOLDS(fired, 0, 2));
  EXPECT(HOLDS(chips_Game_piles(&game), 1, 3, 1));
  chips_drop_IntList(&ready);
  chips_drop_IntList(&fired);
  chips_drop_Game(&game);
}

static void test_repeat(void) {
  chips_Game game = triangle_game(INTS(2, 1, 0), no_drains);
  for (int dot = 0; dot < 3; dot++) {
    EXPECT(!chips_Game_repeats(&game).is_some);
    EXPECT(chips_Game_fire(&game, dot).kind == chips_NothingOrRefusal_ok);
  }

  chips_IntOrNone moves_ago = chips_Game_repeats(&game);
  EXPECT(moves_ago.is_some && moves_ago.value == 3);
  chips_drop_Game(&game);
}

static void test_avalanche(void) {
  chips_Game game = triangle_game(INTS(2, 1, 0), INTS(2));
  chips_Avalanche avalanche = chips_Game_run_avalanche(&game, 100);
  chips_drop_Game(&game);  // An avalanche has its own copy of everything.

  EXPECT(avalanche.ending.kind == chips_Ending_settled && avalanche.waves.size == 2);
  EXPECT(HOLDS(avalanche.waves.data[0].fired, 0) && HOLDS(avalanche.waves.data[0].piles, 0, 2, 1));
  EXPECT(HOLDS(avalanche.waves.data[1].fired, 1) && HOLDS(avalanche.waves.data[1].piles, 1, 0, 2));
  EXPECT(HOLDS(avalanche.firings, 1, 1, 0));
  chips_drop_Avalanche(&avalanche);

  game = triangle_game(INTS(2, 1, 0), no_drains);
  avalanche = chips_Game_run_avalanche(&game, UINT64_MAX);
  EXPECT(avalanche.ending.kind == chips_Ending_repeats && avalanche.ending.repeats == 3);
  chips_drop_Avalanche(&avalanche);
  chips_drop_Game(&game);
}

static void test_forecast(void) {
  chips_Game game = triangle_game(INTS(2, 0, 0), no_drains);
  chips_ForecastOrOverflow forecast = chips_Game_forecast(&game);
  EXPECT(forecast.kind == chips_ForecastOrOverflow_ok && forecast.ok.kind == chips_Forecast_settles);
  EXPECT(HOLDS(forecast.ok.settles.piles, 0, 1, 1) && HOLDS(forecast.ok.settles.firings, 1, 0, 0));
  chips_drop_Forecast(&forecast.ok);

  EXPECT(chips_Game_add(&game, 1, 1).kind == chips_NothingOrBadInput_ok);
  forecast = chips_Game_forecast(&game);
  EXPECT(forecast.kind == chips_ForecastOrOverflow_ok && forecast.ok.kind == chips_Forecast_forever);
  chips_drop_Forecast(&forecast.ok);
  chips_drop_Game(&game);
}

static void test_forecast_of_a_huge_pile(void) {
  chips_Game game = triangle_game(INTS(0, 0, INT64_MAX), no_drains);
  chips_ForecastOrOverflow forecast = chips_Game_forecast(&game);
  EXPECT(forecast.kind == chips_ForecastOrOverflow_ok && forecast.ok.kind == chips_Forecast_forever);
  chips_drop_Forecast(&forecast.ok);
  chips_drop_Game(&game);

  // The triangle's first two links make a row, which drains at one end.
  game = begin_game(INTS(INT64_MAX, 0, 0), (chips_LinkSlice){triangle.data, 2}, INTS(2));
  EXPECT(chips_Game_forecast(&game).kind == chips_ForecastOrOverflow_failed);
  chips_drop_Game(&game);
}

static void test_comparison(void) {
  chips_Game game = triangle_game(INTS(2, 2, 0), INTS(2));
  chips_Comparison comparison = chips_Game_compare(&game, INTS(0, 1), INTS(1, 0, 2));
  EXPECT(comparison.agreement == chips_Agreement_settled_alike);
  EXPECT(HOLDS(comparison.first.piles, 1, 1, 2) && HOLDS(comparison.second.firings, 1, 1, 0));
  EXPECT(!comparison.first.mistake.is_some && comparison.second.mistake.is_some);
  EXPECT(comparison.second.played == 2 && comparison.second.mistake.value.kind == chips_Refusal_drain);
  chips_drop_Comparison(&comparison);
  chips_drop_Game(&game);
}

int main(void) {
  test_bad_input();
  test_reading_the_drawing();
  test_changing_the_drawing();
  test_dragging();
  test_firing();
  test_undo();
  test_wave();
  test_repeat();
  test_avalanche();
  test_forecast();
  test_forecast_of_a_huge_pile();
  test_comparison();
}

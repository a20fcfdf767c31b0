// Topples a tall pile in the middle of a grid with drains around its edge, which is far more than
// children would draw. The waves and the forecast fire in different orders, and have to agree.
#include <stdio.h>
#include <time.h>
#include "chips.h"
#include "expect.h"

enum { SIDE = 101, DOT_COUNT = SIDE * SIDE, MIDDLE = DOT_COUNT / 2, COUNTERS = 20000 };

static chips_Game grid_game(void) {
  static int64_t piles[DOT_COUNT], drains[4 * SIDE];
  static chips_Link links[2 * DOT_COUNT];
  size_t link_count = 0, drain_count = 0;
  for (int dot = 0; dot < DOT_COUNT; dot++) {
    int x = dot % SIDE, y = dot / SIDE;
    if (x > 0) links[link_count++] = (chips_Link){.a = dot, .b = dot - 1};
    if (y > 0) links[link_count++] = (chips_Link){.a = dot, .b = dot - SIDE};
    if (x == 0 || y == 0 || x == SIDE - 1 || y == SIDE - 1) drains[drain_count++] = dot;
  }

  piles[MIDDLE] = COUNTERS;
  chips_GameOrBadInput made = chips_Game_new(
    (chips_IntSlice){piles, DOT_COUNT}, (chips_LinkSlice){links, link_count},
    (chips_IntSlice){drains, drain_count});
  EXPECT(made.kind == chips_GameOrBadInput_ok);
  return made.ok;
}

static double seconds_since(clock_t start) { return (double)(clock() - start) / CLOCKS_PER_SEC; }

int main(void) {
  chips_Game game = grid_game();
  clock_t start = clock();
  chips_ForecastOrOverflow forecast = chips_Game_forecast(&game);
  EXPECT(forecast.kind == chips_ForecastOrOverflow_ok && forecast.ok.kind == chips_Forecast_settles);
  printf("The forecast took %.2f s.\n", seconds_since(start));

  // Each wave has a copy of the piles, so a long avalanche is best taken in pieces.
  start = clock();
  size_t wave_count = 0;
  while (!chips_Game_is_settled(&game)) {
    chips_Avalanche avalanche = chips_Game_run_avalanche(&game, 200);
    EXPECT(avalanche.ending.kind != chips_Ending_repeats);
    wave_count += avalanche.waves.size;
    chips_drop_Avalanche(&avalanche);
  }

  printf("%zu waves took %.2f s.\n", wave_count, seconds_since(start));
  EXPECT(are_equal(chips_Game_piles(&game), SLICE(forecast.ok.settles.piles)));
  EXPECT(are_equal(chips_Game_firings(&game), SLICE(forecast.ok.settles.firings)));

  while (chips_Game_undo(&game)) {}
  EXPECT(chips_Game_piles(&game).data[MIDDLE] == COUNTERS);
  chips_drop_Forecast(&forecast.ok);
  chips_drop_Game(&game);
}

// Topples a tall pile in the middle of a grid with drains around its edge, which is far more than
// children would draw. The waves and the forecast fire in different orders, and have to agree.
#include "drawing.h"
#include "timer.h"

enum { SIDE = 101, MIDDLE = SIDE * SIDE / 2, COUNTERS = 20000 };

int main(void) {
  add_drained_grid(SIDE);
  drawing.piles[MIDDLE] = COUNTERS;
  chips_Game game = begin_drawn_game();

  double start = seconds_used();
  chips_ForecastOrOverflow forecast = chips_Game_forecast(&game);
  EXPECT(forecast.kind == chips_ForecastOrOverflow_ok && forecast.ok.kind == chips_Forecast_settles);
  printf("The forecast took %.2f s.\n", seconds_used() - start);

  // Each wave has a copy of the piles, so a long avalanche is best taken in pieces.
  start = seconds_used();
  size_t wave_count = 0;
  while (!chips_Game_is_settled(&game)) {
    chips_Avalanche avalanche = chips_Game_run_avalanche(&game, 200);
    EXPECT(avalanche.ending.kind != chips_Ending_repeats);
    wave_count += avalanche.waves.size;
    chips_drop_Avalanche(&avalanche);
  }

  printf("%zu waves took %.2f s.\n", wave_count, seconds_used() - start);
  EXPECT(are_equal(chips_Game_piles(&game), SLICE(forecast.ok.settles.piles)));
  EXPECT(are_equal(chips_Game_firings(&game), SLICE(forecast.ok.settles.firings)));

  while (chips_Game_undo(&game)) {}
  EXPECT(chips_Game_piles(&game).data[MIDDLE] == COUNTERS);
  chips_drop_Forecast(&forecast.ok);
  chips_drop_Game(&game);
}

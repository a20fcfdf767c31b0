// Forecasts big games that take little work to decide, and checks that each takes under a second.
#include "big.h"

static chips_Forecast quick_forecast(const char *what, int which) {
  chips_Game game = begin_game();
  start_timer(1, what, which);
  chips_ForecastOrOverflow forecast = chips_Game_forecast(&game);
  stop_timer();
  EXPECT(forecast.kind == chips_ForecastOrOverflow_ok);
  chips_drop_Game(&game);
  return forecast.ok;
}

enum { ROW = 100000 };

// The row has a drain at each end, a counter on each other dot, and one more on dot `extra`.
static void add_long_row(int extra) {
  int first = add_row(ROW, 1);
  add_drain(first);
  add_drain(first + ROW - 1);
  drawing.piles[first + extra]++;
}

static void test_crowded_ring(int count) {
  clear_drawing();
  drawing.piles[add_ring(10000, 0)] = count;
  EXPECT(quick_forecast("The ring with a pile of", count).kind == chips_Forecast_forever);

  add_long_row(ROW - 2);
  EXPECT(quick_forecast("The row and the ring with a pile of", count).kind == chips_Forecast_forever);
}

int main(void) {
  test_crowded_ring(10001);
  test_crowded_ring(20000);
}

// Forecasts big games that take little work to decide, and checks that each takes under a second.
#include "drawing.h"
#include "random.h"
#include "timer.h"

static chips_Forecast quick_forecast(const char *what, int which) {
  chips_Game game = begin_drawn_game();
  start_timer(1, what, which);
  chips_ForecastOrOverflow forecast = chips_Game_forecast(&game);
  stop_timer();
  EXPECT(forecast.kind == chips_ForecastOrOverflow_ok);
  chips_drop_Game(&game);
  return forecast.ok;
}

enum { ROW = 100000 };

// The row has a drain at each end, a counter on each other dot, and one more on dot `extra`.
static void add_long_row(int extra) {
  int first = add_row(ROW, 1);
  add_drain(first);
  add_drain(first + ROW - 1);
  drawing.piles[first + extra]++;
}

static void test_crowded_ring(int count) {
  clear_drawing();
  drawing.piles[add_ring(10000, 0)] = count;
  EXPECT(quick_forecast("The ring with a pile of", count).kind == chips_Forecast_forever);

  add_long_row(ROW - 2);
  EXPECT(quick_forecast("The row and the ring with a pile of", count).kind == chips_Forecast_forever);
}

static void test_long_row(int extra) {
  clear_drawing();
  add_long_row(extra);
  chips_Forecast forecast = quick_forecast("The row with one more on dot", extra);
  EXPECT(forecast.kind == chips_Forecast_settles);
  for (int dot = 0; dot < ROW; dot++) {
    EXPECT(forecast.settles.firings.data[dot] == (0 < dot && dot < ROW - 1));
    EXPECT(forecast.settles.piles.data[dot] == (dot != ROW - 1 - extra));
  }

  chips_drop_Forecast(&forecast);
}

// Gives the dots new numbers: the same ones, the opposite order or a shuffle.
static void renumber(void) {
  static int numbers[MOST_DOTS];
  static int64_t piles[MOST_DOTS];
  int count = (int)drawing.dot_count, way = between(0, 2);
  for (int dot = 0; dot < count; dot++) {
    numbers[dot] = way == 0 ? dot : count - 1 - dot;
    piles[dot] = drawing.piles[dot];
  }

  for (int dot = 0; way == 2 && dot < count; dot++) {
    int other = between(0, dot), number = numbers[dot];
    numbers[dot] = numbers[other];
    numbers[other] = number;
  }

  for (int dot = 0; dot < count; dot++) drawing.piles[numbers[dot]] = piles[dot];
  for (size_t at = 0; at < drawing.drain_count; at++) drawing.drains[at] = numbers[drawing.drains[at]];
  for (size_t at = 0; at < drawing.link_count; at++) {
    drawing.links[at] = (chips_Link){.a = numbers[drawing.links[at].a], .b = numbers[drawing.links[at].b]};
  }
}

// Adds a long, thin piece with branches, loops and doubled links, and no drain. Each dot holds all that
// it can at rest, which is one counter fewer than it has links.
static int add_full_piece(int size) {
  int first = add_dots(size, -1);
  size_t first_link = drawing.link_count;
  for (int at = 1; at < size; at++) {
    for (int copies = between(1, 2); copies > 0; copies--) {
      add_link(first + at, first + between(at > 3 ? at - 3 : 0, at - 1));
    }

    if (between(0, 9) == 0) add_link(first + at, first + at);
  }

  for (size_t at = first_link; at < drawing.link_count; at++) {
    chips_Link link = drawing.links[at];
    drawing.piles[link.a]++;
    if (link.b != link.a) drawing.piles[link.b]++;
  }

  return first;
}

// One dot gets all of a full piece's counters, and just one more.
static void add_crowded_piece(void) {
  int size = between(2000, 20000), first = add_full_piece(size);
  int64_t count = 1;
  for (int dot = first; dot < first + size; dot++) {
    count += drawing.piles[dot];
    drawing.piles[dot] = 0;
  }

  drawing.piles[first + between(0, size - 1)] = count;
}

// Adds some of the things that could hide a crowded piece, or hold up its forecast.
static void add_distractions(void) {
  if (between(0, 1)) add_dots(between(1, 50000), between(0, 5));
  if (between(0, 1)) drawing.piles[add_ring(between(10000, 50000), 0)] = 9000;
  if (between(0, 1)) {
    int first = add_row(5000, 1000000);
    add_drain(first);
  }
}

static void test_drawn_crowd(int number) {
  clear_drawing();
  add_distractions();
  add_crowded_piece();
  add_distractions();
  renumber();
  EXPECT(quick_forecast("Crowded drawing", number).kind == chips_Forecast_forever);
}

// A forecast's time goes by its firings, and not by the numbering. Each dot here fires once: a full
// piece gets a link to a drain, and two counters beside it, one to fill the dot again and one to fire it.
static void test_drawn_avalanche(int number) {
  clear_drawing();
  add_dots(between(0, 50000), between(0, 5));
  int size = between(100000, 200000), first = add_full_piece(size);
  int drain = add_dots(1, 0), start = first + between(0, size - 1);
  add_drain(drain);
  add_link(start, drain);
  drawing.piles[start] += 2;
  renumber();

  chips_Forecast forecast = quick_forecast("Drawn avalanche", number);
  EXPECT(forecast.kind == chips_Forecast_settles);
  int fired_once = 0;
  for (size_t dot = 0; dot < drawing.dot_count; dot++) fired_once += forecast.settles.firings.data[dot] == 1;
  EXPECT(fired_once == size);
  chips_drop_Forecast(&forecast);
}

// A pulse runs around this ring forever, though the ring has room for all of its counters.
static void test_drawn_pulse(int number) {
  clear_drawing();
  int size = between(100000, 200000), at = between(1, size - 2);
  add_ring(size, 1);
  drawing.piles[at] = 2;
  drawing.piles[between(0, 1) ? at - 1 : at + 1] = 0;
  renumber();
  EXPECT(quick_forecast("Drawn pulse", number).kind == chips_Forecast_forever);
}

int main(void) {
  for (int number = 1; number <= 20; number++) test_drawn_avalanche(number);
  for (int number = 1; number <= 20; number++) test_drawn_pulse(number);
  for (int number = 1; number <= 40; number++) test_drawn_crowd(number);
  test_crowded_ring(10001);
  test_crowded_ring(20000);
  test_long_row(1);
  test_long_row(ROW - 2);
}

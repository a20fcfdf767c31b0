// Holds on to the lent piles, firings and links through every call that isn't a move or an undo.
#include "chips.h"
#include "expect.h"

enum { DOT_COUNT = 4, LINK_COUNT = 2 };

// Dots 0, 1 and the drain 2 are in a row, and dot 3 has no links.
static const chips_LinkSlice row = {(const chips_Link[]){{.a = 0, .b = 1}, {.a = 1, .b = 2}}, LINK_COUNT};

// What the game lent, and a copy of what that said.
typedef struct {
  chips_IntSlice piles, firings;
  chips_LinkSlice links;
  int64_t piles_then[DOT_COUNT], firings_then[DOT_COUNT];
  chips_Link links_then[LINK_COUNT];
} Loan;

static Loan borrow(const chips_Game *game) {
  Loan loan = {
    .piles = chips_Game_piles(game), .firings = chips_Game_firings(game), .links = chips_Game_links(game)};
  memcpy(loan.piles_then, loan.piles.data, sizeof loan.piles_then);
  memcpy(loan.firings_then, loan.firings.data, sizeof loan.firings_then);
  memcpy(loan.links_then, loan.links.data, sizeof loan.links_then);
  return loan;
}

// Freed memory often still looks right, so this also asks that the game holds the same blocks.
static bool lasts(const Loan *loan, const chips_Game *game) {
  return chips_Game_piles(game).data == loan->piles.data &&
         chips_Game_firings(game).data == loan->firings.data &&
         chips_Game_links(game).data == loan->links.data &&
         has_links(game, loan->links_then, LINK_COUNT) &&
         are_equal(loan->piles, (chips_IntSlice){loan->piles_then, DOT_COUNT}) &&
         are_equal(loan->firings, (chips_IntSlice){loan->firings_then, DOT_COUNT});
}

static void test_refused_calls(chips_Game *game) {
  Loan loan = borrow(game);
  const int64_t additions[][2] = {{DOT_COUNT, 1}, {0, -1}, {0, INT64_MAX}};
  for (int at = 0; at < 3; at++) {
    EXPECT(chips_Game_add(game, additions[at][0], additions[at][1]).kind == chips_NothingOrBadInput_failed);
    EXPECT(lasts(&loan, game));
  }

  const uint8_t reasons[] = {
    [1] = chips_Refusal_short_by, [2] = chips_Refusal_drain,
    [3] = chips_Refusal_no_links, [4] = chips_Refusal_no_such_dot,
  };

  for (int dot = 1; dot <= DOT_COUNT; dot++) {
    chips_NothingOrRefusal fired = chips_Game_fire(game, dot);
    EXPECT(fired.kind == chips_NothingOrRefusal_failed && fired.failed.kind == reasons[dot]);
    EXPECT(lasts(&loan, game));
  }
}

static bool is_refused(chips_NothingOrBadChange changed, uint8_t reason) {
  return changed.kind == chips_NothingOrBadChange_failed && changed.failed.kind == reason;
}

static bool is_stray(chips_NothingOrBadChange changed, int64_t dot) {
  return is_refused(changed, chips_BadChange_no_such_dot) && changed.failed.no_such_dot == dot;
}

static void test_refused_changes(chips_Game *game) {
  Loan loan = borrow(game);
  EXPECT(is_stray(chips_Game_draw_link(game, 0, DOT_COUNT), DOT_COUNT) && lasts(&loan, game));
  EXPECT(is_stray(chips_Game_erase_link(game, 0, DOT_COUNT), DOT_COUNT) && lasts(&loan, game));
  EXPECT(is_stray(chips_Game_erase_dot(game, DOT_COUNT), DOT_COUNT) && lasts(&loan, game));
  EXPECT(is_stray(chips_Game_set_drain(game, -1, true), -1) && lasts(&loan, game));
  EXPECT(is_refused(chips_Game_erase_link(game, 0, 0), chips_BadChange_no_such_link) && lasts(&loan, game));

  chips_NothingOrBadChange erased = chips_Game_erase_dot(game, 3);
  EXPECT(is_refused(erased, chips_BadChange_holds_counters) && erased.failed.holds_counters == 5);
  EXPECT(lasts(&loan, game));
}

// Makes a drag that has to be refused for this reason, and returns the refusal.
static chips_BadDrag refused_drag(chips_Game *game, int64_t from, int64_t to, int64_t count, uint8_t reason) {
  Loan loan = borrow(game);
  chips_NothingOrBadDrag dragged = chips_Game_drag(game, from, to, count);
  EXPECT(dragged.kind == chips_NothingOrBadDrag_failed && dragged.failed.kind == reason);
  EXPECT(lasts(&loan, game));
  return dragged.failed;
}

static void test_refused_drags(chips_Game *game) {
  EXPECT(refused_drag(game, DOT_COUNT, -1, 1, chips_BadDrag_no_such_dot).no_such_dot == DOT_COUNT);
  EXPECT(refused_drag(game, 3, 5, -1, chips_BadDrag_no_such_dot).no_such_dot == 5);
  EXPECT(refused_drag(game, 2, 0, -1, chips_BadDrag_negative_count).negative_count == -1);
  refused_drag(game, 2, 0, 0, chips_BadDrag_drain);
  EXPECT(refused_drag(game, 3, 0, 8, chips_BadDrag_short_by).short_by == 3);
}

static void test_calls_that_do_nothing(chips_Game *game) {
  Loan loan = borrow(game);
  EXPECT(is_ok(chips_Game_set_drain(game, 2, true)) && lasts(&loan, game));
  EXPECT(is_ok(chips_Game_set_drain(game, 1, false)) && lasts(&loan, game));
  EXPECT(chips_Game_add(game, 0, 0).kind == chips_NothingOrBadInput_ok && lasts(&loan, game));
  EXPECT(chips_Game_drag(game, 3, 0, 0).kind == chips_NothingOrBadDrag_ok && lasts(&loan, game));
  EXPECT(chips_Game_drag(game, 3, 3, 5).kind == chips_NothingOrBadDrag_ok && lasts(&loan, game));

  chips_Avalanche avalanche = chips_Game_run_avalanche(game, chips_Game_is_settled(game) ? 100 : 0);
  EXPECT(avalanche.waves.size == 0 && lasts(&loan, game));
  chips_drop_Avalanche(&avalanche);
  EXPECT(lasts(&loan, game));

  if (chips_Game_is_settled(game)) {
    chips_IntList wave = chips_Game_fire_wave(game);
    chips_drop_IntList(&wave);
    EXPECT(lasts(&loan, game));
  }

  if (chips_Game_move_count(game) == 0) EXPECT(!chips_Game_undo(game) && lasts(&loan, game));
}

static void test_questions(const chips_Game *game) {
  Loan loan = borrow(game);
  chips_IntList ready = chips_Game_ready_dots(game);
  chips_Comparison comparison = chips_Game_compare(game, SLICE(ready), INTS(0, 0, 1, 3));
  chips_ForecastOrOverflow forecast = chips_Game_forecast(game);
  EXPECT(forecast.kind == chips_ForecastOrOverflow_ok && !chips_Game_repeats(game).is_some);

  // This is how a caller begins a second game from this position.
  chips_IntList drains = chips_Game_drains(game);
  chips_Game second = begin_game(loan.piles, loan.links, SLICE(drains));
  EXPECT(chips_Game_add(&second, 1, 1).kind == chips_NothingOrBadInput_ok);

  chips_drop_IntList(&drains);
  chips_drop_IntList(&ready);
  chips_drop_Comparison(&comparison);
  chips_drop_Forecast(&forecast.ok);
  chips_drop_Game(&second);
  EXPECT(lasts(&loan, game));
}

static void test_all(chips_Game *game) {
  test_refused_calls(game);
  test_refused_changes(game);
  test_refused_drags(game);
  test_calls_that_do_nothing(game);
  test_questions(game);
}

int main(void) {
  chips_Game begun = begin_game(INTS(0, 0, 0, 5), row, INTS(2));
  chips_Game *game = &begun;
  test_all(game);  // It's settled, with nothing to undo.

  EXPECT(chips_Game_add(game, 0, 1).kind == chips_NothingOrBadInput_ok);
  test_all(game);  // Dot 0 is ready.

  EXPECT(chips_Game_fire(game, 0).kind == chips_NothingOrRefusal_ok);
  test_all(game);  // It has settled again.

  EXPECT(chips_Game_undo(game));
  test_all(game);

  EXPECT(is_ok(chips_Game_set_drain(game, 3, true)));
  EXPECT(is_ok(chips_Game_set_drain(game, 3, false)));
  test_all(game);  // The drawing has been changed, and changed back.

  EXPECT(chips_Game_drag(game, 0, 1, 1).kind == chips_NothingOrBadDrag_ok);
  test_all(game);  // A counter has been dragged.
  chips_drop_Game(game);
}

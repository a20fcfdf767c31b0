// Runs each call out of memory at each of its allocations, and checks what README.md says is left.
//
// Build it, and chips_rt.c, with -Dchips_WITHOUT_SPANS or with -fsanitize=address, as test/hosts.sh
// does. Otherwise a heap cuts small blocks from spans that it already has, and the allocator never
// gets the chance to refuse them.
#include <signal.h>
#include <sys/resource.h>
#include <sys/wait.h>
#include <unistd.h>
#include "allocator.h"
#include "drawing.h"

// ---- A game, and the calls to try on it ----

enum { DOT_COUNT = 8 };

// Begins a game on the row that `main` drew, and makes one move.
static chips_Game begin(void) {
  chips_Game game = begin_drawn_game();
  EXPECT(chips_Game_fire(&game, 1).kind == chips_NothingOrRefusal_ok);
  return game;
}

// Checks that a game from `begin` is as it was, and can still be played. Then it frees the game.
static void finish(chips_Game *game) {
  chips_IntSlice first_four = {chips_Game_piles(game).data, 4};
  EXPECT(HOLDS(first_four, 1, 1, 3, 0) && chips_Game_move_count(game) == 1);
  EXPECT(chips_Game_fire(game, 2).kind == chips_NothingOrRefusal_ok);
  EXPECT(chips_Game_undo(game) && chips_Game_undo(game));
  EXPECT(are_equal(chips_Game_piles(game), drawn_piles()));
  chips_drop_Game(game);
}

// These are all of the calls that allocate. Those from ADD on edit the game.
typedef enum {
  NEW, READY_DOTS, DRAINS, FORECAST, COMPARE,
  ADD, DRAG, FIRE, FIRE_WAVE, RUN_AVALANCHE, ADD_DOT, ERASE_DOT, DRAW_LINK, ERASE_LINK, SET_DRAIN,
  CALL_COUNT
} Call;

static void make(Call call, chips_Game *game) {
  if (call == NEW) {
    chips_Game other = begin();
    chips_drop_Game(&other);
  } else if (call == READY_DOTS || call == FIRE_WAVE) {
    chips_IntList dots = call == READY_DOTS ? chips_Game_ready_dots(game) : chips_Game_fire_wave(game);
    EXPECT(HOLDS(dots, 2));
    chips_drop_IntList(&dots);
  } else if (call == DRAINS) {
    chips_IntList drains = chips_Game_drains(game);
    EXPECT(HOLDS(drains, 0));
    chips_drop_IntList(&drains);
  } else if (call == FORECAST) {
    chips_ForecastOrOverflow forecast = chips_Game_forecast(game);
    EXPECT(forecast.kind == chips_ForecastOrOverflow_ok && forecast.ok.kind == chips_Forecast_settles);
    chips_drop_Forecast(&forecast.ok);
  } else if (call == COMPARE) {
    chips_Comparison comparison = chips_Game_compare(game, INTS(2, 1), INTS(2, 1, 0));
    EXPECT(comparison.agreement == chips_Agreement_level);
    chips_drop_Comparison(&comparison);
  } else if (call == ADD) {
    EXPECT(chips_Game_add(game, 3, 1).kind == chips_NothingOrBadInput_ok);
  } else if (call == DRAG) {
    EXPECT(chips_Game_drag(game, 2, 5, 2).kind == chips_NothingOrBadDrag_ok);
  } else if (call == FIRE) {
    EXPECT(chips_Game_fire(game, 2).kind == chips_NothingOrRefusal_ok);
  } else if (call == ADD_DOT) {
    EXPECT(chips_Game_add_dot(game) == DOT_COUNT);
  } else if (call == ERASE_DOT) {
    EXPECT(is_ok(chips_Game_erase_dot(game, 3)));
  } else if (call == DRAW_LINK) {
    EXPECT(is_ok(chips_Game_draw_link(game, 1, 3)));
  } else if (call == ERASE_LINK) {
    EXPECT(is_ok(chips_Game_erase_link(game, 1, 2)));
  } else if (call == SET_DRAIN) {
    EXPECT(is_ok(chips_Game_set_drain(game, 3, true)));
  } else {
    chips_Avalanche avalanche = chips_Game_run_avalanche(game, 100);
    EXPECT(avalanche.ending.kind == chips_Ending_settled);
    chips_drop_Avalanche(&avalanche);
  }
}

// ---- The tests. Four of them return whether the call had enough memory. ----

// With a heap, the game is lost and its memory is freed. A game in another heap carries on.
static bool test_with_heap(Call call, long allocations) {
  static chips_Game game, bystander;
  chips_Heap heap = {0}, other_heap = {0};
  EXPECT(chips_TRY(&other_heap, bystander = begin()) == chips_RETURNED);
  EXPECT(chips_TRY(&heap, game = begin()) == chips_RETURNED);

  allocations_left = allocations;
  chips_TryStatus status = chips_TRY(&heap, make(call, &game));
  allocations_left = NO_LIMIT;
  if (status == chips_RETURNED) {
    EXPECT(chips_TRY(&heap, chips_drop_Game(&game)) == chips_RETURNED);
  } else {
    EXPECT(status == chips_OUT_OF_MEMORY && heap.size == 0);
    EXPECT(chips_TRY(&heap, chips_Game_undo(&game)) == chips_HEAP_LOST);

    heap = (chips_Heap){0};
    EXPECT(chips_TRY(&heap, game = begin()) == chips_RETURNED);
    EXPECT(chips_TRY(&heap, finish(&game)) == chips_RETURNED);
  }

  EXPECT(chips_TRY(&other_heap, finish(&bystander)) == chips_RETURNED);
  EXPECT(block_count == 0);
  return status == chips_RETURNED;
}

// With no heap, the game is only lost if the call was editing it, and memory leaks.
static bool test_without_heap(Call call, long allocations) {
  static chips_Game game;
  game = begin();

  allocations_left = allocations;
  chips_TryStatus status = chips_TRY(NULL, make(call, &game));
  allocations_left = NO_LIMIT;
  EXPECT(status == chips_RETURNED || status == chips_OUT_OF_MEMORY);
  if (call < ADD) {
    finish(&game);
  } else if (status == chips_RETURNED) {
    chips_drop_Game(&game);
  }

  if (status == chips_RETURNED) EXPECT(block_count == 0);
  release_leaked_blocks();
  return status == chips_RETURNED;
}

static void test_heap_limit(void) {
  static chips_Game game;
  chips_Heap heap = {.limit = 1 << 16};
  EXPECT(chips_TRY(&heap, game = begin()) == chips_RETURNED);
  EXPECT(chips_TRY(&heap, chips_Game_add(&game, DOT_COUNT - 1, 1000000)) == chips_RETURNED);
  EXPECT(chips_TRY(&heap, chips_Game_run_avalanche(&game, 1000)) == chips_OUT_OF_MEMORY);
  EXPECT(block_count == 0);
}

// Undo needs no memory, so a leader who is short of it can always take changes and drags back.
static void test_undo_of_changes(void) {
  chips_Game game = begin();
  for (Call call = SET_DRAIN; call >= ERASE_DOT; call--) make(call, &game);
  chips_Game_add_dot(&game);
  make(DRAG, &game);

  allocations_left = 0;
  while (chips_Game_move_count(&game) > 1) EXPECT(chips_Game_undo(&game));
  allocations_left = NO_LIMIT;
  finish(&game);
  EXPECT(block_count == 0);
}

// A question that ran out of memory leaks what it held. That mustn't leave undo in need of memory.
static bool test_undo_after_question(Call call, long allocations) {
  static chips_Game game;
  game = begin();
  make(ADD_DOT, &game);
  EXPECT(is_ok(chips_Game_draw_link(&game, DOT_COUNT - 1, DOT_COUNT)));
  EXPECT(is_ok(chips_Game_set_drain(&game, 0, false)));
  EXPECT(is_ok(chips_Game_set_drain(&game, 0, true)));

  allocations_left = allocations;
  chips_TryStatus status = chips_TRY(NULL, make(call, &game));
  allocations_left = 0;
  while (chips_Game_move_count(&game) > 1) EXPECT(chips_Game_undo(&game));
  allocations_left = NO_LIMIT;
  finish(&game);
  release_leaked_blocks();
  return status == chips_RETURNED;
}

// The same goes for erasures and drags.
static bool test_undo_of_erasures_after_forecast(long allocations) {
  static const chips_Link row[] = {{.a = 0, .b = 1}, {.a = 1, .b = 2}, {.a = 2, .b = 3}};
  static chips_Game game;
  game = begin_game(INTS(0, 3, 0, 0), (chips_LinkSlice){row, 3}, INTS(0));
  EXPECT(is_ok(chips_Game_erase_link(&game, 2, 3)) && is_ok(chips_Game_erase_dot(&game, 3)));
  EXPECT(chips_Game_drag(&game, 1, 2, 1).kind == chips_NothingOrBadDrag_ok);

  allocations_left = allocations;
  chips_TryStatus status = chips_TRY(NULL, make(FORECAST, &game));
  EXPECT(status == chips_RETURNED || status == chips_OUT_OF_MEMORY);
  allocations_left = 0;
  for (int count = 0; count < 3; count++) EXPECT(chips_Game_undo(&game));
  allocations_left = NO_LIMIT;

  chips_IntList drains = chips_Game_drains(&game);
  EXPECT(HOLDS(chips_Game_piles(&game), 0, 3, 0, 0) && HOLDS(chips_Game_firings(&game), 0, 0, 0, 0));
  EXPECT(has_links(&game, row, 3) && HOLDS(drains, 0) && chips_Game_move_count(&game) == 0);
  chips_drop_IntList(&drains);
  chips_drop_Game(&game);
  release_leaked_blocks();
  return status == chips_RETURNED;
}

static void test_without_try(void) {
  pid_t child = fork();
  if (child == 0) {
    setrlimit(RLIMIT_CORE, &(struct rlimit){0});
    close(STDERR_FILENO);
    allocations_left = 0;
    begin();
    _exit(0);
  }

  int status;
  EXPECT(waitpid(child, &status, 0) == child && WIFSIGNALED(status) && WTERMSIG(status) == SIGABRT);
}

int main(void) {
  use_test_allocator(WITH_BLOCK_LIST);
  add_row(DOT_COUNT, 0);
  add_drain(0);
  drawing.piles[1] = 3;
  drawing.piles[2] = 2;

  for (Call call = 0; call < CALL_COUNT; call++) {
    long with_heap = 0, without_heap = 0;
    while (!test_with_heap(call, with_heap)) with_heap++;
    while (!test_without_heap(call, without_heap)) without_heap++;
    EXPECT(without_heap > 0);
    if (with_heap == 0) {
      fprintf(stderr, "Call %d asked for no memory in a heap. This test has to be built with\n"
                      "-Dchips_WITHOUT_SPANS or -fsanitize=address.\n", (int)call);
      return 1;
    }
  }

  for (Call call = READY_DOTS; call < ADD; call++) {
    for (long allocations = 0; !test_undo_after_question(call, allocations); allocations++) {}
  }

  long for_forecast = 0;
  while (!test_undo_of_erasures_after_forecast(for_forecast)) for_forecast++;
  EXPECT(for_forecast > 0);

  test_heap_limit();
  test_undo_of_changes();
  test_without_try();
}

// A short math circle session. Text stands in for the leader's drawing, and lists for the mouse.
#include <inttypes.h>
#include <stdio.h>
#include <stdlib.h>
#include "chips.h"

#define COUNT(array) (sizeof(array) / sizeof((array)[0]))
#define INTS(array) ((chips_IntSlice){(array), COUNT(array)})

/* A house, with E at the top of its roof.
       E
      / \
     A---B
     |   |
     C---D
*/
enum { A, B, C, D, E, DOT_COUNT };
static const chips_Link house[] = {
  {.a = A, .b = B}, {.a = A, .b = C}, {.a = B, .b = D},
  {.a = C, .b = D}, {.a = A, .b = E}, {.a = B, .b = E},
};

static void give_up(const char *why) {
  fprintf(stderr, "%s\n", why);
  exit(1);
}

static chips_Game begin(const char *title, chips_IntSlice piles, chips_IntSlice drains) {
  printf("%-28s  A  B  C  D  E\n", title);
  chips_GameOrBadInput made = chips_Game_new(piles, (chips_LinkSlice){house, COUNT(house)}, drains);
  if (made.kind != chips_GameOrBadInput_ok) give_up("The drawing wasn't accepted.");
  return made.ok;
}

// Prints one number for each dot, under the dots' names.
static void print_row(const char *label, const int64_t *numbers) {
  printf("  %-26s", label);
  for (int dot = 0; dot < DOT_COUNT; dot++) printf("%3" PRId64, numbers[dot]);
  printf("\n");
}

// Prints piles, labeled with the dots that fired to make them.
static void print_fired(const char *who, const int64_t *dots, size_t count, const int64_t *piles) {
  char label[64];
  size_t size = (size_t)snprintf(label, sizeof label, "%s fires", who);
  for (size_t at = 0; at < count && size < sizeof label; at++) {
    size += (size_t)snprintf(label + size, sizeof label - size, " %c", (int)('A' + dots[at]));
  }

  print_row(label, piles);
}

static void show_forecast(const chips_Game *game) {
  chips_ForecastOrOverflow forecast = chips_Game_forecast(game);
  if (forecast.kind != chips_ForecastOrOverflow_ok) give_up("There are too many firings to count.");
  puts(forecast.ok.kind == chips_Forecast_settles ? "  This will settle." : "  This won't ever settle.");
  chips_drop_Forecast(&forecast.ok);
}

static void show_avalanche(chips_Game *game) {
  print_row("start", chips_Game_piles(game).data);
  show_forecast(game);

  chips_Avalanche avalanche = chips_Game_run_avalanche(game, 100);
  for (size_t at = 0; at < avalanche.waves.size; at++) {
    const chips_Wave *wave = &avalanche.waves.data[at];
    char name[32];
    snprintf(name, sizeof name, "wave %zu", at + 1);
    print_fired(name, wave->fired.data, wave->fired.size, wave->piles.data);
  }

  print_row("times fired", avalanche.firings.data);
  switch (avalanche.ending.kind) {
    case chips_Ending_settled: puts("  It has settled."); break;
    case chips_Ending_repeats: printf("  The last %" PRId64 " waves repeat.\n", avalanche.ending.repeats); break;
    case chips_Ending_unfinished: puts("  It's still going."); break;
  }

  chips_drop_Avalanche(&avalanche);
}

// Reads the drawing back from the game, as a leader would after an undo.
static void show_drawing(const chips_Game *game) {
  chips_LinkSlice links = chips_Game_links(game);
  printf("  links:");
  for (size_t at = 0; at < links.size; at++) {
    printf(" %c%c", (int)('A' + links.data[at].a), (int)('A' + links.data[at].b));
  }

  chips_IntList drains = chips_Game_drains(game);
  printf(", drains:%s", drains.size == 0 ? " none" : "");
  for (size_t at = 0; at < drains.size; at++) printf(" %c", (int)('A' + drains.data[at]));
  printf("\n");
  chips_drop_IntList(&drains);
}

static void show_attempt(const char *child, chips_IntSlice order, const chips_Attempt *attempt) {
  print_fired(child, order.data, (size_t)attempt->played, attempt->piles.data);
  if (attempt->mistake.is_some) printf("  %c can't fire next.\n", (int)('A' + order.data[attempt->played]));
}

static void show_comparison(const chips_Game *game, chips_IntSlice ada, chips_IntSlice ben) {
  static const char *const verdicts[] = {
    [chips_Agreement_settled_alike] = "Both have settled, with the same piles and counts.",
    [chips_Agreement_level] = "They're level, with more to fire.",
    [chips_Agreement_same_piles] = "They have the same piles, but different counts.",
    [chips_Agreement_apart] = "They're apart, so someone has more to fire.",
  };

  chips_Comparison comparison = chips_Game_compare(game, ada, ben);
  show_attempt("Ada", ada, &comparison.first);
  show_attempt("Ben", ben, &comparison.second);
  printf("  %s\n", verdicts[comparison.agreement]);
  chips_drop_Comparison(&comparison);
}

int main(void) {
  const int64_t piles[DOT_COUNT] = {3, 2, 1, 1, 0}, drains[] = {E};
  chips_Game game = begin("With a drain at E", INTS(piles), INTS(drains));
  show_avalanche(&game);

  puts("\nUndo, and let Ada and Ben choose");
  chips_Game_undo(&game);
  print_row("start", chips_Game_piles(&game).data);
  const int64_t ada[] = {A, B, D, C}, ben[] = {A, C, D, B}, hasty[] = {A, D, C, B};
  show_comparison(&game, INTS(ada), INTS(hasty));
  show_comparison(&game, INTS(ada), INTS(ben));
  chips_drop_Game(&game);

  puts("");
  game = begin("With no drain", INTS(piles), (chips_IntSlice){0});
  show_avalanche(&game);

  puts("\nWhat if C were a drain?");
  if (chips_Game_set_drain(&game, C, true).kind != chips_NothingOrBadChange_ok) give_up("C isn't a dot.");
  show_drawing(&game);
  show_avalanche(&game);

  puts("\nUndo the avalanche, and the drain");
  chips_Game_undo(&game);
  chips_Game_undo(&game);
  show_drawing(&game);
  print_row("start", chips_Game_piles(&game).data);
  show_forecast(&game);
  chips_drop_Game(&game);
}

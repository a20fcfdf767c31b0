// The checks that all of the C tests share.
#pragma once
#include <stdio.h>
#include <stdlib.h>
#include <string.h>
#include "chips.h"

#define EXPECT(condition)                                                    \
  do {                                                                       \
    if (!(condition)) {                                                      \
      fprintf(stderr, "%s:%d: false: %s\n", __FILE__, __LINE__, #condition); \
      exit(1);                                                               \
    }                                                                        \
  } while (0)

#define INTS(...) \
  ((chips_IntSlice){(int64_t[]){__VA_ARGS__}, sizeof((int64_t[]){__VA_ARGS__}) / sizeof(int64_t)})

#define SLICE(list) ((chips_IntSlice){(list).data, (list).size})

// Compares a slice or a list with the numbers that follow it.
#define HOLDS(list, ...) are_equal(SLICE(list), INTS(__VA_ARGS__))

static inline bool are_equal(chips_IntSlice a, chips_IntSlice b) {
  return a.size == b.size && memcmp(a.data, b.data, a.size * sizeof(int64_t)) == 0;
}

// Compares a game's links with the pairs of ends that follow it.
#define HAS_LINKS(game, ...) \
  has_links(game, (chips_Link[]){__VA_ARGS__}, sizeof((chips_Link[]){__VA_ARGS__}) / sizeof(chips_Link))

static inline bool has_links(const chips_Game *game, const chips_Link *expected, size_t size) {
  chips_LinkSlice links = chips_Game_links(game);
  return links.size == size && memcmp(links.data, expected, size * sizeof(chips_Link)) == 0;
}

static inline bool is_ok(chips_NothingOrBadChange changed) { return changed.kind == chips_NothingOrBadChange_ok; }

// Begins a game, and checks that it was accepted.
static inline chips_Game begin_game(chips_IntSlice piles, chips_LinkSlice links, chips_IntSlice drains) {
  chips_GameOrBadInput made = chips_Game_new(piles, links, drains);
  EXPECT(made.kind == chips_GameOrBadInput_ok);
  return made.ok;
}

// Builds a drawing for a test. Each shape is added beside what's there, and its first dot is returned.
#pragma once
#include "chips.h"
#include "expect.h"

enum { MOST_DOTS = 300000, MOST_LINKS = 1000000 };

static struct {
  int64_t piles[MOST_DOTS], drains[MOST_DOTS];
  chips_Link links[MOST_LINKS];
  size_t dot_count, drain_count, link_count;
} drawing;

static inline void clear_drawing(void) { drawing.dot_count = drawing.drain_count = drawing.link_count = 0; }

static inline int add_dots(int count, int64_t pile) {
  int first = (int)drawing.dot_count;
  EXPECT(first + count <= MOST_DOTS);
  for (int at = 0; at < count; at++) drawing.piles[drawing.dot_count++] = pile;
  return first;
}

static inline void add_link(int a, int b) {
  EXPECT(drawing.link_count < MOST_LINKS);
  drawing.links[drawing.link_count++] = (chips_Link){.a = a, .b = b};
}

static inline void add_drain(int dot) {
  drawing.drains[drawing.drain_count++] = dot;
  drawing.piles[dot] = 0;
}

static inline int add_row(int count, int64_t pile) {
  int first = add_dots(count, pile);
  for (int at = 1; at < count; at++) add_link(first + at - 1, first + at);
  return first;
}

static inline int add_ring(int count, int64_t pile) {
  int first = add_row(count, pile);
  add_link(first + count - 1, first);
  return first;
}

// The grid is numbered row by row.
static inline int add_grid(int side) {
  int first = add_dots(side * side, 0);
  for (int at = 0; at < side * side; at++) {
    if (at % side > 0) add_link(first + at, first + at - 1);
    if (at / side > 0) add_link(first + at, first + at - side);
  }

  return first;
}

// This grid has a drain at each dot on its edge.
static inline int add_drained_grid(int side) {
  int first = add_grid(side);
  for (int at = 0; at < side * side; at++) {
    int x = at % side, y = at / side;
    if (x == 0 || y == 0 || x == side - 1 || y == side - 1) add_drain(first + at);
  }

  return first;
}

static inline chips_IntSlice drawn_piles(void) { return (chips_IntSlice){drawing.piles, drawing.dot_count}; }

static inline chips_Game begin_drawn_game(void) {
  return begin_game(drawn_piles(), (chips_LinkSlice){drawing.links, drawing.link_count},
                    (chips_IntSlice){drawing.drains, drawing.drain_count});
}

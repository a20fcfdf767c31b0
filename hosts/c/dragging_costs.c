// Makes a thousand drags on 400 dots, and checks that what they keep for undo doesn't depend on the links.
#include "costs.h"
#include "drawing.h"

enum { DOT_COUNT = 400, DRAGS = 1000 };

static chips_Game game;

// Deals dot 0's counters out to the other dots, one at a time.
static void deal(void) {
  for (int step = 0; step < DRAGS; step++) {
    EXPECT(chips_Game_drag(&game, 0, 1 + step % (DOT_COUNT - 1), 1).kind == chips_NothingOrBadDrag_ok);
  }

  EXPECT(chips_Game_piles(&game).data[0] == 0);
}

static void undo_and_finish(void) {
  for (int step = 0; step < DRAGS; step++) EXPECT(chips_Game_undo(&game));
  EXPECT(!chips_Game_undo(&game) && are_equal(chips_Game_piles(&game), drawn_piles()));
  chips_drop_Game(&game);
}

static size_t bytes_kept(void) {
  chips_Heap heap = {0};
  EXPECT(chips_TRY(&heap, game = begin_drawn_game()) == chips_RETURNED);
  size_t before = heap.size;
  EXPECT(chips_TRY(&heap, deal()) == chips_RETURNED);
  size_t kept = heap.size - before;
  EXPECT(chips_TRY(&heap, undo_and_finish()) == chips_RETURNED && heap.size == 0);
  return kept;
}

int main(void) {
  drawing.piles[add_dots(DOT_COUNT, 0)] = DRAGS;
  size_t kept_without_links = bytes_kept();
  for (int a = 0; a < DOT_COUNT; a++) {
    for (int b = 0; b < a; b++) add_link(a, b);
  }

  size_t kept = bytes_kept();
  printf("Each of %d drags kept %zu bytes.\n", DRAGS, kept / DRAGS);
  EXPECT(kept == kept_without_links);
  EXPECT(0 < kept && kept <= DRAGS * BYTES_A_MOVE);
}

// Makes a thousand drags on 400 dots, and checks that what they keep for undo doesn't depend on the links.
#include "chips.h"
#include "expect.h"

enum { DOT_COUNT = 400, MOST_LINKS = DOT_COUNT * (DOT_COUNT - 1) / 2, DRAGS = 1000 };

// README.md gives this as the most that a drag costs.
enum { BYTES_A_DRAG = 300 };

static int64_t piles[DOT_COUNT] = {DRAGS};
static chips_Link links[MOST_LINKS];
static chips_Game game;

static void begin(size_t link_count) {
  chips_GameOrBadInput made = chips_Game_new(
    (chips_IntSlice){piles, DOT_COUNT}, (chips_LinkSlice){links, link_count}, (chips_IntSlice){0});
  EXPECT(made.kind == chips_GameOrBadInput_ok);
  game = made.ok;
}

// Deals dot 0's counters out to the other dots, one at a time.
static void deal(void) {
  for (int step = 0; step < DRAGS; step++) {
    EXPECT(chips_Game_drag(&game, 0, 1 + step % (DOT_COUNT - 1), 1).kind == chips_NothingOrBadDrag_ok);
  }

  EXPECT(chips_Game_piles(&game).data[0] == 0);
}

static void undo_and_finish(void) {
  for (int step = 0; step < DRAGS; step++) EXPECT(chips_Game_undo(&game));
  EXPECT(!chips_Game_undo(&game) && are_equal(chips_Game_piles(&game), (chips_IntSlice){piles, DOT_COUNT}));
  chips_drop_Game(&game);
}

static size_t bytes_kept(size_t link_count) {
  chips_Heap heap = {0};
  EXPECT(chips_TRY(&heap, begin(link_count)) == chips_RETURNED);
  size_t before = heap.size;
  EXPECT(chips_TRY(&heap, deal()) == chips_RETURNED);
  size_t kept = heap.size - before;
  EXPECT(chips_TRY(&heap, undo_and_finish()) == chips_RETURNED && heap.size == 0);
  return kept;
}

int main(void) {
  size_t link_count = 0;
  for (int a = 0; a < DOT_COUNT; a++) {
    for (int b = 0; b < a; b++) links[link_count++] = (chips_Link){.a = a, .b = b};
  }

  size_t kept = bytes_kept(MOST_LINKS);
  printf("Each of %d drags kept %zu bytes.\n", DRAGS, kept / DRAGS);
  EXPECT(kept == bytes_kept(0));
  EXPECT(0 < kept && kept <= DRAGS * BYTES_A_DRAG);
}

// An allocator for the library that runs dry when it's told to.
#pragma once
#include "chips.h"
#include "expect.h"

// Set this to say how many more allocations will succeed.
enum { NO_LIMIT = -1 };
static long allocations_left = NO_LIMIT;

// A test can have the blocks that are in use listed, to count them and to free those that leak.
// The list is searched from its start, so it's only for small games.
enum { MOST_BLOCKS = 4096 };
typedef enum { WITHOUT_BLOCK_LIST, WITH_BLOCK_LIST } Listing;
static Listing listing;
static void *blocks[MOST_BLOCKS];
static size_t block_count;

static inline void list_block(void *block) {
  if (listing == WITHOUT_BLOCK_LIST) return;
  EXPECT(block_count < MOST_BLOCKS);
  blocks[block_count++] = block;
}

static inline void unlist_block(void *block) {
  if (listing == WITHOUT_BLOCK_LIST || !block) return;
  size_t at = 0;
  while (at < block_count && blocks[at] != block) at++;
  EXPECT(at < block_count);
  blocks[at] = blocks[--block_count];
}

static inline void *resize(void *block, size_t size) {
  if (allocations_left == 0) return NULL;
  if (allocations_left > 0) allocations_left--;
  unlist_block(block);
  void *resized = realloc(block, size);
  list_block(resized);
  return resized;
}

static inline void *allocate(size_t size) { return resize(NULL, size); }

static inline void *allocate_zeros(size_t size) {
  void *block = allocate(size);
  return block ? memset(block, 0, size) : NULL;
}

static inline void release(void *block) {
  unlist_block(block);
  free(block);
}

static inline void release_leaked_blocks(void) {
  while (block_count > 0) release(blocks[0]);
}

// Call this before any other call to the library.
static inline void use_test_allocator(Listing choice) {
  static const chips_Allocator allocator = {allocate, allocate_zeros, resize, release};
  listing = choice;
  chips_use_allocator(&allocator);
}

// The most memory that README.md says a game keeps, in bytes.
#pragma once

enum {
  // Any move but an erasure.
  BYTES_A_MOVE = 300,
  // What a move keeps besides, if it adds counters or fires.
  TURN_BYTES_A_DOT = 16,
  // An erasure's copy of the drawing.
  ERASURE_BYTES_A_DOT = 120,
  ERASURE_BYTES_A_LINK = 64,
  // The spare room that a drawing takes to grow.
  ROOM_A_DOT = 100,
  ROOM_A_LINK = 50,
};

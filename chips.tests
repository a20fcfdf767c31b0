import ./drawings { path, pulsing_rings, ring }
import ./forecast { Outcome }

test "a child puts counters on a dot until it can fire" {
  var game = Game([0, 1, 0], path(3), [2])
  expect game.fire(1) fails Refusal.short_by(1)
  game.add(1, 1)
  game.fire(1)
  expect game.piles() == [1, 0, 1] and game.firings() == [0, 1, 0]
  expect game.fire(2) fails Refusal.drain
}

test "a child is told why a dot can't fire, alone or in a comparison" {
  // Dots 3 and 4 have no links, and 2 and 4 are drains.
  pile = each(0, 9)
  var game = Game([0, 0, pile, pile, pile], path(3), [2, 4])
  (dot, reason) = each(
    (-1, Refusal.no_such_dot),
    (0, Refusal.short_by(1)),
    (1, Refusal.short_by(2)),
    (2, Refusal.drain),
    (3, Refusal.no_links),
    (4, Refusal.drain),
    (5, Refusal.no_such_dot),
  )

  expect game.fire(dot) fails Refusal(given) and given == reason
  comparison = game.compare([dot], [dot, 0])
  expect comparison.first.mistake == reason and comparison.second.mistake == reason
}

test "a game that can't begin says what's wrong" {
  expect Game([0, 0], path(3), []) fails BadInput.no_such_dot(2)
  expect Game([0, 0], path(2), [0, -1]) fails BadInput.no_such_dot(-1)
  expect Game([], [], [0]) fails BadInput.no_such_dot(0)
  expect Game([1, -2], path(2), []) fails BadInput.negative_count(-2)
  expect Game([Int.max_value(), 1], path(2), [1]) fails BadInput.too_many_counters

  // These add up to less than the limit, though the first two don't.
  expect Game([Int.max_value(), 1, -2], path(3), []) fails BadInput.negative_count(-2)
}

test "the links are read back as they were given, and the drains in order, once each" {
  links = [Link { a: 3, b: 1 }, Link { a: 0, b: 0 }, Link { a: 1, b: 3 }]
  game = Game([0, 0, 0, 0], links, [3, 0, 3])
  expect game.links() == links and game.drains() == [0, 3]
}

test "counters that can't be added change nothing" {
  var game = Game([1, 0], path(2), [])
  expect game.add(2, 1) fails BadInput.no_such_dot(2)
  expect game.add(-1, 1) fails BadInput.no_such_dot(-1)
  expect game.add(0, -1) fails BadInput.negative_count(-1)
  expect game.add(1, Int.max_value()) fails BadInput.too_many_counters
  expect game.piles() == [1, 0]
  game.add(1, Int.max_value() - 1)
  expect game.piles() == [1, Int.max_value() - 1]
}

test "every order settles a game in the same way" {
  var game = Game([0, 3, 2, 3, 0], path(5), [0, 4])
  while not game.is_settled() {
    ready = [1, 2, 3].filter(dot => game.piles()[dot] >= 2)
    game.fire(ready[each(0..ready.size)])
  }

  expect game.piles() == [3, 1, 0, 1, 3] and game.firings() == [0, 3, 4, 3, 0]
}

test "undo takes back moves one at a time, and skips calls that did nothing" {
  var game = Game([0, 1, 0], path(3), [2])
  game.add(1, 1)
  game.add(1, 0)
  game.fire(1)
  expect game.fire(1) fails Refusal.short_by(2)
  expect game.move_count() == 2

  expect game.undo() and game.piles() == [0, 2, 0] and game.firings() == [0, 0, 0]
  expect game.undo() and game.piles() == [0, 1, 0]
  expect not game.undo() and game.piles() == [0, 1, 0]
}

test "a wave fires each dot that was ready before it, just once" {
  var game = Game([5, 1, 0], path(3), [])
  expect game.fire_wave() == [0] and game.piles() == [4, 2, 0]
  expect game.ready_dots() == [0, 1]
  expect game.fire_wave() == [0, 1] and game.piles() == [4, 1, 1]
  expect game.undo() and game.piles() == [4, 2, 0]
}

test "a wave in a settled game isn't a move" {
  var game = Game(List.filled(each(0..3), 7), [], [])
  expect game.is_settled() and game.fire_wave() == [] and game.move_count() == 0
}

test "a counter that goes back and forth repeats a position" {
  var game = Game([1, 0], path(2), [])
  game.fire(0)
  expect game.repeats() is none
  game.fire(1)
  expect game.repeats() == 2
  game.fire(0)
  game.fire(1)
  expect game.repeats() == 2
  game.add(0, 1)
  expect game.repeats() is none
  expect game.undo() and game.repeats() == 2
}

test "a position isn't a repeat if a drain has swallowed something since" {
  var game = Game([0, 0], path(2), [1])
  game.add(0, 1)
  game.fire(0)
  expect game.piles() == [0, 1] and game.repeats() is none
}

test "an avalanche that comes full circle is a move, and a repeat" {
  var game = Game([1, 0], path(2), [])
  expect game.run_avalanche(9).ending == :repeats(2) and game.repeats() == 1

  // The piles halfway through the avalanche were never a position between moves.
  game.fire(0)
  expect game.repeats() is none

  // And an avalanche doesn't look at the moves before it.
  expect game.run_avalanche(1).ending == :unfinished and game.repeats() == 2
  expect game.undo() and game.undo() and game.firings() == [1, 1]
  expect game.undo() and game.firings() == [0, 0] and game.repeats() is none
}

test "a repeat is the latest since the last drag, also after undo" {
  var game = Game([2, 1, 0], ring(3), [])
  for wave in 1..=6 {
    _ = game.fire_wave()
    expect game.repeats() == if wave < 3 { none } else { 3 }
  }

  for _ in 0..4 { expect game.undo() }
  expect game.repeats() is none
  _ = game.fire_wave()
  expect game.repeats() == 3

  game.drag(0, 1, 1)
  game.drag(1, 0, 1)
  expect game.repeats() is none
  for wave in 1..=3 {
    _ = game.fire_wave()
    expect game.repeats() == if wave < 3 { none } else { 3 }
  }

  for _ in 0..4 { expect game.undo() and game.repeats() is none }
  expect game.undo() and game.repeats() == 3
}

test "a repeat after a long cycle is lost by undo, and found again" {
  var game = pulsing_rings([3, 4, 5, 7])
  for _ in 0..1000 { _ = game.fire_wave() }
  expect game.repeats() == 420

  for _ in 0..581 { expect game.undo() }
  expect game.repeats() is none
  _ = game.fire_wave()
  expect game.repeats() == 420
}

test "a game with no dots has settled" {
  var game = Game([], [], [])
  expect game.forecast() == :settles(Outcome { piles: [], firings: [] })
  expect game.run_avalanche(100) == Avalanche { waves: [], firings: [], ending: :settled }

  comparison = game.compare([], [0])
  expect comparison.first.played == 0 and comparison.first.mistake is none
  expect comparison.second.played == 0 and comparison.second.mistake == :no_such_dot
  expect comparison.agreement == :settled_alike
}

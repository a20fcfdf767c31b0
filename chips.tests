import ./drawings { path }

test "a child puts counters on a dot until it can fire" {
  var game = Game([0, 1, 0], path(3), [2])
  expect game.fire(1) fails Refusal.short_by(1)
  game.add(1, 1)
  game.fire(1)
  expect game.piles() == [1, 0, 1] and game.firings() == [0, 1, 0]
  expect game.fire(2) fails Refusal.drain
}

test "counters that can't be added change nothing" {
  var game = Game([1, 0], path(2), [])
  expect game.add(2, 1) fails BadInput.no_such_dot(2)
  expect game.add(-1, 1) fails BadInput.no_such_dot(-1)
  expect game.add(0, -1) fails BadInput.negative_count(-1)
  expect game.add(1, Int.max_value()) fails BadInput.too_many_counters
  expect game.piles() == [1, 0]
  game.add(1, Int.max_value() - 1)
  expect game.piles() == [1, Int.max_value() - 1]
}

test "every order settles a game in the same way" {
  var game = Game([0, 3, 2, 3, 0], path(5), [0, 4])
  while not game.is_settled() {
    ready = [1, 2, 3].filter(dot => game.piles()[dot] >= 2)
    game.fire(ready[each(0..ready.size)])
  }

  expect game.piles() == [3, 1, 0, 1, 3] and game.firings() == [0, 3, 4, 3, 0]
}

test "undo takes back moves one at a time, and skips calls that did nothing" {
  var game = Game([0, 1, 0], path(3), [2])
  game.add(1, 1)
  game.add(1, 0)
  game.fire(1)
  expect game.fire(1) fails Refusal.short_by(2)
  expect game.move_count() == 2

  expect game.undo() and game.piles() == [0, 2, 0] and game.firings() == [0, 0, 0]
  expect game.undo() and game.piles() == [0, 1, 0]
  expect not game.undo() and game.piles() == [0, 1, 0]
}

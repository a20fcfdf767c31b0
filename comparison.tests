import ./chips { Game }
import ./drawings { path, ring }
import ./model { Sketch, SmallDot }

test "two orders are apart, then level, and then settled alike" {
  game = Game([0, 2, 1, 2, 0], path(5), [0, 4])
  expect game.compare([1], [3]).agreement == :apart
  expect game.compare([], []).agreement == :level
  expect game.compare([1, 3], [3, 1]).agreement == :level
  expect game.compare([1, 3, 2], [3]).agreement == :apart

  attempt = Attempt {
    played: 3,
    mistake: none,
    piles: [1, 1, 1, 1, 1],
    firings: [0, 1, 1, 1, 0],
    is_settled: true,
  }

  expect game.compare([1, 3, 2], [3, 2, 1])
    == Comparison { first: attempt, second: attempt, agreement: :settled_alike }
}

test "a child who goes once more around has the same piles" {
  expect Game([2, 1, 0], ring(3), []).compare([0], [0, 1, 2, 0]).agreement == :same_piles
}

test "an attempt stops at its first mistake" {
  comparison = Game([0, 2, 1, 2, 0], path(5), [0, 4]).compare([1, 1, 3], [-1, 1])
  expect comparison.first.played == 1 and comparison.first.mistake == :short_by(2)
  expect comparison.first.piles == [1, 0, 2, 2, 0]
  expect comparison.second.played == 0 and comparison.second.mistake == :no_such_dot
}

test "attempts start from the current position, and count only their own firings" {
  var game = Game([0, 2, 1, 2, 0], path(5), [0, 4])
  game.fire(1)
  comparison = game.compare([2, 3], [3, 2])
  expect comparison.agreement == :settled_alike and comparison.first.firings == [0, 0, 1, 1, 0]
}

// Each choice picks one of the dots that are ready, so that the orders are legal and can be long.
test "attempts agree with two tables" (sketch: Sketch, choices: List<[SmallDot; 2]>) {
  var tables = [sketch.table(), sketch.table()], orders = [List<Int>(), List<Int>()]
  for choice in choices {
    for child in 0..2 {
      ready = tables[child].ready()
      if ready.is_empty() { continue }
      dot = ready[choice[child] % ready.size]
      tables[child].fire(dot)
      orders[child].push(dot)
    }
  }

  comparison = sketch.game().compare(orders[0], orders[1])
  for child, attempt in [comparison.first, comparison.second] {
    expect attempt.played == orders[child].size and attempt.mistake is none
    expect attempt.piles == tables[child].piles and attempt.firings == tables[child].firings
    expect attempt.is_settled == tables[child].ready().is_empty()
  }

  expect (comparison.agreement == :settled_alike) == tables.all(table => table.ready().is_empty())
}

test "every short order is compared rightly, from each point in a game" {
  // Dots 3 and 4 have no links. The game settles if the drain is dot 2, and goes around if it's 4.
  sketch = Sketch {
    piles: [2, 2, 0, 1, 0],
    links: [(0, 1), (1, 2), (2, 0)],
    drains: [each(2, 4), none],
  }

  var game = sketch.game(), table = sketch.table()
  for _ in 0..each(0..3) { expect game.fire_wave() == table.fire_wave() }

  var orders: List<List<Int>> = [[]]
  for _ in 0..3 {
    orders = [List<Int>()] + orders.flat_map(order => [-1, 0, 1, 2, 3].map(dot => order + [dot]))
  }

  for first in orders {
    for second in orders {
      expect game.compare(first, second) == table.compare(first, second)
    }
  }
}

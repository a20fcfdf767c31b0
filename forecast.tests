import ./chips { Game }
import ./drawings { path, ring }
import ./model { Sketch, SmallDot }
import ./network { Link }

test "a forecast gives the end of the game, and makes no move" {
  var game = Game([0, 3, 2, 3, 0], path(5), [0, 4])
  expected: Forecast = :settles(Outcome { piles: [3, 1, 0, 1, 3], firings: [0, 3, 4, 3, 0] })
  expect game.forecast() == expected and game.piles() == [0, 3, 2, 3, 0]
  game.fire(2)
  expect game.forecast() == expected
}

test "the same number of counters can settle or not, depending on where they are" {
  expect Game([2, 1, 0], ring(3), []).forecast() == :forever
  expect Game([3, 0, 0], ring(3), []).forecast() is :settles(_)
}

test "a drain only helps the piece that it's in" {
  expect Game([9, 0, 2, 1, 0], path(2) + ring(3, first: 2), [1]).forecast() == :forever
}

test "a game is seen to be endless long before it repeats" {
  // One pulse runs around each ring, so they first line up after about 10^18 waves.
  var piles = List<Int>(), links = List<Link>()
  for size in [3, 4, 5, 7, 11, 13, 17, 19, 23, 29, 31, 37, 41, 43, 47] {
    links.append(ring(size, first: piles.size))
    piles.append([2, 0] + List.filled(size - 2, 1))
  }

  var game = Game(piles, links, [])
  expect game.forecast() == :forever
  expect game.run_avalanche(200).ending == :unfinished
}

test "the largest pile is forecast at once, unless its counts are too large" {
  most = Int.max_value()
  expect Game([most, 0], path(2), [1]).forecast()
    == :settles(Outcome { piles: [0, most], firings: [most, 0] })
  expect Game([most, 0, 0], path(3), [2]).forecast() fails Overflow.too_many_firings
}

test "a forecast agrees with playing until the game settles or repeats" (
  sketch: Sketch,
  opening: [SmallDot; 4],
) {
  var game = sketch.game(), table = sketch.table()
  for dot in opening {
    if table.can_fire(dot) {
      table.fire(dot)
      game.fire(dot)
    }
  }

  var seen = Set<List<Int>>()
  while not seen.has(table.piles) {
    seen.add(table.piles)
    if table.ready().last() is some(dot) { table.fire(dot) }
  }

  outcome = Outcome { piles: table.piles, firings: table.firings }
  expect game.forecast() == if table.ready().is_empty() { :settles(outcome) } else { :forever }
}

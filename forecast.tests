import ./chips { Game }
import ./drawings { path, pulsing_rings, ring }
import ./model { Sketch, SmallDot, Table }
import ./network { Link }

test "a forecast gives the end of the game, and makes no move" {
  var game = Game([0, 3, 2, 3, 0], path(5), [0, 4])
  expected: Forecast = :settles(Outcome { piles: [3, 1, 0, 1, 3], firings: [0, 3, 4, 3, 0] })
  expect game.forecast() == expected and game.piles() == [0, 3, 2, 3, 0]
  game.fire(2)
  expect game.forecast() == expected
}

test "the same number of counters can settle or not, depending on where they are" {
  expect Game([2, 1, 0], ring(3), []).forecast() == :forever
  expect Game([3, 0, 0], ring(3), []).forecast() is :settles(_)
}

test "a ring settles with as many counters as it can hold at rest, but not with one more" {
  var game = Game([5, 0, 0, 0, 0], ring(5), [])
  expect game.forecast() == :settles(Outcome { piles: [1, 1, 1, 1, 1], firings: [3, 1, 0, 0, 1] })
  game.add(0, 1)
  expect game.forecast() == :forever
  game.set_drain(2, true)
  expect game.forecast() == :settles(Outcome { piles: [1, 1, 3, 1, 0], firings: [5, 2, 0, 1, 3] })
}

test "a dot with no links keeps any number of counters" {
  expect Game([100], [], []).forecast() == :settles(Outcome { piles: [100], firings: [0] })
  expect Game([100, 1, 0], [Link { a: 1, b: 2 }], [2]).forecast()
    == :settles(Outcome { piles: [100, 0, 1], firings: [0, 1, 0] })
}

test "a drain only helps the piece that it's in" {
  expect Game([9, 0, 2, 1, 0], path(2) + ring(3, first: 2), [1]).forecast() == :forever
}

test "a game is seen to be endless long before it repeats" {
  // The pulses first line up after about 10^18 waves.
  var game = pulsing_rings([3, 4, 5, 7, 11, 13, 17, 19, 23, 29, 31, 37, 41, 43, 47])
  expect game.forecast() == :forever
  expect game.run_avalanche(200).ending == :unfinished
}

test "the largest pile is forecast at once, unless its counts are too large" {
  most = Int.max_value()
  expect Game([most, 0], path(2), [1]).forecast()
    == :settles(Outcome { piles: [0, most], firings: [most, 0] })
  expect Game([most, 0, 0], path(3), [2]).forecast() fails Overflow.too_many_firings
}

test "an endless game is forecast with any number of counters, up to 2^63 divided by its dots" {
  dot_count = each(2, 3, 10, 60)
  var piles = List.filled(dot_count, 0)
  piles[each(0, dot_count / 2, dot_count - 1)] = each(101, 1_000_000, Int.max_value() / dot_count)
  expect Game(piles, each(path(dot_count), ring(dot_count)), []).forecast() == :forever
}

test "a huge pile that drains away doesn't hide an endless piece" {
  piles = [Int.max_value() / 6 - 3, 0, 0, 0, 1, 2]
  expect Game(piles, path(3) + ring(3, first: 3), [2]).forecast() == :forever
}

test "an endless game is forecast though its counts would be too large, from either end of a row" {
  (dot_count, count) = each((3, Int.max_value()), (100, 999_999_999_999_999_999))
  var piles = List.filled(dot_count, 0)
  piles[each(0, dot_count - 1)] = count
  expect Game(piles, path(dot_count), []).forecast() == :forever
}

test "a pile that's too large to count as it drains doesn't hide an endless piece" {
  huge = Int.max_value() - 3
  links = path(3) + ring(3, first: 3)
  expect Game([huge, 0, 0, 0, 1, 2], links, [2]).forecast() == :forever
  expect Game([huge, 0, 0, 0, 0, 3], links, [2]).forecast() fails Overflow.too_many_firings
}

// This is more than a sketch's links can hold at rest, and little enough to be forecast.
type LargePile = Int where 19 <= it <= 1 << 60

test "a large pile makes a game endless just if it's on a dot that can fire but can't drain" (
  sketch: Sketch,
  dot: SmallDot,
  count: LargePile,
) {
  var game = sketch.game(), table = sketch.table()
  is_endless = table.is_sealed_in(dot) or table.forecast() == :forever
  game.add(dot, count)
  table.piles[dot] += count
  match game.forecast() {
    :forever => expect is_endless
    :settles(outcome) => {
      expect not is_endless and outcome.piles == table.piles_after(outcome.firings)
      expect Table { ..table, piles: outcome.piles }.ready().is_empty()
    }
  }
}

// With a sketch's own counters, two of these can come to all that a game may have.
type HugePile = Int where 1 << 61 <= it <= (Int.max_value() - 30) / 2

test "a game with huge piles is forecast to go on forever just if it does" (
  sketch: Sketch,
  heaps: [(SmallDot, HugePile); 2],
) {
  var game = sketch.game(), table = sketch.table()
  is_endless = heaps.any(((dot, _)) => table.is_sealed_in(dot)) or table.forecast() == :forever
  for (dot, count) in heaps { game.add(dot, count) }
  says_forever = (game.forecast() == :forever) catch :too_many_firings { false }
  expect says_forever == is_endless
}

test "a forecast agrees with playing until the game settles or repeats" (
  sketch: Sketch,
  opening: [SmallDot; 4],
) {
  var game = sketch.game(), table = sketch.table()
  for dot in opening {
    if table.can_fire(dot) {
      table.fire(dot)
      game.fire(dot)
    }
  }

  expect game.forecast() == table.forecast()
}

// Lone dots make each sweep look idle, so that the forecast follows the counters between sweeps.
const lone_dots = List.filled(200, 0)

test "a forecast that follows the counters agrees with playing the game" (sketch: Sketch) {
  table = sketch.table()
  expected: Forecast = match table.forecast() {
    :settles(end) =>
      :settles(Outcome { piles: end.piles + lone_dots, firings: end.firings + lone_dots })
    :forever => :forever
  }

  expect Game(table.piles + lone_dots, table.links, table.drains).forecast() == expected
}

test "counts that overflow as the counters are followed are reported, unless the game is endless" {
  huge = Int.max_value() - 3
  links = path(3) + ring(3, first: 3)
  expect Game([huge, 0, 0, 0, 1, 2] + lone_dots, links, [2]).forecast() == :forever
  expect Game([huge, 0, 0, 0, 0, 3] + lone_dots, links, [2])
    .forecast() fails Overflow.too_many_firings
}

test "trapped counters alone decide whether a game is endless" (sketch: Sketch) {
  table = sketch.table()
  network = Network(table.piles.size, table.links, table.drains)
  pieces = Pieces(network)
  trapped = trapped_counters(network, pieces, Position(network, table.piles))
  is_endless = table.forecast() == :forever
  expect (play_out(network, pieces, trapped, trapped.firings) == :forever) == is_endless
  expect is_endless or not has_crowded_piece(network, pieces, trapped)
}

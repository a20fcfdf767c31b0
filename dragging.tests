// Drags counters from one dot to another.
import ./chips { Game }
import ./drawings { path, ring }
import ./forecast { Forecast, Outcome, Overflow }
import ./network { BadChange, BadInput }
import ./position { BadDrag }

test "a drag is one move that fires nothing, and is undone in turn with the others" {
  var game = Game([1, 1, 0], ring(3), [2])
  game.drag(1, 0, 1)
  expect game.piles() == [2, 0, 0] and game.firings() == [0, 0, 0]
  expect game.ready_dots() == [0] and game.move_count() == 1

  game.fire(0)
  expect game.piles() == [0, 1, 1]
  expect game.undo() and game.undo() and game.piles() == [1, 1, 0]
}

test "a drain swallows what's dragged onto it, and keeps it for as long as it's a drain" {
  var game = Game([0, 3, 0], path(3), [2])
  game.fire(1)
  game.drag(0, 2, 1)
  expect game.piles() == [0, 1, 2] and game.firings() == [0, 1, 0] and game.is_settled()
  expect game.drag(2, 0, 1) fails BadDrag.drain

  game.set_drain(2, false)
  game.drag(2, 0, 2)
  expect game.piles() == [2, 1, 0] and game.firings() == [0, 1, 0]
}

test "a dot can be erased once its counters have been dragged away" {
  var game = Game([1, 4, 0], path(3), [])
  expect game.erase_dot(1) fails BadChange.holds_counters(4)
  game.drag(1, 2, 4)
  game.erase_dot(1)
  expect game.piles() == [1, 4] and game.links() == []
  expect game.undo() and game.undo() and game.links() == path(3) and game.piles() == [1, 4, 0]
}

test "a drag is refused for the first reason that fits, and changes nothing" {
  var game = Game([2, 1, 4], ring(3), [2])
  (from, to, count, reason) = each(
    (3, -1, 1, BadDrag.no_such_dot(3)),
    (0, 5, -1, BadDrag.no_such_dot(5)),
    (2, 0, -1, BadDrag.negative_count(-1)),
    (2, 0, 9, BadDrag.drain),
    (2, 0, 0, BadDrag.drain),
    (0, 1, 5, BadDrag.short_by(3)),
    (0, 0, 3, BadDrag.short_by(1)),
    (3, 3, 0, BadDrag.no_such_dot(3)),
    (2, 2, 1, BadDrag.drain),
    (Int.min_value(), Int.max_value(), 1, BadDrag.no_such_dot(Int.min_value())),
    (0, 1, Int.min_value(), BadDrag.negative_count(Int.min_value())),
    (0, 1, Int.max_value(), BadDrag.short_by(Int.max_value() - 2)),
  )

  expect game.drag(from, to, count) fails BadDrag(given) and given == reason
  expect not game.undo() and game.piles() == [2, 1, 4]
}

test "dragging no counters, or from a dot to itself, isn't a move" {
  var game = Game([2, 1, 4], ring(3), [2])
  game.drag(0, 1, 0)
  game.drag(0, 0, 2)
  expect not game.undo() and game.piles() == [2, 1, 4]
}

test "a forecast's counts include the firings before a drag" {
  var game = Game([0, 0, 4, 0], path(4), [3])
  game.fire(2)
  game.drag(2, 0, 2)
  expect game.piles() == [2, 1, 0, 1]
  expect game.forecast() == :settles(Outcome { piles: [0, 1, 1, 2], firings: [5, 3, 2, 0] })
}

test "the largest pile can be dragged whole" {
  most = Int.max_value()
  var game = Game([most, 0], [], [])
  game.drag(0, 1, most)
  expect game.piles() == [0, most]
  expect game.add(0, 1) fails BadInput.too_many_counters
}

test "a settled game doesn't repeat when a counter is dragged away and back" {
  var game = Game([1, 0, 0], ring(3), [])
  game.drag(0, 1, 1)
  game.drag(1, 0, 1)
  expect game.piles() == [1, 0, 0] and game.move_count() == 2
  expect game.is_settled() and game.repeats() is none
}

test "a game isn't endless just because drags have let every dot fire" {
  var game = Game([2, 0, 0], ring(3), [])
  for dot in 0..3 {
    game.fire(dot)
    game.drag((dot + 2) % 3, (dot + 1) % 3, 1)
  }

  expect game.piles() == [2, 0, 0] and game.firings() == [1, 1, 1] and game.repeats() is none
  expect game.forecast() == :settles(Outcome { piles: [0, 1, 1], firings: [2, 1, 1] })
}

test "a drag stops an endless game, and undo sets it going again" {
  var game = Game([2, 1, 0], ring(3), [])
  for dot in 0..3 { game.fire(dot) }
  game.drag(0, 2, 1)
  expect game.repeats() is none
  expect game.forecast() == :settles(Outcome { piles: [1, 1, 1], firings: [1, 1, 1] })
  expect game.undo() and game.repeats() == 3 and game.forecast() == :forever
}

test "repeats begin again from a drag, but not from one that did nothing" {
  var game = Game([1, 0], path(2), [])
  game.fire(0)
  game.drag(1, 0, 1)
  expect game.repeats() is none and game.forecast() == :forever

  game.fire(0)
  expect game.repeats() is none
  game.drag(1, 0, 0)
  game.drag(1, 1, 1)
  game.fire(1)
  expect game.repeats() == 2
}

test "a forecast's counts can overflow through the firings before a drag" {
  most = Int.max_value()
  var game = Game([most, 0, 0], path(2), [1])
  game.drag(0, 2, 1)
  game.fire(0)
  game.drag(2, 0, 1)
  expect game.forecast() == :settles(Outcome { piles: [0, most, 0], firings: [most, 0, 0] })

  // The counter that was swallowed goes back to dot 0, which would have to fire once more.
  game.set_drain(1, false)
  game.drag(1, 0, 1)
  game.set_drain(1, true)
  expect game.forecast() fails Overflow.too_many_firings
}

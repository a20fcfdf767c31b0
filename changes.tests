// Changes the drawing in the middle of a game.
import ./chips { Game }
import ./drawings { path, ring }
import ./forecast { Forecast, Outcome, Overflow }
import ./network { BadChange, Link }
import ./position { Refusal }

test "a game is drawn from nothing, played, and undone to nothing" {
  var game = Game([], [], [])
  for dot in 0..3 { expect game.add_dot() == dot }
  for link in ring(3) { game.draw_link(link.a, link.b) }
  game.set_drain(2, true)
  game.add(0, 2)
  game.add(1, 1)
  expect game.move_count() == 9

  avalanche = game.run_avalanche(100)
  expect avalanche.ending == :settled and avalanche.waves.size == 2
  expect game.piles() == [1, 0, 2] and game.firings() == [1, 1, 0]

  for _ in 0..10 { expect game.undo() }
  expect game.piles() == [] and game.links() == [] and game.drains() == [] and not game.undo()
}

test "changes and firings are undone in turn, and the links come back in their order" {
  var game = Game([3, 0], path(2), [])
  game.fire(0)
  expect game.add_dot() == 2
  game.draw_link(2, 0)
  game.set_drain(2, true)
  game.fire(0)
  expect game.piles() == [0, 2, 1] and game.firings() == [2, 0, 0]

  game.erase_link(0, 1)
  game.draw_link(1, 2)
  expect game.links() == [Link { a: 2, b: 0 }, Link { a: 1, b: 2 }]
  for _ in 0..2 { expect game.undo() }
  expect game.links() == [Link { a: 0, b: 1 }, Link { a: 2, b: 0 }]

  for _ in 0..4 { expect game.undo() }
  expect game.links() == path(2) and game.drains() == []
  expect game.piles() == [2, 1] and game.firings() == [1, 0]
}

test "a drain stops an endless game, and undo sets it going again" {
  var game = Game([2, 1, 0], ring(3), [])
  for dot in 0..3 { game.fire(dot) }
  expect game.repeats() == 3

  game.set_drain(2, true)
  expect game.piles() == [2, 1, 0] and game.firings() == [1, 1, 1] and game.repeats() is none
  expect game.forecast() == :settles(Outcome { piles: [1, 0, 2], firings: [2, 2, 1] })

  expect game.undo() and game.drains() == []
  expect game.repeats() == 3 and game.forecast() == :forever
}

test "a former drain has what it swallowed back in play" {
  var game = Game([2, 1, 0], ring(3), [2])
  _ = game.run_avalanche(100)
  game.set_drain(2, false)
  expect game.piles() == [1, 0, 2] and game.ready_dots() == [2] and game.forecast() == :forever

  game.set_drain(2, false)
  expect game.move_count() == 2
}

test "a second link is drawn and erased, and repeats begin again from there" {
  var game = Game([1, 0], path(2), [])
  game.fire(0)
  game.fire(1)
  game.draw_link(1, 0)
  expect game.links() == [Link { a: 0, b: 1 }, Link { a: 1, b: 0 }]
  expect game.fire(0) fails Refusal.short_by(1)
  expect game.repeats() is none
  expect game.forecast() == :settles(Outcome { piles: [1, 0], firings: [1, 1] })

  game.erase_link(0, 1)
  expect game.links() == [Link { a: 0, b: 1 }] and game.repeats() is none
  game.fire(0)
  expect game.repeats() is none
  game.fire(1)
  expect game.repeats() == 2 and game.firings() == [2, 2]
}

test "erasing a link leaves the others in their order" {
  var game = Game([0, 0, 0], ring(3) + ring(3), [])
  (a, b) = each((0, 1), (1, 0))
  game.erase_link(a, b)
  expect game.links() == ring(3) + ring(3)[1..]
}

test "an empty dot is erased, and the higher ones are renumbered until it's undone" {
  var game = Game([0, 2, 0, 2, 0], path(5), [4])
  game.fire(3)
  expect game.erase_dot(1) fails BadChange.holds_counters(2)
  expect game.erase_dot(4) fails BadChange.holds_counters(1)

  game.fire(1)
  game.erase_dot(1)
  expect game.piles() == [1, 2, 0, 1] and game.firings() == [0, 0, 1, 0]
  expect game.links() == [Link { a: 1, b: 2 }, Link { a: 2, b: 3 }] and game.drains() == [3]
  expect game.fire(0) fails Refusal.no_links
  expect game.forecast() == :settles(Outcome { piles: [1, 0, 1, 2], firings: [0, 3, 2, 0] })

  expect game.undo() and game.links() == path(5) and game.drains() == [4]
  expect game.piles() == [1, 0, 2, 0, 1] and game.firings() == [0, 1, 0, 1, 0]
}

test "the only dot can be erased with its loop, and a new one has nothing of it" {
  var game = Game([0], [Link { a: 0, b: 0 }], [0])
  game.erase_dot(0)
  expect game.piles() == [] and game.is_settled() and game.repeats() is none
  expect game.add_dot() == 0 and game.links() == [] and game.drains() == []
}

test "a change that's refused says why, and isn't a move" {
  var game = Game([2, 1, 0], ring(3), [])
  stray = each(3, -1, Int.max_value(), Int.min_value())
  (a, b) = each((0, stray), (stray, 0), (stray, 7))
  expect game.draw_link(a, b) fails BadChange.no_such_dot(stray)
  expect game.erase_link(a, b) fails BadChange.no_such_dot(stray)
  expect game.erase_dot(stray) fails BadChange.no_such_dot(stray)
  expect game.set_drain(stray, each(true, false)) fails BadChange.no_such_dot(stray)
  expect game.erase_link(0, 0) fails BadChange.no_such_link
  expect not game.undo() and game.piles() == [2, 1, 0] and game.links() == ring(3)
}

test "a comparison goes by a loop that has just been drawn" {
  var game = Game([3, 0], path(2), [1])
  game.draw_link(0, 0)
  comparison = game.compare([0, 0, 0], [0, 0])
  expect comparison.first.played == 2 and comparison.first.mistake == :short_by(1)
  expect comparison.agreement == :settled_alike
  for attempt in [comparison.first, comparison.second] {
    expect attempt.piles == [1, 2] and attempt.firings == [2, 0]
  }
}

test "a loop asks for one more counter, until it's undone" {
  var game = Game([2, 0], path(2), [1])
  game.draw_link(0, 0)
  game.fire(0)
  expect game.piles() == [1, 1]
  expect game.fire(0) fails Refusal.short_by(1)

  expect game.undo() and game.undo() and game.links() == path(2)
  for _ in 0..2 { game.fire(0) }
  expect game.piles() == [0, 2] and game.firings() == [2, 0]
}

test "a dot's number is used again after an erasure, and undo brings back the first dot to have it" {
  var game = Game([0, 3, 0], path(3), [])
  expect game.add_dot() == 3
  game.draw_link(3, 1)
  game.fire(1)
  game.drag(0, 2, 1)
  game.erase_dot(0)
  expect game.add_dot() == 3
  expect game.piles() == [0, 2, 1, 0] and game.firings() == [1, 0, 0, 0]
  expect game.links() == [Link { a: 0, b: 1 }, Link { a: 2, b: 0 }]

  for _ in 0..2 { expect game.undo() }
  expect game.piles() == [0, 0, 2, 1] and game.firings() == [0, 1, 0, 0]
  expect game.links() == path(3) + [Link { a: 3, b: 1 }]

  for _ in 0..4 { expect game.undo() }
  expect game.piles() == [0, 3, 0] and game.firings() == [0, 0, 0]
  expect game.links() == path(3) and game.drains() == [] and not game.undo()
}

test "erasing the way to a drain makes a game endless, until it's undone" {
  var game = Game([2, 0, 0, 0], path(4), [3])
  game.fire(0)
  with_drain: Forecast = :settles(Outcome { piles: [0, 1, 1, 0], firings: [3, 1, 0, 0] })
  expect game.forecast() == with_drain

  game.erase_link(1, 2)
  expect game.forecast() == :forever
  expect game.fire_wave() == [0, 1] and game.repeats() == 1 and game.forecast() == :forever
  expect game.undo() and game.undo() and game.forecast() == with_drain
}

test "a second loop settles a dot that would fire forever, until it's undone" {
  var game = Game([1], [Link { a: 0, b: 0 }], [])
  expect game.forecast() == :forever
  game.fire(0)
  expect game.repeats() == 1

  game.draw_link(0, 0)
  expect game.repeats() is none
  expect game.forecast() == :settles(Outcome { piles: [1], firings: [1] })
  expect game.undo() and game.repeats() == 1 and game.forecast() == :forever
}

test "nothing repeats across a change, even one that has been changed back" {
  var game = Game([1, 0], path(2), [])
  game.fire(0)
  game.set_drain(0, true)
  game.set_drain(0, false)
  expect game.repeats() is none
  game.fire(1)
  expect game.repeats() is none
  game.fire(0)
  expect game.repeats() == 2
}

test "a forecast's counts can overflow through the firings before a change" {
  most = Int.max_value()
  var game = Game([most, 0], path(2), [])
  game.fire(0)
  game.set_drain(1, true)
  expect game.forecast() == :settles(Outcome { piles: [0, most], firings: [most, 0] })

  expect game.undo()
  game.fire(1)
  game.set_drain(1, true)
  expect game.forecast() fails Overflow.too_many_firings

  game.set_drain(1, false)
  expect game.forecast() == :forever
}

import ./network { Link }

// Dot 0 has two links to dot 1, one to the drain 2, and a loop. Dot 3 stands alone.
fn drawing() -> Network {
  links = [Link { a: 0, b: 1 }, Link { a: 1, b: 0 }, Link { a: 0, b: 2 }, Link { a: 0, b: 0 }]
  Network(4, links, [2])
}

fn sample(piles: [Int; 4]) -> Position { Position(drawing(), piles) }

test "firing sends one counter along each link" {
  var position = sample([13, 0, 0, 0])
  position.fire(drawing(), 0)
  expect position.piles == [10, 2, 1, 0] and position.firings == [1, 0, 0, 0]
  position.fire(drawing(), 0, times: 2)
  expect position.piles == [4, 6, 3, 0] and position.firings == [3, 0, 0, 0]
}

test "a refusal says why a dot can't fire" {
  position = sample([1, 2, 9, 9])
  expect position.refusal(drawing(), 0) == :short_by(3)
  expect position.refusal(drawing(), 1) is none
  expect position.refusal(drawing(), 2) == :drain
  expect position.refusal(drawing(), 3) == :no_links
  expect position.refusal(drawing(), each(-1, 4)) == :no_such_dot
}

test "piles can't be negative, or add up to more than an Int" {
  expect sample([0, -3, 0, 0]) fails BadInput.negative_count(-3)
  expect sample([Int.max_value(), 0, 0, 1]) fails BadInput.too_many_counters

  var position = sample([Int.max_value(), 0, 0, 0])
  position.fire(drawing(), 0)
  expect position.piles == [Int.max_value() - 3, 2, 1, 0]
}

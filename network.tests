test "a link makes each of its ends a neighbor of the other" {
  network = Network(4, [Link { a: 0, b: 1 }, Link { a: 2, b: 1 }], [2, 2])
  expect network.neighbors == [[1], [0, 2], [1], []]
  expect network.is_drain == [false, false, true, false]
}

test "a doubled link counts twice, and a loop counts once" {
  network = Network(2, [Link { a: 0, b: 1 }, Link { a: 1, b: 0 }, Link { a: 1, b: 1 }], [])
  expect network.neighbors == [[1, 1], [0, 0, 1]]
}

test "a link or a drain has to name a dot" {
  stray = each(-1, 2, Int.max_value(), Int.min_value())
  expect Network(2, [Link { a: stray, b: 0 }], []) fails BadInput.no_such_dot(stray)
  expect Network(2, [Link { a: 0, b: stray }], []) fails BadInput.no_such_dot(stray)
  expect Network(2, [], [stray]) fails BadInput.no_such_dot(stray)
}

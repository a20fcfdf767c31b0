test "marks spread along links, and no further" {
  network = Network(5, [Link { a: 0, b: 1 }, Link { a: 2, b: 1 }, Link { a: 3, b: 4 }], [])
  expect Pieces(network).spread([false, false, true, false, false])
    == [true, true, true, false, false]
}

test "each piece is led by its lowest dot" {
  links = [Link { a: 4, b: 2 }, Link { a: 0, b: 4 }, Link { a: 5, b: 1 }, Link { a: 3, b: 3 }]
  expect Pieces(Network(7, links, [4])).leaders == [0, 1, 0, 3, 0, 1, 6]
}

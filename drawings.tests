// Drawings and games that the tests share.
import ./chips { Game }
import ./network { Link }

pub fn path(dot_count: Size) -> List<Link> {
  List.filled_by(dot_count - 1, dot => Link { a: dot, b: dot + 1 })
}

// Links the dots from `first` on in a circle.
pub fn ring(dot_count: Size, first: Size = 0) -> List<Link> {
  List.filled_by(dot_count, at => Link { a: first + at, b: first + (at + 1) % dot_count })
}

// Begins a game on separate rings of these sizes, each with piles 2, 0 and then 1s. One pulse runs
// around each ring, a dot a wave, so the game repeats when they all line up.
pub fn pulsing_rings(sizes: [Size]) -> Game {
  var piles = List<Int>(), links = List<Link>()
  for size in sizes {
    links.append(ring(size, first: piles.size))
    piles.append([2, 0] + List.filled(size - 2, 1))
  }

  Game(piles, links, [])
}

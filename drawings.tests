// Networks that the tests share.
import ./network { Link }

pub fn path(dot_count: Size) -> List<Link> {
  List.filled_by(dot_count - 1, dot => Link { a: dot, b: dot + 1 })
}

// Links the dots from `first` on in a circle.
pub fn ring(dot_count: Size, first: Size = 0) -> List<Link> {
  List.filled_by(dot_count, at => Link { a: first + at, b: first + (at + 1) % dot_count })
}

// Networks that the tests share.
import ./network { Link }

pub fn path(dot_count: Size) -> List<Link> {
  List.filled_by(dot_count - 1, dot => Link { a: dot, b: dot + 1 })
}

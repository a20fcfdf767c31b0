// The game's rules, in terms of the links as the caller drew them. Only claims use these functions.
// They're kept apart from the code that they judge, and call none of it.
import ./network { Link }

// Returns how many links a dot has. A link from a dot to itself is one link.
pub spec fn link_count(links: [Link], dot: Int) -> Int {
  links.count(link => link.a == dot or link.b == dot)
}

pub spec fn links_between(links: [Link], one: Int, other: Int) -> Int {
  links.count(link => (link.a == one and link.b == other) or (link.a == other and link.b == one))
}

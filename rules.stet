// The game's rules, in terms of the links as the caller drew them. Only claims use these functions.
// They're kept apart from the code that they judge, and call none of it.
import ./network { Link, Network }

// Returns how many links a dot has. A link from a dot to itself is one link.
pub spec fn link_count(links: [Link], dot: Int) -> Int {
  links.count(link => link.a == dot or link.b == dot)
}

pub spec fn links_between(links: [Link], one: Int, other: Int) -> Int {
  links.count(link => (link.a == one and link.b == other) or (link.a == other and link.b == one))
}

// Returns what a dot holds if `placed` were put down, and each dot then fired as often as `firings`
// says.
pub spec fn pile_after(links: [Link], placed: [Int], firings: [Int], dot: Int) -> Int {
  item(placed, dot) + links.sum(link => gain(link, firings, dot))
}

// Returns the counters that have reached a dot along one link, less those that have left by it.
pub spec fn gain(link: Link, firings: [Int], dot: Int) -> Int {
  if link.a == dot {
    item(firings, link.b) - item(firings, dot)
  } else if link.b == dot {
    item(firings, link.a) - item(firings, dot)
  } else {
    0
  }
}

// Looks up a dot's number. A spec needs a value even for a dot that doesn't exist.
pub spec fn item(numbers: [Int], dot: Int) -> Int {
  if 0 <= dot < numbers.size { numbers[dot] } else { 0 }
}

pub spec fn may_fire(network: Network, dot: Int, pile: Int) -> Bool {
  0 <= dot < network.is_drain.size
    and not network.is_drain[dot]
    and pile >= link_count(network.links, dot) > 0
}

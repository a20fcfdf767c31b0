// The drawing: dots, the links between them, and which dots are drains.
import ./rules { is_increasing, lacks_dot, lacks_latest_link, link_count, links_between }

// A line between two dots, which carries counters both ways. Dots are numbered from 0.
pub data Link { a: Int, b: Int }

// Why a drawing or some counters weren't accepted.
pub type BadInput =
  // This number isn't one of the dots.
  | no_such_dot(Int)
  // A number of counters was below zero.
  | negative_count(Int)
  // The game's counters, with those that were swallowed, would add up to more than 2^63 - 1.
  | too_many_counters

// Why the drawing wasn't changed.
pub type BadChange =
  // This number isn't one of the dots.
  | no_such_dot(Int)
  // No link joins the two dots.
  | no_such_link
  // The dot to erase holds this many counters, or has swallowed them.
  | holds_counters(Int)

pub type Network {
  pub readonly links: List<Link>,
  pub readonly is_drain: List<Bool>,
  // For each dot, the far end of each of its links.
  pub readonly neighbors: List<List<Size>>,
}
  claim @is_drain.size == @neighbors.size
  claim every link in @links {
    0 <= link.a < @neighbors.size and 0 <= link.b < @neighbors.size
  }
  claim lists_neighbors(@links, @neighbors)

pub spec fn lists_neighbors(links: [Link], neighbors: [List<Size>]) -> Bool {
  every dot in 0..neighbors.size {
    neighbors[dot].size == link_count(links, dot)
      and (every other in neighbors[dot] { other < neighbors.size })
      and (every other in 0..neighbors.size {
        neighbors[dot].count(each => each == other) == links_between(links, dot, other)
      })
  }
}

// Returns whether a link or a drain names this number, though it isn't one of the dots.
pub spec fn is_stray(dot: Int, dot_count: Int, links: [Link], drains: [Int]) -> Bool {
  not 0 <= dot < dot_count and (link_count(links, dot) > 0 or drains.has(dot))
}

pub fn Network.new(dot_count: Size, links: [Link], drains: [Int]) -> Network fails BadInput {
  claim succeeds
    == ((every link in links { 0 <= link.a < dot_count and 0 <= link.b < dot_count })
      and (every drain in drains { 0 <= drain < dot_count }))
  claim if fails BadInput(reason) {
    reason is :no_such_dot(dot) and is_stray(dot, dot_count, links, drains)
  }

  claim if succeeds { result.size() == dot_count and result.links == links }
  claim if succeeds {
    every dot in 0..dot_count { result.is_drain[dot] == drains.has(dot) }
  }

  for link in links {
    if not 0 <= link.a < dot_count { fail :no_such_dot(link.a) }
    if not 0 <= link.b < dot_count { fail :no_such_dot(link.b) }
  }

  var is_drain = List.filled(dot_count, false)
  for drain in drains {
    if not 0 <= drain < dot_count { fail :no_such_dot(drain) }
    is_drain[drain] = true
  }

  connect(links, is_drain)
}

// Undo keeps the drawing from before each erasure, so this copies the lists, which leaves out their
// spare room.
fn connect(links: [Link], is_drain: [Bool]) -> Network {
  proved require every link in links { 0 <= link.a < is_drain.size and 0 <= link.b < is_drain.size }
  claim result.links == links and result.is_drain == is_drain

  var neighbors = List.filled(is_drain.size, List<Size>())
  for at, link in links {
    invariant neighbors.size == is_drain.size and lists_neighbors(links[..at], neighbors)

    neighbors[link.a].push(link.b)
    if link.a != link.b { neighbors[link.b].push(link.a) }
  }

  Network { links, is_drain, neighbors }
}

// Returns the number of dots, including drains.
pub fn Network.size(self) -> Size { @neighbors.size }

pub fn Network.add_dot(edit self) {
  claim @is_one_dot_after(old self)

  @is_drain.push(false)
  @neighbors.push([])
}

pub fn Network.take_back_dot(edit self, before: ProofOnly<Network>) {
  proved require @is_one_dot_after(before)
  claim identical(self, before)

  @is_drain.pop()
  @neighbors.pop()
}

pub spec fn Network.is_one_dot_after(self, before: Network) -> Bool {
  @links == before.links
    and @is_drain == before.is_drain + [false]
    and @neighbors.size == before.size() + 1
    and every dot, ends in before.neighbors { @neighbors[dot] == ends }
}

// Leaves out a dot and its links, and takes one off each higher dot's number.
pub fn Network.without_dot(self, dot: Size) -> Network {
  proved require dot < @size()
  claim result.is_drain == @is_drain.without(dot) and lacks_dot(result.links, @links, dot)

  var links = @links, is_drain = @is_drain
  links.retain(link => link.a != dot and link.b != dot)
  for edit link in links {
    if link.a > dot { link.a -= 1 }
    if link.b > dot { link.b -= 1 }
  }

  is_drain.remove(dot)
  connect(links, is_drain)
}

pub fn Network.draw_link(edit self, a: Size, b: Size) {
  proved require a < @size() and b < @size()
  claim @links == old @links + [Link { a, b }] and @is_one_link_after(old self)

  @links.push(Link { a, b })
  @neighbors[a].push(b)
  if a != b { @neighbors[b].push(a) }
}

pub fn Network.take_back_link(edit self, before: ProofOnly<Network>) {
  proved require @is_one_link_after(before)
  claim identical(self, before)

  Link { a, b } = @links[@links.size - 1]
  @links.pop()
  @neighbors[a].pop()
  if a != b { @neighbors[b].pop() }
}

pub spec fn Network.is_one_link_after(self, before: Network) -> Bool {
  @links.last() is some(link)
    and @links == before.links + [link]
    and @is_drain == before.is_drain
    and every dot, ends in before.neighbors {
      @neighbors[dot].size == ends.size + Int(dot == link.a or dot == link.b)
        and @neighbors[dot][..ends.size] == ends
    }
}

// Leaves out the latest link between two dots, or returns none if they have none.
pub fn Network.without_link(self, a: Int, b: Int) -> Network? {
  claim (result is none) == (links_between(@links, a, b) == 0)
  claim if result is some(network) {
    lacks_latest_link(network.links, @links, a, b) and network.is_drain == @is_drain
  }

  at = try @links.find_last_where(link => link == Link { a, b } or link == Link { a: b, b: a })
  var links = @links
  links.remove(at)
  connect(links, @is_drain)
}

// Makes an ordinary dot a drain, or a drain an ordinary dot.
pub fn Network.switch_drain(edit self, dot: Size) {
  proved require dot < @size()
  claim @is_one_switch_after(old self, dot)

  @is_drain[dot] = not @is_drain[dot]
}

pub spec fn Network.is_one_switch_after(self, before: Network, dot: Int) -> Bool {
  0 <= dot < before.size()
    and @is_drain == before.is_drain.with_item_at(dot, not before.is_drain[dot])
    and @links == before.links
    and @neighbors == before.neighbors
}

pub fn Network.drains(self) -> List<Int> {
  claim @are_drains(result)

  var drains = List<Int>()
  for dot, is_drain in @is_drain {
    if is_drain { drains.push(dot) }
  }

  drains
}

// Returns whether a list has just the drains, in increasing order.
pub spec fn Network.are_drains(self, dots: [Int]) -> Bool {
  is_increasing(dots)
    and (every dot in dots { 0 <= dot < @is_drain.size })
    and (every dot, is_drain in @is_drain { dots.has(dot) == is_drain })
}

// The connected pieces of a drawing. No counter ever passes from one to another.
import ./network { Link, Network }
import ./rules { Region, is_closed, is_within_reach, links_between }

pub type Pieces {
  pub readonly network: ProofOnly<Network>,
  // For each dot, the lowest-numbered dot in its piece.
  pub readonly leaders: List<Size>,
}
  claim @leaders.size == @network.size() and every leader in @leaders { leader < @leaders.size }
  claim every link in @network.links { @leaders[link.a] == @leaders[link.b] }
  claim reach_their_leaders(@network.links, @leaders)

// Returns whether each dot has a path to its leader, so that no closed region parts them.
spec fn reach_their_leaders(links: [Link], leaders: [Size]) -> Bool {
  every region: Region {
    if region.has.size == leaders.size and is_closed(links, region) {
      every dot, leader in leaders { leader <= dot and region.has[dot] == region.has[leader] }
    }
  }
}

pub fn Pieces.new(network: Network) -> Pieces {
  claim identical(result.network, network)
  claim terminates

  var leaders = List.filled_by(network.size(), dot => Size(dot)), waiting = List<Size>()
  for first in 0..network.size() {
    invariant leaders.size == network.size() and waiting.is_empty()
    invariant every each, leader in leaders { leader == each or leader < min(first, each) }
    invariant every each, leader in leaders {
      leader >= first or is_dot_done(network, leaders, each)
    }

    invariant reach_their_leaders(network.links, leaders)

    if leaders[first] == first { waiting.push(first) }
    while waiting.pop() is some(dot) {
      decreases waiting.size + leaders.count(leader => leader > first)
      invariant is_search_sound(network, leaders, first, waiting)
      invariant every each, leader in leaders {
        leader > first or is_dot_done(network, leaders, each) or waiting.has(each)
      }

      spec left = waiting.size + leaders.count(leader => leader > first)
      for at, neighbor in network.neighbors[dot] {
        invariant waiting.size + leaders.count(leader => leader > first) == left
        invariant is_search_sound(network, leaders, first, waiting) and leaders[dot] == first
        invariant every each, leader in leaders {
          leader > first or is_dot_done(network, leaders, each) or waiting.has(each) or each == dot
        }

        invariant every each in network.neighbors[dot][..at] { leaders[each] <= first }

        if leaders[neighbor] > first {
          prove links_between(network.links, dot, neighbor) > 0
          leaders[neighbor] = first
          waiting.push(neighbor)
        }
      }
    }
  }

  prove every link in network.links {
    links_between(network.links, link.a, link.b) > 0
      and links_between(network.links, link.b, link.a) > 0
  }

  Pieces { network: proof_only(network), leaders }
}

// Returns whether the search has finished with one dot, so that each of its neighbors has its
// leader or a lower one.
spec fn is_dot_done(network: Network, leaders: [Size], dot: Int) -> Bool {
  every neighbor in network.neighbors[dot] { leaders[neighbor] <= leaders[dot] }
}

// Returns whether the whole search is in order, partway through the piece that `first` leads. Each
// dot leads itself or has been reached from its leader, and the waiting dots are all in that piece.
spec fn is_search_sound(network: Network, leaders: [Size], first: Int, waiting: [Size]) -> Bool {
  leaders.size == network.size()
    and (every each, leader in leaders { leader == each or leader <= min(first, each) })
    and (every each in waiting { each < leaders.size and leaders[each] == first })
    and reach_their_leaders(network.links, leaders)
}

// Marks every dot that has a path to one that's already marked.
pub fn Pieces.spread(self, marks: [Bool]) -> List<Bool> {
  proved require marks.size == @leaders.size
  claim result.size == marks.size and every dot, is_marked in marks {
    if is_marked { result[dot] }
  }

  claim every link in @network.links { result[link.a] == result[link.b] }
  claim every dot, leader in @leaders {
    every other in 0..dot { @leaders[other] != leader or result[other] == result[dot] }
  }

  claim is_within_reach(@network.links, result, marks)

  var has_mark = List.filled(marks.size, false)
  for dot, is_marked in marks {
    invariant has_mark.size == marks.size and is_within_reach(@network.links, has_mark, marks)
    invariant every each in 0..dot {
      if marks[each] { has_mark[@leaders[each]] }
    }

    if is_marked { has_mark[@leaders[dot]] = true }
  }

  @leaders.map(leader => has_mark[leader])
}

// Whether a game is endless depends only on its trapped counters, which are those in a piece of the
// drawing that has links but no drain. This file is only here for its proofs.
import ./lemmas { gains_subtract, minus }
import ./network { Link, Network }
import ./position { Position }
import ./rules {
  Plan, Region, gain, is_at_most, is_closed, is_within_reach, item, link_count, may_fire,
  never_settles, pile_after, settles,
}

pub spec fn never_fires(network: Network, dot: Int) -> Bool {
  network.is_drain.get(dot) == true or link_count(network.links, dot) == 0
}

// The firings that a game has already had don't affect whether it can settle.
pub proof fn only_piles_matter(now: Position) {
  spec network = now.network

  claim now.is_endless() == never_settles(network, now.piles)

  if now.is_endless() {
    prove every rest: Plan { not settles(network, now.piles, rest.firings) } by {
      if settles(network, now.piles, rest.firings) {
        whole = Plan {
          firings: range_list(0, now.piles.size).map(dot => now.recent[dot] + rest.firings[dot]),
        }

        prove minus(whole.firings, now.recent) == rest.firings
        settles_from_here(now, whole)
      }
    }
  }
}

proof fn settles_from_here(now: Position, whole: Plan) {
  require is_at_most(now.recent, whole.firings)

  spec rest = minus(whole.firings, now.recent)
  claim settles(now.network, now.placed, whole.firings) == settles(now.network, now.piles, rest)

  prove every dot in 0..rest.size {
    pile_after(now.network.links, now.placed, whole.firings, dot)
      == pile_after(now.network.links, now.piles, rest, dot)
  } by {
    gains_subtract(now.network.links, whole.firings, now.recent, dot)
  }
}

// Returns whether no piece has both a counter and a dot that never fires. Dots are in the same
// piece if they have the same leader.
pub spec fn are_trapped(network: Network, leaders: [Size], piles: [Int]) -> Bool {
  piles.size == leaders.size and every dot, pile in piles {
    pile == 0 or every other, leader in leaders {
      leader != leaders[dot] or not never_fires(network, other)
    }
  }
}

// Returns how many more counters a piece has than it can hold at rest, on its dots before `end`. A
// dot at rest holds fewer counters than it has links.
pub spec fn surplus(links: [Link], leaders: [Size], piles: [Int], leader: Int, end: Int) -> Int {
  range_list(0, end).sum(dot => dot_surplus(links, leaders, piles, leader, dot))
}

spec fn dot_surplus(links: [Link], leaders: [Size], piles: [Int], leader: Int, dot: Int) -> Int {
  if is_in(leaders, leader, dot) {
    item(piles, dot) - max(link_count(links, dot) - 1, 0)
  } else {
    0
  }
}

spec fn is_in(leaders: [Size], leader: Int, dot: Int) -> Bool {
  0 <= dot < leaders.size and leaders[dot] == leader
}

pub proof fn too_many_never_settle(network: Network, leaders: [Size], piles: [Int], leader: Int) {
  spec links = network.links

  require leaders.size == network.size(), are_trapped(network, leaders, piles)
  require every link in links { leaders[link.a] == leaders[link.b] }
  require surplus(links, leaders, piles, leader, leaders.size) > 0

  claim never_settles(network, piles)

  dots = range_list(0, leaders.size)
  prove every plan: Plan { not settles(network, piles, plan.firings) } by {
    if settles(network, piles, plan.firings) {
      piece_loses_nothing(links, plan.firings, leaders, leader)
      sum_le(
        dots,
        dot => dot_surplus(links, leaders, piles, leader, dot),
        dot => loss(links, plan.firings, leaders, leader, dot),
      )
    }
  }
}

// Returns how many counters a dot is down by, if it's in this piece.
spec fn loss(links: [Link], firings: [Int], leaders: [Size], leader: Int, dot: Int) -> Int {
  if is_in(leaders, leader, dot) { -links.sum(link => gain(link, firings, dot)) } else { 0 }
}

// What one end of a link loses, the other gains.
proof fn piece_loses_nothing(links: [Link], firings: [Int], leaders: [Size], leader: Int) {
  spec dots = range_list(0, leaders.size)

  require every link in links {
    0 <= link.a < leaders.size and 0 <= link.b < leaders.size and leaders[link.a] == leaders[link.b]
  }

  claim dots.sum(dot => loss(links, firings, leaders, leader, dot)) == 0

  if links.last() is some(link) {
    rest = links[..links.size - 1]
    piece_loses_nothing(rest, firings, leaders, leader)
    sum_differs_at(
      dots,
      link.a,
      dot => loss(rest, firings, leaders, leader, dot),
      dot => loss(if dot == link.a { links } else { rest }, firings, leaders, leader, dot),
    )
    sum_differs_at(
      dots,
      link.b,
      dot => loss(if dot == link.a { links } else { rest }, firings, leaders, leader, dot),
      dot => loss(links, firings, leaders, leader, dot),
    )
  }
}

pub proof fn links_have_two_ends(links: [Link], dot_count: Int) {
  spec dots = range_list(0, dot_count)

  require every link in links { 0 <= link.a < dot_count and 0 <= link.b < dot_count }

  claim dots.sum(dot => link_count(links, dot)) <= 2 * links.size

  if links.last() is some(link) {
    rest = links[..links.size - 1]
    links_have_two_ends(rest, dot_count)
    sum_differs_at(
      dots,
      link.a,
      dot => link_count(rest, dot),
      dot => link_count(if dot == link.a { links } else { rest }, dot),
    )
    sum_differs_at(
      dots,
      link.b,
      dot => link_count(if dot == link.a { links } else { rest }, dot),
      dot => link_count(links, dot),
    )
  }
}

// Counters that can reach a dot that never fires make no difference to whether a game settles.
pub proof fn only_trapped_counters_matter(
  network: Network,
  piles: [Int],
  trapped: [Int],
  sinks: [Bool],
  marks: [Bool],
) {
  require is_split(network, piles, trapped, sinks, marks)
  require every dot, is_sink in sinks { is_sink == never_fires(network, dot) }

  claim never_settles(network, piles) == never_settles(network, trapped)

  if never_settles(network, piles) {
    widen(network, piles, trapped, sinks, marks, Region { has: sinks })
  }
}

// Returns whether `trapped` is `piles`, less some counters on marked dots, and each of those dots
// has a path to one of `sinks`.
pub spec fn is_split(
  network: Network,
  piles: [Int],
  trapped: [Int],
  sinks: [Bool],
  marks: [Bool],
) -> Bool {
  piles.size == network.size()
    and sinks.size == piles.size
    and marks.size == piles.size
    and is_within_reach(network.links, marks, sinks)
    and is_at_most(trapped, piles)
    and every dot, is_marked in marks { is_marked or trapped[dot] == piles[dot] }
}

// Returns whether firing each dot this often leaves none outside a region that can fire.
spec fn rests_outside(network: Network, piles: [Int], firings: [Int], region: Region) -> Bool {
  firings.size == region.has.size and every dot in 0..firings.size {
    firings[dot] >= 0
      and (region.has[dot]
        or not may_fire(network, dot, pile_after(network.links, piles, firings, dot)))
  }
}

// Widens a region from the sinks, a dot at a time, until no link leaves it. Only trapped counters
// are then outside, so any way to settle those would bring every dot outside to rest.
proof fn widen(
  network: Network,
  piles: [Int],
  trapped: [Int],
  sinks: [Bool],
  marks: [Bool],
  region: Region,
) {
  require is_split(network, piles, trapped, sinks, marks), region.covers(sinks)
  require every plan: Plan { not rests_outside(network, piles, plan.firings, region) }
  decreases region.has.count(is_inside => not is_inside)

  claim never_settles(network, trapped)

  if network.links.first_where(link => region.has[link.a] != region.has[link.b]) is some(link) {
    dot = if region.has[link.a] { link.b } else { link.a }
    wider = Region { has: region.has.with_item_at(dot, true) }
    prove every plan: Plan { not rests_outside(network, piles, plan.firings, wider) } by {
      empty_into_region(network, piles, plan, region, dot)
    }

    widen(network, piles, trapped, sinks, marks, wider)
  }
}

spec fn leads_into(link: Link, dot: Int, region: Region) -> Bool {
  (link.a == dot and region.has.get(link.b) == true)
    or (link.b == dot and region.has.get(link.a) == true)
}

// A dot beside a region can be emptied into it, by firing all of the dots outside often enough. So
// if they can't all be brought to rest, it doesn't help to leave that dot out.
proof fn empty_into_region(network: Network, piles: [Int], plan: Plan, region: Region, dot: Int) {
  require region.has.size == network.size(), 0 <= dot < region.has.size, not region.has[dot]
  require any link in network.links { leads_into(link, dot, region) }
  require every other: Plan { not rests_outside(network, piles, other.firings, region) }

  spec wider = Region { has: region.has.with_item_at(dot, true) }
  claim not rests_outside(network, piles, plan.firings, wider)

  if rests_outside(network, piles, plan.firings, wider) {
    times = max(pile_after(network.links, piles, plan.firings, dot), 0)
    longer = Plan {
      firings: range_list(0, region.has.size)
        .map(each => plan.firings[each] + (if region.has[each] { 0 } else { times })),
    }

    prove every other in 0..region.has.size {
      if not region.has[other] {
        not may_fire(network, other, pile_after(network.links, piles, longer.firings, other))
      }
    } by {
      outside_only_loses(network.links, plan.firings, longer.firings, region, times, other)
    }
  }
}

// When the dots outside a region all fire equally often, they lose what they send into it.
proof fn outside_only_loses(
  links: [Link],
  fewer: [Int],
  more: [Int],
  region: Region,
  times: Int,
  dot: Int,
) {
  require fewer.size == region.has.size, more.size == fewer.size, times >= 0
  require every each, is_inside in region.has {
    more[each] == fewer[each] + (if is_inside { 0 } else { times })
  }

  require region.has.get(dot) == false

  spec lost = if any link in links { leads_into(link, dot, region) } { times } else { 0 }
  claim links.sum(link => gain(link, more, dot)) <= links.sum(link => gain(link, fewer, dot)) - lost

  if links.size > 0 {
    outside_only_loses(links[..links.size - 1], fewer, more, region, times, dot)
  }
}

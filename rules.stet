// The game's rules, in terms of the links as the caller drew them. Only claims use these functions.
// They're kept apart from the code that they judge, and call none of it.
import ./network { Link, Network }

// Returns how many links a dot has. A link from a dot to itself is one link.
pub spec fn link_count(links: [Link], dot: Int) -> Int {
  links.count(link => link.a == dot or link.b == dot)
}

pub spec fn links_between(links: [Link], one: Int, other: Int) -> Int {
  links.count(link => (link.a == one and link.b == other) or (link.a == other and link.b == one))
}

// Returns whether `after` is `before`, less the last of its links between two dots.
pub spec fn lacks_latest_link(after: [Link], before: [Link], one: Int, other: Int) -> Bool {
  any at, link in before {
    links_between([link], one, other) == 1
      and links_between(before[at + 1..], one, other) == 0
      and after == before.without(at)
  }
}

// Returns whether `after` has just the links of `before` that don't touch an erased dot, in the
// same order, and each joins the same dots under their new numbers.
pub spec fn lacks_dot(after: [Link], before: [Link], erased: Int) -> Bool {
  kept = before.filter(link => link.a != erased and link.b != erased)
  after.size == kept.size and every at, link in after {
    former_number(link.a, erased) == kept[at].a and former_number(link.b, erased) == kept[at].b
  }
}

// Returns the number that a dot had before another was erased.
spec fn former_number(dot: Int, erased: Int) -> Int {
  if dot < erased { dot } else { dot + 1 }
}

// Returns what a dot holds if `placed` were put down, and each dot then fired as often as `firings`
// says.
pub spec fn pile_after(links: [Link], placed: [Int], firings: [Int], dot: Int) -> Int {
  item(placed, dot) + links.sum(link => gain(link, firings, dot))
}

// Returns the counters that have reached a dot along one link, less those that have left by it.
pub spec fn gain(link: Link, firings: [Int], dot: Int) -> Int {
  if link.a == dot {
    item(firings, link.b) - item(firings, dot)
  } else if link.b == dot {
    item(firings, link.a) - item(firings, dot)
  } else {
    0
  }
}

// Looks up a dot's number. A spec needs a value even for a dot that doesn't exist.
pub spec fn item(numbers: [Int], dot: Int) -> Int {
  if 0 <= dot < numbers.size { numbers[dot] } else { 0 }
}

pub spec fn may_fire(network: Network, dot: Int, pile: Int) -> Bool {
  0 <= dot < network.is_drain.size
    and not network.is_drain[dot]
    and pile >= link_count(network.links, dot) > 0
}

// Returns whether firing each dot this often leaves no dot that can fire. The counts of any order
// that settles the game pass this test, though not all that pass come from a legal order.
pub spec fn settles(network: Network, placed: [Int], firings: [Int]) -> Bool {
  firings.size == network.is_drain.size and every dot in 0..firings.size {
    firings[dot] >= 0
      and not may_fire(network, dot, pile_after(network.links, placed, firings, dot))
  }
}

// A firing count for each dot. It's a spec type so that `every` covers counts of any size, where a
// plain `[Int]` would stop at 2^63, and a very long game would pass for an endless one.
pub spec data Plan { firings: List<Int> }

// Returns whether every way to settle the game fires each dot at least this often. Legal play
// keeps this true, which is known as the least action principle.
pub spec fn is_unavoidable(network: Network, placed: [Int], firings: [Int]) -> Bool {
  every plan: Plan {
    if settles(network, placed, plan.firings) { is_at_most(firings, plan.firings) }
  }
}

pub spec fn is_at_most(fewer: [Int], more: [Int]) -> Bool {
  fewer.size == more.size and every dot in 0..fewer.size { fewer[dot] <= more[dot] }
}

// Returns whether no order at all can settle the game.
pub spec fn never_settles(network: Network, placed: [Int]) -> Bool {
  every plan: Plan { not settles(network, placed, plan.firings) }
}

// Some of the dots, with a Bool for each dot.
pub spec data Region { has: List<Bool> }

pub spec fn Region.covers(self, marks: [Bool]) -> Bool {
  @has.size == marks.size and every dot, is_marked in marks { not is_marked or @has[dot] }
}

// Returns whether no link leaves a region.
pub spec fn is_closed(links: [Link], region: Region) -> Bool {
  every link in links { region.has.get(link.a) == region.has.get(link.b) }
}

// Returns whether every mark has a path to one of `sources`, so that no closed region parts them.
pub spec fn is_within_reach(links: [Link], marks: [Bool], sources: [Bool]) -> Bool {
  every region: Region {
    if is_closed(links, region) and region.covers(sources) { region.covers(marks) }
  }
}

// Returns whether every dot has a path to one that hasn't fired. That's so if the only closed
// region with all of the unfired dots is the whole drawing.
pub spec fn all_reach_unfired(links: [Link], firings: [Int]) -> Bool {
  every region: Region {
    if region.has.size == firings.size
        and is_closed(links, region)
        and (every dot, count in firings { count != 0 or region.has[dot] }) {
      every dot in 0..firings.size { region.has[dot] }
    }
  }
}

// Returns whether some firings, taken together, leave every pile as it was.
pub spec fn is_round_trip(links: [Link], firings: [Int]) -> Bool {
  every dot in 0..firings.size { links.sum(link => gain(link, firings, dot)) == 0 }
}

pub spec fn is_increasing(dots: [Int]) -> Bool {
  every later in 0..dots.size {
    every earlier in 0..later { dots[earlier] < dots[later] }
  }
}

// Returns whether `fired` has just the dots that are ready, in increasing order, and firing them
// turns `before` into `after`.
pub spec fn is_next_wave(network: Network, before: [Int], fired: [Int], after: [Int]) -> Bool {
  after.size == before.size
    and is_increasing(fired)
    and (every dot in fired { may_fire(network, dot, item(before, dot)) })
    and (every dot, pile in before {
      if may_fire(network, dot, pile) { fired.has(dot) }
    })
    and (every dot, pile in after {
      pile == pile_after(network.links, before, once_each(fired, before.size), dot)
    })
}

// Returns the firing counts for firing each of `dots` once.
pub spec fn once_each(dots: [Int], dot_count: Int) -> [Int] {
  claim result.size == max(dot_count, 0)
    and every dot, count in result { count == Int(dots.has(dot)) }

  range_list(0, dot_count).map(dot => Int(dots.has(dot)))
}

// Returns how often each dot appears in an order.
pub spec fn tally(order: [Int], dot_count: Int) -> [Int] {
  claim result.size == max(dot_count, 0)
    and every dot, count in result { count == order.count(each => each == dot) }

  range_list(0, dot_count).map(dot => order.count(each => each == dot))
}

// Returns whether the dot at one step of an order can fire, once those before it have fired.
pub spec fn is_legal_step(network: Network, start: [Int], order: [Int], step: Int) -> Bool {
  0 <= step < order.size
    and may_fire(
      network,
      order[step],
      pile_after(network.links, start, tally(order[..step], start.size), order[step]),
    )
}

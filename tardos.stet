// Tardos's bound, which says that no dot can fire much more often than its neighbors. So counts
// stay small for as long as each piece of the drawing has a dot that hasn't fired.
import ./network { Link }
import ./rules { Region, all_reach_unfired, gain, is_closed, item, pile_after }

// Returns whether these firings leave no pile negative, on a drawing that has just these dots.
pub spec fn is_affordable(links: [Link], placed: [Int], firings: [Int]) -> Bool {
  placed.size == firings.size
    and (every link in links { 0 <= link.a < firings.size and 0 <= link.b < firings.size })
    and (every dot in 0..firings.size {
      placed[dot] >= 0 and pile_after(links, placed, firings, dot) >= 0
    })
}

pub proof fn counts_are_bounded(links: [Link], placed: [Int], firings: [Int]) {
  require is_affordable(links, placed, firings), all_reach_unfired(links, firings)

  claim every count in firings { count <= placed.sum() * (firings.size - 1) }

  // There's a dot that hasn't fired, or else a region with no dots would have all such dots.
  nowhere = Region { has: firings.map(_ => false) }
  prove is_closed(links, nowhere)
  if firings.size > 0 {
    prove firings.count(count => count <= 0) > 0
    climb(links, placed, firings, 0)
  }
}

// Raises a level from 0 by the number of counters at a time. Each step takes in another dot, until
// all are at or below it, so there are fewer steps than dots.
proof fn climb(links: [Link], placed: [Int], firings: [Int], steps: Int) {
  spec level = placed.sum() * steps

  require is_affordable(links, placed, firings), all_reach_unfired(links, firings)
  require 0 <= steps < firings.count(count => count <= level)
  decreases firings.size - steps

  claim every count in firings { count <= placed.sum() * (firings.size - 1) }

  prove placed.sum() >= 0 and level >= 0
  next = placed.sum() * (steps + 1)
  if any count in firings { level < count <= next } {
    prove firings.count(count => count <= next) > firings.count(count => count <= level)
    climb(links, placed, firings, steps + 1)
  } else {
    low = Region { has: firings.map(count => count <= level) }
    outflow_is_limited(links, placed, firings, level)
    prove every link in links { outflow(link, firings, level) <= placed.sum() }
    prove is_closed(links, low)
    prove every count in firings { count <= level }
    prove level <= placed.sum() * (firings.size - 1)
  }
}

// Returns the counters that a link has carried from the dots that fired more than `level` times to
// the others.
spec fn outflow(link: Link, firings: [Int], level: Int) -> Int {
  claim result >= 0

  a = item(firings, link.a)
  b = item(firings, link.b)
  if (a > level) == (b > level) { 0 } else { max(a, b) - min(a, b) }
}

// The dots above a level can't have given away more counters than there are.
proof fn outflow_is_limited(links: [Link], placed: [Int], firings: [Int], level: Int) {
  require is_affordable(links, placed, firings)

  claim links.sum(link => outflow(link, firings, level)) <= placed.sum()

  outflow_is_lost(links, firings, level)
}

// Returns how many counters a dot is down by, if it's above the level.
spec fn loss(links: [Link], firings: [Int], level: Int, dot: Int) -> Int {
  if item(firings, dot) > level { -links.sum(link => gain(link, firings, dot)) } else { 0 }
}

// What the dots above a level pass among themselves cancels out.
proof fn outflow_is_lost(links: [Link], firings: [Int], level: Int) {
  spec dots = range_list(0, firings.size)

  require every link in links { 0 <= link.a < firings.size and 0 <= link.b < firings.size }

  claim dots.sum(dot => loss(links, firings, level, dot))
    == links.sum(link => outflow(link, firings, level))

  if links.last() is some(link) {
    rest = links[..links.size - 1]
    outflow_is_lost(rest, firings, level)
    sum_differs_at(
      dots,
      link.a,
      dot => loss(rest, firings, level, dot),
      dot => loss(if dot == link.a { links } else { rest }, firings, level, dot),
    )
    sum_differs_at(
      dots,
      link.b,
      dot => loss(if dot == link.a { links } else { rest }, firings, level, dot),
      dot => loss(links, firings, level, dot),
    )
  }
}

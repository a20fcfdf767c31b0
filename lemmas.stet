// Facts about the rules, which the proofs of the code rely on.
import ./network { Link, Network }
import ./rules {
  Plan, gain, is_at_most, is_round_trip, is_unavoidable, item, link_count, links_between, may_fire,
  never_settles, pile_after, settles,
}

// Firing a dot takes a counter from it for each link, and gives that to the link's far end.
pub proof fn firing_moves_counters(
  links: [Link],
  firings: [Int],
  fired: Int,
  times: Int,
  dot: Int,
) {
  require 0 <= fired < firings.size

  spec later = firings.with_item_at(fired, firings[fired] + times)
  claim links.sum(link => gain(link, later, dot))
    == links.sum(link => gain(link, firings, dot))
      + times * links_between(links, fired, dot)
      - (if dot == fired { times * link_count(links, dot) } else { 0 })

  if links.size > 0 {
    firing_moves_counters(links[..links.size - 1], firings, fired, times, dot)
  }
}

// A dot's pile can only be lowered by its own firings, since its neighbors' firings add to it.
proof fn only_own_firings_cost(links: [Link], fewer: [Int], more: [Int], dot: Int) {
  require is_at_most(fewer, more), 0 <= dot < fewer.size

  claim links.sum(link => gain(link, more, dot))
    >= links.sum(link => gain(link, fewer, dot)) - (more[dot] - fewer[dot]) * link_count(links, dot)

  if links.size > 0 {
    only_own_firings_cost(links[..links.size - 1], fewer, more, dot)
  }
}

// A dot that's ready stays ready until it fires, so no way to settle the game can skip that firing.
pub proof fn legal_firing_is_unavoidable(
  network: Network,
  placed: [Int],
  firings: [Int],
  dot: Int,
  times: Int,
) {
  spec pile = pile_after(network.links, placed, firings, dot)

  require firings.size == network.is_drain.size, is_unavoidable(network, placed, firings)
  require may_fire(network, dot, pile), pile >= times * link_count(network.links, dot)

  claim is_unavoidable(network, placed, firings.with_item_at(dot, firings[dot] + times))

  prove every plan: Plan {
    if settles(network, placed, plan.firings) { plan.firings[dot] >= firings[dot] + times }
  } by {
    if settles(network, placed, plan.firings) {
      only_own_firings_cost(network.links, firings, plan.firings, dot)
    }
  }
}

// Adding counters never makes an earlier firing avoidable.
pub proof fn adding_keeps_unavoidable(
  network: Network,
  placed: [Int],
  more: [Int],
  firings: [Int],
) {
  require is_at_most(placed, more), is_unavoidable(network, placed, firings)

  claim is_unavoidable(network, more, firings)

  // Whatever settles a game with more counters also settles it with fewer.
  prove every plan: Plan {
    if settles(network, more, plan.firings) { settles(network, placed, plan.firings) }
  }
}

pub spec fn minus(more: [Int], fewer: [Int]) -> [Int] {
  require more.size == fewer.size

  claim result.size == more.size
    and every dot in 0..more.size { result[dot] == more[dot] - fewer[dot] }

  range_list(0, more.size).map(dot => more[dot] - fewer[dot])
}

pub proof fn gains_subtract(links: [Link], more: [Int], fewer: [Int], dot: Int) {
  require more.size == fewer.size

  claim links.sum(link => gain(link, minus(more, fewer), dot))
    == links.sum(link => gain(link, more, dot)) - links.sum(link => gain(link, fewer, dot))
}

// If legal play has made a round trip, the game never settles. Any way to settle it would have to
// make that trip, and yet would settle it just as well without.
pub proof fn round_trip_never_settles(
  network: Network,
  placed: [Int],
  firings: [Int],
  trip: [Int],
  dot: Int,
) {
  require is_unavoidable(network, placed, firings), is_at_most(trip, firings)
  require is_round_trip(network.links, trip), 0 <= dot < trip.size, trip[dot] > 0
  require every count in trip { count >= 0 }

  claim never_settles(network, placed)

  prove every plan: Plan { not settles(network, placed, plan.firings) } by {
    shorten(network, placed, firings, trip, dot, plan)
  }
}

// This is the descent behind `round_trip_never_settles`, which takes the trip out again and again.
proof fn shorten(
  network: Network,
  placed: [Int],
  firings: [Int],
  trip: [Int],
  dot: Int,
  plan: Plan,
) {
  require is_unavoidable(network, placed, firings), is_at_most(trip, firings)
  require is_round_trip(network.links, trip), 0 <= dot < trip.size, trip[dot] > 0
  require every count in trip { count >= 0 }
  decreases max(item(plan.firings, dot), 0)

  claim not settles(network, placed, plan.firings)

  if settles(network, placed, plan.firings) {
    shorter = Plan { firings: minus(plan.firings, trip) }
    prove every other in 0..plan.firings.size {
      pile_after(network.links, placed, shorter.firings, other)
        == pile_after(network.links, placed, plan.firings, other)
    } by {
      gains_subtract(network.links, plan.firings, trip, other)
    }

    shorten(network, placed, firings, trip, dot, shorter)
  }
}

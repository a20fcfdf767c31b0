// Facts about the rules, which the proofs of the code rely on.
import ./network { Link, Network }
import ./rules {
  gain, is_at_most, is_unavoidable, link_count, links_between, may_fire, pile_after, settles,
}

// Firing a dot takes a counter from it for each link, and gives that to the link's far end.
pub proof fn firing_moves_counters(
  links: [Link],
  firings: [Int],
  fired: Int,
  times: Int,
  dot: Int,
) {
  require 0 <= fired < firings.size

  spec later = firings.with_item_at(fired, firings[fired] + times)
  claim links.sum(link => gain(link, later, dot))
    == links.sum(link => gain(link, firings, dot))
      + times * links_between(links, fired, dot)
      - (if dot == fired { times * link_count(links, dot) } else { 0 })

  if links.size > 0 {
    firing_moves_counters(links[..links.size - 1], firings, fired, times, dot)
  }
}

// A dot's pile can only be lowered by its own firings, since its neighbors' firings add to it.
proof fn only_own_firings_cost(links: [Link], fewer: [Int], more: [Int], dot: Int) {
  require is_at_most(fewer, more), 0 <= dot < fewer.size

  claim links.sum(link => gain(link, more, dot))
    >= links.sum(link => gain(link, fewer, dot)) - (more[dot] - fewer[dot]) * link_count(links, dot)

  if links.size > 0 {
    only_own_firings_cost(links[..links.size - 1], fewer, more, dot)
  }
}

// A dot that's ready stays ready until it fires, so no way to settle the game can skip that firing.
pub proof fn legal_firing_is_unavoidable(
  network: Network,
  placed: [Int],
  firings: [Int],
  dot: Int,
  times: Int,
) {
  spec pile = pile_after(network.links, placed, firings, dot)

  require firings.size == network.is_drain.size, is_unavoidable(network, placed, firings)
  require may_fire(network, dot, pile), pile >= times * link_count(network.links, dot)

  claim is_unavoidable(network, placed, firings.with_item_at(dot, firings[dot] + times))

  prove every final: [Int] {
    if settles(network, placed, final) { final[dot] >= firings[dot] + times }
  } by {
    if settles(network, placed, final) { only_own_firings_cost(network.links, firings, final, dot) }
  }
}

// Whatever settles a game with more counters also settles it with fewer.
pub proof fn adding_keeps_unavoidable(
  network: Network,
  placed: [Int],
  more: [Int],
  firings: [Int],
) {
  require is_at_most(placed, more), is_unavoidable(network, placed, firings)

  claim is_unavoidable(network, more, firings)

  prove every final: [Int] {
    if settles(network, more, final) { settles(network, placed, final) }
  }
}

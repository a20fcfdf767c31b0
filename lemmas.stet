// Facts about the rules, which the proofs of the code rely on.
import ./network { Link }
import ./rules { gain, item, link_count, links_between }

// Firing a dot takes a counter from it for each link, and gives that to the link's far end.
pub proof fn firing_moves_counters(
  links: [Link],
  firings: [Int],
  fired: Int,
  times: Int,
  dot: Int,
) {
  require 0 <= fired < firings.size

  spec later = firings.with_item_at(fired, firings[fired] + times)
  claim links.sum(link => gain(link, later, dot))
    == links.sum(link => gain(link, firings, dot))
      + times * links_between(links, fired, dot)
      - (if dot == fired { times * link_count(links, dot) } else { 0 })

  if links.size > 0 {
    firing_moves_counters(links[..links.size - 1], firings, fired, times, dot)
  }
}

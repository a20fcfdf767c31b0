// Laws about more than one game or call. This file is only here for its proofs.
import ./position { Position }
import ./rules { is_at_most }

// If one order settles a game, then no other fires any dot more often, so every order comes to an
// end. And any other that settles it has the same piles and firing counts.
pub proof fn order_does_not_matter(settled: Position, other: Position) {
  require settled.has_same_start(other), settled.is_settled()

  claim is_at_most(other.firings, settled.firings)
  claim if other.is_settled() {
    other.piles == settled.piles and other.firings == settled.firings
  }
}

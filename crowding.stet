// Counts the counters that are trapped in each piece of the drawing, which can show that a game is
// endless without playing it. trapping.stet has the mathematics.
import ./network { Network }
import ./pieces { Pieces }
import ./position { Position }
import ./rules { link_count }
import ./trapping

// Returns a new game with just the counters that decide whether this one is endless. Those that can
// reach a drain, or are on a dot with no links, always come to rest, so they're left out.
pub fn trapped_counters(network: Network, pieces: Pieces, start: Position) -> Position {
  proved require start.is_on(network) and start.is_on(pieces.network)
  claim result.is_on(network) and result.is_fresh() and every count in result.firings { count == 0 }
  claim result.is_endless() == start.is_endless()
  claim trapping.are_trapped(network, pieces.leaders, result.piles)
  claim never panics

  never_fires = List.filled_by(network.size(), dot => {
    network.is_drain[dot] or network.neighbors[dot].is_empty()
  })

  comes_to_rest = pieces.spread(never_fires)
  trapped = start.as_new_game_without(comes_to_rest)
  proof trapping.only_piles_matter(start)
  proof trapping.only_trapped_counters_matter(
    network, start.piles, trapped.piles, never_fires, comes_to_rest,
  )

  trapped
}

// Returns whether some piece has more trapped counters than its dots can hold at rest.
pub fn has_crowded_piece(network: Network, pieces: Pieces, trapped: Position) -> Bool {
  proved require trapped.is_on(network) and trapped.is_on(pieces.network) and trapped.is_fresh()
  proved require trapping.are_trapped(network, pieces.leaders, trapped.piles)
  claim if result { trapped.is_endless() } else { trapped.total <= 2 * network.links.size }
  claim never panics

  // Each piece's surplus is kept at its leader.
  var surpluses = List.filled(network.size(), i128(0))
  for dot, leader in pieces.leaders {
    invariant surpluses.size == network.size() and every each, surplus in surpluses {
      surplus == trapping.surplus(network.links, pieces.leaders, trapped.piles, each, dot)
        and -dot * Int.max_value() <= surplus <= dot * Int.max_value()
    }

    invariant surpluses.sum()
      >= trapped.piles[..dot].sum()
        - range_list(0, dot).sum(each => link_count(network.links, each))

    surpluses[leader] += trapped.piles[dot] - max(network.neighbors[dot].size - 1, 0)
  }

  proof trapping.links_have_two_ends(network.links, network.size())
  leader = surpluses.find_where(surplus => surplus > 0) else return false
  proof trapping.too_many_never_settle(network, pieces.leaders, trapped.piles, leader)
  true
}

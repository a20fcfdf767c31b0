// Finds out how a game ends without recording its waves, and without waiting for a repeat, which
// can take longer than a lifetime on a drawing of a few hundred dots.
import ./crowding { has_crowded_piece, trapped_counters }
import ./forecast_rules { has_countable_links, is_beyond_counting, is_countable, is_true_of }
import ./network { Network }
import ./pieces { Pieces }
import ./playout { outcome_of, play_out }
import ./position { Position }

// What a game's piles and firing counts will be once it has settled.
pub data Outcome { piles: List<Int>, firings: List<Int> }

pub type Forecast =
  // Every order ends, and ends like this.
  | settles(Outcome)
  // No order ends.
  | forever

// The game settles, but some dot would fire more than 2^63 - 1 times. It can only happen if the
// number of counters times the number of dots, added to a count that was carried through a change
// to the drawing or a drag, is more than that too.
pub type Overflow = too_many_firings

// Counts the counters in each piece, and if that doesn't decide the game, plays it out.
// `carried` is how often each dot had fired by the last restart.
pub fn of(network: Network, start: Position, carried: [Int]) -> Forecast fails Overflow {
  proved require start.is_on(network) and carried == start.carried
  claim if succeeds { is_true_of(result, start) } else { is_beyond_counting(start) }
  claim if is_countable(start) { succeeds }
  claim if start.is_endless() and has_countable_links(start.network) { succeeds }
  claim terminates

  if start.is_settled(network) { return :settles(outcome_of(start)) }
  pieces = Pieces(network)
  trapped = trapped_counters(network, pieces, start)
  if has_crowded_piece(network, pieces, trapped) { return :forever }

  play_out(network, pieces, start, carried) catch overflow {
    // The trapped counters are few by now, so their counts fit, and they may still be endless.
    if play_out(network, pieces, trapped, trapped.firings) is not :forever { fail overflow }
    :forever
  }
}

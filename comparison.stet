// Plays two children's firing orders from the same start, and says how the results compare.
import ./network { Network }
import ./position { Position, Refusal }
import ./rules { is_legal_step, item, pile_after, settles, tally }

// What came of one child's order.
pub data Attempt {
  // How many of its dots fired. That's all of them, or those before its first mistake.
  played: Int,
  // Why the next dot in the order couldn't fire.
  mistake: Refusal?,
  piles: List<Int>,
  // How often each dot fired in this attempt.
  firings: List<Int>,
  is_settled: Bool,
}

pub type Agreement =
  // Both have settled, with the same piles and firing counts. Two settled attempts never differ.
  | settled_alike
  // They have the same piles and firing counts so far, and there's more to fire.
  | level
  // They have the same piles but different firing counts, as when one has gone around a cycle.
  | same_piles
  // Their piles differ, so at least one of them has more to fire.
  | apart

pub data Comparison { first: Attempt, second: Attempt, agreement: Agreement }

pub fn of(network: Network, now: Position, first_order: [Int], second_order: [Int]) -> Comparison {
  proved require now.is_on(network)
  claim result.first.describes(now, first_order) and result.second.describes(now, second_order)
  claim result.is_fair()
  claim never panics

  var first_end = now.as_new_game(), second_end = now.as_new_game()
  first = attempt(network, edit first_end, first_order)
  second = attempt(network, edit second_end, second_order)
  agreement: Agreement = if first.piles != second.piles {
    :apart
  } else if first.firings != second.firings {
    :same_piles
  } else if first.is_settled {
    :settled_alike
  } else {
    :level
  }

  Comparison { first, second, agreement }
}

fn attempt(network: Network, edit now: Position, order: [Int]) -> Attempt {
  proved require now.is_on(network) and now.is_fresh()
  proved require every count in now.firings { count == 0 }
  claim result.describes(old now, order)
  claim now.has_same_start(old now) and result.piles == now.piles and result.firings == now.firings
  claim never panics

  var played: Size = 0, mistake: Refusal? = none
  while played < order.size {
    invariant played <= order.size and mistake is none and now.has_same_start(old now)
    invariant now.recent == now.firings

    // So no count can fill up.
    invariant every count in now.firings { count <= played }

    mistake = now.refusal(network, order[played])
    if mistake is not none { break }
    now.fire(network, order[played])
    played += 1
  }

  Attempt {
    played,
    mistake,
    piles: now.piles,
    firings: now.firings,
    is_settled: now.is_settled(network),
  }
}

// Returns whether this is what comes of playing an order as far as it's legal.
pub spec fn Attempt.describes(self, start: Position, order: [Int]) -> Bool {
  0 <= @played <= order.size
    and (every step in 0..@played { is_legal_step(start.network, start.piles, order, step) })
    and not is_legal_step(start.network, start.piles, order, @played)
    and (@mistake is none) == (@played == order.size)
    and (if @mistake is some(reason) {
      reason.explains(start.network, order[@played], item(@piles, order[@played]))
    })
    and @firings == tally(order[..@played], start.piles.size)
    and @piles.size == start.piles.size
    and (every dot, pile in @piles {
      pile == pile_after(start.network.links, start.piles, @firings, dot)
    })
    and @is_settled == settles(start.network, start.piles, @firings)
}

// Returns whether the agreement is the one that fits the two attempts.
pub spec fn Comparison.is_fair(self) -> Bool {
  are_both_settled = @first.is_settled and @second.is_settled
  has_same_piles = @first.piles == @second.piles
  has_same_firings = @first.firings == @second.firings
  match @agreement {
    :settled_alike => are_both_settled and has_same_piles and has_same_firings
    :level =>
      not @first.is_settled and not @second.is_settled and has_same_piles and has_same_firings
    :same_piles => not are_both_settled and has_same_piles and not has_same_firings
    :apart => not are_both_settled and not has_same_piles
  }
}

// What makes a forecast right, and when it may fail. As in rules.stet, only claims use these
// functions, and they're kept apart from the code that they judge.
import ./forecast { Forecast }
import ./network { Network }
import ./position { Position }
import ./rules { Plan, is_unavoidable, item, pile_after, settles }

pub spec fn is_true_of(forecast: Forecast, start: Position) -> Bool {
  match forecast {
    :settles(outcome) => {
      recent = start.since_restart(outcome.firings)
      settles(start.network, start.placed, recent)
        and is_unavoidable(start.network, start.placed, recent)
        and outcome.piles.size == start.piles.size
        and every dot, pile in outcome.piles {
          pile == pile_after(start.network.links, start.placed, recent, dot)
        }
    }
    :forever => start.is_endless()
  }
}

// Returns whether the game can't settle before a firing count has outgrown an Int.
pub spec fn is_beyond_counting(start: Position) -> Bool {
  every plan: Plan {
    if settles(start.network, start.placed, plan.firings) {
      any dot, count in plan.firings { item(start.carried, dot) + count > Int.max_value() }
    }
  }
}

// Returns whether the number of counters times the number of dots fits in an Int, on top of any
// count that was carried through a restart.
pub spec fn is_countable(start: Position) -> Bool {
  every dot in 0..start.piles.size {
    item(start.carried, dot) + start.piles.sum() * start.piles.size <= Int.max_value()
  }
}

// Returns whether the ends of the links times the number of dots fit in an Int, as they do with
// two billion links and two billion dots.
pub spec fn has_countable_links(network: Network) -> Bool {
  2 * network.links.size * network.size() <= Int.max_value()
}

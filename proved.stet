// Laws about more than one game or call. This file is only here for its proofs.
import ./chips { Game }
import ./forecast { Forecast }
import ./forecast_rules { is_true_of }
import ./position { Position, Refusal }
import ./rules { is_at_most, item, may_fire, settles }

// If one order settles a game, then no other fires any dot more often, so every order comes to an
// end. And any other that settles it has the same piles and firing counts.
pub proof fn order_does_not_matter(settled: Position, other: Position) {
  require settled.has_same_start(other), settled.is_at_rest()

  claim is_at_most(other.firings, settled.firings)
  claim if other.is_at_rest() {
    other.piles == settled.piles and other.firings == settled.firings
  }
}

// However a game is played on that drawing after a forecast, it does as the forecast said.
pub proof fn forecast_comes_true(forecast: Forecast, start: Position, later: Position) {
  require is_true_of(forecast, start), later.has_same_start(start)

  claim match forecast {
    :settles(outcome) => is_at_most(later.firings, outcome.firings)
      and later.is_at_rest() == (later.firings == outcome.firings)
      and (if later.is_at_rest() { later.piles == outcome.piles })
    :forever => not later.is_at_rest()
  }
}

// A restart leaves a game just where a new one would begin, with that drawing and those piles. This
// says that their forecasts agree, apart from the counts so far. The claims on the other calls
// already give their results in terms of the links, the drains and the piles alone.
pub proof fn forecast_is_as_in_a_new_game(
  restarted: Position,
  forecast: Forecast,
  fresh: Position,
  fresh_forecast: Forecast,
) {
  require restarted.is_fresh(), is_true_of(forecast, restarted)
  require every count in fresh.firings { count == 0 }
  require fresh.network.links == restarted.network.links, fresh.piles == restarted.piles
  require fresh.network.is_drain == restarted.network.is_drain, is_true_of(fresh_forecast, fresh)

  claim (forecast is :forever) == (fresh_forecast is :forever)
  claim if forecast is :settles(outcome) and fresh_forecast is :settles(fresh_outcome) {
    outcome.piles == fresh_outcome.piles and every dot, count in outcome.firings {
      count == restarted.firings[dot] + fresh_outcome.firings[dot]
    }
  }

  prove fresh.placed == restarted.placed

  if forecast is :settles(outcome) {
    prove settles(fresh.network, fresh.placed, restarted.since_restart(outcome.firings))
  }

  if fresh_forecast is :settles(outcome) {
    prove settles(restarted.network, restarted.placed, fresh.since_restart(outcome.firings))
  }
}

// Each move claims that it leaves the game one move after where it was. Undo then restores all of
// that earlier game, including what can be undone next.
pub fn undo_a_move(edit game: Game, before: Game) {
  claim if (old game).is_one_move_after(before) { game.is_same_as(before) }

  _ = game.undo()
}

// A child who is told to add some counters can fire the dot with those, and not with fewer. A child
// who is told anything else would add counters in vain.
pub proof fn refusal_is_good_advice(reason: Refusal, now: Position, dot: Int, more: Int) {
  spec pile = item(now.piles, dot)

  require reason.explains(now.network, dot, pile)

  claim may_fire(now.network, dot, pile + more) == (reason is :short_by(count) and more >= count)
}

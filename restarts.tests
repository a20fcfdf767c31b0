import ./chips { Game }
import ./forecast { Forecast, Outcome }
import ./model { Sketch, SmallDot, SmallPile }

// Each of these picks among the dots or links that it can work on, so that few are refused.
type AnyRestart =
  | add_dot
  | erase_dot(SmallDot)
  | draw_link(SmallDot, SmallDot)
  | erase_link(SmallDot)
  | set_drain(SmallDot, Bool)
  | drag(SmallDot, SmallDot, SmallPile)

fn make(edit game: Game, restart: AnyRestart) {
  size = game.piles().size
  empty = List.filled_by(size, dot => Int(dot)).filter(dot => game.piles()[dot] == 0)
  match restart {
    :add_dot => _ = game.add_dot()
    :erase_dot(choice) => if not empty.is_empty() { game.erase_dot(empty[choice % empty.size]) }
    :draw_link(a, b) => if size > 0 { game.draw_link(a % size, b % size) }
    :erase_link(choice) => if not game.links().is_empty() {
      link = game.links()[choice % game.links().size]
      game.erase_link(link.b, link.a)
    }
    :set_drain(choice, is_drain) => if size > 0 { game.set_drain(choice % size, is_drain) }
    :drag(from, to, count) => if size > 0 and not game.drains().has(from % size) {
      game.drag(from % size, to % size, min(count, game.piles()[from % size]))
    }
  }
}

fn plus(counts: [Int], more: [Int]) -> List<Int> {
  List.filled_by(counts.size, dot => counts[dot] + more[dot])
}

test "after each restart, a game plays on as a new one would, apart from its earlier counts" (
  sketch: Sketch,
  restarts: List<AnyRestart>,
) {
  var game = sketch.game()
  _ = game.run_avalanche(20)
  for restart in restarts {
    moves = game.move_count()
    make(edit game, restart)
    if game.move_count() == moves { continue }

    earlier = copy game.firings()
    var fresh = Game(game.piles(), game.links(), game.drains())
    expected: Forecast = match fresh.forecast() {
      :settles(outcome) => :settles(Outcome { ..outcome, firings: plus(earlier, outcome.firings) })
      :forever => :forever
    }

    for _ in 0..4 {
      expect game.forecast() == expected and game.repeats() == fresh.repeats()
      expect game.compare([0, 1], fresh.ready_dots()) == fresh.compare([0, 1], fresh.ready_dots())
      expect game.fire_wave() == fresh.fire_wave()
      expect game.run_avalanche(2) == fresh.run_avalanche(2)
      expect game.piles() == fresh.piles() and game.firings() == plus(earlier, fresh.firings())
    }
  }
}

import ./chips { Game }
import ./drawings { path, pulsing_rings, ring }
import ./model { Sketch }

test "an avalanche spreads out and settles, and is undone as one move" {
  var game = Game([0, 1, 2, 1, 0], path(5), [0, 4])
  expect game.run_avalanche(100) == Avalanche {
    waves: [
      Wave { fired: [2], piles: [0, 2, 0, 2, 0] },
      Wave { fired: [1, 3], piles: [1, 0, 2, 0, 1] },
      Wave { fired: [2], piles: [1, 1, 0, 1, 1] },
    ],
    firings: [0, 1, 2, 1, 0],
    ending: :settled,
  }

  expect game.run_avalanche(100)
    == Avalanche { waves: [], firings: [0, 0, 0, 0, 0], ending: :settled }
  expect game.undo() and game.piles() == [0, 1, 2, 1, 0] and game.move_count() == 0
}

test "an avalanche that's cut short can be carried on" {
  var game = Game([0, 1, 2, 1, 0], path(5), [0, 4])
  expect game.run_avalanche(0).ending == :unfinished and game.move_count() == 0
  expect game.run_avalanche(2).ending == :unfinished

  rest = game.run_avalanche(1)
  expect rest.ending == :settled and rest.firings == [0, 0, 1, 0, 0]
  expect game.firings() == [0, 1, 2, 1, 0]
}

test "an avalanche can run for a while before it enters its cycle" {
  var game = Game([3, 0, 0], path(3), [])
  avalanche = game.run_avalanche(100)
  expect avalanche.waves.map(wave => wave.piles)
    == [[2, 1, 0], [1, 2, 0], [1, 1, 1], [0, 3, 0], [1, 1, 1]]
  expect avalanche.ending == :repeats(2)
}

test "dots that all fire together repeat after one wave" {
  var game = Game([2, 2, 2], ring(3), [])
  expect game.run_avalanche(1).ending == :repeats(1) and game.firings() == [1, 1, 1]
}

test "separate rings repeat when both have come around" {
  var game = Game([2, 1, 0, 2, 1, 1, 1, 0], ring(3) + ring(5, first: 3), [])
  expect game.run_avalanche(100).ending == :repeats(15)
}

test "an avalanche agrees with waves on a table" (sketch: Sketch, max_waves: u8) {
  var game = sketch.game(), table = sketch.table(), seen = List<List<Int>>()
  avalanche = game.run_avalanche(max_waves)
  for wave in avalanche.waves {
    expect not seen.has(table.piles)
    seen.push(table.piles)
    expect wave.fired == table.fire_wave() and wave.piles == table.piles
  }

  expect avalanche.firings == table.firings and game.piles() == table.piles
  match avalanche.ending {
    :settled => expect table.ready().is_empty()
    :repeats(period) => expect seen.find(table.piles) == seen.size - period
    :unfinished =>
      expect seen.size == max_waves and not seen.has(table.piles) and not table.ready().is_empty()
  }
}

test "a cycle that's longer than each piece of an avalanche is only seen by `repeats`" {
  // The pulses line up every 420 waves.
  var game = pulsing_rings([3, 4, 5, 7])
  while game.repeats() is none { expect game.run_avalanche(100).ending == :unfinished }
  expect game.repeats() == 21 and game.move_count() == 21
}

// A limit of no waves would never get to the end.
type WavesAtATime = u64 where 1 <= it <= 4

test "an avalanche in pieces comes to its true end, if `repeats` is asked between them" (
  sketch: Sketch,
  max_waves: WavesAtATime,
) {
  var game = sketch.game()
  while not game.is_settled() and game.repeats() is none { _ = game.run_avalanche(max_waves) }
  match sketch.table().forecast() {
    :settles(outcome) => expect game.piles() == outcome.piles and game.firings() == outcome.firings
    :forever => expect game.repeats() is not none
  }
}

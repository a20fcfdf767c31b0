// Fires wave after wave, and records each one so that the caller can show it.
import ./lemmas
import ./network { Network }
import ./position { Position, repeat_is_endless }
import ./rules { is_next_wave, item }

pub data Wave {
  // The dots that fired together, in increasing order.
  fired: List<Int>,
  // The piles after they fired.
  piles: List<Int>,
}

// Why an avalanche stopped.
pub type Ending =
  // No dot can fire.
  | settled
  // The piles are as they were this many waves ago, so those waves would repeat forever.
  | repeats(Int)
  // It reached the caller's limit on waves first.
  | unfinished

pub data Avalanche {
  waves: List<Wave>,
  // How often each dot fired in this avalanche.
  firings: List<Int>,
  ending: Ending,
}

// Fires waves until the position settles or repeats, or `max_waves` have been fired.
pub fn run(network: Network, edit now: Position, max_waves: u64) -> Avalanche {
  proved require now.is_on(network)
  claim result.describes(old now, now, max_waves)
  claim if result.waves.is_empty() { identical(now, old now) } else { now.has_fired_since(old now) }

  start = now
  var waves = List<Wave>(), seen = Map<List<Int>, Size>()
  spec var trail = List<Position>()
  while not now.is_settled(network) and not seen.has(now.piles) and waves.size < max_waves {
    invariant waves.size <= max_waves and are_waves_between(waves, start, now)
    invariant if waves.is_empty() { identical(now, start) } else { now.has_fired_since(start) }
    invariant trail.size == waves.size
    invariant every at, earlier in trail {
      now.has_fired_since(earlier)
        and earlier.piles == piles_before(start, waves, at)
        and seen.get(earlier.piles) == at
    }

    invariant every piles, at in seen { at < trail.size and trail[at].piles == piles }

    spec trail = trail + [now]
    seen[now.piles] = waves.size
    fired = now.fire_wave(network)
    waves.push(Wave { fired, piles: now.piles })
  }

  ending: Ending = if now.is_settled(network) {
    :settled
  } else if seen.get(now.piles) is some(at) {
    proof repeat_is_endless(trail[at], now)
    :repeats(waves.size - at)
  } else {
    :unfinished
  }

  firings = List.filled_by(now.firings.size, dot => now.firings[dot] - start.firings[dot])
  Avalanche { waves, firings, ending }
}

pub spec fn Avalanche.describes(self, start: Position, end: Position, max_waves: Int) -> Bool {
  @waves.size <= max_waves
    and are_waves_between(@waves, start, end)
    and never_goes_past_a_repeat(@waves, start)
    and @firings.size == end.piles.size
    and (every dot, count in @firings { count == @waves.count(wave => wave.fired.has(dot)) })
    and match @ending {
      :settled => end.is_at_rest()
      :repeats(period) => 1 <= period <= @waves.size
        and piles_before(start, @waves, @waves.size - period) == end.piles
        and end.is_endless()
      :unfinished => @waves.size == max_waves
        and not end.is_at_rest()
        and every at in 0..@waves.size { piles_before(start, @waves, at) != end.piles }
    }
}

// Returns whether each wave follows from the one before, and together they lead from start to end.
spec fn are_waves_between(waves: [Wave], start: Position, end: Position) -> Bool {
  end.has_same_start(start)
    and end.piles == piles_before(start, waves, waves.size)
    and (every at, wave in waves {
      not wave.fired.is_empty()
        and is_next_wave(start.network, piles_before(start, waves, at), wave.fired, wave.piles)
    })
    and (every dot, count in end.firings {
      count == item(start.firings, dot) + waves.count(wave => wave.fired.has(dot))
    })
}

// Returns whether each wave began from piles that the avalanche hadn't had before.
spec fn never_goes_past_a_repeat(waves: [Wave], start: Position) -> Bool {
  every later in 0..waves.size {
    every earlier in 0..later {
      piles_before(start, waves, earlier) != piles_before(start, waves, later)
    }
  }
}

spec fn piles_before(start: Position, waves: [Wave], at: Int) -> [Int] {
  if 0 < at <= waves.size { waves[at - 1].piles } else { start.piles }
}

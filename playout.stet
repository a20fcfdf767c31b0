// Plays a game for a forecast, in whatever order is quickest, until it's clear how it ends.
import ./forecast { Forecast, Outcome, Overflow }
import ./forecast_rules { is_beyond_counting, is_countable, is_true_of }
import ./lemmas
import ./network { Network }
import ./pieces { Pieces }
import ./position { Position }
import ./rules { all_reach_unfired, is_at_most }
import ./tardos

// A sweep that fires fewer than one in this many dots has spent most of its time passing over the
// rest.
const dots_worth_a_firing = 16

// Plays on until the game settles, or every dot in some connected piece has fired. One of those has
// to happen, since a dot that fired forever would make all of its neighbors do so too.
pub fn play_out(network: Network, pieces: Pieces, start: Position, carried: [Int]) -> Forecast
    fails Overflow {
  proved require start.is_on(network) and start.is_on(pieces.network) and carried == start.carried
  claim if succeeds { is_true_of(result, start) } else { is_beyond_counting(start) }
  claim if is_countable(start) { succeeds }
  claim terminates
  claim never panics

  // `has_whole_piece_fired` is slow, and its answer only changes when a dot fires for the first
  // time since the last restart. So it's only asked again once fewer dots are unfired.
  var now = start, unfired_when_asked: Size? = none

  // The recent firing counts before the latest sweep, when no whole piece had fired.
  spec var recent_before_sweep = start.recent
  while not now.is_settled(network) {
    invariant if unfired_when_asked is some(unfired) {
      unfired == recent_before_sweep.count(count => count == 0)
        and is_at_most(recent_before_sweep, now.recent)
        and (every count in recent_before_sweep { count >= 0 })
        and all_reach_unfired(now.network.links, recent_before_sweep)
    }

    decreases now.piles.size * Int.max_value() - now.firings.sum()

    proof sum_bounds(now.firings, count => count, 0, Int.max_value())

    unfired = now.unfired_count(carried)
    if unfired != unfired_when_asked {
      if has_whole_piece_fired(pieces, now, carried) { return :forever }
      unfired_when_asked = unfired
    }

    spec recent_before_sweep = now.recent
    proof tardos.counts_are_bounded(now.network.links, now.placed, now.recent)
    fired = sweep(network, edit now)
    if fired < now.piles.size / dots_worth_a_firing { follow(network, edit now) }
  }

  :settles(outcome_of(now))
}

pub fn outcome_of(take end: Position) -> Outcome {
  Outcome { piles: end.piles, firings: end.firings }
}

// Fires each dot in turn as often as its pile allows, so that a huge pile is spread in few sweeps.
// Returns how many dots fired.
fn sweep(network: Network, edit now: Position) -> Size fails Overflow {
  proved require now.is_on(network)
  claim now.has_same_start(old now)
  claim if fails { is_beyond_counting(now) }
  claim if fails {
    any count in old now.firings { count + now.piles.sum() > Int.max_value() }
  }

  claim is_at_most(old now.firings, now.firings)
  claim if succeeds and not (old now).is_at_rest() { now.firings.sum() > old now.firings.sum() }
  claim never panics

  var fired: Size = 0
  for dot in 0..now.piles.size {
    invariant fired <= dot
    invariant every later in dot..now.piles.size { now.firings[later] == old now.firings[later] }
    invariant now.firings.sum() > old now.firings.sum()
      or (identical(now, old now) and every earlier in 0..dot { not now.is_ready(earlier) })

    if now.refusal(network, dot) is not none { continue }
    if not fire_all_it_can(network, edit now, dot) { fail :too_many_firings }
    fired += 1
  }

  fired
}

// Follows the counters from dot to dot, whichever way they're numbered. A sweep looks at every dot,
// and only takes an avalanche one step if it runs against their order. This stops after about as
// much work as a sweep, so that it never holds up for long a game that sweeps would soon decide.
fn follow(network: Network, edit now: Position) {
  proved require now.is_on(network)
  claim now.has_same_start(old now)
  claim is_at_most(old now.firings, now.firings) and now.firings.sum() >= old now.firings.sum()
  claim never panics

  // The dots from `next` on are waiting to fire, and `is_waiting` keeps one from being there twice.
  var queue = now.ready_dots(network), next: Size = 0, work_left: Int = network.size()
  var is_waiting = List.filled(network.size(), false)
  for at, dot in queue {
    invariant is_waiting.size == network.size() and every each in 0..at { is_waiting[queue[each]] }

    is_waiting[dot] = true
  }

  while work_left > 0 and next < queue.size {
    invariant now.has_same_start(old now) and are_waiting(now, queue, next, is_waiting)
    invariant is_at_most(old now.firings, now.firings)
      and now.firings.sum() >= old now.firings.sum()
    decreases work_left

    dot = queue[next]
    if not fire_all_it_can(network, edit now, dot) { return }  // The next sweep reports this.

    neighbors = network.neighbors[dot]
    next += 1
    is_waiting[dot] = false
    work_left -= neighbors.size
    for neighbor in neighbors {
      invariant are_waiting(now, queue, next, is_waiting)

      if not is_waiting[neighbor] and now.refusal(network, neighbor) is none {
        is_waiting[neighbor] = true
        queue.push(neighbor)
      }
    }
  }
}

// Fires a ready dot as often as its pile allows, all at once. Returns false, and fires nothing, if
// its count would overflow.
fn fire_all_it_can(network: Network, edit now: Position, dot: Size) -> Bool {
  proved require now.is_on(network) and now.is_ready(dot)

  times = now.piles[dot] / network.neighbors[dot].size
  proof lemmas.legal_firing_is_unavoidable(now.network, now.placed, now.recent, dot, times)
  if times > Int.max_value() - now.firings[dot] { return false }
  now.fire(network, dot, times)
  true
}

// A dot that's ready stays ready until it fires.
spec fn are_waiting(now: Position, queue: [Int], next: Int, is_waiting: [Bool]) -> Bool {
  is_waiting.size == now.piles.size and 0 <= next <= queue.size and every at in next..queue.size {
    now.is_ready(queue[at])
      and is_waiting[queue[at]]
      and every earlier in next..at { queue[earlier] != queue[at] }
  }
}

// Returns whether some dot has no path to one that hasn't fired. Drains never fire, so that's a
// piece with no drain, and one firing of each of its dots is a round trip. This is Tardos's test.
// Firings from before the last restart say nothing about the game since, so they don't count.
fn has_whole_piece_fired(pieces: Pieces, now: Position, carried: [Int]) -> Bool {
  proved require now.is_on(pieces.network) and carried == now.carried
  claim if result { now.is_endless() } else { all_reach_unfired(now.network.links, now.recent) }

  reaches_unfired = pieces.spread(now.unfired(carried))
  dot = reaches_unfired.find(false) else return false

  spec trip = reaches_unfired.map(reaches => if reaches { 0 } else { 1 })

  proof lemmas.round_trip_never_settles(now.network, now.placed, now.recent, trip, dot)
  true
}

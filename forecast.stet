// Finds out how a game ends without recording its waves, and without waiting for a repeat, which
// can take longer than a lifetime on a drawing of a few hundred dots.
import ./lemmas
import ./network { Network }
import ./pieces { Pieces }
import ./position { Position }
import ./rules {
  Plan, all_reach_unfired, is_at_most, is_unavoidable, item, link_count, pile_after, settles,
}
import ./tardos
import ./trapping

// What a game's piles and firing counts will be once it has settled.
pub data Outcome { piles: List<Int>, firings: List<Int> }

pub type Forecast =
  // Every order ends, and ends like this.
  | settles(Outcome)
  // No order ends.
  | forever

// The game settles, but some dot would fire more than 2^63 - 1 times. It can only happen if the
// number of counters times the number of dots, added to a count that was carried through a change
// to the drawing or a drag, is more than that too.
pub type Overflow = too_many_firings

// A sweep that fires fewer than one in this many dots has spent most of its time passing over the
// rest.
const dots_worth_a_firing = 16

// Counts the counters in each piece, and if that doesn't decide the game, plays it out.
// `carried` is how often each dot had fired by the last restart.
pub fn of(network: Network, start: Position, carried: [Int]) -> Forecast fails Overflow {
  proved require start.is_on(network) and carried == start.carried
  claim if succeeds { result.is_true_of(start) } else { is_beyond_counting(start) }
  claim if is_countable(start) { succeeds }
  claim if start.is_endless() and has_countable_links(start.network) { succeeds }
  claim terminates

  if start.is_settled(network) { return :settles(outcome_of(start)) }
  pieces = Pieces(network)
  trapped = trapped_counters(network, pieces, start)
  if has_crowded_piece(network, pieces, trapped) { return :forever }

  play_out(network, pieces, start, carried) catch overflow {
    // The trapped counters are few by now, so their counts fit, and they may still be endless.
    if play_out(network, pieces, trapped, trapped.firings) is not :forever { fail overflow }
    :forever
  }
}

// Returns a new game with just the counters that decide whether this one is endless. Those that can
// reach a drain, or are on a dot with no links, always come to rest, so they're left out.
fn trapped_counters(network: Network, pieces: Pieces, start: Position) -> Position {
  proved require start.is_on(network) and start.is_on(pieces.network)
  claim result.is_on(network) and result.is_fresh() and every count in result.firings { count == 0 }
  claim result.is_endless() == start.is_endless()
  claim trapping.are_trapped(network, pieces.leaders, result.piles)
  claim never panics

  never_fires = List.filled_by(network.size(), dot => {
    network.is_drain[dot] or network.neighbors[dot].is_empty()
  })

  comes_to_rest = pieces.spread(never_fires)
  trapped = start.as_new_game_without(comes_to_rest)
  proof trapping.only_piles_matter(start)
  proof trapping.only_trapped_counters_matter(
    network, start.piles, trapped.piles, never_fires, comes_to_rest,
  )

  trapped
}

// Returns whether some piece has more trapped counters than its dots can hold at rest.
fn has_crowded_piece(network: Network, pieces: Pieces, trapped: Position) -> Bool {
  proved require trapped.is_on(network) and trapped.is_on(pieces.network) and trapped.is_fresh()
  proved require trapping.are_trapped(network, pieces.leaders, trapped.piles)
  claim if result { trapped.is_endless() } else { trapped.total <= 2 * network.links.size }
  claim never panics

  // Each piece's surplus is kept at its leader.
  var surpluses = List.filled(network.size(), i128(0))
  for dot, leader in pieces.leaders {
    invariant surpluses.size == network.size() and every each, surplus in surpluses {
      surplus == trapping.surplus(network.links, pieces.leaders, trapped.piles, each, dot)
        and -dot * Int.max_value() <= surplus <= dot * Int.max_value()
    }

    invariant surpluses.sum()
      >= trapped.piles[..dot].sum()
        - range_list(0, dot).sum(each => link_count(network.links, each))

    surpluses[leader] += trapped.piles[dot] - max(network.neighbors[dot].size - 1, 0)
  }

  proof trapping.links_have_two_ends(network.links, network.size())
  leader = surpluses.find_where(surplus => surplus > 0) else return false
  proof trapping.too_many_never_settle(network, pieces.leaders, trapped.piles, leader)
  true
}

// Plays on until the game settles, or every dot in some connected piece has fired. One of those has
// to happen, since a dot that fired forever would make all of its neighbors do so too.
fn play_out(network: Network, pieces: Pieces, start: Position, carried: [Int]) -> Forecast
    fails Overflow {
  proved require start.is_on(network) and start.is_on(pieces.network) and carried == start.carried
  claim if succeeds { result.is_true_of(start) } else { is_beyond_counting(start) }
  claim if is_countable(start) { succeeds }
  claim terminates
  claim never panics

  var now = start, checked_when_unfired = -1

  // These are the recent firing counts as they were before the latest sweep.
  spec var checked = start.recent
  while not now.is_settled(network) {
    invariant checked_when_unfired == -1
      or (checked_when_unfired == checked.count(count => count == 0)
        and is_at_most(checked, now.recent)
        and (every count in checked { count >= 0 })
        and all_reach_unfired(now.network.links, checked))
    decreases now.piles.size * Int.max_value() - now.firings.sum()

    proof sum_bounds(now.firings, count => count, 0, Int.max_value())

    // The answer can only change when a dot fires for the first time since the last restart.
    unfired = now.unfired_count(carried)
    if unfired != checked_when_unfired and has_whole_piece_fired(pieces, now, carried) {
      return :forever
    }

    checked_when_unfired = unfired
    spec checked = now.recent
    proof tardos.counts_are_bounded(now.network.links, now.placed, now.recent)
    fired = sweep(network, edit now)
    if fired < now.piles.size / dots_worth_a_firing { follow(network, edit now) }
  }

  :settles(outcome_of(now))
}

fn outcome_of(take end: Position) -> Outcome { Outcome { piles: end.piles, firings: end.firings } }

// Fires each dot in turn as often as its pile allows, so that a huge pile is spread in few sweeps.
// Returns how many dots fired.
fn sweep(network: Network, edit now: Position) -> Size fails Overflow {
  proved require now.is_on(network)
  claim now.has_same_start(old now)
  claim if fails { is_beyond_counting(now) }
  claim if fails {
    any count in old now.firings { count + now.piles.sum() > Int.max_value() }
  }

  claim is_at_most(old now.firings, now.firings)
  claim if succeeds and not (old now).is_at_rest() { now.firings.sum() > old now.firings.sum() }
  claim never panics

  var fired: Size = 0
  for dot in 0..now.piles.size {
    invariant fired <= dot
    invariant every later in dot..now.piles.size { now.firings[later] == old now.firings[later] }
    invariant now.firings.sum() > old now.firings.sum()
      or (identical(now, old now) and every earlier in 0..dot { not now.is_ready(earlier) })

    if now.refusal(network, dot) is not none { continue }
    times = now.piles[dot] / network.neighbors[dot].size
    proof lemmas.legal_firing_is_unavoidable(now.network, now.placed, now.recent, dot, times)
    if times > Int.max_value() - now.firings[dot] { fail :too_many_firings }
    now.fire(network, dot, times)
    fired += 1
  }

  fired
}

// Follows the counters from dot to dot, whichever way they're numbered. A sweep looks at every dot,
// and only takes an avalanche one step if it runs against their order. This stops after about as
// much work as a sweep, so that it never holds up for long a game that sweeps would soon decide.
fn follow(network: Network, edit now: Position) {
  proved require now.is_on(network)
  claim now.has_same_start(old now)
  claim is_at_most(old now.firings, now.firings) and now.firings.sum() >= old now.firings.sum()
  claim never panics

  // The dots from `next` on are waiting to fire, and `is_waiting` keeps one from being there twice.
  var queue = now.ready_dots(network), next: Size = 0, work_left: Int = network.size()
  var is_waiting = List.filled(network.size(), false)
  for at, dot in queue {
    invariant is_waiting.size == network.size() and every each in 0..at { is_waiting[queue[each]] }

    is_waiting[dot] = true
  }

  while work_left > 0 and next < queue.size {
    invariant now.has_same_start(old now) and are_waiting(now, queue, next, is_waiting)
    invariant is_at_most(old now.firings, now.firings)
      and now.firings.sum() >= old now.firings.sum()
    decreases work_left

    dot = queue[next]
    neighbors = network.neighbors[dot]
    times = now.piles[dot] / neighbors.size
    if times > Int.max_value() - now.firings[dot] { return }  // The next sweep reports this.

    now.fire(network, dot, times)
    next += 1
    is_waiting[dot] = false
    work_left -= neighbors.size
    for neighbor in neighbors {
      invariant are_waiting(now, queue, next, is_waiting)

      if not is_waiting[neighbor] and now.refusal(network, neighbor) is none {
        is_waiting[neighbor] = true
        queue.push(neighbor)
      }
    }
  }
}

// A dot that's ready stays ready until it fires.
spec fn are_waiting(now: Position, queue: [Int], next: Int, is_waiting: [Bool]) -> Bool {
  is_waiting.size == now.piles.size and 0 <= next <= queue.size and every at in next..queue.size {
    now.is_ready(queue[at])
      and is_waiting[queue[at]]
      and every earlier in next..at { queue[earlier] != queue[at] }
  }
}

// Returns whether some dot has no path to one that hasn't fired. Drains never fire, so that's a
// piece with no drain, and one firing of each of its dots is a round trip. This is Tardos's test.
// Firings from before the last restart say nothing about the game since, so they don't count.
fn has_whole_piece_fired(pieces: Pieces, now: Position, carried: [Int]) -> Bool {
  proved require now.is_on(pieces.network) and carried == now.carried
  claim if result { now.is_endless() } else { all_reach_unfired(now.network.links, now.recent) }

  reaches_unfired = pieces.spread(now.unfired(carried))
  dot = reaches_unfired.find(false) else return false

  spec trip = reaches_unfired.map(reaches => if reaches { 0 } else { 1 })

  proof lemmas.round_trip_never_settles(now.network, now.placed, now.recent, trip, dot)
  true
}

pub spec fn Forecast.is_true_of(self, start: Position) -> Bool {
  match self {
    :settles(outcome) => {
      recent = start.since_restart(outcome.firings)
      settles(start.network, start.placed, recent)
        and is_unavoidable(start.network, start.placed, recent)
        and outcome.piles.size == start.piles.size
        and every dot, pile in outcome.piles {
          pile == pile_after(start.network.links, start.placed, recent, dot)
        }
    }
    :forever => start.is_endless()
  }
}

// Returns whether the game can't settle before a firing count has outgrown an Int.
pub spec fn is_beyond_counting(start: Position) -> Bool {
  every plan: Plan {
    if settles(start.network, start.placed, plan.firings) {
      any dot, count in plan.firings { item(start.carried, dot) + count > Int.max_value() }
    }
  }
}

// Returns whether the number of counters times the number of dots fits in an Int, on top of any
// count that was carried through a restart.
pub spec fn is_countable(start: Position) -> Bool {
  every dot in 0..start.piles.size {
    item(start.carried, dot) + start.piles.sum() * start.piles.size <= Int.max_value()
  }
}

// Returns whether the ends of the links times the number of dots fit in an Int, as they do with
// two billion links and two billion dots.
pub spec fn has_countable_links(network: Network) -> Bool {
  2 * network.links.size * network.size() <= Int.max_value()
}

// The counters on a network. This is the only module that can move them.
import ./lemmas
import ./network { BadInput, Network }
import ./rules {
  gain, is_at_most, is_increasing, is_next_wave, is_unavoidable, item, link_count, links_between,
  may_fire, never_settles, once_each, pile_after, settles,
}

// Why a dot can't fire.
pub type Refusal =
  // The number isn't one of the dots.
  | no_such_dot
  // Drains never fire.
  | drain
  // A dot with no links has nobody to give to.
  | no_links
  // The dot needs this many more counters.
  | short_by(Int)

// Returns whether this is the reason to give for a dot that holds `pile`. At most one reason fits.
pub spec fn Refusal.explains(self, network: Network, dot: Int, pile: Int) -> Bool {
  is_dot = 0 <= dot < network.is_drain.size
  needed = link_count(network.links, dot)
  match self {
    :no_such_dot => not is_dot
    :drain => is_dot and network.is_drain[dot]
    :no_links => is_dot and not network.is_drain[dot] and needed == 0
    :short_by(count) => is_dot and not network.is_drain[dot] and count == needed - pile > 0
  }
}

pub type Position {
  pub readonly network: Frozen<Network>,
  // The counters that were put on each dot by hand.
  pub readonly placed: ProofOnly<List<Int>>,
  // The counters on each dot. A drain's pile is what it has swallowed.
  pub readonly piles: List<Int>,
  // How often each dot has fired.
  pub readonly firings: List<Int>,
  pub readonly total: Int,
}
  claim @piles.size == @network.size()
    and @firings.size == @piles.size
    and @placed.size == @piles.size
  claim every pile in @piles { pile >= 0 }
  claim every count in @placed { count >= 0 }
  claim every count in @firings { count >= 0 }
  // No counter appears or vanishes, and each got where it is by crossing links.
  claim @piles.sum() == @total and @placed.sum() == @total
  claim every dot in 0..@piles.size {
    @piles[dot] == pile_after(@network.links, @placed, @firings, dot)
  }
  // Nothing has fired that some other order could have left out.
  claim is_unavoidable(@network, @placed, @firings)
  // A drain has never fired.
  claim every dot in 0..@piles.size {
    if @network.is_drain[dot] { @firings[dot] == 0 }
  }

pub fn Position.new(take network: Frozen<Network>, piles: [Int]) -> Position fails BadInput {
  proved require piles.size == network.size()
  claim succeeds == ((every pile in piles { pile >= 0 }) and piles.sum() <= Int.max_value())
  claim if succeeds {
    identical(result.network, network) and result.piles == piles and result.placed == piles
  }

  claim if succeeds {
    every count in result.firings { count == 0 }
  }

  if piles.first_where(pile => pile < 0) is some(pile) { fail :negative_count(pile) }
  var total = 0
  for pile in piles { total = total.checked_add(pile) else fail :too_many_counters }

  Position { network, placed: proof_only(piles), piles, firings: List.filled(piles.size, 0), total }
}

// Returns the same piles as the start of a new game, in which nothing has fired yet.
pub fn Position.restarted(self) -> Position {
  claim identical(result.network, @network) and result.piles == @piles and result.placed == @piles
  claim every count in result.firings { count == 0 }

  Position { ..self, placed: proof_only(@piles), firings: List.filled(@piles.size, 0) }
}

// Returns a new game with the same piles, except that the marked dots are empty.
pub fn Position.restarted_without(self, marks: [Bool]) -> Position {
  proved require marks.size == @piles.size
  claim identical(result.network, @network) and result.placed == result.piles
  claim every dot, pile in result.piles {
    pile == if marks[dot] { 0 } else { @piles[dot] }
  }

  var piles = @piles, total = @total
  for dot, is_marked in marks {
    if is_marked { total -= replace(edit piles[dot], 0) }
  }

  Position { ..self, placed: proof_only(piles), piles, firings: List.filled(piles.size, 0), total }
}

// Returns why a dot can't fire, or none if it can.
pub fn Position.refusal(self, dot: Int) -> Refusal? {
  claim (result is none) == @is_ready(dot)
  claim if result is some(reason) { reason.explains(@network, dot, item(@piles, dot)) }

  if not 0 <= dot < @piles.size { return :no_such_dot }
  if @network.is_drain[dot] { return :drain }
  needed = @network.neighbors[dot].size
  if needed == 0 { return :no_links }
  if @piles[dot] < needed { :short_by(needed - @piles[dot]) } else { none }
}

pub spec fn Position.is_ready(self, dot: Int) -> Bool {
  0 <= dot < @piles.size and may_fire(@network, dot, @piles[dot])
}

pub fn Position.ready_dots(self) -> List<Int> {
  claim @are_ready_dots(result)

  var ready = List<Int>()
  for dot in 0..@piles.size {
    if @refusal(dot) is none { ready.push(dot) }
  }

  ready
}

// Returns whether a list has just the dots that can fire, in increasing order.
pub spec fn Position.are_ready_dots(self, dots: [Int]) -> Bool {
  is_increasing(dots)
    and (every dot in dots { @is_ready(dot) })
    and (every dot in 0..@piles.size {
      if @is_ready(dot) { dots.has(dot) }
    })
}

// Returns whether no dot can fire.
pub fn Position.is_settled(self) -> Bool {
  claim result == settles(@network, @placed, @firings)

  for dot in 0..@piles.size {
    if @refusal(dot) is none { return false }
  }

  true
}

// Returns whether two positions were played from the same counters on the same network.
pub spec fn Position.has_same_start(self, other: Position) -> Bool {
  identical(@network, other.network) and @placed == other.placed
}

// Fires a dot one or more times in a row. Each caller has to prove that it has the counters.
pub fn Position.fire(edit self, dot: Size, times: Int = 1) {
  proved require @is_ready(dot)
  proved require times >= 1 and @piles[dot] >= times * link_count(@network.links, dot)
  claim @has_same_start(old self)
  claim @firings == (old @firings).with_item_at(dot, old @firings[dot] + times)
  claim every other in 0..@piles.size {
    @piles[other]
      == old @piles[other]
        + times * links_between(@network.links, dot, other)
        - (if other == dot { times * link_count(@network.links, dot) } else { 0 })
  }

  proof lemmas.legal_firing_is_unavoidable(@network, @placed, @firings, dot, times)
  neighbors = @network.neighbors[dot]
  @piles[dot] -= times * neighbors.size
  spec lifted = @piles
  for at, neighbor in neighbors {
    invariant @piles.size == lifted.size and @piles.sum() == lifted.sum() + times * at
    invariant every other in 0..@piles.size {
      @piles[other] == lifted[other] + times * neighbors[..at].count(each => each == other)
    }

    invariant every pile in @piles { pile >= 0 }

    // The counters that are still in hand are part of the total, so the pile can't overflow.
    prove @piles[neighbor] + times <= @piles.sum() + times <= @total
    @piles[neighbor] += times
  }

  @firings[dot] = @firings[dot].checked_add(times) else count_is_full(@firings[dot], times)
  prove every other in 0..@piles.size {
    @piles[other] == pile_after(@network.links, @placed, @firings, other)
  } by {
    lemmas.firing_moves_counters(@network.links, old @firings, dot, times, other)
  }
}

// This is the only panic. No real game reaches it, since a move adds to a count in steps of one.
pub fn count_is_full(count: Int, times: Int) -> never {
  proved require count + times > Int.max_value()

  panic("a dot fires fewer than 2^63 times")
}

// Fires each dot that's ready now, once, and returns those dots. Firing them in turn is the same as
// firing them together, since a dot never takes counters from another.
pub fn Position.fire_wave(edit self) -> List<Int> {
  claim (old self).are_ready_dots(result)
  claim @is_one_wave_after(old self) and is_next_wave(@network, old @piles, result, @piles)
  claim result.is_empty() or @has_fired_since(old self)

  wave = @ready_dots()
  for at, dot in wave {
    invariant every later in at..wave.size { @is_ready(wave[later]) }
    invariant every other in 0..@firings.size {
      @firings[other] == old @firings[other] + Int(wave[..at].has(other))
    }

    @fire(dot)
  }

  prove lemmas.minus(@firings, old @firings) == once_each(wave, @piles.size)
  prove every dot, pile in @piles {
    pile == pile_after(@network.links, old @piles, lemmas.minus(@firings, old @firings), dot)
  } by {
    lemmas.gains_subtract(@network.links, @firings, old @firings, dot)
  }

  wave
}

pub spec fn Position.is_one_wave_after(self, before: Position) -> Bool {
  @has_same_start(before) and every dot in 0..@firings.size {
    @firings[dot] == item(before.firings, dot) + Int(before.is_ready(dot))
  }
}

// Puts more counters on a dot. A drain swallows them at once.
pub fn Position.add(edit self, dot: Int, count: Int) fails BadInput {
  claim succeeds == (0 <= dot < @piles.size and 0 <= count <= Int.max_value() - old @piles.sum())
  claim if succeeds {
    @piles == (old @piles).with_item_at(dot, old @piles[dot] + count)
  }

  claim if fails { identical(self, old self) }
  claim identical(@network, old @network) and @firings == old @firings

  if not 0 <= dot < @piles.size { fail :no_such_dot(dot) }
  if count < 0 { fail :negative_count(count) }
  @total = @total.checked_add(count) else fail :too_many_counters
  @piles[dot] += count
  @placed = proof_only(@placed.with_item_at(dot, @placed[dot] + count))
  proof lemmas.adding_keeps_unavoidable(@network, old @placed, @placed, @firings)
}

// Returns whether legal firings, at least one, lead from `earlier` to this position.
pub spec fn Position.has_fired_since(self, earlier: Position) -> Bool {
  @has_same_start(earlier) and is_at_most(earlier.firings, @firings) and earlier.firings != @firings
}

// Returns whether no order can settle the game from here.
pub spec fn Position.is_endless(self) -> Bool { never_settles(@network, @placed) }

pub proof fn repeat_is_endless(earlier: Position, later: Position) {
  require later.has_fired_since(earlier), later.piles == earlier.piles

  claim later.is_endless()

  trip = lemmas.minus(later.firings, earlier.firings)
  links = later.network.links
  prove every dot in 0..trip.size { links.sum(link => gain(link, trip, dot)) == 0 } by {
    lemmas.gains_subtract(links, later.firings, earlier.firings, dot)
  }

  if trip.find_where(count => count > 0) is some(dot) {
    lemmas.round_trip_never_settles(later.network, later.placed, later.firings, trip, dot)
  }
}

// The counters on a network. This is the only module that can move them.
import ./lemmas
import ./network { BadInput, Network }
import ./rules {
  gain, is_at_most, is_increasing, is_next_wave, is_unavoidable, item, lacks_dot, link_count,
  links_between, may_fire, never_settles, once_each, pile_after, settles,
}

// Why a dot can't fire.
pub type Refusal =
  // The number isn't one of the dots.
  | no_such_dot
  // Drains never fire.
  | drain
  // A dot with no links has nobody to give to.
  | no_links
  // The dot needs this many more counters.
  | short_by(Int)

// Returns whether this is the reason to give for a dot that holds `pile`. At most one reason fits.
pub spec fn Refusal.explains(self, network: Network, dot: Int, pile: Int) -> Bool {
  is_dot = 0 <= dot < network.is_drain.size
  needed = link_count(network.links, dot)
  match self {
    :no_such_dot => not is_dot
    :drain => is_dot and network.is_drain[dot]
    :no_links => is_dot and not network.is_drain[dot] and needed == 0
    :short_by(count) => is_dot and not network.is_drain[dot] and count == needed - pile > 0
  }
}

// Why counters weren't dragged. A drag is refused for the first of these that fits.
pub type BadDrag =
  // This number isn't one of the dots. If neither is, it's the one dragged from.
  | no_such_dot(Int)
  // This number of counters is below zero.
  | negative_count(Int)
  // The dot dragged from is a drain, which keeps what it has swallowed.
  | drain
  // The dot dragged from holds this many too few.
  | short_by(Int)

// A change to the drawing, or a drag. Play begins afresh from either, since the firings before it
// no longer say how the game can end.
pub data Change {
  // Which move it was, counting from 1.
  move_number: Size,
  // How often each dot had fired by then.
  firings: List<Int>,
}

pub type Position {
  pub readonly network: Frozen<Network>,
  pub readonly last_change: Frozen<Change>?,
  // The counters that each dot held after the last change, with those put on it by hand since.
  pub readonly placed: ProofOnly<List<Int>>,
  // How often each dot has fired since the last change.
  pub readonly recent: ProofOnly<List<Int>>,
  // The counters on each dot. A drain's pile is what it has swallowed.
  pub readonly piles: List<Int>,
  // How often each dot has fired since the game began.
  pub readonly firings: List<Int>,
  pub readonly total: Int,
}
  claim @piles.size == @network.size()
    and @firings.size == @piles.size
    and @placed.size == @piles.size
    and @recent.size == @piles.size
  claim if @last_change is some(change) { change.firings.size == @piles.size }
  claim every pile in @piles { pile >= 0 }
  claim every count in @placed { count >= 0 }
  claim every count in @firings { count >= 0 }
  claim every dot, count in @recent {
    0 <= count <= @firings[dot] and @firings[dot] == carried(@last_change, dot) + count
  }
  // No counter appears or vanishes, and each got where it is by crossing links.
  claim @piles.sum() == @total and @placed.sum() == @total
  claim every dot in 0..@piles.size {
    @piles[dot] == pile_after(@network.links, @placed, @recent, dot)
  }
  // Nothing has fired that some other order could have left out.
  claim is_unavoidable(@network, @placed, @recent)
  // No dot has fired while it was a drain.
  claim every dot in 0..@piles.size {
    if @network.is_drain[dot] { @recent[dot] == 0 }
  }

// Returns how many of a dot's firings came before the last change.
pub spec fn carried(last_change: Frozen<Change>?, dot: Int) -> Int {
  if last_change is some(change) { item(change.firings, dot) } else { 0 }
}

pub fn Position.new(take network: Frozen<Network>, piles: [Int]) -> Position fails BadInput {
  proved require piles.size == network.size()
  claim succeeds == ((every pile in piles { pile >= 0 }) and piles.sum() <= Int.max_value())
  claim if succeeds {
    identical(result.network, network) and result.piles == piles and result.placed == piles
  }

  claim if succeeds {
    result.last_change is none and every count in result.firings { count == 0 }
  }

  if piles.first_where(pile => pile < 0) is some(pile) { fail :negative_count(pile) }
  var total = 0
  for pile in piles { total = total.checked_add(pile) else fail :too_many_counters }

  begin(network, piles, total)
}

fn begin(take network: Frozen<Network>, take piles: List<Int>, total: Int) -> Position {
  proved require piles.size == network.size() and piles.sum() == total
  proved require every pile in piles { pile >= 0 }

  firings = List.filled(piles.size, 0)
  Position {
    network,
    last_change: none,
    placed: proof_only(piles),
    recent: proof_only(firings),
    piles,
    firings,
    total,
  }
}

// Returns the same piles as the start of a new game, in which nothing has fired yet.
pub fn Position.restarted(self) -> Position {
  claim identical(result.network, @network) and result.piles == @piles and result.placed == @piles
  claim result.last_change is none and every count in result.firings { count == 0 }

  begin(@network, @piles, @total)
}

// Returns a new game with the same piles, except that the marked dots are empty.
pub fn Position.restarted_without(self, marks: [Bool]) -> Position {
  proved require marks.size == @piles.size
  claim identical(result.network, @network) and result.placed == result.piles
  claim result.last_change is none
  claim every dot, pile in result.piles {
    pile == if marks[dot] { 0 } else { @piles[dot] }
  }

  var piles = @piles, total = @total
  for dot, is_marked in marks {
    if is_marked { total -= replace(edit piles[dot], 0) }
  }

  begin(@network, piles, total)
}

// Returns the same piles and counts on another drawing of the same dots.
pub fn Position.redrawn(self, take network: Network, move_number: Size) -> Position {
  proved require network.size() == @piles.size
  claim identical(result.network.value, network) and result.begins_afresh_at(move_number)
  claim result.piles == @piles and result.firings == @firings

  resume(Frozen.of(network), @piles, @firings, @total, move_number)
}

pub fn Position.with_dot(self, move_number: Size) -> Position {
  claim result.network.links == @network.links and result.begins_afresh_at(move_number)
  claim result.network.is_drain == @network.is_drain + [false]
  claim result.piles == @piles + [0] and result.firings == @firings + [0]

  resume(Frozen.of(@network.with_dot()), @piles + [0], @firings + [0], @total, move_number)
}

// Each caller has to prove that no counter would be lost with the dot.
pub fn Position.without_dot(self, dot: Size, move_number: Size) -> Position {
  proved require dot < @piles.size and @piles[dot] == 0
  claim lacks_dot(result.network.links, @network.links, dot)
    and result.begins_afresh_at(move_number)
  claim result.network.is_drain == @network.is_drain.without(dot)
  claim result.piles == @piles.without(dot) and result.firings == @firings.without(dot)

  var piles = @piles, firings = @firings
  piles.remove(dot)
  firings.remove(dot)
  resume(Frozen.of(@network.without_dot(dot)), piles, firings, @total, move_number)
}

// Returns the position after a drag. It shares this drawing, so it costs nothing for each link.
pub fn Position.dragged(self, from: Size, to: Size, count: Int, move_number: Size) -> Position {
  proved require from < @piles.size and to < @piles.size and from != to
  proved require 0 <= count <= @piles[from]
  claim identical(result.network, @network) and result.begins_afresh_at(move_number)
  claim result.piles
    == @piles.with_item_at(from, @piles[from] - count).with_item_at(to, @piles[to] + count)
  claim result.firings == @firings

  var piles = @piles
  piles[from] -= count
  piles[to] += count
  resume(@network, piles, @firings, @total, move_number)
}

// Undo keeps every position, so this copies the lists, which leaves out their spare room.
fn resume(
  take network: Frozen<Network>,
  piles: [Int],
  firings: [Int],
  total: Int,
  move_number: Size,
) -> Position {
  proved require piles.size == network.size() == firings.size and piles.sum() == total
  proved require (every pile in piles { pile >= 0 }) and every count in firings { count >= 0 }

  Position {
    network,
    last_change: Frozen.of(Change { move_number, firings }),
    placed: proof_only(piles),
    recent: proof_only(piles.map(_ => 0)),
    piles,
    firings,
    total,
  }
}

// Returns whether this move was a change, and left these piles as the start of a new game.
pub spec fn Position.begins_afresh_at(self, move_number: Int) -> Bool {
  @changed_at() == move_number and @placed == @piles and every count in @recent { count == 0 }
}

// Returns which move was the last change, counting from 1, or 0 if there's been none.
pub fn Position.changed_at(self) -> Size {
  if @last_change is some(change) { change.move_number } else { 0 }
}

// Returns, for each dot, whether it has yet to fire since the last change.
pub fn Position.unfired(self) -> List<Bool> {
  claim result == @recent.map(count => count == 0)

  change = @last_change else return @firings.map(count => count == 0)
  List.filled_by(@firings.size, dot => @firings[dot] == change.firings[dot])
}

// A forecast asks this before each sweep, so it doesn't allocate unless there's been a change.
pub fn Position.unfired_count(self) -> Size {
  claim result == @recent.count(count => count == 0)

  if @last_change is none { return @firings.count(count => count == 0) }
  @unfired().count(is_unfired => is_unfired)
}

// Returns firing counts for the whole game, less the firings that came before the last change.
pub spec fn Position.since_change(self, firings: [Int]) -> [Int] {
  claim result.size == firings.size
    and every dot, count in result { count == firings[dot] - carried(@last_change, dot) }

  range_list(0, firings.size).map(dot => firings[dot] - carried(@last_change, dot))
}

// Returns why a dot can't fire, or none if it can.
pub fn Position.refusal(self, dot: Int) -> Refusal? {
  claim (result is none) == @is_ready(dot)
  claim if result is some(reason) { reason.explains(@network, dot, item(@piles, dot)) }

  if not 0 <= dot < @piles.size { return :no_such_dot }
  if @network.is_drain[dot] { return :drain }
  needed = @network.neighbors[dot].size
  if needed == 0 { return :no_links }
  if @piles[dot] < needed { :short_by(needed - @piles[dot]) } else { none }
}

pub spec fn Position.is_ready(self, dot: Int) -> Bool {
  0 <= dot < @piles.size and may_fire(@network, dot, @piles[dot])
}

pub fn Position.ready_dots(self) -> List<Int> {
  claim @are_ready_dots(result)

  var ready = List<Int>()
  for dot in 0..@piles.size {
    if @refusal(dot) is none { ready.push(dot) }
  }

  ready
}

// Returns whether a list has just the dots that can fire, in increasing order.
pub spec fn Position.are_ready_dots(self, dots: [Int]) -> Bool {
  is_increasing(dots)
    and (every dot in dots { @is_ready(dot) })
    and (every dot in 0..@piles.size {
      if @is_ready(dot) { dots.has(dot) }
    })
}

// Returns whether no dot can fire.
pub fn Position.is_settled(self) -> Bool {
  claim result == settles(@network, @placed, @recent)

  for dot in 0..@piles.size {
    if @refusal(dot) is none { return false }
  }

  true
}

// Returns whether two positions were played from the same counters on the same network.
pub spec fn Position.has_same_start(self, other: Position) -> Bool {
  identical(@network, other.network)
    and identical(@last_change, other.last_change)
    and @placed == other.placed
}

// Fires a dot one or more times in a row. Each caller has to prove that it has the counters.
pub fn Position.fire(edit self, dot: Size, times: Int = 1) {
  proved require @is_ready(dot)
  proved require times >= 1 and @piles[dot] >= times * link_count(@network.links, dot)
  claim @has_same_start(old self)
  claim @firings == (old @firings).with_item_at(dot, old @firings[dot] + times)
  claim every other in 0..@piles.size {
    @piles[other]
      == old @piles[other]
        + times * links_between(@network.links, dot, other)
        - (if other == dot { times * link_count(@network.links, dot) } else { 0 })
  }

  proof lemmas.legal_firing_is_unavoidable(@network, @placed, @recent, dot, times)
  neighbors = @network.neighbors[dot]
  @piles[dot] -= times * neighbors.size
  spec lifted = @piles
  for at, neighbor in neighbors {
    invariant @piles.size == lifted.size and @piles.sum() == lifted.sum() + times * at
    invariant every other in 0..@piles.size {
      @piles[other] == lifted[other] + times * neighbors[..at].count(each => each == other)
    }

    invariant every pile in @piles { pile >= 0 }

    // The counters that are still in hand are part of the total, so the pile can't overflow.
    prove @piles[neighbor] + times <= @piles.sum() + times <= @total
    @piles[neighbor] += times
  }

  @firings[dot] = @firings[dot].checked_add(times) else count_is_full(@firings[dot], times)
  @recent = proof_only(@recent.with_item_at(dot, @recent[dot] + times))
  prove every other in 0..@piles.size {
    @piles[other] == pile_after(@network.links, @placed, @recent, other)
  } by {
    lemmas.firing_moves_counters(@network.links, old @recent, dot, times, other)
  }
}

// This is the only panic. No real game reaches it, since a move adds to a count in steps of one.
pub fn count_is_full(count: Int, times: Int) -> never {
  proved require count + times > Int.max_value()

  panic("a dot fires fewer than 2^63 times")
}

// Fires each dot that's ready now, once, and returns those dots. Firing them in turn is the same as
// firing them together, since a dot never takes counters from another.
pub fn Position.fire_wave(edit self) -> List<Int> {
  claim (old self).are_ready_dots(result)
  claim @is_one_wave_after(old self) and is_next_wave(@network, old @piles, result, @piles)
  claim result.is_empty() or @has_fired_since(old self)

  wave = @ready_dots()
  for at, dot in wave {
    invariant every later in at..wave.size { @is_ready(wave[later]) }
    invariant every other in 0..@firings.size {
      @firings[other] == old @firings[other] + Int(wave[..at].has(other))
    }

    @fire(dot)
  }

  prove lemmas.minus(@recent, old @recent) == once_each(wave, @piles.size)
  prove every dot, pile in @piles {
    pile == pile_after(@network.links, old @piles, lemmas.minus(@recent, old @recent), dot)
  } by {
    lemmas.gains_subtract(@network.links, @recent, old @recent, dot)
  }

  wave
}

pub spec fn Position.is_one_wave_after(self, before: Position) -> Bool {
  @has_same_start(before) and every dot in 0..@firings.size {
    @firings[dot] == item(before.firings, dot) + Int(before.is_ready(dot))
  }
}

// Puts more counters on a dot. A drain swallows them at once.
pub fn Position.add(edit self, dot: Int, count: Int) fails BadInput {
  claim succeeds == (0 <= dot < @piles.size and 0 <= count <= Int.max_value() - old @piles.sum())
  claim if succeeds {
    @piles == (old @piles).with_item_at(dot, old @piles[dot] + count)
  }

  claim if fails { identical(self, old self) }
  claim identical(@network, old @network) and @firings == old @firings
  claim identical(@last_change, old @last_change)

  if not 0 <= dot < @piles.size { fail :no_such_dot(dot) }
  if count < 0 { fail :negative_count(count) }
  @total = @total.checked_add(count) else fail :too_many_counters
  @piles[dot] += count
  @placed = proof_only(@placed.with_item_at(dot, @placed[dot] + count))
  proof lemmas.adding_keeps_unavoidable(@network, old @placed, @placed, @recent)
}

// Returns whether legal firings, at least one, lead from `earlier` to this position.
pub spec fn Position.has_fired_since(self, earlier: Position) -> Bool {
  @has_same_start(earlier) and is_at_most(earlier.firings, @firings) and earlier.firings != @firings
}

// Returns whether no order can settle the game from here.
pub spec fn Position.is_endless(self) -> Bool { never_settles(@network, @placed) }

pub proof fn repeat_is_endless(earlier: Position, later: Position) {
  require later.has_fired_since(earlier), later.piles == earlier.piles

  claim later.is_endless()

  trip = lemmas.minus(later.recent, earlier.recent)
  links = later.network.links
  prove every dot in 0..trip.size { links.sum(link => gain(link, trip, dot)) == 0 } by {
    lemmas.gains_subtract(links, later.recent, earlier.recent, dot)
  }

  if trip.find_where(count => count > 0) is some(dot) {
    lemmas.round_trip_never_settles(later.network, later.placed, later.recent, trip, dot)
  }
}

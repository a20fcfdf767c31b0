// The counters on a network. This is the only module that can move them.
import ./lemmas
import ./network { BadInput, Network }
import ./rules {
  gain, is_at_most, is_increasing, is_next_wave, is_unavoidable, item, link_count, links_between,
  may_fire, never_settles, once_each, pile_after, settles,
}

// Why a dot can't fire.
pub type Refusal =
  // The number isn't one of the dots.
  | no_such_dot
  // Drains never fire.
  | drain
  // A dot with no links has nobody to give to.
  | no_links
  // The dot needs this many more counters.
  | short_by(Int)

// Returns whether this is the reason to give for a dot that holds `pile`. At most one reason fits.
pub spec fn Refusal.explains(self, network: Network, dot: Int, pile: Int) -> Bool {
  is_dot = 0 <= dot < network.is_drain.size
  needed = link_count(network.links, dot)
  match self {
    :no_such_dot => not is_dot
    :drain => is_dot and network.is_drain[dot]
    :no_links => is_dot and not network.is_drain[dot] and needed == 0
    :short_by(count) => is_dot and not network.is_drain[dot] and count == needed - pile > 0
  }
}

// Why counters weren't dragged. A drag is refused for the first of these that fits.
pub type BadDrag =
  // This number isn't one of the dots. If neither is, it's the one dragged from.
  | no_such_dot(Int)
  // This number of counters is below zero.
  | negative_count(Int)
  // The dot dragged from is a drain, which keeps what it has swallowed.
  | drain
  // The dot dragged from holds this many too few.
  | short_by(Int)

// A position doesn't hold its drawing, so a copy of one costs nothing for each link. The calls that
// need the drawing are lent it, and have to prove that it's the right one.
pub type Position {
  pub readonly network: ProofOnly<Network>,
  // How often each dot had fired by the last restart, which is a drag or a change to the drawing.
  pub readonly carried: ProofOnly<List<Int>>,
  // The counters that each dot held after the last restart, with those put on it by hand since.
  pub readonly placed: ProofOnly<List<Int>>,
  // How often each dot has fired since the last restart.
  pub readonly recent: ProofOnly<List<Int>>,
  // The counters on each dot. A drain's pile is what it has swallowed.
  pub readonly piles: List<Int>,
  // How often each dot has fired since the game began.
  pub readonly firings: List<Int>,
  pub readonly total: Int,
}
  claim @piles.size == @network.size()
    and @firings.size == @piles.size
    and @placed.size == @piles.size
    and @recent.size == @piles.size
    and @carried.size == @piles.size
  claim every pile in @piles { pile >= 0 }
  claim every count in @placed { count >= 0 }
  claim every count in @firings { count >= 0 }
  claim every dot, count in @recent {
    0 <= count <= @firings[dot] and @firings[dot] == @carried[dot] + count
  }
  // No counter appears or vanishes, and each got where it is by crossing links.
  claim @piles.sum() == @total and @placed.sum() == @total
  claim every dot in 0..@piles.size {
    @piles[dot] == pile_after(@network.links, @placed, @recent, dot)
  }
  // Nothing has fired that some other order could have left out.
  claim is_unavoidable(@network, @placed, @recent)
  // No dot has fired while it was a drain.
  claim every dot in 0..@piles.size {
    if @network.is_drain[dot] { @recent[dot] == 0 }
  }

pub spec fn Position.is_on(self, network: Network) -> Bool { identical(@network, network) }

pub fn Position.new(network: Network, piles: [Int]) -> Position fails BadInput {
  proved require piles.size == network.size()
  claim succeeds == ((every pile in piles { pile >= 0 }) and piles.sum() <= Int.max_value())
  claim if succeeds {
    result.is_on(network)
      and result.piles == piles
      and result.is_fresh()
      and every count in result.firings { count == 0 }
  }

  if piles.first_where(pile => pile < 0) is some(pile) { fail :negative_count(pile) }
  var total = 0
  for pile in piles { total = total.checked_add(pile) else fail :too_many_counters }

  begin(proof_only(network), piles, total)
}

fn begin(network: ProofOnly<Network>, take piles: List<Int>, total: Int) -> Position {
  proved require piles.size == network.size() and piles.sum() == total
  proved require every pile in piles { pile >= 0 }

  firings = List.filled(piles.size, 0)
  Position {
    network,
    carried: proof_only(firings),
    placed: proof_only(piles),
    recent: proof_only(firings),
    piles,
    firings,
    total,
  }
}

// Returns the same piles as the start of a new game, in which nothing has fired yet.
pub fn Position.as_new_game(self) -> Position {
  claim result.is_on(@network) and result.piles == @piles and result.is_fresh()
  claim every count in result.firings { count == 0 }

  begin(@network, @piles, @total)
}

// Returns a new game with the same piles, except that the marked dots are empty.
pub fn Position.as_new_game_without(self, marks: [Bool]) -> Position {
  proved require marks.size == @piles.size
  claim result.is_on(@network)
    and result.is_fresh()
    and every count in result.firings { count == 0 }
  claim every dot, pile in result.piles {
    pile == if marks[dot] { 0 } else { @piles[dot] }
  }

  var piles = @piles, total = @total
  for dot, is_marked in marks {
    if is_marked { total -= replace(edit piles[dot], 0) }
  }

  begin(@network, piles, total)
}

// The proofs of how a game can end rely on its piles having come from `placed` by the `recent`
// firings, all on one drawing. A restart breaks that, so they begin again from the piles as they
// are, and set the counts so far aside. This takes a position's fields and not the position, whose
// claims don't hold until it returns.
fn start_afresh(
  edit carried: ProofOnly<List<Int>>,
  edit placed: ProofOnly<List<Int>>,
  edit recent: ProofOnly<List<Int>>,
  piles: [Int],
  firings: [Int],
) {
  carried = proof_only(firings)
  placed = proof_only(piles)
  recent = proof_only(piles.map(_ => 0))
}

// Carries the piles and the counts over to another drawing of the same dots.
pub fn Position.redraw(edit self, network: Network) {
  proved require network.size() == @piles.size
  claim @is_on(network) and @is_fresh() and @piles == old @piles and @firings == old @firings

  @network = proof_only(network)
  start_afresh(edit @carried, edit @placed, edit @recent, @piles, @firings)
}

// Carries the piles and the counts over to a drawing with one more dot.
pub fn Position.add_dot(edit self, network: Network) {
  proved require network.size() == @piles.size + 1
  claim @is_on(network) and @is_fresh()
  claim @piles == old @piles + [0] and @firings == old @firings + [0]

  @piles.push(0)
  @firings.push(0)
  @network = proof_only(network)
  start_afresh(edit @carried, edit @placed, edit @recent, @piles, @firings)
}

// Carries the piles and the counts over to a drawing that lacks a dot. Each caller has to prove
// that no counter would be lost with it.
pub fn Position.remove_dot(edit self, network: Network, dot: Size) {
  proved require network.size() == @piles.size - 1 and dot < @piles.size and @piles[dot] == 0
  claim @is_on(network) and @is_fresh()
  claim @piles == (old @piles).without(dot) and @firings == (old @firings).without(dot)

  @piles.remove(dot)
  @firings.remove(dot)
  @network = proof_only(network)
  start_afresh(edit @carried, edit @placed, edit @recent, @piles, @firings)
}

// Fails with the first reason that a child's drag can't be made. It's apart from `drag` because
// undo drags counters back, even off a drain.
pub fn Position.check_drag(self, network: Network, from: Int, to: Int, count: Int) fails BadDrag {
  proved require @is_on(network)

  if not 0 <= from < @piles.size { fail :no_such_dot(from) }
  if not 0 <= to < @piles.size { fail :no_such_dot(to) }
  if count < 0 { fail :negative_count(count) }
  if network.is_drain[from] { fail :drain }
  if @piles[from] < count { fail :short_by(count - @piles[from]) }
}

pub fn Position.drag(edit self, from: Size, to: Size, count: Int) {
  proved require from < @piles.size and to < @piles.size and from != to
  proved require 0 <= count <= @piles[from]
  claim @is_on(old @network) and @is_fresh() and @is_one_drag_after(old self, from, to, count)

  @piles[from] -= count
  @piles[to] += count
  start_afresh(edit @carried, edit @placed, edit @recent, @piles, @firings)
}

pub spec fn Position.is_one_drag_after(
  self,
  before: Position,
  from: Int,
  to: Int,
  count: Int,
) -> Bool {
  piles = before.piles
  0 <= from < piles.size
    and 0 <= to < piles.size
    and from != to
    and count >= 0
    and @piles == piles.with_item_at(from, piles[from] - count).with_item_at(to, piles[to] + count)
    and @firings == before.firings
}

// Once undo has put back the piles and the counts, this puts back what the proofs knew of them.
pub fn Position.go_back(edit self, before: ProofOnly<Position>) {
  proved require @piles == before.piles and @firings == before.firings
  claim identical(self, before)

  @network = proof_only(before.network)
  @carried = proof_only(before.carried)
  @placed = proof_only(before.placed)
  @recent = proof_only(before.recent)
}

// Returns whether these piles are as the start of a new game, apart from the counts so far.
pub spec fn Position.is_fresh(self) -> Bool {
  @placed == @piles and @carried == @firings and every count in @recent { count == 0 }
}

// Returns, for each dot, whether it has yet to fire since the last restart.
pub fn Position.unfired(self, carried: [Int]) -> List<Bool> {
  proved require carried == @carried
  claim result == @recent.map(count => count == 0)

  List.filled_by(@firings.size, dot => @firings[dot] == carried[dot])
}

// A forecast asks this before each sweep, so it doesn't allocate.
pub fn Position.unfired_count(self, carried: [Int]) -> Size {
  proved require carried == @carried
  claim result == @recent.count(count => count == 0)

  var unfired: Size = 0
  for dot, count in @firings {
    invariant unfired == @recent[..dot].count(recent => recent == 0)

    unfired += Int(count == carried[dot])
  }

  unfired
}

// Returns firing counts for the whole game, less the firings that came before the last restart.
pub spec fn Position.since_restart(self, firings: [Int]) -> [Int] {
  claim result.size == firings.size
    and every dot, count in result { count == firings[dot] - item(@carried, dot) }

  range_list(0, firings.size).map(dot => firings[dot] - item(@carried, dot))
}

// Returns why a dot can't fire, or none if it can.
pub fn Position.refusal(self, network: Network, dot: Int) -> Refusal? {
  proved require @is_on(network)
  claim (result is none) == @is_ready(dot)
  claim if result is some(reason) { reason.explains(@network, dot, item(@piles, dot)) }

  if not 0 <= dot < @piles.size { return :no_such_dot }
  if network.is_drain[dot] { return :drain }
  needed = network.neighbors[dot].size
  if needed == 0 { return :no_links }
  if @piles[dot] < needed { :short_by(needed - @piles[dot]) } else { none }
}

pub spec fn Position.is_ready(self, dot: Int) -> Bool {
  0 <= dot < @piles.size and may_fire(@network, dot, @piles[dot])
}

pub fn Position.ready_dots(self, network: Network) -> List<Int> {
  proved require @is_on(network)
  claim @are_ready_dots(result)

  var ready = List<Int>()
  for dot in 0..@piles.size {
    if @refusal(network, dot) is none { ready.push(dot) }
  }

  ready
}

// Returns whether a list has just the dots that can fire, in increasing order.
pub spec fn Position.are_ready_dots(self, dots: [Int]) -> Bool {
  is_increasing(dots)
    and (every dot in dots { @is_ready(dot) })
    and (every dot in 0..@piles.size {
      if @is_ready(dot) { dots.has(dot) }
    })
}

// Returns whether no dot can fire.
pub fn Position.is_settled(self, network: Network) -> Bool {
  proved require @is_on(network)
  claim result == @is_at_rest()

  for dot in 0..@piles.size {
    if @refusal(network, dot) is none { return false }
  }

  true
}

pub spec fn Position.is_at_rest(self) -> Bool { settles(@network, @placed, @recent) }

// Returns whether two positions were played from the same counters on the same network.
pub spec fn Position.has_same_start(self, other: Position) -> Bool {
  @is_on(other.network) and @carried == other.carried and @placed == other.placed
}

// Fires a dot one or more times in a row. Each caller has to prove that it has the counters.
pub fn Position.fire(edit self, network: Network, dot: Size, times: Int = 1) {
  proved require @is_on(network) and @is_ready(dot)
  proved require times >= 1 and @piles[dot] >= times * link_count(@network.links, dot)
  claim @has_same_start(old self)
  claim @firings == (old @firings).with_item_at(dot, old @firings[dot] + times)
  claim every other in 0..@piles.size {
    @piles[other]
      == old @piles[other]
        + times * links_between(@network.links, dot, other)
        - (if other == dot { times * link_count(@network.links, dot) } else { 0 })
  }

  proof lemmas.legal_firing_is_unavoidable(@network, @placed, @recent, dot, times)
  neighbors = network.neighbors[dot]
  @piles[dot] -= times * neighbors.size
  spec lifted = @piles
  for at, neighbor in neighbors {
    invariant @piles.size == lifted.size and @piles.sum() == lifted.sum() + times * at
    invariant every other in 0..@piles.size {
      @piles[other] == lifted[other] + times * neighbors[..at].count(each => each == other)
    }

    invariant every pile in @piles { pile >= 0 }

    // The counters that are still in hand are part of the total, so the pile can't overflow.
    prove @piles[neighbor] + times <= @piles.sum() + times <= @total
    @piles[neighbor] += times
  }

  @firings[dot] = @firings[dot].checked_add(times) else count_is_full(@firings[dot], times)
  @recent = proof_only(@recent.with_item_at(dot, @recent[dot] + times))
  prove every other in 0..@piles.size {
    @piles[other] == pile_after(@network.links, @placed, @recent, other)
  } by {
    lemmas.firing_moves_counters(@network.links, old @recent, dot, times, other)
  }
}

// This is the only panic. No real game reaches it, since a move adds to a count in steps of one.
pub fn count_is_full(count: Int, times: Int) -> never {
  proved require count + times > Int.max_value()

  panic("a dot fires fewer than 2^63 times")
}

// Fires each dot that's ready now, once, and returns those dots. Firing them in turn is the same as
// firing them together, since a dot never takes counters from another.
pub fn Position.fire_wave(edit self, network: Network) -> List<Int> {
  proved require @is_on(network)
  claim (old self).are_ready_dots(result)
  claim @is_one_wave_after(old self) and is_next_wave(@network, old @piles, result, @piles)
  claim result.is_empty() or @has_fired_since(old self)

  wave = @ready_dots(network)
  for at, dot in wave {
    invariant every later in at..wave.size { @is_ready(wave[later]) }
    invariant every other in 0..@firings.size {
      @firings[other] == old @firings[other] + Int(wave[..at].has(other))
    }

    @fire(network, dot)
  }

  prove lemmas.minus(@recent, old @recent) == once_each(wave, @piles.size)
  prove every dot, pile in @piles {
    pile == pile_after(@network.links, old @piles, lemmas.minus(@recent, old @recent), dot)
  } by {
    lemmas.gains_subtract(@network.links, @recent, old @recent, dot)
  }

  wave
}

pub spec fn Position.is_one_wave_after(self, before: Position) -> Bool {
  @has_same_start(before) and every dot in 0..@firings.size {
    @firings[dot] == item(before.firings, dot) + Int(before.is_ready(dot))
  }
}

// Puts more counters on a dot. A drain swallows them at once.
pub fn Position.add(edit self, dot: Int, count: Int) fails BadInput {
  claim succeeds == (0 <= dot < @piles.size and 0 <= count <= Int.max_value() - old @piles.sum())
  claim if succeeds {
    @piles == (old @piles).with_item_at(dot, old @piles[dot] + count)
  }

  claim if fails { identical(self, old self) }
  claim identical(@network, old @network) and @firings == old @firings
  claim @carried == old @carried

  if not 0 <= dot < @piles.size { fail :no_such_dot(dot) }
  if count < 0 { fail :negative_count(count) }
  @total = @total.checked_add(count) else fail :too_many_counters
  @piles[dot] += count
  @placed = proof_only(@placed.with_item_at(dot, @placed[dot] + count))
  proof lemmas.adding_keeps_unavoidable(@network, old @placed, @placed, @recent)
}

// Returns whether legal firings, at least one, lead from `earlier` to this position.
pub spec fn Position.has_fired_since(self, earlier: Position) -> Bool {
  @has_same_start(earlier) and is_at_most(earlier.firings, @firings) and earlier.firings != @firings
}

// Returns whether no order can settle the game from here.
pub spec fn Position.is_endless(self) -> Bool { never_settles(@network, @placed) }

pub proof fn repeat_is_endless(earlier: Position, later: Position) {
  require later.has_fired_since(earlier), later.piles == earlier.piles

  claim later.is_endless()

  trip = lemmas.minus(later.recent, earlier.recent)
  links = later.network.links
  prove every dot in 0..trip.size { links.sum(link => gain(link, trip, dot)) == 0 } by {
    lemmas.gains_subtract(links, later.recent, earlier.recent, dot)
  }

  if trip.find_where(count => count > 0) is some(dot) {
    lemmas.round_trip_never_settles(later.network, later.placed, later.recent, trip, dot)
  }
}

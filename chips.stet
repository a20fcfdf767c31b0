// Plays chip-firing games for a C program, which keeps the drawing and the mouse.

// A panic would end the C program, so every index and sum has to be proved safe.
must only panic explicitly

// The C program can't interrupt a call, so each one has to end, even in a game that doesn't.
must terminate

import ./avalanche { Avalanche }
import ./comparison { Comparison }
import ./forecast { Forecast, Overflow }
import ./forecast_rules { has_countable_links, is_beyond_counting, is_countable, is_true_of }
import ./moves { Moves }
import ./network { BadChange, BadInput, Link, Network, is_stray }
import ./position { BadDrag, Position, Refusal }
import ./rules { item, lacks_dot, lacks_latest_link, link_count, links_between, may_fire }

// A game in progress. Dots are numbered from 0, and a list of numbers has one for each dot.
pub type Game { network: Network, now: Position, moves: Moves = Moves.new() }
  claim @now.is_on(@network) and @moves.lead_to(@now)

// Begins a game with one dot for each of `piles`. `drains` names the dots that swallow counters.
export fn Game.new(piles: [Int], links: [Link], drains: [Int]) -> Game fails BadInput {
  claim succeeds
    == ((every link in links { 0 <= link.a < piles.size and 0 <= link.b < piles.size })
      and (every drain in drains { 0 <= drain < piles.size })
      and (every pile in piles { pile >= 0 })
      and piles.sum() <= Int.max_value())
  claim if fails BadInput(reason) {
    match reason {
      :no_such_dot(dot) => is_stray(dot, piles.size, links, drains)
      :negative_count(count) => count < 0 and piles.has(count)
      :too_many_counters => piles.sum() > Int.max_value()
    }
  }

  claim if succeeds {
    result.piles() == piles
      and result.move_count() == 0
      and result.now.is_fresh()
      and (every count in result.firings() { count == 0 })
      and result.network.links == links
      and (every dot in 0..piles.size { result.network.is_drain[dot] == drains.has(dot) })
  }

  claim never panics

  network = Network(piles.size, links, drains)
  Game { now: Position(network, piles), network }
}

// Returns the counters on each dot. A drain's pile is what it has swallowed. The result is lent
// until the next move or undo.
export fn Game.piles(self) -> [Int] { @now.piles }

// Returns how often each dot has fired since the game began. The result is lent until the next move
// or undo.
export fn Game.firings(self) -> [Int] { @now.firings }

// Returns the links in the order in which they were given or drawn, each with its ends in the order
// given. The result is lent until the next move or undo.
export fn Game.links(self) -> [Link] { @network.links }

// Returns the drains, in increasing order.
export fn Game.drains(self) -> List<Int> {
  claim @network.are_drains(result)
  claim never panics

  @network.drains()
}

// Returns how many moves can be undone. A move is a call that added or dragged counters, fired
// something or changed the drawing.
export fn Game.move_count(self) -> Int { @moves.count() }

// Returns the dots that can fire, in increasing order.
export fn Game.ready_dots(self) -> List<Int> {
  claim @now.are_ready_dots(result)
  claim never panics

  @now.ready_dots(@network)
}

// Returns whether no dot can fire.
export fn Game.is_settled(self) -> Bool {
  claim result == every dot, pile in @piles() { not may_fire(@network, dot, pile) }
  claim never panics

  @now.is_settled(@network)
}

// Returns how many moves ago the piles were last as they are now, or none if no move began with
// them. It doesn't look at the piles in the middle of an avalanche, or from before the last drag or
// change to the drawing. No order of firings settles a game that has repeated a position.
export fn Game.repeats(self) -> Int? {
  spec turns = @moves.turns.positions
  spec first = @moves.first_recent_turn()

  claim (result is none) == every at in first..turns.size { turns[at].piles != @piles() }
  claim if result is some(ago) {
    1 <= ago <= turns.size - first
      and turns[turns.size - ago].piles == @piles()
      and every at in turns.size - ago + 1..turns.size { turns[at].piles != @piles() }
  }

  claim if result is not none { @now.is_endless() }
  claim never panics

  @moves.repeats(@now)
}

// Says whether the game will settle if no counters are added or dragged and the drawing stays as it
// is, and if so, how. Its counts include the firings so far. It makes no move.
export fn Game.forecast(self) -> Forecast fails Overflow {
  claim if succeeds { is_true_of(result, @now) } else { is_beyond_counting(@now) }
  claim if is_countable(@now) { succeeds }
  claim if @now.is_endless() and has_countable_links(@network) { succeeds and result is :forever }

  claim never panics

  forecast.of(@network, @now, carried: @moves.carried_firings(@now))
}

// Plays two lists of dots to fire, each from the current position. It makes no move.
export fn Game.compare(self, first: [Int], second: [Int]) -> Comparison {
  claim result.first.describes(@now, first) and result.second.describes(@now, second)
  claim result.is_fair()
  claim if result.first.is_settled and result.second.is_settled {
    result.first.piles == result.second.piles and result.first.firings == result.second.firings
  }

  claim never panics

  comparison.of(@network, @now, first, second)
}

// Puts more counters on a dot, and fires nothing.
export fn Game.add(edit self, dot: Int, count: Int) fails BadInput {
  claim succeeds
    == (0 <= dot < @piles().size and 0 <= count <= Int.max_value() - old @piles().sum())
  claim if fails BadInput(reason) {
    match reason {
      :no_such_dot(named) => named == dot and not 0 <= dot < @piles().size
      :negative_count(named) => named == count < 0
      :too_many_counters => @piles().sum() + count > Int.max_value()
    }
  }

  claim if succeeds {
    @piles() == (old @piles()).with_item_at(dot, old @piles()[dot] + count)
  }

  claim @firings() == old @firings() and identical(@network, old @network)
  claim if succeeds and count > 0 {
    @is_one_turn_after(old self)
  } else {
    identical(self, old self)
  }

  claim never panics

  // This may turn out not to be a move, so undo's copy waits in `before` while `@now` is edited in
  // place. Editing the copy and storing it in `@now` would free the lists that the caller was lent,
  // even in a call that did nothing. No claim would notice that, but hosts/c/lending.c would.
  before = @now
  @now.add(dot, count)
  if count > 0 { @moves.record_turn(before) }
}

// Drags counters from one dot to any other, linked or not, and fires nothing. A drain swallows them
// at once. Dragging none, or from a dot to itself, isn't a move.
export fn Game.drag(edit self, from: Int, to: Int, count: Int) fails BadDrag {
  spec has_both = (old self).has_dot(from) and (old self).has_dot(to)
  spec is_from_drain = (old self).has_dot(from) and (old @network).is_drain[from]
  spec held = item(old @piles(), from)

  claim succeeds == (has_both and not is_from_drain and 0 <= count <= held)
  claim if fails BadDrag(reason) {
    match reason {
      :no_such_dot(named) => not has_both and named == if @has_dot(from) { to } else { from }
      :negative_count(named) => has_both and named == count < 0
      :drain => has_both and count >= 0 and is_from_drain
      :short_by(lack) => has_both and not is_from_drain and lack == count - held > 0
    }
  }

  claim if succeeds and count > 0 and from != to {
    @piles()[from] == held - count
      and @piles()[to] == old @piles()[to] + count
      and @is_one_restart_after(old self)
  } else {
    identical(self, old self)
  }

  // No counter is made or lost, and nothing else is touched.
  claim @piles().sum() == old @piles().sum() and @piles().size == old @piles().size
  claim every dot, pile in @piles() { dot == from or dot == to or pile == old @piles()[dot] }
  claim @firings() == old @firings() and identical(@network, old @network)
  claim never panics

  @now.check_drag(@network, from, to, count)
  if count == 0 or from == to { return }
  @moves.record_restart(:dragged(from, to, count), @now)
  @now.drag(from, to, count)
}

// Fires one dot, which sends a counter along each of its links.
export fn Game.fire(edit self, dot: Int) fails Refusal {
  spec links = (old @network).links

  claim succeeds == may_fire(@network, dot, item(old @piles(), dot))
  claim if fails Refusal(reason) { reason.explains(@network, dot, item(@piles(), dot)) }
  claim if succeeds {
    @firings() == (old @firings()).with_item_at(dot, old @firings()[dot] + 1)
      and every other in 0..@piles().size {
        @piles()[other]
          == old @piles()[other]
            + links_between(links, dot, other)
            - (if other == dot { link_count(links, dot) } else { 0 })
      }
  }

  claim if succeeds { @is_one_turn_after(old self) } else { identical(self, old self) }
  claim @piles().sum() == old @piles().sum() and @now.has_same_start(old @now)
  claim never panics except [position.count_is_full]

  if @now.refusal(@network, dot) is some(refusal) { fail refusal }

  // By now this is sure to be a move, so undo can have its copy at once.
  @moves.record_turn(@now)
  @now.fire(@network, dot)
}

// Fires all the dots that are ready, once each, and returns them in increasing order.
export fn Game.fire_wave(edit self) -> List<Int> {
  claim (old @now).are_ready_dots(result) and @now.is_one_wave_after(old @now)
  claim if result.is_empty() { identical(self, old self) } else { @is_one_turn_after(old self) }
  claim @piles().sum() == old @piles().sum()
  claim never panics except [position.count_is_full]

  before = @now  // As in `add`, this may turn out not to be a move.
  wave = @now.fire_wave(@network)
  if not wave.is_empty() { @moves.record_turn(before) }
  wave
}

// Fires waves until the game settles, or the avalanche comes back to a position that it has been
// in, or `max_waves` have been fired. All of that is one move. It can't see a cycle that's longer
// than `max_waves`, so if you call it again and again, ask `repeats` in between.
export fn Game.run_avalanche(edit self, max_waves: u64) -> Avalanche {
  claim result.describes(old @now, @now, max_waves)
  claim if result.waves.is_empty() {
    identical(self, old self)
  } else {
    @is_one_turn_after(old self)
  }

  claim @piles().sum() == old @piles().sum()
  claim never panics except [position.count_is_full]

  before = @now  // As in `add`, this may turn out not to be a move.
  record = avalanche.run(@network, edit @now, max_waves)
  if not record.waves.is_empty() { @moves.record_turn(before) }
  record
}

// Adds an ordinary dot with no links, counters or firings, and returns its number.
export fn Game.add_dot(edit self) -> Int {
  claim result == old @piles().size and @is_one_restart_after(old self)
  claim @links() == old @links() and @network.is_drain == (old @network).is_drain + [false]
  claim @piles() == old @piles() + [0] and @firings() == old @firings() + [0]
  claim never panics

  @moves.record_restart(:added_dot, @now)
  @network.add_dot()
  @now.add_dot(@network)
  @now.piles.size - 1
}

// Erases a dot that holds no counters, with its links. Each higher dot's number goes down by one.
export fn Game.erase_dot(edit self, dot: Int) fails BadChange {
  claim succeeds == ((old self).has_dot(dot) and old @piles()[dot] == 0)
  claim if fails BadChange(reason) {
    reason == if @has_dot(dot) { :holds_counters(@piles()[dot]) } else { :no_such_dot(dot) }
  }

  claim if succeeds {
    lacks_dot(@links(), old @links(), dot)
      and @network.is_drain == (old @network).is_drain.without(dot)
      and @piles() == (old @piles()).without(dot)
      and @firings() == (old @firings()).without(dot)
  }

  claim if succeeds { @is_one_restart_after(old self) } else { identical(self, old self) }
  claim @piles().sum() == old @piles().sum()
  claim never panics

  @check_dot(dot)
  if @now.piles[dot] > 0 { fail :holds_counters(@now.piles[dot]) }
  smaller = @network.without_dot(dot)
  former = replace(edit @network, smaller)
  @moves.record_erasure(former, @now)
  @now.remove_dot(@network, dot)
}

// Draws a link after all the others. It can be a loop, or join two dots that already have a link.
export fn Game.draw_link(edit self, a: Int, b: Int) fails BadChange {
  claim succeeds == (@has_dot(a) and @has_dot(b))
  claim if fails BadChange(reason) {
    reason == :no_such_dot(if @has_dot(a) { b } else { a })
  }

  claim if succeeds { @links() == old @links() + [Link { a, b }] }
  claim @network.is_drain == (old @network).is_drain
  claim @piles() == old @piles() and @firings() == old @firings()
  claim if succeeds { @is_one_restart_after(old self) } else { identical(self, old self) }
  claim never panics

  @check_dot(a)
  @check_dot(b)
  @moves.record_restart(:drew_link, @now)
  @network.draw_link(a, b)
  @now.redraw(@network)
}

// Erases the latest link between two dots, which can be named in either order.
export fn Game.erase_link(edit self, a: Int, b: Int) fails BadChange {
  claim succeeds == (links_between(old @links(), a, b) > 0)
  claim if fails BadChange(reason) {
    if @has_dot(a) and @has_dot(b) {
      reason == :no_such_link
    } else {
      reason == :no_such_dot(if @has_dot(a) { b } else { a })
    }
  }

  claim if succeeds { lacks_latest_link(@links(), old @links(), a, b) }
  claim @network.is_drain == (old @network).is_drain
  claim @piles() == old @piles() and @firings() == old @firings()
  claim if succeeds { @is_one_restart_after(old self) } else { identical(self, old self) }
  claim never panics

  @check_dot(a)
  @check_dot(b)
  smaller = @network.without_link(a, b) else fail :no_such_link
  former = replace(edit @network, smaller)
  @moves.record_erasure(former, @now)
  @now.redraw(@network)
}

// Makes a dot a drain, or an ordinary dot again. Its pile stays as it is, so a former drain has
// what it swallowed back in play. Asking for what a dot already is isn't a move.
export fn Game.set_drain(edit self, dot: Int, is_drain: Bool) fails BadChange {
  claim succeeds == @has_dot(dot)
  claim if fails BadChange(reason) { reason == :no_such_dot(dot) }
  claim if succeeds {
    @network.is_drain == (old @network).is_drain.with_item_at(dot, is_drain)
  }

  claim @links() == old @links() and @piles() == old @piles() and @firings() == old @firings()
  claim if succeeds and (old @network).is_drain[dot] != is_drain {
    @is_one_restart_after(old self)
  } else {
    identical(self, old self)
  }

  claim never panics

  @check_dot(dot)
  if @network.is_drain[dot] == is_drain { return }
  @moves.record_restart(:switched_drain(dot), @now)
  @network.switch_drain(dot)
  @now.redraw(@network)
}

// Takes back the last move. Returns false if there's none.
export fn Game.undo(edit self) -> Bool {
  claim result == (old @move_count() > 0)
  claim if result { (old self).is_one_move_after(self) } else { identical(self, old self) }
  claim never panics
  claim never allocates

  @moves.undo(edit @network, edit @now)
}

fn Game.check_dot(self, dot: Int) fails BadChange {
  if not 0 <= dot < @now.piles.size { fail :no_such_dot(dot) }
}

pub spec fn Game.has_dot(self, dot: Int) -> Bool { 0 <= dot < @piles().size }

pub spec fn Game.is_same_as(self, other: Game) -> Bool {
  identical(@network, other.network)
    and identical(@now, other.now)
    and @moves.are_same_as(other.moves)
}

// Every move is a turn or a restart, as moves.stet explains.
pub spec fn Game.is_one_move_after(self, before: Game) -> Bool {
  @is_one_turn_after(before) or @is_one_restart_after(before)
}

pub spec fn Game.is_one_turn_after(self, before: Game) -> Bool {
  @moves.are_one_turn_after(before.moves, before.now)
}

pub spec fn Game.is_one_restart_after(self, before: Game) -> Bool {
  @moves.are_one_restart_after(before.moves, before.now) and @now.is_fresh()
}

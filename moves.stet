// The moves that a game has had, which undo takes back and `repeats` looks through.
//
// A move is a turn or a restart. A turn adds counters or fires, and keeps the whole position before
// it. A restart drags counters or changes the drawing, and keeps just a note of how to undo it.
// Each kind has its own list, and each restart says how many turns came before it:
//
//   The moves       fire, add, drag, fire, draw_link, set_drain, fire
//   turns           the positions before fire, add, fire and fire
//   restarts        drag, draw_link and set_drain
//   turns_before    2, 3 and 3
//
// So the turns from the last restart's `turns_before` on are the latest moves of all.
import ./history { History }
import ./network { Network }
import ./position { Position, repeat_is_endless }
import ./restarts { Restart, UndoNote }

pub type Moves {
  // Both of these are oldest first.
  pub readonly turns: History,
  pub readonly restarts: List<Restart>,
}

pub fn Moves.new() -> Moves { Moves { turns: History.new(), restarts: [] } }

pub fn Moves.count(self) -> Int { @turns.positions.size + @restarts.size }

// Returns the index of the first turn since the last restart, or 0 if there's been no restart.
pub fn Moves.first_recent_turn(self) -> Size {
  if @restarts.last() is some(restart) { restart.turns_before } else { 0 }
}

fn Moves.ends_with_turn(self) -> Bool { @first_recent_turn() < @turns.positions.size }

pub fn Moves.record_turn(edit self, take before: Position) { @turns.push(before) }

// Call this before the restart is made to the position. Only the proofs keep `before`.
pub fn Moves.record_restart(edit self, take note: UndoNote, before: Position) {
  @restarts.push(Restart { note, turns_before: @turns.positions.size, before: proof_only(before) })
}

// Records the restart that erases a dot or a link from `drawing`.
pub fn Moves.record_erasure(edit self, take drawing: Network, before: Position) {
  @record_restart(:erased(Box.of(drawing), Box.of(before)), before)
}

// Takes back the last move. Returns false if there's none.
pub fn Moves.undo(edit self, edit network: Network, edit now: Position) -> Bool {
  proved require now.is_on(network) and @lead_to(now)

  if @ends_with_turn() and @turns.pop() is some(before) {
    now = before
  } else {
    restart = @restarts.pop() else return false
    restart.undo(edit network, edit now)
  }

  true
}

// Returns how many moves ago a turn since the last restart last began with the piles of `now`.
pub fn Moves.repeats(self, now: Position) -> Int? {
  proved require @lead_to(now)
  claim if result is not none { now.is_endless() }

  at = try @turns.find(now.piles, first: @first_recent_turn())
  proof repeat_is_endless(@turns.positions[at], now)
  @turns.positions.size - at
}

// Returns how often each dot had fired by the last restart. A restart keeps no copy of the counts,
// but the first turn after it began with them, and if there's been none, `now` still has them.
pub fn Moves.carried_firings(self, now: Position) -> [Int] {
  proved require @lead_to(now)
  claim result == now.carried

  if @ends_with_turn() { @turns.positions[@first_recent_turn()].firings } else { now.firings }
}

// Returns whether these are the moves that led to `now`.
pub spec fn Moves.lead_to(self, now: Position) -> Bool {
  lead_in_order(@turns.positions, @restarts, now)
}

// Goes back from `now` a move at a time, as undo would.
spec fn lead_in_order(turns: [Position], restarts: [Restart], now: Position) -> Bool {
  decreases turns.size + restarts.size

  first_recent = if restarts.last() is some(restart) { restart.turns_before } else { 0 }
  if first_recent < turns.size {
    previous = turns[turns.size - 1]
    now.is_on(previous.network)
      and now.carried == turns[first_recent].firings
      and (every at in first_recent..turns.size { is_later(now, turns[at]) })
      and lead_in_order(turns[..turns.size - 1], restarts, previous)
  } else if restarts.last() is some(restart) {
    first_recent == turns.size
      and now.is_fresh()
      and restart.led_to(now)
      and lead_in_order(turns, restarts[..restarts.size - 1], restart.before)
  } else {
    now.is_fresh()
  }
}

// Each turn adds counters or else fires something, so a game never stands still between restarts.
spec fn is_later(later: Position, earlier: Position) -> Bool {
  later.piles.sum() > earlier.piles.sum() or later.has_fired_since(earlier)
}

// This leaves out the history's hash table, which undo doesn't shrink and no answer depends on.
pub spec fn Moves.are_same_as(self, other: Moves) -> Bool {
  identical(@turns.positions, other.turns.positions) and identical(@restarts, other.restarts)
}

// Returns whether these are the `earlier` moves, and then a turn that began from `before`.
pub spec fn Moves.are_one_turn_after(self, earlier: Moves, before: Position) -> Bool {
  @count() == earlier.count() + 1
    and identical(@turns.positions, earlier.turns.positions + [before])
    and identical(@restarts, earlier.restarts)
}

// Returns whether these are the `earlier` moves, and then a restart that began from `before`.
pub spec fn Moves.are_one_restart_after(self, earlier: Moves, before: Position) -> Bool {
  @count() == earlier.count() + 1
    and identical(@turns.positions, earlier.turns.positions)
    and @restarts.last() is some(restart)
    and identical(@restarts, earlier.restarts + [restart])
    and identical(restart.before, before)
    and @first_recent_turn() == @turns.positions.size
}

// A restart is a move that drags counters or changes the drawing. This is what undo keeps of one,
// and how it takes one back.
import ./network { Network }
import ./position { Position }

// What a restart did, with as much as undo needs to take it back.
pub type UndoNote =
  // Where the counters came from, where they went, and how many there were.
  | dragged(Size, Size, Int)
  | added_dot
  | drew_link
  | switched_drain(Size)
  // The drawing and the counters as they were before a dot or a link was erased. Putting one back
  // among the others could need memory, which undo may not have.
  | erased(Box<Network>, Box<Position>)

pub data Restart {
  note: UndoNote,
  // How many of the moves before it were turns.
  turns_before: Size,
  before: ProofOnly<Position>,
}

pub fn Restart.undo(take self, edit network: Network, edit now: Position) {
  proved require now.is_on(network) and @led_to(now)
  claim identical(now, old @before) and now.is_on(network)

  Restart { note, before, .. } = take self
  match take note {
    :dragged(from, to, count) => now.drag(to, from, count)
    :added_dot => {
      network.take_back_dot(proof_only(before.network))
      now.remove_dot(network, network.size())
    }
    :drew_link => network.take_back_link(proof_only(before.network))
    :switched_drain(dot) => network.switch_drain(dot)
    :erased(drawing, position) => {
      network = take drawing.value
      now = take position.value
    }
  }

  now.go_back(before)
}

// Returns whether this restart is what led from the position before it to `after`.
pub spec fn Restart.led_to(self, after: Position) -> Bool {
  has_same_counters = after.piles == @before.piles and after.firings == @before.firings
  match @note {
    :dragged(from, to, count) =>
      after.is_on(@before.network) and after.is_one_drag_after(@before, from, to, count)
    :added_dot => after.network.is_one_dot_after(@before.network)
      and after.piles == @before.piles + [0]
      and after.firings == @before.firings + [0]
    :drew_link => after.network.is_one_link_after(@before.network) and has_same_counters
    :switched_drain(dot) =>
      after.network.is_one_switch_after(@before.network, dot) and has_same_counters
    :erased(drawing, position) =>
      @before.is_on(drawing.value) and identical(position.value, @before)
  }
}

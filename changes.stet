// What undo keeps of a drag or a change to the drawing, and how it takes one back.
import ./network { Network }
import ./position { Position }

pub type Kind =
  // Where the counters came from, where they went, and how many there were.
  | dragged(Size, Size, Int)
  // The drawing and the counters as they were.
  | redrew(Box<Network>, Box<Position>)

// Play begins afresh from a change, since the firings before it no longer say how the game can end.
pub data Change {
  kind: Kind,
  // How many of the moves before it were plays, which are those that add counters or fire.
  plays_before: Size,
  before: ProofOnly<Position>,
}

pub fn Change.undo(take self, edit network: Network, edit now: Position) {
  proved require now.is_on(network) and @led_to(now)
  claim identical(now, old @before) and now.is_on(network)

  match take @kind {
    :dragged(from, to, count) => now.drag(to, from, count)
    :redrew(drawing, position) => {
      network = take drawing.value
      now = take position.value
    }
  }

  now.go_back(@before)
}

// Returns whether this change is what turned the position before it into `after`.
pub spec fn Change.led_to(self, after: Position) -> Bool {
  match @kind {
    :dragged(from, to, count) =>
      after.is_on(@before.network) and after.is_one_drag_after(@before, from, to, count)
    :redrew(drawing, position) =>
      @before.is_on(drawing.value) and identical(position.value, @before)
  }
}

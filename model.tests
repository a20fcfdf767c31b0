// The game as children would play it, written from the spec. It shares no logic with the library.
import ./chips { Game }
import ./network { Link }

pub data Table { links: List<Link>, drains: List<Int>, piles: List<Int>, firings: List<Int> }

// Returns where each of a dot's links leads.
fn Table.far_ends(self, dot: Int) -> List<Int> {
  @links.filter(link => link.a == dot or link.b == dot).map(link => link.a + link.b - dot)
}

pub fn Table.can_fire(self, dot: Int) -> Bool {
  not @drains.has(dot) and 0 < @far_ends(dot).size <= @piles[dot]
}

pub fn Table.ready(self) -> List<Int> {
  List.filled_by(@piles.size, dot => Int(dot)).filter(dot => @can_fire(dot))
}

pub fn Table.fire(edit self, dot: Int) {
  for neighbor in @far_ends(dot) {
    @piles[dot] -= 1
    @piles[neighbor] += 1
  }

  @firings[dot] += 1
}

pub fn Table.fire_wave(edit self) -> List<Int> {
  wave = @ready()
  for dot in wave { @fire(dot) }
  wave
}

// A small game for tests to generate. With so few dots, it often has loops, doubled links, lone
// dots and separate pieces.
pub data Sketch { piles: [SmallPile; 5], links: FewLinks, drains: [SmallDot?; 2] }
pub type SmallDot = Int where 0 <= it < 5
pub type SmallPile = Int where 0 <= it <= 6
pub type FewLinks = List<(SmallDot, SmallDot)> where it.size <= 9

pub fn Sketch.table(self) -> Table {
  Table {
    links: @links.map(((a, b)) => Link { a, b }),
    drains: @drains.filter_map(drain => drain.map(dot => Int(dot))),
    piles: @piles.map(pile => Int(pile)),
    firings: List.filled(@piles.size, 0),
  }
}

pub fn Sketch.game(self) -> Game {
  table = @table()
  Game(table.piles, table.links, table.drains) catch _ { panic("every sketch is a valid game") }
}

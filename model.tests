// The game as children would play it, written from the spec. It shares no logic with the library.
import ./avalanche { Avalanche, Ending, Wave }
import ./chips { Game }
import ./comparison { Agreement, Attempt, Comparison }
import ./forecast { Forecast, Outcome }
import ./network { Link }
import ./position { BadDrag, Refusal }

pub data Table {
  links: List<Link>,
  drains: List<Int>,
  piles: List<Int>,
  firings: List<Int>,
  // How often the drawing has been changed, or a counter has been dragged to another dot.
  changes: Int = 0,
}

// Returns where each of a dot's links leads.
fn Table.far_ends(self, dot: Int) -> List<Int> {
  @links.filter(link => link.a == dot or link.b == dot).map(link => link.a + link.b - dot)
}

pub fn Table.can_fire(self, dot: Int) -> Bool {
  not @drains.has(dot) and 0 < @far_ends(dot).size <= @piles[dot]
}

pub fn Table.has_dot(self, dot: Int) -> Bool { 0 <= dot < @piles.size }

pub fn Table.refusal(self, dot: Int) -> Refusal? {
  if not @has_dot(dot) { return :no_such_dot }
  if @can_fire(dot) { return none }
  if @drains.has(dot) { return :drain }
  if @far_ends(dot).is_empty() { :no_links } else { :short_by(@far_ends(dot).size - @piles[dot]) }
}

pub fn Table.ready(self) -> List<Int> {
  List.filled_by(@piles.size, dot => Int(dot)).filter(dot => @can_fire(dot))
}

pub fn Table.fire(edit self, dot: Int) {
  for neighbor in @far_ends(dot) {
    @piles[dot] -= 1
    @piles[neighbor] += 1
  }

  @firings[dot] += 1
}

// Lists every reason that fits, and gives the first.
pub fn Table.drag_refusal(self, from: Int, to: Int, count: Int) -> BadDrag? {
  var reasons = [from, to].filter(dot => not @has_dot(dot)).map(dot => BadDrag.no_such_dot(dot))
  if count < 0 { reasons.push(:negative_count(count)) }
  if @drains.has(from) { reasons.push(:drain) }
  if @piles.get(from) is some(pile) and pile < count { reasons.push(:short_by(count - pile)) }
  reasons.first()
}

// Carries the counters across one at a time.
pub fn Table.drag(edit self, from: Int, to: Int, count: Int) {
  before = @piles
  for _ in 0..count {
    @piles[from] -= 1
    @piles[to] += 1
  }

  if @piles != before { @changes += 1 }
}

pub fn Table.add_dot(edit self) {
  @piles.push(0)
  @firings.push(0)
  @changes += 1
}

// Lines up the dots that are left, and numbers each by its place in the line.
pub fn Table.erase_dot(edit self, erased: Int) {
  left = List.filled_by(@piles.size, dot => Int(dot)).filter(dot => dot != erased)
  @links = @links.filter_map(link => Link { a: try left.find(link.a), b: try left.find(link.b) })
  @drains = @drains.filter_map(drain => left.find(drain).map(dot => Int(dot)))
  @piles = left.map(dot => @piles[dot])
  @firings = left.map(dot => @firings[dot])
  @changes += 1
}

pub fn Table.draw_link(edit self, a: Int, b: Int) {
  @links.push(Link { a, b })
  @changes += 1
}

// Returns false if there's no such link.
pub fn Table.erase_link(edit self, a: Int, b: Int) -> Bool {
  for at in reverse 0..@links.size {
    if [@links[at].a, @links[at].b].sorted() == [a, b].sorted() {
      @links.remove(at)
      @changes += 1
      return true
    }
  }

  false
}

pub fn Table.set_drain(edit self, dot: Int, is_drain: Bool) {
  if @drains.has(dot) == is_drain { return }
  if is_drain { @drains.push(dot) } else { @drains.retain(each => each != dot) }
  @changes += 1
}

// Returns the piles that some firing counts would leave, without playing them one by one.
pub fn Table.piles_after(self, firings: [Int]) -> List<Int> {
  List.filled_by(@piles.size, dot => {
    @piles[dot] + @far_ends(dot).sum(other => firings[other] - firings[dot])
  })
}

pub fn Table.fire_wave(edit self) -> List<Int> {
  wave = @ready()
  for dot in wave { @fire(dot) }
  wave
}

pub fn Table.run_avalanche(edit self, max_waves: u64) -> Avalanche {
  var waves = List<Wave>(), seen = List<List<Int>>()
  var ending: Ending = :unfinished
  for _ in 0..max_waves {
    if @ready().is_empty() or seen.has(@piles) { break }
    seen.push(@piles)
    fired = @fire_wave()
    waves.push(Wave { fired, piles: @piles })
  }

  if seen.find(@piles) is some(at) { ending = :repeats(seen.size - at) }
  if @ready().is_empty() { ending = :settled }
  firings = List.filled_by(@piles.size, dot => Int(waves.count(wave => wave.fired.has(dot))))
  Avalanche { waves, firings, ending }
}

pub fn Table.compare(self, first_order: [Int], second_order: [Int]) -> Comparison {
  first = @attempt(first_order)
  second = @attempt(second_order)
  agreement: Agreement = match (first.piles == second.piles, first.firings == second.firings) {
    _ if first.is_settled and second.is_settled => :settled_alike
    (true, true) => :level
    (true, false) => :same_piles
    (false, _) => :apart
  }

  Comparison { first, second, agreement }
}

fn Table.attempt(self, order: [Int]) -> Attempt {
  var table = Table { ..self, firings: List.filled(@piles.size, 0) }
  for dot in order {
    if not table.can_fire(dot) { break }
    table.fire(dot)
  }

  played = table.firings.sum()
  Attempt {
    played,
    mistake: if played < order.size { table.refusal(order[played]) } else { none },
    piles: table.piles,
    firings: table.firings,
    is_settled: table.ready().is_empty(),
  }
}

// Plays one dot at a time, until the game settles or repeats.
pub fn Table.forecast(self) -> Forecast {
  var table = self, seen = Set<List<Int>>()
  while table.ready().last() is some(dot) {
    if seen.has(table.piles) { return :forever }
    seen.add(table.piles)
    table.fire(dot)
  }

  :settles(Outcome { piles: table.piles, firings: table.firings })
}

// Returns whether a dot has links, but no path to a drain.
pub fn Table.is_sealed_in(self, dot: Int) -> Bool {
  var piece: List<Int> = [dot]
  for _ in @piles {
    for other in piece.flat_map(each => @far_ends(each)) { piece.push_unique(other) }
  }

  not @far_ends(dot).is_empty() and not piece.any(each => @drains.has(each))
}

// A small game for tests to generate. With so few dots, it often has loops, doubled links, lone
// dots and separate pieces.
pub data Sketch { piles: [SmallPile; 5], links: FewLinks, drains: [SmallDot?; 2] }
pub type SmallDot = Int where 0 <= it < 5
pub type SmallPile = Int where 0 <= it <= 6
pub type FewLinks = List<(SmallDot, SmallDot)> where it.size <= 9

pub fn Sketch.table(self) -> Table {
  Table {
    links: @links.map(((a, b)) => Link { a, b }),
    drains: @drains.filter_map(drain => drain.map(dot => Int(dot))),
    piles: @piles.map(pile => Int(pile)),
    firings: List.filled(@piles.size, 0),
  }
}

pub fn Sketch.game(self) -> Game {
  table = @table()
  Game(table.piles, table.links, table.drains) catch _ { panic("every sketch is a valid game") }
}

// A dot that a child points at. Most dots can't fire, so `ready` chooses among those that can.
pub type Pick = ready(SmallDot) | exactly(AnyDot)

// One of a sketch's dots, or a number just outside them.
pub type AnyDot = Int where -1 <= it <= 5

pub fn Table.picked(self, pick: Pick) -> Int {
  match pick {
    :ready(choice) => if @ready().is_empty() { choice } else { @ready()[choice % @ready().size] }
    :exactly(dot) => dot
  }
}

// Returns the dots that a child picks in turn. The child carries on after a mistake.
pub fn Table.order(self, picks: [Pick]) -> List<Int> {
  var table = self, order = List<Int>()
  for pick in picks {
    dot = table.picked(pick)
    if table.can_fire(dot) { table.fire(dot) }
    order.push(dot)
  }

  order
}

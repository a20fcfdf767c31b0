// The game as children would play it on a table, written from the spec. It shares no logic with the
// library, which the test at the foot of this file plays beside it.
import ./avalanche { Avalanche, Ending, Wave }
import ./chips { Game }
import ./comparison { Agreement, Attempt, Comparison }
import ./forecast { Forecast, Outcome }
import ./network { BadChange, BadInput, Link }
import ./position { BadDrag, Refusal }

pub data Table {
  links: List<Link>,
  drains: List<Int>,
  piles: List<Int>,
  firings: List<Int>,
  // How often the drawing has been changed, or a counter has been dragged to another dot.
  restarts: Int = 0,
}

// Returns where each of a dot's links leads.
fn Table.far_ends(self, dot: Int) -> List<Int> {
  @links.filter(link => link.a == dot or link.b == dot).map(link => link.a + link.b - dot)
}

pub fn Table.can_fire(self, dot: Int) -> Bool {
  not @drains.has(dot) and 0 < @far_ends(dot).size <= @piles[dot]
}

pub fn Table.has_dot(self, dot: Int) -> Bool { 0 <= dot < @piles.size }

pub fn Table.refusal(self, dot: Int) -> Refusal? {
  if not @has_dot(dot) { return :no_such_dot }
  if @can_fire(dot) { return none }
  if @drains.has(dot) { return :drain }
  if @far_ends(dot).is_empty() { :no_links } else { :short_by(@far_ends(dot).size - @piles[dot]) }
}

pub fn Table.ready(self) -> List<Int> {
  List.filled_by(@piles.size, dot => Int(dot)).filter(dot => @can_fire(dot))
}

pub fn Table.fire(edit self, dot: Int) {
  for neighbor in @far_ends(dot) {
    @piles[dot] -= 1
    @piles[neighbor] += 1
  }

  @firings[dot] += 1
}

// Lists every reason that fits, and gives the first.
pub fn Table.drag_refusal(self, from: Int, to: Int, count: Int) -> BadDrag? {
  var reasons = [from, to].filter(dot => not @has_dot(dot)).map(dot => BadDrag.no_such_dot(dot))
  if count < 0 { reasons.push(:negative_count(count)) }
  if @drains.has(from) { reasons.push(:drain) }
  if @piles.get(from) is some(pile) and pile < count { reasons.push(:short_by(count - pile)) }
  reasons.first()
}

// Carries the counters across one at a time.
pub fn Table.drag(edit self, from: Int, to: Int, count: Int) {
  before = @piles
  for _ in 0..count {
    @piles[from] -= 1
    @piles[to] += 1
  }

  if @piles != before { @restarts += 1 }
}

pub fn Table.add_dot(edit self) {
  @piles.push(0)
  @firings.push(0)
  @restarts += 1
}

// Lines up the dots that are left, and numbers each by its place in the line.
pub fn Table.erase_dot(edit self, erased: Int) {
  left = List.filled_by(@piles.size, dot => Int(dot)).filter(dot => dot != erased)
  @links = @links.filter_map(link => Link { a: try left.find(link.a), b: try left.find(link.b) })
  @drains = @drains.filter_map(drain => left.find(drain).map(dot => Int(dot)))
  @piles = left.map(dot => @piles[dot])
  @firings = left.map(dot => @firings[dot])
  @restarts += 1
}

pub fn Table.draw_link(edit self, a: Int, b: Int) {
  @links.push(Link { a, b })
  @restarts += 1
}

// Returns false if there's no such link.
pub fn Table.erase_link(edit self, a: Int, b: Int) -> Bool {
  for at in reverse 0..@links.size {
    if [@links[at].a, @links[at].b].sorted() == [a, b].sorted() {
      @links.remove(at)
      @restarts += 1
      return true
    }
  }

  false
}

pub fn Table.set_drain(edit self, dot: Int, is_drain: Bool) {
  if @drains.has(dot) == is_drain { return }
  if is_drain { @drains.push(dot) } else { @drains.retain(each => each != dot) }
  @restarts += 1
}

// Returns the piles that some firing counts would leave, without playing them one by one.
pub fn Table.piles_after(self, firings: [Int]) -> List<Int> {
  List.filled_by(@piles.size, dot => {
    @piles[dot] + @far_ends(dot).sum(other => firings[other] - firings[dot])
  })
}

pub fn Table.fire_wave(edit self) -> List<Int> {
  wave = @ready()
  for dot in wave { @fire(dot) }
  wave
}

pub fn Table.run_avalanche(edit self, max_waves: u64) -> Avalanche {
  var waves = List<Wave>(), seen = List<List<Int>>()
  var ending: Ending = :unfinished
  for _ in 0..max_waves {
    if @ready().is_empty() or seen.has(@piles) { break }
    seen.push(@piles)
    fired = @fire_wave()
    waves.push(Wave { fired, piles: @piles })
  }

  if seen.find(@piles) is some(at) { ending = :repeats(seen.size - at) }
  if @ready().is_empty() { ending = :settled }
  firings = List.filled_by(@piles.size, dot => Int(waves.count(wave => wave.fired.has(dot))))
  Avalanche { waves, firings, ending }
}

pub fn Table.compare(self, first_order: [Int], second_order: [Int]) -> Comparison {
  first = @attempt(first_order)
  second = @attempt(second_order)
  agreement: Agreement = match (first.piles == second.piles, first.firings == second.firings) {
    _ if first.is_settled and second.is_settled => :settled_alike
    (true, true) => :level
    (true, false) => :same_piles
    (false, _) => :apart
  }

  Comparison { first, second, agreement }
}

fn Table.attempt(self, order: [Int]) -> Attempt {
  var table = Table { ..self, firings: List.filled(@piles.size, 0) }
  for dot in order {
    if not table.can_fire(dot) { break }
    table.fire(dot)
  }

  played = table.firings.sum()
  Attempt {
    played,
    mistake: if played < order.size { table.refusal(order[played]) } else { none },
    piles: table.piles,
    firings: table.firings,
    is_settled: table.ready().is_empty(),
  }
}

// Plays one dot at a time, until the game settles or repeats.
pub fn Table.forecast(self) -> Forecast {
  var table = self, seen = Set<List<Int>>()
  while table.ready().last() is some(dot) {
    if seen.has(table.piles) { return :forever }
    seen.add(table.piles)
    table.fire(dot)
  }

  :settles(Outcome { piles: table.piles, firings: table.firings })
}

// Returns whether a dot has links, but no path to a drain.
pub fn Table.is_sealed_in(self, dot: Int) -> Bool {
  var piece: List<Int> = [dot]
  for _ in @piles {
    for other in piece.flat_map(each => @far_ends(each)) { piece.push_unique(other) }
  }

  not @far_ends(dot).is_empty() and not piece.any(each => @drains.has(each))
}

// A small game for tests to generate. With so few dots, it often has loops, doubled links, lone
// dots and separate pieces.
pub data Sketch { piles: [SmallPile; 5], links: FewLinks, drains: [SmallDot?; 2] }
pub type SmallDot = Int where 0 <= it < 5
pub type SmallPile = Int where 0 <= it <= 6
pub type FewLinks = List<(SmallDot, SmallDot)> where it.size <= 9

pub fn Sketch.table(self) -> Table {
  Table {
    links: @links.map(((a, b)) => Link { a, b }),
    drains: @drains.filter_map(drain => drain.map(dot => Int(dot))),
    piles: @piles.map(pile => Int(pile)),
    firings: List.filled(@piles.size, 0),
  }
}

pub fn Sketch.game(self) -> Game {
  table = @table()
  Game(table.piles, table.links, table.drains) catch _ { panic("every sketch is a valid game") }
}

// A dot that a child points at. Most dots can't fire, so `ready` chooses among those that can.
type Pick = ready(SmallDot) | exactly(AnyDot)

// One of a sketch's dots, or a number just outside them.
type AnyDot = Int where -1 <= it <= 5

fn Table.picked(self, pick: Pick) -> Int {
  match pick {
    :ready(choice) => if @ready().is_empty() { choice } else { @ready()[choice % @ready().size] }
    :exactly(dot) => dot
  }
}

// Returns the dots that a child picks in turn. The child carries on after a mistake.
fn Table.order(self, picks: [Pick]) -> List<Int> {
  var table = self, order = List<Int>()
  for pick in picks {
    dot = table.picked(pick)
    if table.can_fire(dot) { table.fire(dot) }
    order.push(dot)
  }

  order
}

// One call that a leader might make, rightly or not.
type Step =
  | add(AnyDot, AnyCount)
  | drag(AnyDot, AnyDot, AnyCount)
  | fire(Pick)
  | wave
  | avalanche(FewWaves)
  | add_dot
  | erase_dot(AnyDot)
  | draw_link(AnyDot, AnyDot)
  | erase_link(AnyDot, AnyDot)
  | set_drain(AnyDot, Bool)
  | undo
  | forecast
  | compare(List<Pick>, List<Pick>)

type AnyCount = Int where -1 <= it <= 6
type FewWaves = u64 where it <= 12

test "a game agrees with counters on a table" (sketch: Sketch, steps: List<Step>) {
  var game = sketch.game(), table = sketch.table(), earlier = List<Table>()
  for step in steps {
    before = table
    match step {
      :add(dot, count) => check_add(edit game, edit table, dot, count)
      :drag(from, to, count) => check_drag(edit game, edit table, from, to, count)
      :fire(pick) => check_fire(edit game, edit table, table.picked(pick))
      :wave => expect game.fire_wave() == table.fire_wave()
      :avalanche(max_waves) =>
        expect game.run_avalanche(max_waves) == table.run_avalanche(max_waves)
      :add_dot => check_add_dot(edit game, edit table)
      :erase_dot(dot) => check_erase_dot(edit game, edit table, dot)
      :draw_link(a, b) => check_draw_link(edit game, edit table, a, b)
      :erase_link(a, b) => check_erase_link(edit game, edit table, a, b)
      :set_drain(dot, is_drain) => check_set_drain(edit game, edit table, dot, is_drain)
      :undo => {
        expect game.undo() == not earlier.is_empty()
        if earlier.pop() is some(restored) { table = restored }
      }
      :forecast => expect game.forecast() == table.forecast()
      :compare(first, second) => check_compare(game, table, table.order(first), table.order(second))
    }

    if step is not :undo and table != before { earlier.push(before) }
    check_position(game, table, earlier)
  }
}

// `earlier` has the table as it was before each move, oldest first.
fn check_position(game: Game, table: Table, earlier: [Table]) {
  expect game.piles() == table.piles and game.firings() == table.firings
  expect game.ready_dots() == table.ready() and game.is_settled() == table.ready().is_empty()
  expect game.links() == table.links and game.drains() == Set.of(table.drains).keys().sorted()
  expect game.move_count() == earlier.size
  expect game.repeats()
    == earlier.reversed()
      .find_where(was => was.piles == table.piles and was.restarts == table.restarts)
      .map(at => at + 1)
}

fn check_add(edit game: Game, edit table: Table, dot: Int, count: Int) {
  if not table.has_dot(dot) {
    expect game.add(dot, count) fails BadInput.no_such_dot(dot)
  } else if count < 0 {
    expect game.add(dot, count) fails BadInput.negative_count(count)
  } else {
    game.add(dot, count)
    table.piles[dot] += count
  }
}

fn check_drag(edit game: Game, edit table: Table, from: Int, to: Int, count: Int) {
  if table.drag_refusal(from, to, count) is some(reason) {
    expect game.drag(from, to, count) fails BadDrag(given) and given == reason
  } else {
    game.drag(from, to, count)
    table.drag(from, to, count)
  }
}

fn check_fire(edit game: Game, edit table: Table, dot: Int) {
  if table.refusal(dot) is some(reason) {
    expect game.fire(dot) fails Refusal(given) and given == reason
  } else {
    game.fire(dot)
    table.fire(dot)
  }
}

fn check_add_dot(edit game: Game, edit table: Table) {
  expect game.add_dot() == table.piles.size
  table.add_dot()
}

fn check_erase_dot(edit game: Game, edit table: Table, dot: Int) {
  if not table.has_dot(dot) {
    expect game.erase_dot(dot) fails BadChange.no_such_dot(dot)
  } else if table.piles[dot] != 0 {
    expect game.erase_dot(dot) fails BadChange.holds_counters(count) and count == table.piles[dot]
  } else {
    game.erase_dot(dot)
    table.erase_dot(dot)
  }
}

fn check_draw_link(edit game: Game, edit table: Table, a: Int, b: Int) {
  if [a, b].first_where(dot => not table.has_dot(dot)) is some(stray) {
    expect game.draw_link(a, b) fails BadChange.no_such_dot(stray)
  } else {
    game.draw_link(a, b)
    table.draw_link(a, b)
  }
}

fn check_erase_link(edit game: Game, edit table: Table, a: Int, b: Int) {
  if [a, b].first_where(dot => not table.has_dot(dot)) is some(stray) {
    expect game.erase_link(a, b) fails BadChange.no_such_dot(stray)
  } else if table.erase_link(a, b) {
    game.erase_link(a, b)
  } else {
    expect game.erase_link(a, b) fails BadChange.no_such_link
  }
}

fn check_set_drain(edit game: Game, edit table: Table, dot: Int, is_drain: Bool) {
  if not table.has_dot(dot) {
    expect game.set_drain(dot, is_drain) fails BadChange.no_such_dot(dot)
  } else {
    game.set_drain(dot, is_drain)
    table.set_drain(dot, is_drain)
  }
}

fn check_compare(game: Game, table: Table, first: [Int], second: [Int]) {
  expect game.compare(first, second) == table.compare(first, second)
}

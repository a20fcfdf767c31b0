import ./network { Network }

type Pile = Int where 0 <= it < 40
type Operation = push(Pile, Pile) | push_many | pop | pop_many

fn position_with(piles: [Int]) -> Position { Position(Network(piles.size, [], []), piles) }

test "a history finds what a search from its end would, as its table grows" (
  operations: [Operation; 12],
) {
  var history = History.new(), plain = List<List<Int>>()
  for operation in operations {
    var added = List<List<Int>>(), removed = 0
    match operation {
      :push(a, b) => added = [[a, b]]
      :push_many => added = List.filled_by(30, at => [at % 7, plain.size % 3])
      :pop => removed = 1
      :pop_many => removed = 20
    }

    for piles in added {
      history.push(position_with(piles))
      plain.push(piles)
    }

    for _ in 0..removed { expect history.pop()?.piles == plain.pop() }
    for piles in added + [[0, 0], [3, 1]] {
      latest = plain.find_last_where(earlier => earlier == piles)
      expect history.find(piles, first: 0) == latest
      if latest is some(at) {
        expect history.find(piles, first: at) == at and history.find(piles, first: at + 1) is none
      }
    }
  }
}

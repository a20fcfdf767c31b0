// The positions that a game has had, with a hash table that finds one by its piles. Every move pays
// for the table, and a Map would make a small game's moves much slower and larger.
import splitmix
import ./position { Position }

// Positions are numbered from 1, so that 0 can end a chain.
pub type History {
  // Oldest first.
  pub readonly positions: List<Position>,
  // One for each position. Those in the same bucket form a chain, which runs back in time.
  entries: List<Entry>,
  // The number of the latest position in each bucket.
  buckets: List<Size>,
}
  claim @entries.size == @positions.size
    and every at, entry in @entries { entry.fingerprint == fingerprint_of(@positions[at].piles) }
  claim are_chained(@entries, @buckets, @entries.size)

type Entry { fingerprint: u64, previous: Size }

// The table grows when its chains are this long on average. Shorter chains would make a question
// faster, but every move slower, since less of the table would stay in the processor's cache.
const chain_length = 8

pub fn History.new() -> History {
  claim result.positions.is_empty()

  History { positions: [], entries: [], buckets: [0] }
}

pub fn History.push(edit self, take position: Position) {
  claim identical(@positions, old @positions + [old position])

  if @entries.size >= chain_length * @buckets.size {
    @buckets = List.filled(4 * @buckets.size, 0)
    for at in 0..@entries.size { chain(edit @entries, edit @buckets, at) }
  }

  @entries.push(Entry { fingerprint: fingerprint_of(position.piles), previous: 0 })
  chain(edit @entries, edit @buckets, @positions.size)
  @positions.push(position)
}

pub fn History.pop(edit self) -> Position? {
  claim if result is some(position) {
    identical(old @positions, @positions + [position])
  } else {
    @positions.is_empty() and identical(self, old self)
  }

  entry = try @entries.pop()
  @buckets[bucket_of(entry.fingerprint, @buckets.size)] = entry.previous
  @positions.pop()
}

// Returns the index of the latest position with these piles, looking back no further than `first`.
pub fn History.find(self, piles: [Int], first: Size) -> Size? {
  claim (result is none) == every at in first..@positions.size { @positions[at].piles != piles }
  claim if result is some(found) {
    first <= found < @positions.size
      and @positions[found].piles == piles
      and every at in found + 1..@positions.size { @positions[at].piles != piles }
  }

  if first >= @positions.size { return none }
  fingerprint = fingerprint_of(piles)
  bucket = bucket_of(fingerprint, @buckets.size)
  var number = @buckets[bucket]
  while number > first {
    invariant number == 0 or bucket_of(@entries[number - 1].fingerprint, @buckets.size) == bucket
    decreases number

    // Equal piles are in the same bucket, so the chain skips none of them.
    invariant every later in number..@positions.size { @positions[later].piles != piles }

    at = number - 1
    if @entries[at].fingerprint == fingerprint and @positions[at].piles == piles { return at }
    number = @entries[at].previous
  }

  none
}

// Puts an entry at the head of its bucket's chain.
fn chain(edit entries: List<Entry>, edit buckets: List<Size>, at: Size) {
  proved require at < entries.size and are_chained(entries, buckets, at)
  claim are_chained(entries, buckets, at + 1)

  bucket = bucket_of(entries[at].fingerprint, buckets.size)
  entries[at].previous = replace(edit buckets[bucket], at + 1)
}

fn bucket_of(fingerprint: u64, bucket_count: Size) -> Size {
  proved require bucket_count > 0
  claim result < bucket_count

  Size(fingerprint % u64(bucket_count))
}

// Different piles seldom have the same fingerprint, and if they do, that only costs a comparison.
fn fingerprint_of(piles: [Int]) -> u64 {
  var sum: u64 = 0, salt: u64 = 0
  for pile in piles {
    salt +%= splitmix.increment
    sum +%= splitmix.mix(u64.wrap(pile) +% salt)
  }

  sum
}

// Returns whether the first `count` entries are each in their bucket's chain, in order.
spec fn are_chained(entries: [Entry], buckets: [Size], count: Int) -> Bool {
  buckets.size > 0
    and count <= entries.size
    and (every bucket, number in buckets {
      is_latest(number, bucket, buckets.size, entries, count)
    })
    and every at in 0..count {
      is_latest(
        entries[at].previous,
        entries[at].fingerprint % buckets.size,
        buckets.size,
        entries,
        at,
      )
    }
}

// Returns whether `number` is that of the latest of the first `count` entries to be in a bucket.
spec fn is_latest(
  number: Int,
  bucket: Int,
  bucket_count: Int,
  entries: [Entry],
  count: Int,
) -> Bool {
  bucket_count > 0
    and 0 <= number <= count <= entries.size
    and (number == 0 or entries[number - 1].fingerprint % bucket_count == bucket)
    and every later in number..count { entries[later].fingerprint % bucket_count != bucket }
}

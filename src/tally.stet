// A sparse list of signed amounts. Two tallies with the same amounts are equal, so a search can use
// one as a key.

pub data Entry { key: Size, amount: Int }

// The entries are in order of their keys, and none is zero.
pub type Tally { pub readonly entries: List<Entry> = [] }

pub fn Tally.new() -> Tally { Tally {} }

pub fn Tally.get(self, key: Size) -> Int {
  @entries.first_where(entry => entry.key == key)?.amount else 0
}

pub fn Tally.add(edit self, key: Size, amount: Int) {
  at = @entries.partition_point(entry => entry.key < key)
  if @entries.get(at)?.key != key { @entries.insert(at, Entry { key, amount: 0 }) }

  @entries[at].amount += amount
  if @entries[at].amount == 0 { _ = @entries.remove(at) }
}

pub fn Tally.add_all(edit self, other: Tally, times: Int) {
  for entry in other.entries { @add(entry.key, entry.amount * times) }
}

test "the order of additions doesn't matter, and amounts that cancel leave nothing" (
  additions: List<(u8, i8)>,
) {
  var forward = Tally(), backward = Tally()
  for (key, amount) in additions { forward.add(key, amount) }
  for (key, amount) in additions.reversed() { backward.add(key, amount) }
  expect forward == backward

  forward.add_all(backward, -1)
  expect forward == Tally()
}

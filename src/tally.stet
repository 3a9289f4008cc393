// A sparse list of signed amounts. Two tallies with the same amounts are equal, so a search can use
// one as a key.

pub data Entry { key: Size, amount: Int }

pub type Tally { pub readonly entries: List<Entry> = [] }
  // The entries are in order of their keys, and none is zero.
  claim every at, entry in @entries {
    entry.amount != 0 and every earlier in 0..at { @entries[earlier].key < entry.key }
  }

pub spec fn amount_in(entries: [Entry], key: Int) -> Int {
  entries.sum(entry => if entry.key == key { entry.amount } else { 0 })
}

pub spec fn Tally.amount(self, key: Int) -> Int { amount_in(@entries, key) }

// A key's amount is that of its one entry, or zero if it has none.
pub proof fn entries_are_amounts(tally: Tally) {
  claim every entry in tally.entries { tally.amount(entry.key) == entry.amount }
  claim every key: Int {
    tally.amount(key) == 0 or any entry in tally.entries { entry.key == key }
  }
}

spec fn fits_an_int(amount: Int) -> Bool { -(1 << 63) <= amount < 1 << 63 }

pub fn Tally.new() -> Tally { Tally {} }

pub fn Tally.get(self, key: Size) -> Int {
  claim result == @amount(key)

  @entries.first_where(entry => entry.key == key)?.amount else 0
}

pub fn Tally.add(edit self, key: Size, amount: Int) {
  proved require fits_an_int(@amount(key) + amount)
  claim every other: Int {
    @amount(other) == (old self).amount(other) + if other == key { amount } else { 0 }
  }

  at = @entries.partition_point(entry => entry.key < key)
  if @entries.get(at)?.key != key { @entries.insert(at, Entry { key, amount: 0 }) }

  @entries[at].amount += amount
  if @entries[at].amount == 0 { _ = @entries.remove(at) }
}

pub fn Tally.add_all(edit self, other: Tally, times: Int) {
  proved require every key: Size {
    fits_an_int(other.amount(key) * times) and fits_an_int(@amount(key) + other.amount(key) * times)
  }

  claim every key: Int {
    @amount(key) == (old self).amount(key) + other.amount(key) * times
  }

  proof entries_are_amounts(other)
  for done, entry in other.entries {
    invariant every key: Int {
      @amount(key) == (old self).amount(key) + amount_in(other.entries[..done], key) * times
    }

    prove amount_in(other.entries[..done], entry.key) == 0
    @add(entry.key, entry.amount * times)
  }
}

test "the order of additions doesn't matter, and amounts that cancel leave nothing" (
  additions: List<(u8, i8)>,
) {
  var forward = Tally(), backward = Tally()
  for (key, amount) in additions { forward.add(key, amount) }
  for (key, amount) in additions.reversed() { backward.add(key, amount) }
  expect forward == backward

  forward.add_all(backward, -1)
  expect forward == Tally()
}

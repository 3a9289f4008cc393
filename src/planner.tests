import random

// Each way is a list of parts, with a part repeated if it's used twice.
fn demand(quantity: Size, ways: [List<Size>]) -> Demand {
  Demand { ways: ways.map(way => tally_of(way)), quantity }
}

fn tally_of(parts: [Size]) -> Tally {
  var uses = Tally()
  for part in parts { uses.add(part, 1) }

  uses
}

fn whole_plan(stock: [Int], demands: [Demand]) -> List<List<Size>> {
  var effort = Effort(1_000_000)
  counts = plan(stock, demands, edit effort)
  expect not effort.was_cut_short
  counts
}

test "earlier demands and earlier ways come first" {
  expect whole_plan([2, 2], [demand(3, [[0], [1]]), demand(3, [[0], [1]])]) == [[2, 1], [0, 1]]
}

test "earlier demands move to other ways to make room, however many units that takes" {
  n = 1_000_000
  demands = [demand(n, [[1], [2]]), demand(n, [[0], [1]]), demand(n, [[0]])]
  expect whole_plan([n, n, n], demands) == [[0, n], [0, n], [n]]
}

test "a demand gives up its first way if two others then fit" {
  expect whole_plan([1, 1, 1, 1], [demand(2, [[0, 2], [0, 3], [1, 2]])]) == [[0, 1, 1]]
}

test "two demands that hold one kit each both move for a unit that needs two" {
  demands = [demand(1, [[0], [1]]), demand(1, [[0], [2]]), demand(1, [[0, 0]])]
  expect whole_plan([2, 1, 1], demands) == [[0, 1], [0, 1], [1]]
}

test "with no effort left, what fits as it is still gets placed" {
  var effort = Effort(0)
  counts = plan([1, 1], [demand(1, [[0], [1]]), demand(1, [[0]])], edit effort)
  expect counts == [[1, 0], [0]] and effort.was_cut_short
}

test "a search with too many rearrangements to try says that it gave up, though it has steps left" {
  // Any of 16 demands could give up its kit, but the last wants more kits than there are.
  demands = List.filled_by(16, i => demand(1, [[0], [i + 1]])) + [demand(1, [List.filled(17, 0)])]
  var effort = Effort(100_000_000)
  counts = plan([16] + List.filled(16, 1), demands, edit effort)
  expect counts[16] == [0] and effort.was_cut_short and effort.steps_left > 50_000_000
}

test "a common kit isn't freed in every possible way for a part that can't be had" {
  // Any of 30 demands could give up its kit. The last wants eight kits, and the first one's part.
  demands = [demand(1, [[31]])]
    + List.filled_by(30, i => demand(1, [[0], [i + 1]]))
    + [demand(1, [List.filled(8, Size(0)) + [31]])]
  expect whole_plan([30] + List.filled(31, 1), demands)[31] == [0]
}

test "among parts that all replace each other, a hopeless search ends without giving up" {
  n = 30
  demands = List.filled_by(n, i => demand(2, List.filled_by(n, j => [Size((i + j) % n)])))
  counts = whole_plan(List.filled(n, 1), demands)
  expect counts.map(by_way => by_way.sum()) == List.filled(15, 2) + List.filled(15, 0)
}

// ## Against an exhaustive search

const part_count = 6

type Shelf = [Int; part_count]

// Returns every shelf that can be left after supplying one unit from any of these.
fn after_one_unit(shelves: Set<Shelf>, ways: [List<Size>]) -> Set<Shelf> {
  var after = Set<Shelf>()
  for shelf in shelves {
    for way in ways {
      var left = shelf
      for part in way { left[part] -= 1 }
      if left.all(count => count >= 0) { after.add(left) }
    }
  }

  after
}

// Returns the most that each demand can get in turn, by trying everything.
fn most_possible(shelf: Shelf, demands: [(Size, List<List<Size>>)]) -> List<Int> {
  var shelves = Set.of([shelf]), totals = List<Int>()
  for (quantity, ways) in demands {
    var total = 0
    while total < quantity {
      after = after_one_unit(shelves, ways)
      if after.is_empty() { break }
      shelves = after
      total += 1
    }

    totals.push(total)
  }

  totals
}

fn random_ways(edit rng: random.Rng) -> List<List<Size>> {
  List.filled_by(
    1 + rng.below(4),
    _ => List.filled_by(1 + rng.below(3), _ => rng.below(part_count)),
  )
}

// These are far more tangled than a real storeroom, since every part is also an adapter.
test "each demand gets the most that any plan could give it, unless the search says it gave up" {
  set_time_limit(120s)
  var rng = random.new(1), given_up = 0
  for _ in 0..3000 {
    var shelf: Shelf = [0; part_count]
    for edit count in shelf { count = rng.below(7) }
    wants: List<(Size, List<List<Size>>)> =
      List.filled_by(1 + rng.below(6), _ => (1 + rng.below(4), random_ways(edit rng)))

    var effort = Effort(200_000)
    counts = plan(shelf, wants.map(((quantity, ways)) => demand(quantity, ways)), edit effort)
    if effort.was_cut_short {
      given_up += 1
    } else {
      expect counts.map(by_way => by_way.sum()) == most_possible(shelf, wants)
    }
  }

  expect given_up < 30
}

// ## From a known plan

// Three ways to use two or three of only two parts, so that many rearrangements draw the same. The
// most wasteful way comes first, and will have to be given up.
fn similar_ways(edit rng: random.Rng) -> List<List<Size>> {
  ways: List<List<Size>> =
    List.filled_by(3, _ => List.filled_by(2 + rng.below(2), _ => rng.below(2)))
  ways.sorted_by(way => -way.size)
}

test "a stock that's just enough for some plan supplies every demand" {
  set_time_limit(120s)
  var rng = random.new(1)
  for _ in 0..100_000 {
    var stock = [0, 0], demands = List<Demand>()
    for _ in 0..5 {
      ways = similar_ways(edit rng)
      for part in ways[1 + rng.below(2)] { stock[part] += 1 }
      demands.push(demand(1, ways))
    }

    expect whole_plan(stock, demands).all(counts => counts.sum() == 1)
  }
}

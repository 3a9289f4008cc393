// Shares out a stock among demands that can each be met in several ways.
//
// Taking the first way that's in stock isn't enough, because it may use up a part or a kit that a
// later unit can't do without. So when a unit doesn't fit, the planner looks for units that it has
// already placed and could supply another way, as in a search for an augmenting path.
import ./effort { Effort }
import ./parts { Count, max_quantity, max_stock }
import ./rearrangement { Bottleneck, Queue, Rearrangement }
import ./tally { Tally, amount_in, entries_are_amounts }

part search, proofs/planner, proofs/search

// Limits the size of a change, which keeps the arithmetic in range.
const max_rearrangements = 20_000

// A change begins with one move, and each step of a search adds two.
const max_moves = 2 * max_rearrangements + 1

// One unit can use a part's whole stock as adapters, and fit one more.
pub const max_use = max_stock + 1

// One way to supply a unit. `uses` is keyed by part.
type Way { pool: Size, uses: Tally, placed: Int = 0 }

// Demands with the same ways are interchangeable, so they're planned as one pool. Nothing is ever
// put back, so once a pool couldn't get a unit, it never will.
type Pool { first_way: Size, end_way: Size, is_exhausted: Bool = false }

type Planner {
  left: List<Int>,               // by part
  ways_using: List<List<Size>>,  // by part
  ways: List<Way> = [],
  pools: List<Pool> = [],
}
  claim every part, count in @left { count >= 0 and count + in_use(@ways, part) <= max_stock }
  claim every way in @ways {
    way.placed >= 0 and is_a_use(way.uses, @left.size) and way.pool < @pools.size
  }
  claim every at, way in @ways {
    @pools.get(way.pool) is some(pool) and pool.first_way <= at < pool.end_way
  }
  claim every pool in @pools { pool.first_way <= pool.end_way <= @ways.size }
  claim @ways_using.size == @left.size and are_below(@ways_using, @ways.size)
  claim every part, users in @ways_using {
    every at, way in @ways { way.uses.amount(part) == 0 or users.has(at) }
  }

// Whether a tally takes some of the numbered parts, and puts none back.
pub spec fn is_a_use(uses: Tally, part_count: Int) -> Bool {
  takes_some = any part in 0..part_count { uses.amount(part) > 0 }
  takes_some and every part: Size {
    0 <= uses.amount(part) <= if part < part_count { max_use } else { 0 }
  }
}

fn Planner.add_pool(edit self, ways: [Tally]) -> Size {
  proved require every uses in ways { is_a_use(uses, @left.size) }
  claim @has_pool(result, ways) and @conserves(old self)

  pool = @pools.size
  @pools.push(Pool { first_way: @ways.size, end_way: @ways.size + ways.size })
  for uses in ways {
    for entry in uses.entries { @ways_using[entry.key].push(@ways.size) }
    @ways.push(Way { pool, uses })
  }

  pool
}

fn Planner.moved(self, take change: Rearrangement, way: Size, units: Int) -> Rearrangement {
  proved require @is_consistent(change) and @is_within(change, max_moves)
  proved require way < @ways.size and (units == 1 or units == -1)
  claim @is_consistent(result)
  claim every other: Size {
    result.moves.amount(other) == change.moves.amount(other) + if other == way { units } else { 0 }
  }

  claim every part: Size {
    result.draw.amount(part) == change.draw.amount(part) + use_of(@ways, way, part) * units
  }

  claim every moves: Size {
    if @is_within(change, moves) { @is_within(result, moves + 1) }
  }

  spec before = change.moves
  change.moves.add(way, units)
  change.draw.add_all(@ways[way].uses, units)
  prove every part: Size {
    change.draw.amount(part) == draw_of(change.moves, @ways, part)
  } by {
    one_more_move(before, change.moves, @ways, way, units, part)
  }

  change
}

// Makes a change as many times as it can, up to `limit`, and returns how many that was.
fn Planner.repeat(edit self, change: Rearrangement, limit: Int) -> Int {
  proved require @is_consistent(change)
    and @is_within(change, max_moves)
    and 0 <= limit <= max_quantity
  claim 0 <= result <= limit
  claim @conserves(old self)

  proof entries_are_amounts(change.draw)
  proof entries_are_amounts(change.moves)
  var times = limit
  for entry in change.draw.entries {
    if entry.amount > 0 { times = min(times, @left[entry.key] / entry.amount) }
  }

  for entry in change.moves.entries {
    if entry.amount < 0 { times = min(times, @ways[entry.key].placed / -entry.amount) }
  }

  prove times >= 0
  prove every part, count in @left { change.draw.amount(part) * times <= count }
  prove every at, way in @ways { way.placed + change.moves.amount(at) * times >= 0 }
  prove every part, count in @left { count - change.draw.amount(part) * times <= max_stock } by {
    frees_only_what_is_used(@ways, change.moves, times, part)
  }

  proof placed_is_bounded(self)

  for done, entry in change.draw.entries {
    invariant @left.size == (old @left).size
    invariant every part, count in old @left {
      @left[part] == count - amount_in(change.draw.entries[..done], part) * times
    }

    prove amount_in(change.draw.entries[..done], entry.key) == 0
    @left[entry.key] -= entry.amount * times
  }

  for done, entry in change.moves.entries {
    invariant @ways.size == (old @ways).size
    invariant every at, way in old @ways {
      @ways[at].uses == way.uses
        and @ways[at].placed == way.placed + amount_in(change.moves.entries[..done], at) * times
    }

    prove amount_in(change.moves.entries[..done], entry.key) == 0
    @ways[entry.key].placed += entry.amount * times
  }

  prove every part in 0..@left.size { @holds(part) == (old self).holds(part) } by {
    moves_change_use(old @ways, @ways, change.moves, times, part)
  }

  times
}

// Places up to `quantity` more units in a pool, and returns how many it placed.
fn Planner.supply(edit self, pool: Size, quantity: Count, edit effort: Effort) -> Int {
  proved require pool < @pools.size
  claim 0 <= result <= quantity
  claim @conserves(old self)
  claim if succeeds { effort.has_kept_track(old effort) }

  var missing: Int = quantity
  for way in @pools[pool].first_way..@pools[pool].end_way {
    if missing == 0 { break }
    missing -= @repeat(@moved(Rearrangement {}, way, 1), missing)
  }

  while missing > 0 and not @pools[pool].is_exhausted {
    decreases effort.steps_left + if @pools[pool].is_exhausted { 0 } else { 1 }

    match @make_room(@pools[pool], edit effort) {
      some(change) => missing -= @repeat(change, missing)
      none => @pools[pool].is_exhausted = true
    }
  }

  quantity - missing
}

// Hands one demand its units out of a pool, and returns how many come by each way.
fn Planner.deal(edit self, pool: Size, quantity: Int) -> List<Size> {
  proved require pool < @pools.size and quantity >= 0
  claim result.sum() <= quantity and @keeps_layout(old self)
  claim every ways: List<Tally> {
    if (old self).has_pool(pool, ways) {
      result.size == ways.size and every part in 0..@left.size {
        @holds(part) + used_by(result, ways, part) == (old self).holds(part)
      }
    }
  }

  var counts = List<Size>(), owed = quantity
  for way in @pools[pool].first_way..@pools[pool].end_way {
    invariant counts.size == way - @pools[pool].first_way and @ways.size == (old @ways).size
    invariant owed >= 0 and counts.sum() + owed == quantity
    invariant every at, each in @ways { each.uses == (old @ways)[at].uses and each.placed >= 0 }
    invariant every ways: List<Tally> {
      if (old self).has_pool(pool, ways) {
        every part in 0..@left.size {
          in_use(@ways, part) + used_by(counts, ways, part) == in_use(old @ways, part)
        }
      }
    }

    count = min(owed, @ways[way].placed)
    @ways[way].placed -= count
    owed -= count
    counts.push(count)
  }

  counts
}

// Each of `ways` has the parts that one unit would use, keyed by their positions in the stock.
pub data Demand { ways: List<Tally>, quantity: Count }

// How much of a part it takes to supply these counts by these ways.
pub spec fn used_by(counts: [Size], ways: [Tally], part: Int) -> Int {
  range_list(0, min(counts.size, ways.size)).sum(way => counts[way] * ways[way].amount(part))
}

pub spec fn used_by_all(counts: [List<Size>], demands: [Demand], part: Int) -> Int {
  require counts.size <= demands.size

  range_list(0, counts.size).sum(at => used_by(counts[at], demands[at].ways, part))
}

// Returns how many units each demand gets by each of its ways. A demand gets as many as it can
// without taking any from an earlier one, and its earlier ways are tried first.
pub fn plan(stock: [Int], demands: [Demand], edit effort: Effort) -> List<List<Size>> {
  proved require every count in stock { 0 <= count <= max_stock }
  proved require every demand in demands {
    every uses in demand.ways { is_a_use(uses, stock.size) }
  }

  claim if succeeds { effort.has_kept_track(old effort) }

  claim terminates
  claim never panics
  claim result.size == demands.size
  claim every at, counts in result {
    counts.size == demands[at].ways.size and counts.sum() <= demands[at].quantity
  }

  // No unit is counted twice.
  claim every part, count in stock { used_by_all(result, demands, part) <= count }

  var planner = Planner { left: stock, ways_using: List.filled(stock.size, List<Size>()) }
  var pools = Map<List<Tally>, Size>(), shares = List<(Size, Int)>()
  for done, demand in demands {
    invariant shares.size == done and planner.left.size == stock.size
    invariant every part, count in stock { planner.holds(part) == count }
    invariant every ways, known in pools { planner.has_pool(known, ways) }
    invariant every at, share in shares {
      planner.has_pool(share.0, demands[at].ways) and 0 <= share.1 <= demands[at].quantity
    }

    pool = pools.get_or_insert_by(demand.ways, () => planner.add_pool(demand.ways))
    shares.push((pool, planner.supply(pool, demand.quantity, edit effort)))
  }

  var counts = List<List<Size>>()
  for done, (pool, supplied) in shares {
    invariant counts.size == done and planner.left.size == stock.size
    invariant every at, share in shares { planner.has_pool(share.0, demands[at].ways) }
    invariant every part, count in stock {
      planner.holds(part) + used_by_all(counts, demands, part) == count
    }

    counts.push(planner.deal(pool, supplied))
  }

  counts
}

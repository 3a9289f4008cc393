// Shares out a stock among demands that can each be met in several ways.
//
// Taking the first way that's in stock isn't enough, because it may use up a part or a kit that a
// later unit can't do without. So when a unit doesn't fit, the planner looks for units that it has
// already placed and could supply another way, as in a search for an augmenting path.
import ./effort { Effort }
import ./tally { Tally }

// Keeps one hopeless search from using up the effort of all those after it.
const max_rearrangements = 20_000

// One way to supply a unit. `uses` is keyed by part.
type Way { pool: Size, uses: Tally, placed: Int = 0 }

// Demands with the same ways are interchangeable, so they're planned as one pool. Nothing is ever
// put back, so once a pool couldn't get a unit, it never will.
type Pool { first_way: Size, end_way: Size, is_exhausted: Bool = false }

// A change that places one more unit. `moves` has the units gained or lost by each way, and `draw`
// has what that takes from each part.
type Rearrangement { moves: Tally = Tally(), draw: Tally = Tally() }

type Planner {
  left: List<Int>,               // by part
  ways_using: List<List<Size>>,  // by part
  ways: List<Way> = [],
  pools: List<Pool> = [],
}

fn Planner.add_pool(edit self, ways: [Tally]) -> Size {
  pool = @pools.size
  @pools.push(Pool { first_way: @ways.size, end_way: @ways.size + ways.size })
  for uses in ways {
    for entry in uses.entries { @ways_using[entry.key].push(@ways.size) }
    @ways.push(Way { pool, uses })
  }

  pool
}

fn Planner.moved(self, take change: Rearrangement, way: Size, units: Int) -> Rearrangement {
  change.moves.add(way, units)
  change.draw.add_all(@ways[way].uses, units)
  change
}

// Makes a change as many times as it can, up to `limit`, and returns how many that was.
fn Planner.repeat(edit self, change: Rearrangement, limit: Int) -> Int {
  var times = limit
  for entry in change.draw.entries {
    if entry.amount > 0 { times = min(times, @left[entry.key] / entry.amount) }
  }

  for entry in change.moves.entries {
    if entry.amount < 0 { times = min(times, @ways[entry.key].placed / -entry.amount) }
  }

  for entry in change.draw.entries { @left[entry.key] -= entry.amount * times }
  for entry in change.moves.entries { @ways[entry.key].placed += entry.amount * times }
  times
}

fn Planner.overdrawn_part(self, change: Rearrangement) -> Size? {
  change.draw.entries.first_where(entry => entry.amount > @left[entry.key])?.key
}

// Returns each way to go on from `change` by moving one unit to a way that uses less of `part`.
fn Planner.reliefs(
  self,
  change: Rearrangement,
  part: Size,
  edit effort: Effort,
) -> List<Rearrangement> {
  var reliefs = List<Rearrangement>()
  for from in @ways_using[part] {
    if not effort.spend(1) { break }
    if @ways[from].placed + change.moves.get(from) == 0 { continue }

    pool = @pools[@ways[from].pool]
    for to in pool.first_way..pool.end_way {
      if not effort.spend(change.moves.entries.size + change.draw.entries.size) { break }
      if @ways[to].uses.get(part) < @ways[from].uses.get(part) {
        reliefs.push(@moved(@moved(change, from, -1), to, 1))
      }
    }
  }

  reliefs
}

// Searches, breadth first, for a change that gives a pool one more unit and overdraws no part.
//
// Changes with the same draw are only followed once. A unit may be moved back to where it was:
// ruling that out is faster, but then some plans are missed.
fn Planner.make_room(self, pool: Pool, edit effort: Effort) -> Rearrangement? {
  if not effort.spend(1 + pool.end_way - pool.first_way) { return none }

  var queue = List<Rearrangement>(), seen = Set<Tally>()
  for way in pool.first_way..pool.end_way { queue.push(@moved(Rearrangement {}, way, 1)) }

  for next in 0..max_rearrangements {
    change = copy queue.get(next) else return none
    part = @overdrawn_part(change) else return change
    for relief in take @reliefs(change, part, edit effort) {
      if seen.add(relief.draw) { queue.push(relief) }
    }
  }

  effort.cut_short()
  none
}

// Places up to `quantity` more units in a pool, and returns how many it placed.
fn Planner.supply(edit self, pool: Size, quantity: Size, edit effort: Effort) -> Int {
  var missing: Int = quantity
  for way in @pools[pool].first_way..@pools[pool].end_way {
    if missing == 0 { break }
    missing -= @repeat(@moved(Rearrangement {}, way, 1), missing)
  }

  while missing > 0 and not @pools[pool].is_exhausted {
    decreases effort.steps_left + if @pools[pool].is_exhausted { 0 } else { 1 }

    match @make_room(@pools[pool], edit effort) {
      some(change) => missing -= @repeat(change, missing)
      none => @pools[pool].is_exhausted = true
    }
  }

  quantity - missing
}

// Hands one demand its units out of a pool, and returns how many come by each way.
fn Planner.deal(edit self, pool: Size, quantity: Int) -> List<Size> {
  var counts = List<Size>(), owed = quantity
  for way in @pools[pool].first_way..@pools[pool].end_way {
    count = min(owed, @ways[way].placed)
    @ways[way].placed -= count
    owed -= count
    counts.push(count)
  }

  counts
}

// Each of `ways` has the parts that one unit would use, keyed by their positions in the stock.
pub data Demand { ways: List<Tally>, quantity: Size }

// Returns how many units each demand gets by each of its ways. A demand gets as many as it can
// without taking any from an earlier one, and its earlier ways are tried first.
pub fn plan(stock: [Int], demands: [Demand], edit effort: Effort) -> List<List<Size>> {
  var planner = Planner { left: stock, ways_using: List.filled(stock.size, List<Size>()) }
  var pools = Map<List<Tally>, Size>(), shares = List<(Size, Int)>()
  for demand in demands {
    pool = pools.get_or_insert_by(demand.ways, () => planner.add_pool(demand.ways))
    shares.push((pool, planner.supply(pool, demand.quantity, edit effort)))
  }

  var counts = List<List<Size>>()
  for (pool, supplied) in shares { counts.push(planner.deal(pool, supplied)) }

  counts
}

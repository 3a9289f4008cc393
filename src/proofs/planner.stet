// Why the planner never counts a unit twice: each unit is either left, placed or dealt.
part of planner

// How much of a part the placed units use.
spec fn in_use(ways: [Way], part: Int) -> Int {
  ways.sum(way => way.placed * way.uses.amount(part))
}

// How much of a part hasn't been dealt yet.
spec fn Planner.holds(self, part: Int) -> Int { (@left.get(part) else 0) + in_use(@ways, part) }

// Whether a pool has just these ways.
spec fn Planner.has_pool(self, pool: Int, ways: [Tally]) -> Bool {
  @pools.get(pool) is some(found)
    and found.first_way + ways.size == found.end_way
    and found.end_way <= @ways.size
    and every at, uses in ways { @ways[found.first_way + at].uses == uses }
}

// Whether the parts, ways and pools of an earlier state are still where they were.
spec fn Planner.keeps_layout(self, earlier: Planner) -> Bool {
  keeps_ways = earlier.ways.size <= @ways.size
    and every at, way in earlier.ways { @ways[at].uses == way.uses }
  keeps_pools = earlier.pools.size <= @pools.size and every at, pool in earlier.pools {
    @pools[at].first_way == pool.first_way and @pools[at].end_way == pool.end_way
  }

  @left.size == earlier.left.size and keeps_ways and keeps_pools
}

// Whether no unit has appeared or vanished since an earlier state.
spec fn Planner.conserves(self, earlier: Planner) -> Bool {
  @keeps_layout(earlier) and every part in 0..@left.size { @holds(part) == earlier.holds(part) }
}

spec fn use_of(ways: [Way], at: Int, part: Int) -> Int { ways.get(at)?.uses.amount(part) else 0 }

// What some moves take from a part.
spec fn draw_of(moves: Tally, ways: [Way], part: Int) -> Int {
  range_list(0, ways.size).sum(way => moves.amount(way) * use_of(ways, way, part))
}

spec fn Planner.is_consistent(self, change: Rearrangement) -> Bool {
  every part: Size {
    change.draw.amount(part) == draw_of(change.moves, @ways, part)
  }
}

proof fn one_more_move(before: Tally, after: Tally, ways: [Way], way: Size, units: Int, part: Int) {
  require way < ways.size
  require every other in 0..ways.size {
    after.amount(other) == before.amount(other) + if other == way { units } else { 0 }
  }

  claim draw_of(after, ways, part)
    == draw_of(before, ways, part) + ways[way].uses.amount(part) * units

  sum_differs_at(
    range_list(0, ways.size),
    way,
    at => after.amount(at) * use_of(ways, at, part),
    at => before.amount(at) * use_of(ways, at, part),
  )
}

proof fn last_way_adds_its_own(ways: [Way], moves: Tally, part: Int) {
  last = ways.size - 1

  require last >= 0

  claim in_use(ways, part)
    == in_use(ways[..last], part) + ways[last].placed * ways[last].uses.amount(part)
  claim draw_of(moves, ways, part)
    == draw_of(moves, ways[..last], part) + moves.amount(last) * ways[last].uses.amount(part)
}

proof fn moves_change_use(before: [Way], after: [Way], moves: Tally, times: Int, part: Int) {
  require after.size == before.size
  require every at, way in before {
    after[at].uses == way.uses and after[at].placed == way.placed + moves.amount(at) * times
  }

  claim in_use(after, part) == in_use(before, part) + draw_of(moves, before, part) * times

  last = before.size - 1
  if last >= 0 {
    moves_change_use(before[..last], after[..last], moves, times, part)
    last_way_adds_its_own(before, moves, part)
  }
}

// ## Why no index is out of range, and no amount overflows

spec fn are_below(lists: [List<Size>], limit: Int) -> Bool {
  every list in lists {
    every item in list { item < limit }
  }
}

spec fn is_bounded(tally: Tally, key_count: Int, most: Int) -> Bool {
  every key: Size {
    -most <= tally.amount(key) <= most and (key < key_count or tally.amount(key) == 0)
  }
}

// Whether a change is no larger than this many moves of one unit could make it.
spec fn Planner.is_within(self, change: Rearrangement, moves: Int) -> Bool {
  is_bounded(change.moves, @ways.size, moves)
    and is_bounded(change.draw, @left.size, moves * max_use)
}

proof fn placed_is_bounded(planner: Planner) {
  claim every way in planner.ways { way.placed <= max_stock }

  // Each way uses some part, so it can't have more units than there are of that part.
  prove every way in planner.ways {
    every part in 0..planner.left.size {
      way.placed * way.uses.amount(part) <= in_use(planner.ways, part)
    }
  }
}

proof fn frees_only_what_is_used(ways: [Way], moves: Tally, times: Int, part: Int) {
  require every at, way in ways {
    way.uses.amount(part) >= 0 and way.placed + moves.amount(at) * times >= 0
  }

  claim in_use(ways, part) + draw_of(moves, ways, part) * times >= 0

  last = ways.size - 1
  if last >= 0 {
    frees_only_what_is_used(ways[..last], moves, times, part)
    last_way_adds_its_own(ways, moves, part)
  }
}

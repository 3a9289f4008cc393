// Why a search for room that didn't give up has missed nothing. Given some swaps that would make
// room, one of them relieves the overdrawn part, and the queue has a change that's as good as
// making it. So the search keeps up with them, one swap at a time.
part of planner

spec fn placed_by(ways: [Way], at: Int) -> Int { ways.get(at)?.placed else 0 }

// Whether a change has moved all of a way's units.
spec fn Planner.empties(self, change: Rearrangement, way: Int) -> Bool {
  placed_by(@ways, way) > 0 and placed_by(@ways, way) + change.moves.amount(way) == 0
}

spec fn Planner.relieves(self, from: Int, to: Int, part: Int) -> Bool {
  @can_swap(from, to) and use_of(@ways, to, part) < use_of(@ways, from, part)
}

// Whether `after` is `before` with one more swap.
spec fn Planner.adds_swap(
  self,
  after: Rearrangement,
  before: Rearrangement,
  from: Int,
  to: Int,
) -> Bool {
  has_moves = every way: Size {
    after.moves.amount(way) >= before.moves.amount(way) - if way == from { 1 } else { 0 }
  }

  has_moves and every part: Size {
    after.draw.amount(part) == before.draw.amount(part) + @extra_use(from, to, part)
  }
}

spec fn Planner.has_reliefs_from(
  self,
  reliefs: [Rearrangement],
  change: Rearrangement,
  part: Int,
  from: Int,
) -> Bool {
  @empties(change, from) or every to in 0..@ways.size {
    if @relieves(from, to, part) {
      any relief in reliefs { @adds_swap(relief, change, from, to) }
    }
  }
}

spec fn Planner.is_as_good_as_swapping(
  self,
  kept: Rearrangement,
  before: Rearrangement,
  from: Int,
  to: Int,
  watched: Set<Bottleneck>,
) -> Bool {
  spares = every way: Size {
    if watched.has(:way(way)) {
      kept.moves.amount(way) >= min(before.moves.amount(way), 0) - if way == from { 1 } else { 0 }
    }
  }

  spares and every part: Size {
    if watched.has(:part(part)) {
      kept.draw.amount(part) <= before.draw.amount(part) + @extra_use(from, to, part)
    }
  }
}

// Whether the queue accounts for each swap that relieves a part, unless a watched way ran out.
spec fn Planner.is_relieved(
  self,
  queue: [Rearrangement],
  change: Rearrangement,
  part: Int,
  watched: Set<Bottleneck>,
) -> Bool {
  every from in 0..@ways.size {
    every to in 0..@ways.size {
      if @relieves(from, to, part) and not (watched.has(:way(from)) and @empties(change, from)) {
        any kept in queue { @is_as_good_as_swapping(kept, change, from, to, watched) }
      }
    }
  }
}

spec fn Planner.is_explored(
  self,
  queue: [Rearrangement],
  change: Rearrangement,
  watched: Set<Bottleneck>,
) -> Bool {
  opaque
  any part, count in @left {
    change.draw.amount(part) > count
      and watched.has(:part(part))
      and @is_relieved(queue, change, part, watched)
  }
}

spec fn Planner.has_explored(
  self,
  queue: [Rearrangement],
  count: Int,
  watched: Set<Bottleneck>,
) -> Bool {
  opaque
  every at, change in queue { at >= count or @is_explored(queue, change, watched) }
}

// Whether a change is as good as placing a unit by this way and moving nothing.
spec fn Planner.begins(self, change: Rearrangement, way: Int, watched: Set<Bottleneck>) -> Bool {
  spares = every other: Size {
    if watched.has(:way(other)) { change.moves.amount(other) >= 0 }
  }

  spares and every part: Size {
    if watched.has(:part(part)) { change.draw.amount(part) <= use_of(@ways, way, part) }
  }
}

// Whether a change would fit after these swaps, going only by what's watched.
spec fn Planner.is_finished_by(
  self,
  change: Rearrangement,
  swaps: [Swap],
  watched: Set<Bottleneck>,
) -> Bool {
  has_units = every at, way in @ways {
    if watched.has(:way(at)) {
      moved_from(swaps, at) <= way.placed + min(change.moves.amount(at), 0)
    }
  }

  @can_make(swaps) and has_units and every part, count in @left {
    if watched.has(:part(part)) {
      change.draw.amount(part) + @extra_use_by_all(swaps, part) <= count
    }
  }
}

proof fn one_swap_fewer(
  planner: Planner,
  change: Rearrangement,
  kept: Rearrangement,
  swaps: [Swap],
  at: Int,
  watched: Set<Bottleneck>,
) {
  require 0 <= at < swaps.size and planner.is_finished_by(change, swaps, watched)
  require planner.is_as_good_as_swapping(kept, change, swaps[at].from, swaps[at].to, watched)
  claim planner.is_finished_by(kept, swaps.without(at), watched)
}

proof fn nothing_finishes(
  planner: Planner,
  queue: [Rearrangement],
  change: Rearrangement,
  swaps: [Swap],
  watched: Set<Bottleneck>,
) {
  require every queued in queue { planner.is_explored(queue, queued, watched) }
  require planner.is_explored(queue, change, watched)
  decreases swaps.size

  claim not planner.is_finished_by(change, swaps, watched)

  if not planner.is_finished_by(change, swaps, watched) { return }

  part = range_list(0, planner.left.size).first_where(
    part => change.draw.amount(part) > (planner.left.get(part) else 0)
      and Size.of(part) is some(key)
      and watched.has(:part(key))
      and planner.is_relieved(queue, change, part, watched)
  ) else return
  at = swaps.find_where(each => planner.extra_use(each.from, each.to, part) < 0) else return
  (from, to) = (swaps[at].from, swaps[at].to)
  prove moved_from(swaps, from) > 0
  prove planner.relieves(from, to, part)
    and not (watched.has(:way(from)) and planner.empties(change, from))
  kept = queue.first_where(kept => planner.is_as_good_as_swapping(kept, change, from, to, watched))
    else return
  one_swap_fewer(planner, change, kept, swaps, at, watched)
  nothing_finishes(planner, queue, kept, swaps.without(at), watched)
}

proof fn explored_queue_misses_nothing(
  planner: Planner,
  queue: [Rearrangement],
  pool: Pool,
  watched: Set<Bottleneck>,
) {
  require every way in pool.first_way..pool.end_way {
    any queued in queue { planner.begins(queued, way, watched) }
  }

  claim if planner.has_explored(queue, queue.size, watched) {
    every way in pool.first_way..pool.end_way { not planner.could_fit(way) }
  }

  if not planner.has_explored(queue, queue.size, watched) { return }

  prove every first in queue {
    every swaps: List<Swap> { not planner.is_finished_by(first, swaps, watched) }
  } by {
    nothing_finishes(planner, queue, first, swaps, watched)
  }
}

spec fn extends(queue: [Rearrangement], earlier: [Rearrangement]) -> Bool {
  earlier.size <= queue.size and every at, change in earlier { queue[at] == change }
}

proof fn stays_explored(
  planner: Planner,
  earlier: [Rearrangement],
  queue: [Rearrangement],
  change: Rearrangement,
  watched: Set<Bottleneck>,
) {
  require extends(queue, earlier)
  claim if planner.is_explored(earlier, change, watched) {
    planner.is_explored(queue, change, watched)
  }
}

proof fn one_more_explored(
  planner: Planner,
  earlier: [Rearrangement],
  queue: [Rearrangement],
  next: Int,
  part: Size,
  reliefs: [Rearrangement],
  watched: Set<Bottleneck>,
) {
  require 0 <= next < earlier.size and extends(queue, earlier)
  require planner.has_explored(earlier, next, watched)
  require part < planner.left.size and earlier[next].draw.amount(part) > planner.left[part]
  require watched.has(:part(part))
  require every from in 0..planner.ways.size {
    planner.has_reliefs_from(reliefs, earlier[next], part, from)
  }

  require every from in 0..planner.ways.size {
    if planner.empties(earlier[next], from) and use_of(planner.ways, from, part) > 0 {
      watched.has(:way(from))
    }
  }

  require every relief in reliefs {
    any kept in queue { kept.is_as_good_as(relief, watched) }
  }

  claim planner.has_explored(queue, next + 1, watched)

  prove planner.is_relieved(queue, earlier[next], part, watched)
  prove every done in 0..next { planner.is_explored(queue, earlier[done], watched) } by {
    stays_explored(planner, earlier, queue, earlier[done], watched)
  }
}

// The planner's search for a way to move placed units, so that one more fits.
part of planner

// One placed unit, supplied by another way of its pool.
data Swap { from: Size, to: Size }

spec fn Planner.can_swap(self, from: Int, to: Int) -> Bool {
  @ways.get(from) is some(way)
    and way.placed > 0
    and @pools.get(way.pool) is some(pool)
    and pool.first_way <= to < pool.end_way
}

spec fn moved_from(swaps: [Swap], way: Int) -> Int { swaps.count(each => each.from == way) }

spec fn Planner.can_make(self, swaps: [Swap]) -> Bool {
  has_units = every at, way in @ways { moved_from(swaps, at) <= way.placed }
  has_units and every each in swaps { @can_swap(each.from, each.to) }
}

spec fn Planner.extra_use(self, from: Int, to: Int, part: Int) -> Int {
  use_of(@ways, to, part) - use_of(@ways, from, part)
}

spec fn Planner.extra_use_by_all(self, swaps: [Swap], part: Int) -> Int {
  swaps.sum(each => @extra_use(each.from, each.to, part))
}

spec fn Planner.fits_after(self, way: Int, swaps: [Swap]) -> Bool {
  @can_make(swaps) and every part, count in @left {
    use_of(@ways, way, part) + @extra_use_by_all(swaps, part) <= count
  }
}

// Whether any swaps at all would leave enough for one more unit by this way.
spec fn Planner.could_fit(self, way: Int) -> Bool {
  any swaps: List<Swap> { @fits_after(way, swaps) }
}

// Any overdrawn part has to be relieved, so this picks the one with the fewest ways to try. A dead
// end then shows before a common kit has been freed in every possible way.
fn Planner.overdrawn_part(self, change: Rearrangement) -> Size? {
  proved require @is_within(change, max_moves)
  claim if result is some(part) { part < @left.size and change.draw.amount(part) > @left[part] }

  overdrawn = change.draw.entries.filter(entry => entry.amount > @left[entry.key])
  overdrawn.min_by(entry => @ways_using[entry.key].size)?.key
}

// Returns each way to go on from `change` by moving one unit to a way that uses less of `part`.
fn Planner.reliefs(
  self,
  change: Rearrangement,
  part: Size,
  edit effort: Effort,
) -> List<Rearrangement> {
  proved require @is_consistent(change) and @is_within(change, max_moves - 2) and part < @left.size
  claim every relief in result { @is_consistent(relief) }
  claim every moves in 0..max_moves {
    if @is_within(change, moves) {
      every relief in result { @is_within(relief, moves + 2) }
    }
  }

  claim effort.was_cut_short
    or every from in 0..@ways.size { @has_reliefs_from(result, change, part, from) }
  claim if succeeds { effort.has_kept_track(old effort) }
  claim effort.comes_after(old effort)

  proof placed_is_bounded(self)
  var reliefs = List<Rearrangement>()
  for done, from in @ways_using[part] {
    invariant effort.was_cut_short or every earlier in @ways_using[part][..done] {
      @has_reliefs_from(reliefs, change, part, earlier)
    }

    if not effort.spend(1) { break }
    placed = @ways[from].placed
    if placed == 0 or placed + change.moves.get(from) == 0 { continue }

    pool = @pools[@ways[from].pool]
    for to in pool.first_way..pool.end_way {
      invariant effort.was_cut_short or every earlier in @ways_using[part][..done] {
        @has_reliefs_from(reliefs, change, part, earlier)
      }

      invariant every tried in pool.first_way..to {
        if @relieves(from, tried, part) {
          any relief in reliefs { @adds_swap(relief, change, from, tried) }
        }
      }

      if not effort.spend(change.moves.entries.size + change.draw.entries.size) { break }
      if @ways[to].uses.get(part) < @ways[from].uses.get(part) {
        reliefs.push(@moved(@moved(change, from, -1), to, 1))
      }
    }
  }

  reliefs
}

// Returns a part that a change overdraws, and the ways that use it but have no more units to move.
fn Planner.bottlenecks(self, change: Rearrangement, part: Size) -> List<Bottleneck> {
  proved require @is_within(change, max_moves)
  claim result.has(:part(part))
  claim every way: Size {
    if @empties(change, way) and use_of(@ways, way, part) > 0 { result.has(:way(way)) }
  }

  var found: List<Bottleneck> = [:part(part)]
  for entry in change.moves.entries {
    way = @ways[entry.key]
    if entry.amount == -way.placed and way.uses.get(part) > 0 { found.push(:way(entry.key)) }
  }

  found
}

fn Planner.enqueue(self, edit queue: Queue, changes: [Rearrangement], watched: Set<Bottleneck>) {
  proved require every change in changes { @is_within(change, max_moves) }
  claim extends(queue.changes, old queue.changes)
  claim every kept in queue.changes { (old queue.changes).has(kept) or changes.has(kept) }
  claim every change in changes {
    any kept in queue.changes { kept.is_as_good_as(change, watched) }
  }

  for change in changes { queue.add(change, @overdrawn_part(change), watched) }
}

// Queues the reliefs for a part that the next change overdraws, and returns its unwatched
// bottlenecks.
fn Planner.follow(
  self,
  edit queue: Queue,
  next: Size,
  part: Size,
  watched: Set<Bottleneck>,
  edit effort: Effort,
) -> List<Bottleneck> {
  proved require next < queue.changes.size and next < max_rearrangements
  proved require part < @left.size and queue.changes[next].draw.amount(part) > @left[part]
  proved require every queued in queue.changes {
    @is_consistent(queued) and @is_within(queued, 2 * next + 1)
  }

  claim every queued in queue.changes {
    @is_consistent(queued) and @is_within(queued, 2 * next + 3)
  }

  claim if @has_explored(old queue.changes, next, watched) and result.is_empty() {
    effort.was_cut_short or @has_explored(queue.changes, next + 1, watched)
  }

  claim extends(queue.changes, old queue.changes)
  claim if succeeds { effort.has_kept_track(old effort) }
  claim effort.comes_after(old effort)

  change = copy queue.changes[next]
  unwatched = @bottlenecks(change, part).filter(found => not watched.has(found))
  reliefs = @reliefs(change, part, edit effort)
  @enqueue(edit queue, reliefs, watched)
  proof if unwatched.is_empty()
      and not effort.was_cut_short
      and @has_explored(old queue.changes, next, watched) {
    one_more_explored(self, old queue.changes, queue.changes, next, part, reliefs, watched)
  }

  unwatched
}

type Finding = room(Rearrangement) | no_room(unwatched: List<Bottleneck>) | gave_up

// Searches, breadth first, for a change that gives a pool one more unit and overdraws no part.
fn Planner.search(self, pool: Pool, watched: Set<Bottleneck>, edit effort: Effort) -> Finding {
  proved require pool.first_way <= pool.end_way <= @ways.size
  claim if result is :room(change) { @is_consistent(change) and @is_within(change, max_moves) }
  claim if result is :no_room(unwatched) and unwatched.is_empty() and not effort.was_cut_short {
    every way in pool.first_way..pool.end_way { not @could_fit(way) }
  }

  claim if result is :gave_up { effort.was_cut_short }
  claim if succeeds { effort.has_kept_track(old effort) }
  claim effort.comes_after(old effort)

  var queue = Queue(), unwatched = List<Bottleneck>()
  for way in pool.first_way..pool.end_way {
    invariant every queued in queue.changes { @is_consistent(queued) and @is_within(queued, 1) }
    invariant every earlier in pool.first_way..way {
      any queued in queue.changes { @begins(queued, earlier, watched) }
    }

    @enqueue(edit queue, [@moved(Rearrangement {}, way, 1)], watched)
  }

  for next in 0..max_rearrangements {
    invariant every queued in queue.changes {
      @is_consistent(queued) and @is_within(queued, 2 * next + 1)
    }

    invariant every way in pool.first_way..pool.end_way {
      any queued in queue.changes { @begins(queued, way, watched) }
    }

    invariant next <= queue.changes.size
    invariant effort.has_kept_track(old effort)
    invariant if unwatched.size == 0 and not effort.was_cut_short {
      @has_explored(queue.changes, next, watched)
    }

    proof explored_queue_misses_nothing(self, queue.changes, pool, watched)

    change = queue.changes.get(next) else return :no_room(unwatched)
    part = @overdrawn_part(change) else return :room(change)
    unwatched.append(@follow(edit queue, next, part, watched, edit effort))
  }

  effort.cut_short()
  :gave_up
}

// Returns a change that gives a pool one more unit, if there is one.
//
// There are too many changes to follow them all, but most differ only in things that never run out.
// So a search compares them only by what it's told to watch. If it fails, it's made again with a
// watch on all that ran out, until nothing else does.
fn Planner.make_room(self, pool: Pool, edit effort: Effort) -> Rearrangement? {
  proved require pool.first_way <= pool.end_way <= @ways.size
  claim if result is some(change) {
    @is_consistent(change)
      and @is_within(change, max_moves)
      and effort.steps_left < old effort.steps_left
  }

  // Unless it says that it gave up, it only refuses a unit that no rearrangement has room for.
  claim if result is none and not effort.was_cut_short {
    every way in pool.first_way..pool.end_way { not @could_fit(way) }
  }

  claim if succeeds { effort.has_kept_track(old effort) }

  claim effort.comes_after(old effort)

  var watched = Set<Bottleneck>()
  while effort.spend(1 + pool.end_way - pool.first_way) {
    decreases effort.steps_left

    match @search(pool, watched, edit effort) {
      :room(change) => return change
      :no_room([]) | :gave_up => return none
      :no_room(unwatched) => watched.extend(unwatched)
    }
  }

  none
}

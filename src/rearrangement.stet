// The changes to a plan that the planner tries, and which of them are worth following.
import ./tally { Tally, entries_are_amounts }

// A change is only compared with this many earlier ones, since comparisons don't count as steps.
const max_rivals_for_a_part = 16
const max_rivals_for_a_draw = 256

// A change that places one more unit. `moves` has the units gained or lost by each way, and `draw`
// has what that takes from each part.
pub data Rearrangement { moves: Tally = Tally(), draw: Tally = Tally() }

// What a search can run out of: a part, or the units that a way has to move.
pub type Bottleneck = part(Size) | way(Size)

// Whether a change leaves as much of everything that's watched as the other does.
pub spec fn Rearrangement.is_as_good_as(
  self,
  other: Rearrangement,
  watched: Set<Bottleneck>,
) -> Bool {
  spares_ways = every way: Size {
    if watched.has(:way(way)) { @moves.amount(way) >= min(other.moves.amount(way), 0) }
  }

  spares_ways and every part: Size {
    if watched.has(:part(part)) { @draw.amount(part) <= other.draw.amount(part) }
  }
}

fn Rearrangement.can_stand_for(self, other: Rearrangement, watched: Set<Bottleneck>) -> Bool {
  claim result == @is_as_good_as(other, watched)

  proof entries_are_amounts(@moves)
  proof entries_are_amounts(@draw)
  proof entries_are_amounts(other.draw)
  for entry in @draw.entries {
    if entry.amount > other.draw.get(entry.key) and watched.has(:part(entry.key)) { return false }
  }

  for entry in other.draw.entries {
    if @draw.get(entry.key) > entry.amount and watched.has(:part(entry.key)) { return false }
  }

  @moves.entries.all(
    entry => entry.amount >= min(other.moves.get(entry.key), 0) or not watched.has(:way(entry.key))
  )
}

// The changes that a search has come to, in that order.
pub type Queue {
  pub readonly changes: List<Rearrangement> = [],
  by_draw: Map<Tally, List<Size>> = Map(),
  by_overdrawn_part: Map<Size?, List<Size>> = Map(),
}
  claim every _, positions in @by_draw {
    every at in positions { at < @changes.size }
  }
  claim every _, positions in @by_overdrawn_part {
    every at in positions { at < @changes.size }
  }

pub fn Queue.new() -> Queue { Queue {} }

// Leaves a change out if an earlier one, with the same draw or overdrawn part, is as good.
pub fn Queue.add(edit self, change: Rearrangement, overdrawn: Size?, watched: Set<Bottleneck>) {
  claim @changes == old @changes or @changes == old @changes + [change]
  claim any kept in @changes { kept.is_as_good_as(change, watched) }

  edit same_part = @by_overdrawn_part.get_or_insert(overdrawn, [])
  if same_part.any(rival => @changes[rival].can_stand_for(change, watched)) { return }

  edit same_draw = @by_draw.get_or_insert(change.draw, [])
  if same_draw.any(rival => @changes[rival].can_stand_for(change, watched)) { return }

  if same_part.size < max_rivals_for_a_part { same_part.push(@changes.size) }
  if same_draw.size < max_rivals_for_a_draw { same_draw.push(@changes.size) }
  @changes.push(change)
}

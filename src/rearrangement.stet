// The changes to a plan that the planner tries, and which of them are worth following.
import ./tally { Tally, entries_are_amounts }

// A change that places one more unit. `moves` has the units gained or lost by each way, and `draw`
// has what that takes from each part.
pub data Rearrangement { moves: Tally = Tally(), draw: Tally = Tally() }

// Whether each watched way has as many of its units still to move as it has after the other change.
pub spec fn Rearrangement.spares(self, other: Rearrangement, watched: Set<Size>) -> Bool {
  every way: Size {
    if watched.has(way) { @moves.amount(way) >= min(other.moves.amount(way), 0) }
  }
}

pub spec fn Rearrangement.is_as_good_as(self, other: Rearrangement, watched: Set<Size>) -> Bool {
  @spares(other, watched) and every part: Size { @draw.amount(part) <= other.draw.amount(part) }
}

fn Rearrangement.moves_no_more_than(self, other: Rearrangement, watched: Set<Size>) -> Bool {
  claim result == @spares(other, watched)

  proof entries_are_amounts(@moves)
  @moves.entries.all(
    entry => not watched.has(entry.key) or entry.amount >= min(other.moves.get(entry.key), 0)
  )
}

// The changes that a search has come to, in that order.
pub type Queue {
  pub readonly changes: List<Rearrangement> = [],
  by_draw: Map<Tally, List<Size>> = Map(),
}
  claim every draw, positions in @by_draw {
    every at in positions { at < @changes.size and @changes[at].draw == draw }
  }

pub fn Queue.new() -> Queue { Queue {} }

// Leaves a change out if an earlier one has the same draw, and moves no more from a watched way.
pub fn Queue.add(edit self, take change: Rearrangement, watched: Set<Size>) {
  claim @changes == old @changes or @changes == old @changes + [old change]
  claim any kept in @changes { kept.is_as_good_as(old change, watched) }

  edit rivals = @by_draw.get_or_insert(change.draw, [])
  if rivals.any(rival => @changes[rival].moves_no_more_than(change, watched)) { return }

  rivals.push(@changes.size)
  @changes.push(change)
}

pub fn Queue.add_all(edit self, take changes: List<Rearrangement>, watched: Set<Size>) {
  claim (old @changes).size <= @changes.size
    and every at, change in old @changes { @changes[at] == change }
  claim every kept in @changes { (old @changes).has(kept) or (old changes).has(kept) }
  claim every change in old changes {
    any kept in @changes { kept.is_as_good_as(change, watched) }
  }

  for change in take changes { @add(change, watched) }
}

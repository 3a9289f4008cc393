// The holds that stand, and the names that have ended.
import json { Json }
import ./chains { Chain }
import ./finder { Question }
import ./parts { Amounts, Name, Stock, units }

pub data Hold {
  question: Question,
  picks: Amounts,
  // The option and the END line as they were first sent, for whoever asks again. A hold that has
  // moved has none, since it can't be asked for again.
  lines: Text?,
  granted_by: List<Chain> = [],  // An older server didn't save these.
}

pub data Place { machine: Name, job: Name? }

pub fn Hold.is_at(self, place: Place) -> Bool {
  @question.machine == place.machine and @question.job == place.job
}

pub fn Hold.moved_to(self, place: Place) -> Hold {
  question = Question { ..@question, machine: place.machine, job: place.job }
  Hold { ..self, question, lines: none }
}

pub type Holds {
  pub readonly standing: Map<Name, Frozen<Hold>> = Map(),  // the oldest comes first
  pub readonly ended: Set<Name> = Set(),
}
  claim every name, _ in @standing { not @ended.has(name) }

pub Holds is Json { is_saved = true }

pub type Change = add(Name, Hold) | move(Name, Place) | end(List<Name>)

pub fn Holds.new() -> Holds { Holds {} }

pub fn Holds.is_used(self, name: Name) -> Bool { @standing.has(name) or @ended.has(name) }

// How many units of a part are held, to be fitted or as adapters.
pub spec fn Holds.held(self, part: Name) -> Int {
  @standing.values().sum(hold => units(hold.picks, part))
}

// How many units of a part the hold at `at` gets: what the older holds leave, up to its pick list's
// count.
pub spec fn Holds.share_of(self, at: Int, part: Name, stock: Stock) -> Int {
  holds = @standing.values()
  hold = holds.get(at) else return 0
  left = (stock.get(part) else 0) - holds[..at].sum(older => units(older.picks, part))
  min(max(left, 0), units(hold.picks, part))
}

// Whether these are the earlier holds with one change, and no other.
pub spec fn Holds.follow(self, earlier: Holds, change: Change) -> Bool {
  match change {
    :add(added, hold) => every name: Name {
      @ended.has(name) == earlier.ended.has(name)
        and if name == added {
          @standing.get(name) is some(kept) and identical(kept.value, hold)
        } else {
          identical(@standing.get(name), earlier.standing.get(name))
        }
    }
    :move(moved, place) => every name: Name {
      @ended.has(name) == earlier.ended.has(name)
        and if name == moved {
          earlier.standing.get(name) is some(before)
            and @standing.get(name) is some(after)
            and after.question
              == Question { ..before.question, machine: place.machine, job: place.job }
            and identical(after.picks, before.picks)
            and identical(after.granted_by, before.granted_by)
            and after.lines is none
        } else {
          identical(@standing.get(name), earlier.standing.get(name))
        }
    }
    :end(names) => every name: Name {
      @ended.has(name) == (earlier.ended.has(name) or names.has(name))
        and (names.has(name) or identical(@standing.get(name), earlier.standing.get(name)))
    }
  }
}

pub fn Holds.add(edit self, name: Name, take hold: Hold) {
  proved require not @is_used(name)
  claim @follow(old self, :add(name, old hold))
  claim every part: Name {
    @held(part) == (old self).held(part) + units((old hold).picks, part)
  }

  @standing[name] = Frozen.of(hold)
}

pub fn Holds.move(edit self, name: Name, place: Place) {
  proved require @standing.has(name)
  claim @follow(old self, :move(name, place))
  claim @standing.keys() == (old @standing).keys()
  claim every part: Name { @held(part) == (old self).held(part) }

  @standing[name] = Frozen.of(@standing[name].moved_to(place))
}

// A name ends whether or not it was ever held.
pub fn Holds.end(edit self, names: [Name]) {
  claim @follow(old self, :end(names))
  claim every part: Name { @held(part) <= (old self).held(part) }

  @ended.extend(names)
  @standing.retain((name, _) => not @ended.has(name))
}

// Takes each hold's share off a stock, and returns them, the oldest first. Newer records may have
// fewer of a part than are held, or may not list it at all.
pub fn Holds.take_shares(self, edit stock: Stock) -> List<Stock> {
  claim every part: Name {
    (stock.get(part) else 0) == max(((old stock).get(part) else 0) - @held(part), 0)
  }

  claim result.size == @standing.size
  claim every at, share in result {
    every part: Name { (share.get(part) else 0) == @share_of(at, part, old stock) }
  }

  // No unit is in two shares, or in a share and on the shelf.
  claim every part: Name {
    result.sum(share => share.get(part) else 0) + (stock.get(part) else 0)
      == ((old stock).get(part) else 0)
  }

  var shares = List<Stock>()
  holds = @standing.values()
  for done, hold in holds {
    // The stock is what the older holds have left.
    invariant every part: Name {
      held = holds[..done].sum(each => units(each.picks, part))
      (stock.get(part) else 0) == max(((old stock).get(part) else 0) - held, 0)
    }

    invariant shares.size == done

    shares.push(take_off(edit stock, hold.picks))
  }

  shares
}

// Returns as much of the pick list as the stock had.
fn take_off(edit stock: Stock, picks: Amounts) -> Stock {
  claim every part: Name {
    had = (old stock).get(part) else 0
    (stock.get(part) else 0) == max(had - units(picks, part), 0)
      and (result.get(part) else 0) == min(had, units(picks, part))
  }

  var taken = Stock()
  for part, count in picks {
    edit level = stock.get(part) else continue
    taken[part] = min(level, count)
    level = max(level - count, 0)
  }

  taken
}

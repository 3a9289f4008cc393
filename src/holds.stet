// The holds that stand, and the names that have ended.
import json { Json }
import ./chains { Chain }
import ./finder { Question }
import ./parts { Amounts, Name, Stock, max_quantity, units }

pub data Hold {
  question: Question,
  picks: Amounts,
  // The option and the END line as they were first sent, for whoever asks again. A hold that has
  // moved has none, since it can't be asked for again.
  lines: Text?,
  granted_by: List<Chain> = [],  // An older server didn't save these.
}

pub data Place { machine: Name, job: Name? }

pub fn Hold.is_at(self, place: Place) -> Bool {
  @question.machine == place.machine and @question.job == place.job
}

pub fn Hold.moved_to(self, place: Place) -> Hold {
  question = Question { ..@question, machine: place.machine, job: place.job }
  Hold { ..self, question, lines: none }
}

pub type Holds {
  pub readonly standing: Map<Name, Frozen<Hold>> = Map(),  // the oldest comes first
  pub readonly ended: Set<Name> = Set(),
}
  claim every name, _ in @standing { not @ended.has(name) }

pub Holds is Json { is_saved = true }

pub type Change = add(Name, Hold) | move(Name, Place) | end(List<Name>)

pub fn Holds.new() -> Holds { Holds {} }

pub fn Holds.is_used(self, name: Name) -> Bool { @standing.has(name) or @ended.has(name) }

// How many units of a part are held, to be fitted or as adapters.
pub spec fn Holds.held(self, part: Name) -> Int {
  @standing.values().sum(hold => units(hold.picks, part))
}

// The quantity of a part that's held for a job on a machine.
pub spec fn Holds.held_for(self, job: Name, machine: Name, part: Name) -> Int {
  @standing.values().sum(hold => asked_for(hold.question, job, machine, part))
}

spec fn asked_for(question: Question, job: Name, machine: Name, part: Name) -> Int {
  is_for_it = question.job == job and question.machine == machine and question.part == part
  if is_for_it { question.quantity } else { 0 }
}

// Whether these are the earlier holds with one change, and no other.
pub spec fn Holds.follow(self, earlier: Holds, change: Change) -> Bool {
  match change {
    :add(added, hold) => every name: Name {
      @ended.has(name) == earlier.ended.has(name)
        and if name == added {
          @standing.get(name) is some(kept) and identical(kept.value, hold)
        } else {
          identical(@standing.get(name), earlier.standing.get(name))
        }
    }
    :move(moved, place) => every name: Name {
      @ended.has(name) == earlier.ended.has(name)
        and if name == moved {
          earlier.standing.get(name) is some(before)
            and @standing.get(name) is some(after)
            and after.question
              == Question { ..before.question, machine: place.machine, job: place.job }
            and identical(after.picks, before.picks)
            and after.lines is none
        } else {
          identical(@standing.get(name), earlier.standing.get(name))
        }
    }
    :end(names) => every name: Name {
      @ended.has(name) == (earlier.ended.has(name) or names.has(name))
        and (names.has(name) or identical(@standing.get(name), earlier.standing.get(name)))
    }
  }
}

pub fn Holds.add(edit self, name: Name, take hold: Hold) {
  proved require not @is_used(name)
  claim @follow(old self, :add(name, old hold))
  claim every part: Name {
    @held(part) == (old self).held(part) + units((old hold).picks, part)
  }

  @standing[name] = Frozen.of(hold)
}

pub fn Holds.move(edit self, name: Name, place: Place) {
  proved require @standing.has(name)
  claim @follow(old self, :move(name, place))
  claim @standing.keys() == (old @standing).keys()
  claim every part: Name { @held(part) == (old self).held(part) }

  @standing[name] = Frozen.of(@standing[name].moved_to(place))
}

// A name ends whether or not it was ever held.
pub fn Holds.end(edit self, names: [Name]) {
  claim @follow(old self, :end(names))
  claim every part: Name { @held(part) <= (old self).held(part) }

  @ended.extend(names)
  @standing.retain((name, _) => not @ended.has(name))
}

// What the holds leave of a stock. Newer records may have fewer of a part than are held, or may not
// list it at all.
pub fn Holds.free_of(self, stock: Stock) -> Stock {
  claim every part: Name {
    (result.get(part) else 0) == max((stock.get(part) else 0) - @held(part), 0)
  }

  var free = copy stock
  holds = @standing.values()
  for done, hold in holds {
    invariant every part: Name {
      held = holds[..done].sum(each => units(each.picks, part))
      (free.get(part) else 0) == max((stock.get(part) else 0) - held, 0)
    }

    take_off(edit free, hold.picks)
  }

  free
}

fn take_off(edit stock: Stock, picks: Amounts) {
  claim every part: Name {
    (stock.get(part) else 0) == max(((old stock).get(part) else 0) - units(picks, part), 0)
  }

  for part, count in picks {
    if edit stock.get(part) is some(level) { level = max(level - count, 0) }
  }
}

// Nothing limits the number of holds, so a total over them is an i128.
pub type Total = i128 where it >= 0

// A job, a machine and a part.
pub type NeedKey = (Name, Name, Name)

// The quantity that's held for each need.
pub fn Holds.by_need(self) -> Map<NeedKey, Total> {
  claim every need: NeedKey {
    (result.get(need) else 0) == @held_for(need.0, need.1, need.2)
  }

  var totals = Map<NeedKey, Total>()
  holds = @standing.values()
  for done, hold in holds {
    invariant every _, total in totals { total <= done * max_quantity }
    invariant every need: NeedKey {
      (totals.get(need) else 0)
        == holds[..done].sum(each => asked_for(each.question, need.0, need.1, need.2))
    }

    question = hold.question
    job = question.job else continue
    totals.get_or_insert((job, question.machine, question.part), 0) += question.quantity
  }

  totals
}

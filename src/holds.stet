// The holds that stand, and the names that have ended.
import json { Json }
import ./finder { Question }
import ./parts { Amounts, Name, Stock, units }

pub data Hold {
  question: Question,
  picks: Amounts,
  lines: Text,  // the option and the END line as they were first sent, for whoever asks again
}

pub type Holds {
  pub readonly standing: Map<Name, Frozen<Hold>> = Map(),  // the oldest comes first
  pub readonly ended: Set<Name> = Set(),
}
  claim every name, _ in @standing { not @ended.has(name) }

pub Holds is Json { is_saved = true }

pub type Change = add(Name, Hold) | end(List<Name>)

pub fn Holds.new() -> Holds { Holds {} }

pub fn Holds.is_used(self, name: Name) -> Bool { @standing.has(name) or @ended.has(name) }

// How many units of a part are held, to be fitted or as adapters.
pub spec fn Holds.held(self, part: Name) -> Int {
  @standing.values().sum(hold => units(hold.picks, part))
}

pub fn Holds.add(edit self, name: Name, take hold: Hold) {
  proved require not @is_used(name)

  @standing[name] = Frozen.of(hold)
}

// A name ends whether or not it was ever held.
pub fn Holds.end(edit self, names: [Name]) {
  @ended.extend(names)
  @standing.retain((name, _) => not @ended.has(name))
}

// What the holds leave of a stock. Newer records may have fewer of a part than are held, or may not
// list it at all.
pub fn Holds.free_of(self, stock: Stock) -> Stock {
  var free = copy stock
  for _, hold in @standing {
    for part, count in hold.picks {
      if edit free.get(part) is some(level) { level = max(level - count, 0) }
    }
  }

  free
}

// The quantity that's held for each job and part. Nothing limits the number of holds, so it's an
// i128.
pub fn Holds.by_need(self) -> Map<(Name, Name), i128> {
  var totals = Map<(Name, Name), i128>()
  for hold in @standing.values() {
    job = hold.question.job else continue
    totals.get_or_insert((job, hold.question.part), 0) += hold.question.quantity
  }

  totals
}

// What the server knows about the mine: the records, and what the holds leave of them.
import ./effort { Limits }
import ./families { by_family, families_of, keeps_records_whole }
import ./holds { Change, Holds }
import ./parts { Name, Stock, is_in_stock }
import ./records_file { Checked, Records }
import ./replacement { Replacement }
import ./schedule { Need, NeedKey, by_date, needs_of, planned_needs }
import ./supply { Supply, Total, by_need, cut_short_needs, supplies_of }

// Whether each record is listed under its old and its new part.
spec fn indexes(by_part: Map<Name, List<Size>>, records: [Replacement]) -> Bool {
  has_all = every at, record in records {
    (by_part.get(record.old_part) else []).has(at)
      and (by_part.get(record.new_part) else []).has(at)
  }

  has_all and every _, positions in by_part {
    every at in positions { at < records.size }
  }
}

// Records that have been checked, with indexes into them, and the holds on their stock. Each change
// of the holds makes a new Storeroom, which shares what's frozen with the one before.
pub type Storeroom {
  pub readonly records: Frozen<Records>,
  replacements_by_part: Frozen<Map<Name, List<Size>>>,
  families: Frozen<Map<Name, Size>>,
  needs_by_family: Frozen<Map<Size, List<Need>>>,
  pub readonly holds: Holds,
  pub readonly free: Stock,  // the stock that isn't held
  supplies: List<Supply>,    // one for each standing hold, in the same order
  supplied_by_need: Map<NeedKey, Total>,
  cut_short_needs: Set<NeedKey>,  // those with a supply that was cut short
}
  claim indexes(@replacements_by_part, @records.replacements)
  claim every part, _ in @records.stock { @families.has(part) }
  claim keeps_records_whole(@families, @records.replacements)
  claim every family: Size {
    (@needs_by_family.get(family) else [])
      == planned_needs(@records.jobs).filter(need => @families.get(need.part) == family)
  }
  claim every part: Name {
    (@free.get(part) else 0) == max((@records.stock.get(part) else 0) - @holds.held(part), 0)
  }
  // A hold never counts as supplying more than its share of the stock can make up on its machine.
  claim @supplies.size == @holds.standing.size
  claim every at, each in @supplies {
    each.question == @holds.standing.value_at(at).question
      and each.is_real(@records.replacements)
      and every part: Name {
        (each.share.get(part) else 0) == @holds.share_of(at, part, @records.stock)
      }
  }
  claim every need: NeedKey {
    (@supplied_by_need.get(need) else 0) == @supplies.sum(each => each.count_for(need))
  }
  claim every need: NeedKey {
    @cut_short_needs.has(need) == any each in @supplies { each.was_cut_short and each.is_for(need) }
  }

// How much of a need the holds for that job, machine and part supply.
pub spec fn Storeroom.supplied_to(self, need: Need) -> Int {
  @supplies.sum(each => each.count_for(need.key()))
}

pub spec fn Storeroom.are_related(self, part: Name, other: Name) -> Bool {
  @families.get(part) == @families.get(other)
}

pub fn Storeroom.new(checked: Checked) -> Storeroom {
  claim identical(result.records, checked.records)

  records = checked.records
  var replacements_by_part = Map<Name, List<Size>>()
  for at, record in records.replacements {
    invariant indexes(replacements_by_part, records.replacements[..at])

    replacements_by_part.get_or_insert(record.old_part, []).push(at)
    replacements_by_part.get_or_insert(record.new_part, []).push(at)
  }

  families = families_of(records.value)
  jobs = by_date(records.jobs)
  needs = jobs.flat_map(job => job.needs())
  prove needs == planned_needs(records.jobs) by {
    flat_map_same(jobs, job => job.needs(), jobs, job => needs_of(job))
  }

  needs_by_family = by_family(needs, families)
  Storeroom {
    free: records.stock,
    records,
    replacements_by_part: Frozen.of(replacements_by_part),
    families: Frozen.of(families),
    needs_by_family: Frozen.of(needs_by_family),
    holds: Holds(),
    supplies: [],
    supplied_by_need: Map(),
    cut_short_needs: Set(),
  }
}

// The same records, with these holds in place of any that it had.
pub fn Storeroom.with_holds(self, take holds: Holds, limits: Limits = Limits {}) -> Storeroom {
  claim identical(result.records, @records) and identical(result.holds, old holds)

  var free = copy @records.stock
  shares = holds.take_shares(edit free)
  supplies = supplies_of(holds, shares, self, limits)
  Storeroom {
    ..self,
    free,
    supplied_by_need: by_need(supplies),
    cut_short_needs: cut_short_needs(supplies),
    supplies,
    holds,
  }
}

pub fn Storeroom.supply_of(self, name: Name) -> read Supply? {
  claim if result is some(known) { known.is_real(@records.replacements) }

  @supplies[try @holds.standing.position(name)]
}

pub fn Storeroom.allows(self, change: Change) -> Bool {
  match change {
    :add(name, hold) => not @holds.is_used(name) and is_in_stock(@free, hold.picks)
    :move(name, _) => @holds.standing.has(name)
    :end(_) => true
  }
}

pub fn Storeroom.after(self, change: Change, limits: Limits = Limits {}) -> Storeroom {
  require @allows(change)
  claim identical(result.records, @records) and result.holds.follow(@holds, change)

  // No unit is promised twice. Only newer records can leave more of a part held than there is.
  claim every part: Name {
    result.holds.held(part) <= max(@records.stock.get(part) else 0, @holds.held(part))
  }

  // A move never frees or takes a unit.
  claim if change is :move(_, _) {
    every part: Name { (result.free.get(part) else 0) == (@free.get(part) else 0) }
  }

  claim never panics

  var holds = copy @holds
  match change {
    :add(name, hold) => holds.add(name, hold)
    :move(name, place) => holds.move(name, place)
    :end(names) => holds.end(names)
  }

  @with_holds(holds, limits)
}

// What's left of a need once what its holds supply has come off.
pub fn Storeroom.unsupplied(self, need: Need) -> Need {
  claim result == Need { ..need, quantity: result.quantity }
  claim result.quantity == max(need.quantity - @supplied_to(need), 0)

  supplied = @supplied_by_need.get(need.key()) else 0
  Need { ..need, quantity: Int(max(need.quantity - supplied, 0)) }
}

// Whether a search gave up, so that the holds for one of these needs may supply more than has come
// off it.
pub fn Storeroom.supply_was_cut_short(self, needs: [Need]) -> Bool {
  needs.any(need => @cut_short_needs.has(need.key()))
}

// Returns the positions of the replacement records that have this as their old or new part.
pub fn Storeroom.replacements_of(self, part: Name) -> [Size] {
  claim every at in result { at < @records.replacements.size }
  claim every at, record in @records.replacements {
    if record.old_part == part or record.new_part == part { result.has(at) }
  }

  @replacements_by_part.get(part) else []
}

// Returns what planned jobs need from a part's family, earliest job first.
pub fn Storeroom.related_needs(self, part: Name) -> [Need] {
  proved require @records.stock.has(part)
  claim result == planned_needs(@records.jobs).filter(need => @are_related(need.part, part))

  @needs_by_family.get(@families[part]) else []
}

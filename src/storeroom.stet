// What the server knows about the mine: the records, which come from one JSON file and are never
// changed here, and what the holds leave of them.
import graph
import io
import json { Json }
import settings
import time { Date }
import ./effort { Limits }
import ./holds { Change, Holds }
import ./parts { Name, Stock, is_in_stock }
import ./replacement { Replacement }
import ./schedule { Job, Need, NeedKey, by_date, needs_of, planned_needs }
import ./supply { Supply, Total, by_need, cut_short_needs, supplies_of }

// The file's contents.
pub data Records is Json {
  as_of: Moment,  // when the stock was exported
  stock: Stock,   // every known part, including those that have run out
  machines: Set<Name>,
  replacements: List<Replacement>,
  jobs: List<Job>,         // those that haven't drawn their parts yet
  deliveries: List<Date>,  // the days that ships arrive
  drawn: List<Name> = [],  // holds whose parts have already been taken off this stock
}

// A misspelled name would silently hide a substitute or a warning, so the whole file is refused for
// one.
pub type Mistake =
  | unknown_part(Name)
  | unknown_machine(Name)
  | no_machines(old_part: Name)
  | repeated_job(Name)

pub Mistake is Shown {
  fn text(self) -> LogLine {
    match self {
      :unknown_part(part) => "the part {part} isn't listed in stock"
      :unknown_machine(machine) => "the machine {machine} isn't listed in machines"
      :no_machines(old_part) => "a replacement of {old_part} has an empty list of machines"
      :repeated_job(id) => "there are two jobs with the id {id}"
    }
  }
}

fn Records.check_part(self, part: Name) {
  if not @stock.has(part) { fail Mistake.unknown_part(part) }
}

fn Records.check_machine(self, machine: Name) {
  if not @machines.has(machine) { fail Mistake.unknown_machine(machine) }
}

fn Records.check_replacement(self, record: Replacement) {
  for part in record.parts() { @check_part(part) }

  machines = record.machines else return

  // This could be meant as no machine or as any machine.
  if machines.is_empty() { fail Mistake.no_machines(record.old_part) }
  for machine in machines { @check_machine(machine) }
}

fn Records.check_job(self, job: Job) {
  @check_machine(job.machine)
  for part, _ in job.parts { @check_part(part) }
}

// Whether all of each record's parts, adapters included, are in one family.
spec fn keeps_records_whole(families: Map<Name, Size>, records: [Replacement]) -> Bool {
  every record in records {
    family = families.get(record.old_part)
    families.get(record.new_part) == family
      and every adapter, _ in record.adapters { families.get(adapter) == family }
  }
}

spec fn joins(sets: graph.UnionFind, numbers: Map<Name, Size>, part: Name, other: Name) -> Bool {
  numbers.get(part) is some(a)
    and numbers.get(other) is some(b)
    and sets.smallest_in_set(a) == sets.smallest_in_set(b)
}

spec fn joins_record(sets: graph.UnionFind, numbers: Map<Name, Size>, record: Replacement) -> Bool {
  joins(sets, numbers, record.old_part, record.new_part)
    and every adapter, _ in record.adapters { joins(sets, numbers, record.old_part, adapter) }
}

// Numbers the families of parts. Two parts are in one family if any series of records links them,
// in any direction or as adapters. Taking a part can't affect a job that needs another family's.
fn Records.families(self) -> Map<Name, Size> {
  claim every part, _ in @stock { result.has(part) }
  claim keeps_records_whole(result, @replacements)

  var numbers = Map<Name, Size>(), sets = graph.UnionFind.new()
  for part, _ in @stock { numbers[part] = numbers.size }
  for done, record in @replacements {
    invariant every earlier in @replacements[..done] { joins_record(sets, numbers, earlier) }

    parts = record.parts()
    for at, part in parts {
      invariant every earlier in @replacements[..done] { joins_record(sets, numbers, earlier) }
      invariant every joined in parts[..at] { joins(sets, numbers, record.old_part, joined) }

      _ = sets.union(numbers[record.old_part], numbers[part])
    }
  }

  spec positions = numbers
  roots = sets.labels(numbers.size)
  for _, edit number in numbers { number = roots[number] }
  prove every part, position in positions { numbers.get(part) == sets.smallest_in_set(position) }

  numbers
}

// Whether each record is listed under its old and its new part.
spec fn indexes(by_part: Map<Name, List<Size>>, records: [Replacement]) -> Bool {
  has_all = every at, record in records {
    (by_part.get(record.old_part) else []).has(at)
      and (by_part.get(record.new_part) else []).has(at)
  }

  has_all and every _, positions in by_part {
    every at in positions { at < records.size }
  }
}

// Records that have been checked, with indexes into them, and the holds on their stock. Each change
// of the holds makes a new Storeroom, which shares what's frozen with the one before.
pub type Storeroom {
  pub readonly records: Frozen<Records>,
  replacements_by_part: Frozen<Map<Name, List<Size>>>,
  families: Frozen<Map<Name, Size>>,
  needs_by_family: Frozen<Map<Size, List<Need>>>,
  pub readonly holds: Holds,
  pub readonly free: Stock,  // the stock that isn't held
  supplies: List<Supply>,    // one for each standing hold, in the same order
  supplied_by_need: Map<NeedKey, Total>,
  cut_short_needs: Set<NeedKey>,  // those with a supply that was cut short
}
  claim indexes(@replacements_by_part, @records.replacements)
  claim every part, _ in @records.stock { @families.has(part) }
  claim keeps_records_whole(@families, @records.replacements)
  claim every family: Size {
    (@needs_by_family.get(family) else [])
      == planned_needs(@records.jobs).filter(need => @families.get(need.part) == family)
  }
  claim every part: Name {
    (@free.get(part) else 0) == max((@records.stock.get(part) else 0) - @holds.held(part), 0)
  }
  // A hold never counts as supplying more than its share of the stock can make up on its machine.
  claim @supplies.size == @holds.standing.size
  claim every at, each in @supplies {
    each.question == @holds.standing.value_at(at).question
      and each.is_real(@records.replacements)
      and every part: Name {
        (each.share.get(part) else 0) == @holds.share_of(at, part, @records.stock)
      }
  }
  claim every need: NeedKey {
    (@supplied_by_need.get(need) else 0) == @supplies.sum(each => each.count_for(need))
  }
  claim every need: NeedKey {
    @cut_short_needs.has(need) == any each in @supplies { each.was_cut_short and each.is_for(need) }
  }

// How much of a need the holds for that job, machine and part supply.
pub spec fn Storeroom.supplied_to(self, need: Need) -> Int {
  @supplies.sum(each => each.count_for(need.key()))
}

pub spec fn Storeroom.are_related(self, part: Name, other: Name) -> Bool {
  @families.get(part) == @families.get(other)
}

fn by_family(needs: [Need], families: Map<Name, Size>) -> Map<Size, List<Need>> {
  claim every family: Size {
    (result.get(family) else []) == needs.filter(need => families.get(need.part) == family)
  }

  var groups = Map<Size, List<Need>>()
  for need in needs { groups.get_or_insert(families[need.part], []).push(need) }

  groups
}

pub fn Storeroom.new(take records: Records) -> Storeroom fails Mistake {
  claim if succeeds { identical(result.records.value, old records) }

  var replacements_by_part = Map<Name, List<Size>>()
  for at, record in records.replacements {
    invariant indexes(replacements_by_part, records.replacements[..at])

    records.check_replacement(record)
    replacements_by_part.get_or_insert(record.old_part, []).push(at)
    replacements_by_part.get_or_insert(record.new_part, []).push(at)
  }

  families = records.families()
  jobs = by_date(records.jobs)
  var ids = Set<Name>()
  for job in jobs {
    records.check_job(job)
    if not ids.add(job.id) { fail :repeated_job(job.id) }
  }

  needs = jobs.flat_map(job => job.needs())
  prove needs == planned_needs(records.jobs) by {
    flat_map_same(jobs, job => job.needs(), jobs, job => needs_of(job))
  }

  needs_by_family = by_family(needs, families)
  Storeroom {
    free: records.stock,
    records: Frozen.of(records),
    replacements_by_part: Frozen.of(replacements_by_part),
    families: Frozen.of(families),
    needs_by_family: Frozen.of(needs_by_family),
    holds: Holds(),
    supplies: [],
    supplied_by_need: Map(),
    cut_short_needs: Set(),
  }
}

// The same records, with these holds in place of any that it had.
pub fn Storeroom.with_holds(self, take holds: Holds, limits: Limits = Limits {}) -> Storeroom {
  claim identical(result.records, @records) and identical(result.holds, old holds)

  var free = copy @records.stock
  shares = holds.take_shares(edit free)
  supplies = supplies_of(holds, shares, self, limits)
  Storeroom {
    ..self,
    free,
    supplied_by_need: by_need(supplies),
    cut_short_needs: cut_short_needs(supplies),
    supplies,
    holds,
  }
}

pub fn Storeroom.supply_of(self, name: Name) -> read Supply? {
  claim if result is some(known) { known.is_real(@records.replacements) }

  @supplies[try @holds.standing.position(name)]
}

pub fn Storeroom.allows(self, change: Change) -> Bool {
  match change {
    :add(name, hold) => not @holds.is_used(name) and is_in_stock(@free, hold.picks)
    :move(name, _) => @holds.standing.has(name)
    :end(_) => true
  }
}

pub fn Storeroom.after(self, change: Change, limits: Limits = Limits {}) -> Storeroom {
  require @allows(change)
  claim identical(result.records, @records) and result.holds.follow(@holds, change)

  // No unit is promised twice. Only newer records can leave more of a part held than there is.
  claim every part: Name {
    result.holds.held(part) <= max(@records.stock.get(part) else 0, @holds.held(part))
  }

  // A move never frees or takes a unit.
  claim if change is :move(_, _) {
    every part: Name { (result.free.get(part) else 0) == (@free.get(part) else 0) }
  }

  claim never panics

  var holds = copy @holds
  match change {
    :add(name, hold) => holds.add(name, hold)
    :move(name, place) => holds.move(name, place)
    :end(names) => holds.end(names)
  }

  @with_holds(holds, limits)
}

// What's left of a need once what its holds supply has come off.
pub fn Storeroom.unsupplied(self, need: Need) -> Need {
  claim result == Need { ..need, quantity: result.quantity }
  claim result.quantity == max(need.quantity - @supplied_to(need), 0)

  supplied = @supplied_by_need.get(need.key()) else 0
  Need { ..need, quantity: Int(max(need.quantity - supplied, 0)) }
}

// Whether a search gave up, so that the holds for one of these needs may supply more than has come
// off it.
pub fn Storeroom.supply_was_cut_short(self, needs: [Need]) -> Bool {
  needs.any(need => @cut_short_needs.has(need.key()))
}

// Returns the positions of the replacement records that have this as their old or new part.
pub fn Storeroom.replacements_of(self, part: Name) -> [Size] {
  claim every at in result { at < @records.replacements.size }
  claim every at, record in @records.replacements {
    if record.old_part == part or record.new_part == part { result.has(at) }
  }

  @replacements_by_part.get(part) else []
}

// Returns what planned jobs need from a part's family, earliest job first.
pub fn Storeroom.related_needs(self, part: Name) -> [Need] {
  proved require @records.stock.has(part)
  claim result == planned_needs(@records.jobs).filter(need => @are_related(need.part, part))

  @needs_by_family.get(@families[part]) else []
}

// `settings.json_file` won't do, since an environment variable makes it skip unknown fields. A
// misspelled `machines` or `adapters` would then drop a record's conditions.
pub fn read_file(file: Path) -> Storeroom fails settings.Invalid {
  contents = io.read(file) catch error { fail settings.invalid("--records", "{error}") }
  records = json.decode_strict<Records>(contents) catch error {
    fail settings.invalid("--records", "{error}")
  }

  Storeroom(records) catch mistake { fail settings.invalid("--records", "{mistake}") }
}

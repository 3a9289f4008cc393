// Random storerooms and questions, small enough for the model.
import random
import time { Date }
import ./effort { Limits }
import ./finder { Question }
import ./parts { Name, Quantity }
import ./records_file { Records }
import ./replacement { Replacement }
import ./samples { date, job, one_way, only_for }
import ./schedule { Job }

const part_names: List<Name> = ["A", "B", "C", "D", "E", "K", "L"]
const machine_names: List<Name> = ["TRUCK", "DRILL"]
const job_days: List<Text> = ["2026-12-31", "2027-03-01", "2027-07-15", "2027-07-16"]
const ship_days: List<Text> = job_days + ["2027-01-07", "2027-01-08", "9999-12-31"]

fn pick<T: Copy>(edit rng: random.Rng, items: [T]) -> T { items[rng.below(items.size)] }

// K and L are the usual adapters, but any part can be one.
fn random_replacement(edit rng: random.Rng) -> Replacement {
  var record = one_way(pick(edit rng, part_names[..5]), pick(edit rng, part_names[..5]))
  record.two_way = rng.below(4) == 0
  for _ in 0..rng.below(3) {
    choices = if rng.below(5) == 0 { part_names[..] } else { part_names[5..] }
    adapter = pick(edit rng, choices)
    record.adapters[adapter] = 1 + rng.below(2)
  }

  if rng.below(3) == 0 { only_for(pick(edit rng, machine_names), record) } else { record }
}

fn random_job(edit rng: random.Rng, id: Name) -> Job {
  parts: List<(Name, Quantity)> =
    List.filled_by(1 + rng.below(2), _ => (pick(edit rng, part_names), 1 + rng.below(2)))
  Job { ..job(id, pick(edit rng, job_days), parts), machine: pick(edit rng, machine_names) }
}

pub fn random_records(edit rng: random.Rng) -> Records {
  var records = samples.records([])
  for part in part_names { records.stock[part] = rng.below(5) }
  for _ in 0..rng.below(8) { records.replacements.push(random_replacement(edit rng)) }
  for number in 0..rng.below(5) { records.jobs.push(random_job(edit rng, "J{number}")) }

  records
}

// A, B and C have run out, and their substitutes need kits that many jobs compete for. So one job's
// loss is often another's gain.
pub fn random_kit_shortage(edit rng: random.Rng) -> Records {
  var records = samples.records([])
  for at, part in part_names {
    records.stock[part] = if at < 3 { 0 } else { 1 + rng.below(3) }
  }

  for part in part_names[..3] {
    substitute = pick(edit rng, part_names[3..5])
    records.replacements.push(one_way(part, substitute, [(pick(edit rng, part_names[5..]), 1)]))
  }

  for _ in 0..rng.below(3) { records.replacements.push(random_replacement(edit rng)) }
  for number in 0..6 { records.jobs.push(random_job(edit rng, "J{number}")) }

  records
}

// Alternates between those two kinds of storeroom.
pub fn records_for_round(edit rng: random.Rng, round: Int) -> Records {
  if round % 2 == 0 { random_records(edit rng) } else { random_kit_shortage(edit rng) }
}

// A later export, in which any count or replacement may have changed.
pub fn random_export(edit rng: random.Rng, take records: Records) -> Records {
  for _, edit count in records.stock {
    if rng.below(3) == 0 { count = rng.below(4) }
  }

  for edit record in records.replacements {
    other = random_replacement(edit rng)
    match rng.below(8) {
      0 => record = other
      1 => record.adapters = other.adapters
      2 => record.machines = other.machines
      else => {}
    }
  }

  rng.shuffle(edit records.replacements)
  records
}

// There may be none. They're in no order, and may be past, today or repeated.
pub fn random_deliveries(edit rng: random.Rng) -> List<Date> {
  List.filled_by(rng.below(4), _ => date(pick(edit rng, ship_days)))
}

pub fn random_question(edit rng: random.Rng) -> Question {
  part = pick(edit rng, part_names[..5])
  machine = pick(edit rng, machine_names)
  Question { part, machine, quantity: 1 + rng.below(4) }
}

// Adds a job, and asks for one of its parts on its behalf.
pub fn random_job_question(edit rng: random.Rng, edit records: Records) -> Question {
  own = random_job(edit rng, "OWN")
  records.jobs.insert(rng.below(records.jobs.size + 1), own)
  part = pick(edit rng, own.parts.keys())
  Question { part, quantity: 1 + rng.below(3), machine: own.machine, job: own.id }
}

// Half of these name a job.
pub fn random_request(edit rng: random.Rng, edit records: Records) -> Question {
  if rng.below(2) == 0 {
    random_question(edit rng)
  } else {
    random_job_question(edit rng, edit records)
  }
}

// Each search has one chance in two of getting only a few steps.
pub fn random_limits(edit rng: random.Rng) -> Limits {
  var limits = Limits {}
  if rng.below(2) == 0 { limits.own_routes = rng.below(12) }
  if rng.below(2) == 0 { limits.mix = rng.below(12) }
  if rng.below(2) == 0 { limits.job_routes = rng.below(12) }
  if rng.below(2) == 0 { limits.plan = rng.below(12) }
  limits
}

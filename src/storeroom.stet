// What the server knows about the mine. It comes from one JSON file, and is never changed here.
import json { Json }
import settings
import ./parts { Name, Stock }
import ./replacement { Replacement }

// The file's contents.
pub data Records is Json {
  as_of: Moment,  // when the stock was exported
  stock: Stock,   // every known part, including those that have run out
  machines: Set<Name>,
  replacements: List<Replacement>,
}

// A misspelled name would silently hide a substitute, so the whole file is refused for one.
pub type Mistake = unknown_part(Name) | unknown_machine(Name) | no_machines(old_part: Name)

pub Mistake is Shown {
  fn text(self) -> LogLine {
    match self {
      :unknown_part(part) => "the part {part} isn't listed in stock"
      :unknown_machine(machine) => "the machine {machine} isn't listed in machines"
      :no_machines(old_part) => "a replacement of {old_part} has an empty list of machines"
    }
  }
}

fn Records.check_part(self, part: Name) {
  if not @stock.has(part) { fail Mistake.unknown_part(part) }
}

fn Records.check_machine(self, machine: Name) {
  if not @machines.has(machine) { fail Mistake.unknown_machine(machine) }
}

fn Records.check_replacement(self, record: Replacement) {
  for part in record.parts() { @check_part(part) }

  machines = record.machines else return

  // This could be meant as no machine or as any machine.
  if machines.is_empty() { fail Mistake.no_machines(record.old_part) }
  for machine in machines { @check_machine(machine) }
}

// Records that have been checked, with indexes into them.
pub type Storeroom { pub readonly records: Records, replacements_by_part: Map<Name, List<Size>> }

pub fn Storeroom.new(take records: Records) -> Storeroom fails Mistake {
  var replacements_by_part = Map<Name, List<Size>>()
  for at, record in records.replacements {
    records.check_replacement(record)
    for part in [record.old_part, record.new_part] {
      replacements_by_part.get_or_insert(part, []).push(at)
    }
  }

  Storeroom { records, replacements_by_part }
}

// Returns the positions of the replacement records that have this as their old or new part.
pub fn Storeroom.replacements_of(self, part: Name) -> [Size] {
  @replacements_by_part.get(part) else []
}

pub fn read_file(file: Path) -> Storeroom fails settings.Invalid {
  records = settings.json_file<Records>(file)
  Storeroom(records) catch mistake { fail settings.invalid("--records", "{mistake}") }
}

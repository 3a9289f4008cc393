// Reads and checks the JSON file of records, which the server never writes.
import io
import json { Json }
import settings
import time { Date }
import ./parts { Name, Stock }
import ./replacement { Replacement }
import ./schedule { Job }

// The file's contents.
pub data Records is Json {
  as_of: Moment,  // when the stock was exported
  stock: Stock,   // every known part, including those that have run out
  machines: Set<Name>,
  replacements: List<Replacement>,
  jobs: List<Job>,         // those that haven't drawn their parts yet
  deliveries: List<Date>,  // the days that ships arrive
  drawn: List<Name> = [],  // holds whose parts have already been taken off this stock
}

// A misspelled name would silently hide a substitute or a warning, so the whole file is refused for
// one.
pub type Mistake =
  | unknown_part(Name)
  | unknown_machine(Name)
  | no_machines(old_part: Name)
  | repeated_job(Name)

pub Mistake is Shown {
  fn text(self) -> LogLine {
    match self {
      :unknown_part(part) => "the part {part} isn't listed in stock"
      :unknown_machine(machine) => "the machine {machine} isn't listed in machines"
      :no_machines(old_part) => "a replacement of {old_part} has an empty list of machines"
      :repeated_job(id) => "there are two jobs with the id {id}"
    }
  }
}

fn Records.check_part(self, part: Name) {
  if not @stock.has(part) { fail Mistake.unknown_part(part) }
}

fn Records.check_machine(self, machine: Name) {
  if not @machines.has(machine) { fail Mistake.unknown_machine(machine) }
}

fn Records.check_replacement(self, record: Replacement) {
  for part in record.parts() { @check_part(part) }

  machines = record.machines else return

  // This could be meant as no machine or as any machine.
  if machines.is_empty() { fail Mistake.no_machines(record.old_part) }
  for machine in machines { @check_machine(machine) }
}

fn Records.check_job(self, job: Job) {
  @check_machine(job.machine)
  for part, _ in job.parts { @check_part(part) }
}

// The earliest job's mistake is the one that's reported.
fn Records.check_jobs(self) {
  var ids = Set<Name>()
  for at in List.filled_by(@jobs.size, at => at).sorted_by(at => @jobs[at].date) {
    job = @jobs[at]
    @check_job(job)
    if not ids.add(job.id) { fail Mistake.repeated_job(job.id) }
  }
}

// Records that have no mistake.
pub type Checked { pub readonly records: Frozen<Records> }

pub fn Checked.new(take records: Records) -> Checked fails Mistake {
  claim if succeeds { identical(result.records.value, old records) }

  for record in records.replacements { records.check_replacement(record) }
  records.check_jobs()
  Checked { records: Frozen.of(records) }
}

// `settings.json_file` won't do, since an environment variable makes it skip unknown fields. A
// misspelled `machines` or `adapters` would then drop a record's conditions.
pub fn load(file: Path) -> Checked fails settings.Invalid {
  contents = io.read(file) catch error { fail settings.invalid("--records", "{error}") }
  records = json.decode_strict<Records>(contents) catch error {
    fail settings.invalid("--records", "{error}")
  }

  Checked(records) catch mistake { fail settings.invalid("--records", "{mistake}") }
}

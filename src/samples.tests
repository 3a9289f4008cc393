// Helpers that build small storerooms for tests.
import time { Date }
import ./finder { Question }
import ./holds { Hold }
import ./parts { Amounts, Name, Quantity, StockLevel }
import ./records_file { Checked, Records }
import ./replacement { Replacement }
import ./schedule { Job }
import ./storeroom { Storeroom }

pub fn date(text: Str) -> Date { Date.parse(text) else panic("that isn't a date") }

pub const today = Date { year: 2027, month: 1, day: 7 }

// The machines are TRUCK and DRILL, and a ship comes on 2027-07-15.
pub fn records(
  stock: [(Name, StockLevel)],
  replacements: [Replacement] = [],
  jobs: [Job] = [],
) -> Records {
  Records {
    as_of: Moment.epoch(),
    stock: Map.of_pairs(stock),
    machines: Set.of(["TRUCK", "DRILL"]),
    replacements,
    jobs,
    deliveries: [date("2027-07-15")],
  }
}

pub fn room_of(file: Records) -> Storeroom { Storeroom(Checked(file)) }

pub fn one_way(old_part: Name, new_part: Name, adapters: [(Name, Quantity)] = []) -> Replacement {
  Replacement { old_part, new_part, adapters: Map.of_pairs(adapters) }
}

pub fn two_way(old_part: Name, new_part: Name, adapters: [(Name, Quantity)] = []) -> Replacement {
  Replacement { ..one_way(old_part, new_part, adapters), two_way: true }
}

pub fn only_for(machine: Name, record: Replacement) -> Replacement {
  Replacement { ..record, machines: [machine] }
}

// A job on the drill.
pub fn job(id: Name, day: Str, parts: [(Name, Quantity)]) -> Job {
  Job { id, machine: "DRILL", date: date(day), parts: Map.of_pairs(parts) }
}

// A hold of the part itself, for the drill.
pub fn hold_of(part: Name, quantity: Quantity, for_job: Name? = none) -> Hold {
  question = Question { part, quantity, machine: "DRILL", job: for_job }
  Hold { question, picks: Map.of_pairs([(part, quantity)]), lines: "" }
}

// README.md's storeroom.
pub fn example_mine() -> Records {
  upgrade = one_way("PUMP-200", "PUMP-300", [("FLANGE-7", 1)])
  mine = records(
    [("PUMP-100", 0), ("PUMP-200", 2), ("PUMP-300", 3), ("FLANGE-7", 2)],
    [one_way("PUMP-100", "PUMP-200"), Replacement { ..upgrade, machines: ["TRUCK-1", "TRUCK-2"] }],
    [Job { ..job("WO-41", "2027-03-02", [("PUMP-100", 1)]), machine: "DRILL-1" }],
  )
  Records { ..mine, machines: Set.of(["TRUCK-1", "TRUCK-2", "DRILL-1"]) }
}

// README.md's hold, of two PUMP-300 with both flanges, and its reply.
pub const hold_with_flanges = "HOLD t H1 PUMP-100 2 TRUCK-1 TAKE 2 FLANGE-7 TAKE 2 PUMP-300"
pub const held_with_flanges = """
  OK t held H1
  OPTION 1 LASTS
  FIT 2 PUMP-300 via PUMP-200 with 2 FLANGE-7
  TAKE 2 FLANGE-7 of 2
  TAKE 2 PUMP-300 of 3
  END

  """

// There are two PUMP-200. These hold the one that WO-41 can spare, and the one that it needs.
pub const hold_spare_pump = "HOLD t H1 PUMP-100 1 TRUCK-1 TAKE 1 PUMP-200"
pub const hold_for_wo41 = "HOLD t H1 PUMP-100 1 DRILL-1 WO-41 TAKE 1 PUMP-200"

pub const h1_is_moved = "OK t moved H1\n"

// The file as it will be once an option has been taken.
pub fn updated(take file: Records, question: Question, picks: Amounts) -> Records {
  for part, count in picks { file.stock[part] -= count }
  if edit file.jobs.first_where(planned => planned.id == question.job) is some(named) {
    if named.machine != question.machine { return file }
    match Quantity.of((named.parts.get(question.part) else 0) - question.quantity) {
      some(rest) => named.parts[question.part] = rest
      none => named.parts.retain((part, _) => part != question.part)
    }
  }

  file
}

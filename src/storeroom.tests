import ./parts { StockLevel }
import ./samples { job, one_way, only_for }

fn with_replacement(record: Replacement) -> Storeroom {
  Storeroom(samples.records([("A", 0), ("B", 1)], [record]))
}

test "a replacement has to name parts and machines that are listed" {
  expect with_replacement(only_for("DRILL", one_way("A", "B"))).replacements_of("A") == [0]
  expect with_replacement(one_way("a", "B")) fails :unknown_part("a")
  expect with_replacement(one_way("A", "C")) fails :unknown_part("C")
  expect with_replacement(one_way("A", "B", [("KIT", 1)])) fails :unknown_part("KIT")
  expect with_replacement(only_for("MILL", one_way("A", "B"))) fails :unknown_machine("MILL")
}

test "an empty list of machines is refused" {
  record = Replacement { ..one_way("A", "B"), machines: List<Name>() }
  expect with_replacement(record) fails :no_machines("A")
}

fn with_jobs(jobs: [Job]) -> Storeroom {
  stock: List<(Name, StockLevel)> = [("A", 0), ("B", 0), ("C", 0), ("D", 0), ("KIT", 0), ("Z", 0)]
  records = [one_way("A", "B", [("KIT", 1)]), one_way("C", "D", [("KIT", 1)])]
  Storeroom(samples.records(stock, records, jobs))
}

test "a job has to have an id of its own, and name a machine and parts that are listed" {
  fine = job("J1", "2027-02-01", [("A", 1)])
  expect with_jobs([fine, fine]) fails :repeated_job("J1")
  expect with_jobs([Job { ..fine, machine: "MILL" }]) fails :unknown_machine("MILL")
  expect with_jobs([job("J1", "2027-02-01", [("a", 1)])]) fails :unknown_part("a")
}

test "needs are related through shared adapters, and come by date and then in the file's order" {
  room = with_jobs([
    job("J3", "2027-03-01", [("A", 1), ("Z", 1)]),
    job("J2", "2027-02-01", [("C", 1)]),
    job("J1", "2027-02-01", [("KIT", 1)]),
  ])
  expect room.related_needs("B").map(need => "{need.job} {need.part}") == ["J2 C", "J1 KIT", "J3 A"]
  expect room.related_needs("Z").size == 1
}

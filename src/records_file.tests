import ./samples { job, one_way, only_for }

fn with_replacement(record: Replacement) -> Checked {
  Checked(samples.records([("A", 0), ("B", 1)], [record]))
}

test "a replacement has to name parts and machines that are listed" {
  expect with_replacement(only_for("DRILL", one_way("A", "B"))).records.replacements.size == 1
  expect with_replacement(one_way("a", "B")) fails :unknown_part("a")
  expect with_replacement(one_way("A", "C")) fails :unknown_part("C")
  expect with_replacement(one_way("A", "B", [("KIT", 1)])) fails :unknown_part("KIT")
  expect with_replacement(only_for("MILL", one_way("A", "B"))) fails :unknown_machine("MILL")
}

test "an empty list of machines is refused" {
  record = Replacement { ..one_way("A", "B"), machines: List<Name>() }
  expect with_replacement(record) fails :no_machines("A")
}

fn with_jobs(jobs: [Job]) -> Checked { Checked(samples.records([("A", 0)], [], jobs)) }

test "a job has to have an id of its own, and name a machine and parts that are listed" {
  fine = job("J1", "2027-02-01", [("A", 1)])
  expect with_jobs([fine, fine]) fails :repeated_job("J1")
  expect with_jobs([Job { ..fine, machine: "MILL" }]) fails :unknown_machine("MILL")
  expect with_jobs([job("J1", "2027-02-01", [("a", 1)])]) fails :unknown_part("a")
}

test "of several jobs' mistakes, the earliest job's is reported" {
  jobs = [job("J2", "2027-03-01", [("B", 1)]), job("J1", "2027-02-01", [("C", 1)])]
  expect with_jobs(jobs) fails :unknown_part("C")
}

import ./samples { job, one_way, only_for, today }

fn ask(records: Records, part: Name, quantity: Quantity) -> Answer {
  answer(Storeroom(records), Question { part, quantity, machine: "TRUCK" }, today)
}

// Describes each option by its pick list, as in "1 KIT, 1 B".
fn picks(answer: Answer) -> List<Text> {
  answer.options.map(
    option => option.combination.picks.map((part, count) => "{count} {part}").join(", ")
  )
}

test "parts are mixed when none has enough by itself" {
  records = samples.records(
    [("A", 1), ("B", 1), ("C", 2), ("KIT", 9)],
    [one_way("A", "B"), one_way("A", "C", [("KIT", 3)])],
  )
  expect picks(ask(records, "A", 4)) == ["1 A, 1 B, 6 KIT, 2 C"]
}

test "two substitutes can't share one kit" {
  records = samples.records(
    [("A", 0), ("B", 1), ("C", 1), ("KIT", 1)],
    [one_way("A", "B", [("KIT", 1)]), one_way("A", "C", [("KIT", 1)])],
  )
  expect picks(ask(records, "A", 1)) == ["1 KIT, 1 B", "1 KIT, 1 C"]
  expect ask(records, "A", 2) is Answer { options: [], available: 1, was_cut_short: false, .. }
}

test "a part that two chains lead to is only counted once" {
  records = samples.records(
    [("A", 0), ("B", 0), ("C", 0), ("D", 1), ("K", 1), ("L", 1)],
    [
      one_way("A", "B", [("K", 1)]),
      one_way("A", "C", [("L", 1)]),
      one_way("B", "D"),
      one_way("C", "D"),
    ],
  )
  expect ask(records, "A", 2).available == 1
}

// The jobs that each option would leave short.
fn warned(answer: Answer) -> List<Text> {
  answer.options.map(
    option => option.outlook.shortages.map(shortage => shortage.need.job).join(" ")
  )
}

test "only the later job is left short, and only if it's before the ship" {
  jobs = [
    job("LATE", "2027-07-15", [("A", 1)]),
    job("OVERDUE", "2026-12-01", [("A", 1)]),
    job("AFTER", "2027-07-16", [("A", 5)]),
  ]
  records = samples.records([("A", 3)], [], jobs)
  expect warned(ask(records, "A", 1)) == [""]
  expect warned(ask(records, "A", 2)) == ["LATE"]
  expect warned(ask(records, "A", 3)) == ["OVERDUE LATE"]
  expect warned(ask(Records { ..records, deliveries: [] }, "A", 1)) == ["AFTER"]
}

test "a job is short if it relied on the part as a substitute, or on the same kit" {
  records = samples.records(
    [("A", 0), ("B", 1), ("X", 0), ("Y", 1), ("KIT", 1)],
    [only_for("DRILL", one_way("A", "B", [("KIT", 1)])), one_way("X", "Y", [("KIT", 1)])],
    [job("J1", "2027-03-01", [("A", 1)])],
  )
  expect warned(ask(records, each("B", "X", "KIT"), 1)) == ["J1"]
  expect warned(ask(records, "Y", 1)) == [""]
}

test "a job that can switch to a substitute isn't short, unless that's for another machine" {
  (machine, warning) = each(("DRILL", ""), ("TRUCK", "J1"))
  records = samples.records(
    [("A", 1), ("B", 1)],
    [only_for(machine, one_way("A", "B"))],
    [job("J1", "2027-03-01", [("A", 1)])],
  )
  expect warned(ask(records, "A", 1)).last() == warning
}

test "a mix that leaves the jobs alone comes before the options that don't" {
  records = samples.records(
    [("A", 0), ("B", 3), ("C", 3)],
    [one_way("A", "B"), one_way("A", "C")],
    [job("J1", "2027-03-01", [("B", 2)]), job("J2", "2027-04-01", [("C", 1)])],
  )
  answer = ask(records, "A", 3)
  expect picks(answer) == ["1 B, 2 C", "3 C", "3 B"]
  expect warned(answer) == ["", "J2", "J1"]
}

test "if a job's substitutes are too many to follow, the parts aren't said to last" {
  var records =
    samples.records([("P0", 0), ("P5000", 1)], [], [job("J1", "2027-03-01", [("P0", 1)])])
  for link in 0..5000 {
    records.stock["P{link}"] = 0
    records.replacements.push(one_way("P{link}", "P{link + 1}"))
  }

  answer = ask(records, "P5000", 1)
  expect answer.options[0].outlook.verdict == :unsure and answer.was_cut_short
}

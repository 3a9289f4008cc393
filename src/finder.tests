import ./samples { one_way }

fn ask(records: Records, part: Name, quantity: Quantity) -> Answer {
  answer(Storeroom(records), Question { part, quantity, machine: "TRUCK" })
}

// Describes each option by its pick list, as in "1 KIT, 1 B".
fn picks(answer: Answer) -> List<Text> {
  answer.options.map(option => option.picks.map((part, count) => "{count} {part}").join(", "))
}

test "parts are mixed when none has enough by itself" {
  records = samples.records(
    [("A", 1), ("B", 1), ("C", 2), ("KIT", 9)],
    [one_way("A", "B"), one_way("A", "C", [("KIT", 3)])],
  )
  expect picks(ask(records, "A", 4)) == ["1 A, 1 B, 6 KIT, 2 C"]
}

test "two substitutes can't share one kit" {
  records = samples.records(
    [("A", 0), ("B", 1), ("C", 1), ("KIT", 1)],
    [one_way("A", "B", [("KIT", 1)]), one_way("A", "C", [("KIT", 1)])],
  )
  expect picks(ask(records, "A", 1)) == ["1 KIT, 1 B", "1 KIT, 1 C"]
  expect ask(records, "A", 2) == Answer { options: [], available: 1, was_cut_short: false }
}

test "a part that two chains lead to is only counted once" {
  records = samples.records(
    [("A", 0), ("B", 0), ("C", 0), ("D", 1), ("K", 1), ("L", 1)],
    [
      one_way("A", "B", [("K", 1)]),
      one_way("A", "C", [("L", 1)]),
      one_way("B", "D"),
      one_way("C", "D"),
    ],
  )
  expect ask(records, "A", 2).available == 1
}

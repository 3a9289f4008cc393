import ./samples { one_way, only_for }

fn with_replacement(record: Replacement) -> Storeroom {
  Storeroom(samples.records([("A", 0), ("B", 1)], [record]))
}

test "a replacement has to name parts and machines that are listed" {
  expect with_replacement(only_for("DRILL", one_way("A", "B"))).replacements_of("A") == [0]
  expect with_replacement(one_way("a", "B")) fails :unknown_part("a")
  expect with_replacement(one_way("A", "C")) fails :unknown_part("C")
  expect with_replacement(one_way("A", "B", [("KIT", 1)])) fails :unknown_part("KIT")
  expect with_replacement(only_for("MILL", one_way("A", "B"))) fails :unknown_machine("MILL")
}

test "an empty list of machines is refused" {
  record = Replacement { ..one_way("A", "B"), machines: List<Name>() }
  expect with_replacement(record) fails :no_machines("A")
}

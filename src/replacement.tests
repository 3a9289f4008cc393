import ./samples { one_way, only_for, two_way }

test "only a two-way record works in reverse" {
  expect one_way("A", "B").substitute_for("A", "TRUCK") == "B"
  expect one_way("A", "B").substitute_for("B", "TRUCK") is none
  expect two_way("A", "B").substitute_for("B", "TRUCK") == "A"
  expect two_way("A", "B").substitute_for("C", "TRUCK") is none
}

test "a record for certain machines works for no other" {
  record = only_for("DRILL", two_way("A", "B"))
  expect record.substitute_for("A", "DRILL") == "B"
  expect record.substitute_for(each("A", "B"), "TRUCK") is none
}

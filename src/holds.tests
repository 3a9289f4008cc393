import ./samples { hold_of }

test "ending some names leaves the other holds in their order" {
  var holds = Holds()
  for name in ["H3", "H1", "H4", "H2"] { holds.add(name, hold_of("A", 1)) }
  holds.end(["H3", "H9", "H3"])
  expect holds.standing.keys() == ["H1", "H4", "H2"]
  expect holds.is_used(each("H1", "H3", "H9")) and not holds.is_used("h1")
}

// Why a plan for numbered parts is also one for the parts by name.
part of allocation

spec fn are_distinct(numbers: Numbers) -> Bool {
  every part, number in numbers {
    number < numbers.size and numbers.entry_list()[number].key == part
  }
}

// Whether a tally has just what one unit needs by a route.
spec fn stands_for(uses: Tally, route: Route, numbers: Numbers) -> Bool {
  has_each_part = every part: Name {
    needed_for_one(route, part)
      == if numbers.get(part) is some(number) { uses.amount(number) } else { 0 }
  }

  has_each_part and is_a_use(uses, numbers.size)
}

spec fn all_stand_for(ways: [Tally], routes: [Route], numbers: Numbers) -> Bool {
  ways.size == routes.size and every at, uses in ways { stands_for(uses, routes[at], numbers) }
}

// Whether parts have only been given new numbers since.
spec fn extends(numbers: Numbers, earlier: Numbers) -> Bool {
  numbers.size >= earlier.size and every part: Name {
    numbers.get(part) == earlier.get(part)
      or (not earlier.has(part) and numbers.get(part) is some(number) and number >= earlier.size)
  }
}

spec fn needed_by(counts: [Size], routes: [Route], part: Name) -> Int {
  range_list(0, min(counts.size, routes.size))
    .sum(at => counts[at] * needed_for_one(routes[at], part))
}

proof fn same_by_number(
  counts: [Size],
  ways: [Tally],
  routes: [Route],
  numbers: Numbers,
  part: Name,
) {
  require all_stand_for(ways, routes, numbers)
  claim needed_by(counts, routes, part)
    == if numbers.get(part) is some(number) { used_by(counts, ways, number) } else { 0 }
}

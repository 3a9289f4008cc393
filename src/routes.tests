import ./parts { StockLevel }
import ./samples { one_way, only_for, room_of, two_way }

fn room_with(stock: [(Name, StockLevel)], records: [Replacement]) -> Storeroom {
  room_of(samples.records(stock, records))
}

// Describes each route that a truck has by what one unit uses, as in "1 KIT, 1 B".
fn found(room: Storeroom, wanted: Name) -> List<Text> {
  var effort = Effort(10_000)
  routes = find(room, room.free, wanted, "TRUCK", edit effort)
  expect not effort.was_cut_short
  routes.map(route => route.uses().map((part, count) => "{count} {part}").join(", "))
}

test "a chain is followed forward, through a part that has run out, and never in reverse" {
  room = room_with([("A", 1), ("B", 0), ("C", 1)], [one_way("A", "B"), one_way("B", "C")])
  expect found(room, "A") == ["1 A", "1 C"]
  expect found(room, "C") == ["1 C"]
}

test "two parts with the same successor don't replace each other" {
  room = room_with([("A", 0), ("B", 1), ("C", 0)], [one_way("A", "C"), one_way("B", "C")])
  expect found(room, "A").is_empty()
}

test "a chain stops at a record that's for another machine" {
  records = [only_for("TRUCK", one_way("A", "B")), only_for("DRILL", one_way("B", "C"))]
  expect found(room_with([("A", 0), ("B", 1), ("C", 1)], records), "A") == ["1 B"]
}

test "a chain needs the adapters of every step, and they have to be in stock" {
  records = [one_way("A", "B", [("KIT", 1)]), one_way("B", "C", [("KIT", 2), ("PIN", 1)])]
  others: List<(Name, StockLevel)> = [("A", 0), ("B", 1), ("C", 1), ("PIN", 1)]
  expect found(room_with(others + [("KIT", 3)], records), "A")
    == ["1 KIT, 1 B", "3 KIT, 1 PIN, 1 C"]
  expect found(room_with(others + [("KIT", 2)], records), "A") == ["1 KIT, 1 B"]
}

test "one unit can't be both the part and its adapter" {
  records = [one_way("A", "B", [("B", 1)])]
  expect found(room_with([("A", 0), ("B", 1)], records), "A").is_empty()
  expect found(room_with([("A", 0), ("B", 2)], records), "A") == ["2 B"]
}

test "a part is found once for each kit that can fit it" {
  records = [
    one_way("A", "B", [("K", 1)]),
    one_way("A", "B", [("L", 1)]),
    one_way("A", "B", [("K", 2)]),
  ]
  room = room_with([("A", 0), ("B", 1), ("K", 2), ("L", 1)], records)
  expect found(room, "A") == ["1 K, 1 B", "1 L, 1 B"]
}

test "circles are gone around once, even with adapters to spare" {
  records = [
    one_way("A", "A"),
    two_way("A", "B", [("KIT", 1)]),
    one_way("B", "C"),
    one_way("C", "A"),
  ]
  room = room_with([("A", 1), ("B", 1), ("C", 1), ("KIT", 1_000_000)], records)
  expect found(room, "A") == ["1 A", "1 KIT, 1 B", "1 KIT, 1 C"]
}

test "a part behind 2^30 choices of kit is reached, and the search says that it left some out" {
  var stock: List<(Name, StockLevel)> = [("P30", 1)], records = List<Replacement>()
  for rung in 0..30 {
    stock.push(("P{rung}", 0))
    for kit in ["K{rung}", "L{rung}"] {
      stock.push((kit, 1))
      records.push(one_way("P{rung}", "P{rung + 1}", [(kit, 1)]))
    }
  }

  var effort = Effort(100_000)
  room = room_with(stock, records)
  routes = find(room, room.free, "P0", "TRUCK", edit effort)
  expect routes.size == max_routes_to_a_part and effort.was_cut_short
}

test "with no effort left, the part itself is still found" {
  var effort = Effort(0)
  room = room_with([("A", 1), ("B", 1)], [one_way("A", "B")])
  routes = find(room, room.free, "A", "TRUCK", edit effort)
  expect routes == [Route { part: "A" }] and effort.was_cut_short
}

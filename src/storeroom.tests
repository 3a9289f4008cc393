import ./parts { StockLevel }
import ./samples { job, one_way, only_for, room_of }
import ./schedule { Job }

test "a replacement is listed under its part" {
  room = room_of(samples.records([("A", 0), ("B", 1)], [only_for("DRILL", one_way("A", "B"))]))
  expect room.replacements_of("A") == [0]
}

fn with_jobs(jobs: [Job]) -> Storeroom {
  stock: List<(Name, StockLevel)> = [("A", 0), ("B", 0), ("C", 0), ("D", 0), ("KIT", 0), ("Z", 0)]
  records = [one_way("A", "B", [("KIT", 1)]), one_way("C", "D", [("KIT", 1)])]
  room_of(samples.records(stock, records, jobs))
}

test "needs are related through shared adapters, and come by date and then in the file's order" {
  room = with_jobs([
    job("J3", "2027-03-01", [("A", 1), ("Z", 1)]),
    job("J2", "2027-02-01", [("C", 1)]),
    job("J1", "2027-02-01", [("KIT", 1)]),
  ])
  expect room.related_needs("B").map(need => "{need.job} {need.part}") == ["J2 C", "J1 KIT", "J3 A"]
  expect room.related_needs("Z").size == 1
}

// What a hold counts for on the running server, by the replacements that granted it or by a search.
import server/scenarios
import ./desk { wo41_is_short }
import ./samples { h1_is_moved, hold_for_wo41 }
import ./scenes { export, restart, send, with_pumps, with_server }

with scenarios

// A search of H1's pick list alone gives up on these records.
const many_routes = `
  {
    "as_of": "2027-01-07T06:00:00Z",
    "stock": {"A": 0, "B": 11, "C": 13, "D": 18, "K": 34, "L": 8},
    "machines": ["TRUCK-1", "TRUCK-2", "DRILL-1"],
    "replacements": [
      {"old_part": "A", "new_part": "B", "adapters": {"K": 2}},
      {"old_part": "A", "new_part": "C", "adapters": {"K": 2}},
      {"old_part": "A", "new_part": "D", "adapters": {"L": 4}},
      {"old_part": "A", "new_part": "D", "adapters": {"K": 1}},
      {"old_part": "A", "new_part": "D", "adapters": {"L": 2}},
      {"old_part": "A", "new_part": "D", "adapters": {"L": 1}}
    ],
    "jobs": [{"id": "J", "machine": "TRUCK-1", "date": "2027-08-01", "parts": {"A": 30}}],
    "deliveries": ["2027-07-15", "2027-10-01"]
  }
  `

const hold_many_routes = "HOLD t H1 A 30 TRUCK-1 TAKE 6 B TAKE 6 C TAKE 18 D TAKE 34 K TAKE 8 L"
const heading = "OK t as-of 2027-01-07T06:00:00Z next-ship 2027-07-15\n"

test "a hold that mixes many routes can be moved, after a kill too, and counts in full" {
  set_time_limit(120s)
  with_server(() => {
    export(many_routes)
    expect send("a", hold_many_routes).starts_with("OK t held H1\n")
    expect send("a", "MOVE t H1 TRUCK-2") == h1_is_moved
    restart()
    expect send("a", "MOVE t H1 TRUCK-1 J") == h1_is_moved

    export(many_routes.replace(`"A": 0`, `"A": 1`).replace("2027-08-01", "2027-03-01"))
    expect send("a", "FIND t A 1 TRUCK-2")
      == "{heading}OPTION 1 LASTS\nFIT 1 A\nTAKE 1 A of 1\nEND\n"
  })
}

test "a hold whose search gives up can only move to a job that won't be short" {
  set_time_limit(120s)
  with_server(() => {
    export(many_routes)
    expect send("a", hold_many_routes).starts_with("OK t held H1\n")
    one_kit_fewer = many_routes.replace(`"K": 34`, `"K": 33`).replace("2027-08-01", "2027-03-01")
    export(one_kit_fewer)
    expect send("a", "MOVE t H1 TRUCK-1 J") == "ERROR t would_not_last\n"
    export(one_kit_fewer.replace(`"A": 0`, `"A": 30`))
    expect send("a", "MOVE t H1 TRUCK-1 J") == h1_is_moved
  })
}

test "a hold doesn't supply its job while its parts are gone, after a kill too" {
  with_server(() => {
    find = "FIND t PUMP-100 1 DRILL-1"
    last_pump = "FIT 1 PUMP-100\nTAKE 1 PUMP-100 of 1\n"
    expect send("a", hold_for_wo41).starts_with("OK t held H1\n")
    export(with_pumps(1, 0))
    for _ in 0..2 {
      expect send("a", find) == "{heading}OPTION 1 SHORT\n{last_pump}{wo41_is_short}END\n"
      expect send("a", "HOLD t H2 PUMP-100 1 TRUCK-1 TAKE 1 PUMP-100") == "ERROR t would_not_last\n"
      expect send("a", "HOLDS t PUMP-200") == "OK t stock 0 held 1\nHOLD H1 1 DRILL-1 WO-41\nEND\n"
      restart()
    }

    export(with_pumps(1, 1))
    expect send("a", find) == "{heading}OPTION 1 LASTS\n{last_pump}END\n"
  })
}

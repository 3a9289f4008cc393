import ./desk { Desk, heading, wo41_is_short }
import ./samples { example_mine, h1_is_held, hold_h1, one_way, only_for }
import ./storeroom { Records }

const hold_for_truck = "HOLD t H1 PUMP-100 1 TRUCK-1 TAKE 1 PUMP-200"
const hold_for_wo41 = "HOLD t H1 PUMP-100 1 DRILL-1 WO-41 TAKE 1 PUMP-200"
const h1_is_moved = "OK t moved H1\n"

const find_last_pump = "FIND t PUMP-200 1 DRILL-1"
const last_pump = "FIT 1 PUMP-200\nTAKE 1 PUMP-200 of 1\n"
const it_lasts = "{heading}OPTION 1 LASTS\n{last_pump}END\n"
const it_is_short = "{heading}OPTION 1 SHORT\n{last_pump}{wo41_is_short}END\n"

fn desk_after(requests: [Str], records: Records = example_mine()) -> Desk {
  var desk = Desk(records)
  for request in requests { expect desk.ask(request).starts_with("OK ") }
  desk
}

fn export(edit desk: Desk, records: Records) {
  desk.room = Storeroom(records).with_holds(desk.room.holds)
}

test "a move can be asked for again, but the hold can't, even once it's back" {
  var desk = desk_after([hold_h1])
  verb = each("HOLD", "FORCE")
  for machine in ["TRUCK-2", "TRUCK-1"] {
    for _ in 0..2 { expect desk.ask("MOVE t H1 {machine}") == h1_is_moved }
    expect desk.ask("HOLDS t FLANGE-7") == "OK t stock 2 held 2\nHOLD H1 2 {machine}\nEND\n"
    for asked in ["TRUCK-1", "TRUCK-2"] {
      request = hold_h1.replace("HOLD", verb).replace("TRUCK-1", asked)
      expect desk.ask(request) == "ERROR t name_used\n"
    }
  }
}

test "a move to where the hold is changes nothing" {
  var desk = desk_after([hold_h1])
  expect desk.ask("MOVE t H1 TRUCK-1") == h1_is_moved
  expect desk.ask(hold_h1) == h1_is_held
}

test "a hold that moves to a job comes off its need" {
  var desk = desk_after([hold_for_truck])
  expect desk.ask(find_last_pump) == it_is_short
  expect desk.ask("MOVE t H1 DRILL-1 WO-41") == h1_is_moved
  expect desk.ask(find_last_pump) == it_lasts
  expect desk.ask("HOLDS t PUMP-200") == "OK t stock 2 held 1\nHOLD H1 1 DRILL-1 WO-41\nEND\n"
}

test "a job whose hold moves away needs the part again" {
  var desk = desk_after([hold_for_wo41])
  machine = each("TRUCK-1", "DRILL-1")
  expect desk.ask(find_last_pump) == it_lasts
  expect desk.ask("MOVE t H1 {machine}") == h1_is_moved
  expect desk.ask(find_last_pump) == it_is_short
  expect desk.ask("HOLDS t PUMP-200") == "OK t stock 2 held 1\nHOLD H1 1 {machine}\nEND\n"
}

test "a moved hold keeps its place in HOLDS" {
  first = "HOLD t H1 PUMP-300 1 TRUCK-1 TAKE 1 PUMP-300"
  var desk = desk_after([first, first.replace("H1", "H2")])
  expect desk.ask("MOVE t H1 TRUCK-2") == h1_is_moved
  expect desk.ask("HOLDS t PUMP-300")
    == "OK t stock 3 held 2\nHOLD H1 1 TRUCK-2\nHOLD H2 1 TRUCK-1\nEND\n"
}

test "a refused move has the first error that applies, and changes nothing" {
  var desk = Desk(example_mine())
  held = desk.ask(hold_for_truck)
  (rest, error) = each(
    ("", "bad_request"),
    ("H1", "bad_request"),
    ("H9 DRILL-1 WO-41 NOW", "bad_request"),
    ("Å TRUCK-2", "bad_request"),
    ("H9 Å", "bad_request"),
    ("H1 TRUCK-1 Å", "bad_request"),
    ("H9 TRUCK-9", "unknown_hold"),
    ("H1 TRUCK-9", "unknown_machine"),
    ("H1 TRUCK-9 WO-9", "unknown_machine"),
    ("H1 TRUCK-2 WO-41", "not_in_job"),
    ("H1 DRILL-1 WO-9", "not_in_job"),
  )
  expect desk.ask("MOVE t {rest}") == "ERROR t {error}\n"
  expect desk.ask(hold_for_truck) == held
}

test "a hold that has ended can't be moved" {
  var desk = desk_after([hold_for_truck, "RELEASE t H1"])
  expect desk.ask("MOVE t H1 {each("TRUCK-1", "TRUCK-2")}") == "ERROR t unknown_hold\n"
}

test "a MOVE may be 512 bytes long" {
  var desk = desk_after([hold_h1])
  expect desk.ask("MOVE t H1 TRUCK-2".pad_end(513)) == ""
  expect desk.ask("MOVE t H1 TRUCK-2".pad_end(512)) == h1_is_moved
}

test "a hold can follow its job to another machine" {
  var desk = desk_after([hold_for_wo41]), records = example_mine()
  records.jobs[0].machine = "TRUCK-1"
  records.stock["FLANGE-7"] = 0
  export(edit desk, records)
  expect desk.ask(find_last_pump) == it_is_short.replace("DRILL-1", "TRUCK-1")
  expect desk.ask("MOVE t H1 TRUCK-1 WO-41") == h1_is_moved
  expect desk.ask(find_last_pump) == it_lasts
}

test "asking again is safe even once the part, the machine and the job have left the records" {
  var desk = desk_after([hold_for_truck, "MOVE t H1 DRILL-1 WO-41"])
  export(edit desk, samples.records([]))
  expect desk.ask("MOVE t H1 DRILL-1 WO-41") == h1_is_moved
  expect desk.ask("MOVE t H1 TRUCK-9") == "ERROR t unknown_part\n"
}

// ## The new machine

test "a hold can't move to a machine that any of its parts isn't valid for" {
  mix = "HOLD t H1 PUMP-100 2 TRUCK-1 TAKE 1 PUMP-200 TAKE 1 FLANGE-7 TAKE 1 PUMP-300"
  var desk = desk_after([each(hold_h1, mix)])
  expect desk.ask("MOVE t H1 DRILL-1 WO-9") == "ERROR t not_in_job\n"
  expect desk.ask("MOVE t H1 DRILL-1 {each("", "WO-41")}") == "ERROR t not_offered\n"
  expect desk.ask("MOVE t H1 TRUCK-2") == h1_is_moved
}

test "a hold needs the new machine's adapters in its own pick list, and may have some to spare" {
  (kit, count, reply) = each(
    ("K", 1, h1_is_moved),
    ("K", 2, h1_is_moved),
    ("K", 3, "ERROR t not_offered\n"),
    ("L", 1, "ERROR t not_offered\n"),
  )
  records = samples.records(
    [("A", 0), ("B", 9), ("K", 9), ("L", 9)],
    [
      only_for("TRUCK", one_way("A", "B", [("K", 2)])),
      only_for("DRILL", one_way("A", "B", [(Name(kit), count)])),
    ],
  )
  var desk = desk_after(["HOLD t H1 A 2 TRUCK TAKE 2 B TAKE 4 K"], records)
  expect desk.ask("MOVE t H1 DRILL") == reply
}

test "a move goes by today's replacement records, whatever today's stock is" {
  var desk = desk_after([hold_h1]), records = example_mine()
  for _, edit count in records.stock { count = 0 }
  export(edit desk, records)
  expect desk.ask("MOVE t H1 TRUCK-2") == h1_is_moved

  records.replacements[1] = one_way("PUMP-300", "PUMP-200")
  export(edit desk, records)
  expect desk.ask("MOVE t H1 TRUCK-1") == "ERROR t not_offered\n"
}

test "where the search gives up, a hold only moves if its parts were found to suit" {
  var desk = desk_after([hold_h1, "HOLD t H2 PUMP-200 1 TRUCK-1 TAKE 1 PUMP-200"])
  desk.limits = Limits { own_routes: 0 }
  expect desk.ask("MOVE t H1 TRUCK-2") == "ERROR t not_offered\n"
  expect desk.ask("MOVE t H2 TRUCK-2") == "OK t moved H2\n"
}

test "the largest hold can be moved" {
  records = samples.records(
    [("A", 0), ("B", 1_000_000), ("KIT", 1_000_000_000)],
    [one_way("A", "B", [("KIT", 1000)])],
  )
  var desk = desk_after(["HOLD t H1 A 1000000 TRUCK TAKE 1000000 B TAKE 1000000000 KIT"], records)
  expect desk.ask("MOVE t H1 DRILL") == h1_is_moved
}

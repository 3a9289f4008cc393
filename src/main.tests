// These tests run the real main on a simulated network, disk and clock.
import json
import tasks
import server/scenarios {
  checkpoint, consistently, kill, move_clock, power_loss, read_file, reload_config, remove_file,
  run_command, send_sigterm, set_disk_fault, start, udp_connect_to, wait, write_bytes, write_file,
}
import ./desk { Desk, desk_after, wo41_is_short }
import ./samples {
  date, example_mine, h1_is_moved, held_with_flanges, hold_for_wo41, hold_spare_pump,
  hold_with_flanges,
}

with scenarios

const records = `
  {
    "as_of": "2027-01-07T06:00:00Z",
    "stock": {"PUMP-0": 0, "PUMP-1": 2},
    "machines": ["TRUCK-1"],
    "replacements": [{"old_part": "PUMP-0", "new_part": "PUMP-1"}],
    "jobs": [{"id": "J1", "machine": "TRUCK-1", "date": "2027-08-01", "parts": {"PUMP-0": 1}}],
    "deliveries": ["2027-07-15", "2027-10-01"]
  }
  `

fn move_to(day: Str) {
  move_clock(date(day).start_of_day() - Moment.from_ms(checkpoint().at))
}

fn with_server(scenario: fn()) {
  scenarios.run(
    main,
    settings: ["--listen", "127.0.0.1:8090", "--records", "mine.json"],
    files: [("mine.json", records)],
    () => {
      move_to("2027-01-07")
      scenario()
    },
  )
}

// Sends a datagram from the named handheld, and returns the reply, or "" if there's none.
fn send(handheld: Str, request: [u8]) -> Text {
  udp_connect_to(handheld, 8090)
  write_bytes(handheld, request, 1s).bytes().utf8_lossy()
}

test "a handheld is told what can replace a part" {
  with_server(() => {
    expect send("a", "FIND 1 PUMP-0 2 TRUCK-1\n") == """
      OK 1 as-of 2027-01-07T06:00:00Z next-ship 2027-07-15
      OPTION 1 LASTS
      FIT 2 PUMP-1
      TAKE 2 PUMP-1 of 2
      END

      """
    expect send("a", "FIND 2 PUMP-0 3 TRUCK-1").starts_with("NONE 2 ")
    expect send("a", "FIND 3 PUMP-9 1 TRUCK-1") == "ERROR 3 unknown_part\n"
  })
}

test "once a ship's day comes, the stock has to last until the one after it" {
  with_server(() => {
    move_to("2027-07-14")
    expect send("a", "FIND 1 PUMP-1 2 TRUCK-1").contains("OPTION 1 LASTS")

    move_to("2027-07-15")
    reply = send("a", "FIND 2 PUMP-1 2 TRUCK-1")
    expect reply.contains("next-ship 2027-10-01\nOPTION 1 SHORT") and reply.contains("WARN J1 ")

    move_to("2027-10-01")
    expect send("a", "FIND 3 PUMP-1 2 TRUCK-1").contains("next-ship none\nOPTION 1 SHORT")
  })
}

test "handhelds that ask at once each get their own reply" {
  with_server(() => {
    replies = simulate(only: [], () => {
      tasks.map_index(3, i => send("handheld-{i}", "FIND {i} PUMP-1 1 TRUCK-1"))
    })

    for i, reply in replies { expect reply.starts_with("OK {i} ") }
  })
}

test "a datagram that isn't a request gets no reply, and the next request does" {
  with_server(() => {
    expect send("a", "ERROR 1 bad_request\n") == ""
    expect send("a", [0, 1, 255]) == ""
    expect send("a", "FIND 1 PUMP-1 1 TRUCK-1".pad_end(513)) == ""
    expect send("a", "FIND 1 PUMP-1 1 TRUCK-1".pad_end(512)).starts_with("OK 1 ")
  })
}

test "without --holds, every request about holds is told so" {
  with_server(() => {
    for request in [
      "HOLD t H1 PUMP-1 1 TRUCK-1 TAKE 1 PUMP-1".pad_end(1400),
      "FORCE t",
      "HOLDS t PUMP-9",
      "RELEASE t H1",
      "MOVE t H1 TRUCK-2",
      "MOVE t",
    ] {
      expect send("a", request) == "ERROR t holds_off\n"
    }

    expect send("a", "FIND t") == "ERROR t bad_request\n"
  })
}

// The file an hour later, when one pump has been issued.
fn newer_records() -> Text {
  records.replace("T06:", "T07:").replace(`"PUMP-1": 2`, `"PUMP-1": 1`)
}

fn ask_for_a_pump(handheld: Str) -> Text { send(handheld, "FIND 1 PUMP-1 1 TRUCK-1") }

test "a record whose machines are null is valid for any machine" {
  with_server(() => {
    write_file("mine.json", newer_records().replace(`"old_part"`, `"machines": null, "old_part"`))
    wait(10s)
    reply = send("a", "FIND 1 PUMP-0 1 TRUCK-1")
    expect reply.contains("T07:00:00Z") and reply.contains("FIT 1 PUMP-1\n")
  })
}

test "a changed file is taken up, and a bad or missing one leaves the last good one in use" {
  with_server(() => {
    write_file("mine.json", newer_records())
    wait(10s)
    reply = ask_for_a_pump("a")
    expect reply.contains("T07:00:00Z") and reply.contains("TAKE 1 PUMP-1 of 1")

    since = checkpoint()
    write_file("mine.json", records.replace(`"PUMP-0": 0, `, ""))
    wait(10s)
    expect ask_for_a_pump("a") == reply and since.was_logged("PUMP-0 isn't listed in stock")

    remove_file("mine.json")
    wait(10s)
    expect ask_for_a_pump("a") == reply
  })
}

test "handhelds that ask during a reload each see one whole version" {
  with_server(() => {
    (replies, _) = simulate(
      only: [],
      () => tasks.all(
        () => tasks.map_index(3, i => ask_for_a_pump("handheld-{i}")),
        () => reload_config([("mine.json", newer_records().bytes)]),
      ),
    )
    for reply in replies {
      expect reply.contains(if reply.contains("T06:") { "PUMP-1 of 2" } else { "PUMP-1 of 1" })
    }
  })
}

// Returns what the server logs as it refuses to start on a file.
fn complaint_about(contents: Str, settings: [Str] = []) -> Text {
  var complaint = ""
  scenarios.run(
    main,
    autostart: false,
    settings: settings,
    files: [("mine.json", contents)],
    () => {
      outcome = run_command("--listen 127.0.0.1:8090 --records mine.json")
      expect outcome.exit_code == 2
      complaint = outcome.stderr
    },
  )

  complaint
}

test "the server doesn't start on a file with a mistake in it" {
  (right, wrong, complaint) = each(
    (`"PUMP-1": 2`, `"PUMP-1": -2`, `"stock.*, line 3": must be 0 to`),
    (`"PUMP-1": 2`, `"PUMP-1": 2, "PUMP-1": 2`, "appears twice"),
    (`"PUMP-1": 2`, `"PUMP-1": 2, "PUMP 2": 2`, "no spaces"),
    ("2027-08-01", "2027-02-30", "date"),
    (`"stock"`, `"drawn": ["H 1"], "stock"`, "no spaces"),
    (`"old_part"`, `"machine": ["TRUCK-1"], "old_part"`, "machine"),
    (`"new_part": "PUMP-1"`, `"new_part": "PUMP-9"`, "PUMP-9 isn't listed in stock"),
  )
  expect complaint_about(records.replace(right, wrong)).contains(complaint)
}

test "a misspelled field is refused even where the environment says to ignore unknown ones" {
  (name, value) = each(("machine", `["TRUCK-1"]`), ("adapter", `{"PUMP-0": 1}`))
  misspelled = records.replace(`"old_part"`, "\"{name}\": {value}, \"old_part\"")
  expect complaint_about(misspelled, ["STET_UNKNOWN_KEYS=warn"]).contains("{name} isn't allowed")
}

test "the server doesn't start without its file" {
  scenarios.run(main, autostart: false, () => {
    expect run_command("--listen 127.0.0.1:8090 --records mine.json").exit_code == 2
  })
}

test "SIGTERM stops the server cleanly" {
  with_server(() => {
    since = checkpoint()
    send_sigterm()
    expect since.exit_codes() == [0]
  })
}

// ## Holds

const example: Str = embed "../example/mine.json"

fn with_holds(scenario: fn()) {
  scenarios.run(
    main,
    settings: ["--listen", "127.0.0.1:8090", "--records", "mine.json", "--holds", "var/holds"],
    files: [("mine.json", example)],
    () => {
      move_to("2027-01-07")
      scenario()
    },
  )
}

fn restart() {
  kill()
  start([])
}

fn export(contents: Str) {
  write_file("mine.json", contents)
  wait(10s)
}

const h1_has_the_flanges = "OK t stock 2 held 2\nHOLD H1 2 TRUCK-1\nEND\n"
const flanges_are_free = "OK t stock 2 held 0\nEND\n"

test "a hold and its release each outlast a kill" {
  with_holds(() => {
    three_options = send("a", "FIND 17 PUMP-100 2 TRUCK-1")
    expect three_options.count("OPTION") == 3
    expect send("a", hold_with_flanges) == held_with_flanges
    one_option = send("a", "FIND t PUMP-100 2 TRUCK-2")
    expect one_option.count("OPTION") == 1

    restart()
    expect send("a", hold_with_flanges) == held_with_flanges
    expect send("a", "FIND t PUMP-100 2 TRUCK-2") == one_option
    expect send("a", "HOLDS t FLANGE-7") == h1_has_the_flanges
    for _ in 0..2 { expect send("a", "RELEASE t H1") == "OK t released H1\n" }
    expect send("a", "RELEASE t H9") == "ERROR t unknown_hold\n"

    restart()
    expect send("a", hold_with_flanges) == "ERROR t name_used\n"
    expect send("a", "FIND 17 PUMP-100 2 TRUCK-1") == three_options
  })
}

test "holds keep their order and their jobs through a restart" {
  with_holds(() => {
    _ = send("a", `HOLD t z/"\ PUMP-100 1 DRILL-1 WO-41 TAKE 1 PUMP-200`)
    _ = send("a", "HOLD t .. PUMP-200 1 TRUCK-1 TAKE 1 PUMP-200")
    restart()
    expect send("a", "HOLDS t PUMP-200").lines()
      == ["OK t stock 2 held 2", `HOLD z/"\ 1 DRILL-1 WO-41`, "HOLD .. 1 TRUCK-1", "END"]
  })
}

test "new records with fewer of a part than are held leave the hold alone, and none free" {
  with_holds(() => {
    expect send("a", hold_with_flanges) == held_with_flanges
    export(example.replace(`"PUMP-300": 3`, `"PUMP-300": 1`))
    reply = send("a", "FIND t PUMP-300 1 TRUCK-2")
    expect reply.starts_with("NONE t ") and reply.ends_with("\nAVAILABLE 0\nEND\n")
    expect send("a", "HOLDS t PUMP-300") == "OK t stock 1 held 2\nHOLD H1 2 TRUCK-1\nEND\n"
    expect send("a", hold_with_flanges) == held_with_flanges
  })
}

test "a hold outlasts records that don't list its part, and a kill meanwhile" {
  with_holds(() => {
    held = send("a", hold_spare_pump)
    var unlisted = example_mine()
    unlisted.replacements.clear()
    unlisted.stock.retain((part, _) => part != "PUMP-200")
    export(json.encode(unlisted))
    expect send("a", "HOLDS t PUMP-200") == "ERROR t unknown_part\n"
    expect send("a", hold_spare_pump) == held

    restart()
    export(example)
    expect send("a", "HOLDS t PUMP-200") == pump_is_on("TRUCK-1")
  })
}

// Each handheld asks at once for one PUMP-200, under its own name.
fn race_for_a_pump(verb: Str, names: [Text]) -> List<Text> {
  tasks.map(names, name => send(name, "{verb} t {name} PUMP-100 1 TRUCK-1 TAKE 1 PUMP-200"))
}

test "of twenty handhelds that race for the spare pump, one gets it, and one can force the last" {
  set_time_limit(120s)
  with_holds(() => simulate(only: [], () => {
    var names = List.filled_by(20, i => "H{i}")
    held = race_for_a_pump("HOLD", names)
    expect held.count(reply => reply == "ERROR t would_not_last\n") == 19
    _ = names.remove(held.find_where(reply => reply.starts_with("OK ")) else panic("nobody won"))

    forced = race_for_a_pump("FORCE", names)
    expect forced.count(reply => reply == "ERROR t not_offered\n") == 18
    expect forced.any(reply => reply.starts_with("OK ") and reply.contains("\nWARN WO-41 "))
  }))
}

test "copies of one request that race make one hold" {
  with_holds(() => {
    replies =
      simulate(only: [], () => tasks.map_index(3, i => send("handheld-{i}", hold_with_flanges)))
    expect replies.all(reply => reply == held_with_flanges)
    expect send("a", "HOLDS t FLANGE-7") == h1_has_the_flanges
  })
}

test "a change that can't be saved isn't made, and can be asked for again" {
  with_holds(() => {
    fault = each(scenarios.DiskFault.full, scenarios.DiskFault.error)
    set_disk_fault(fault)
    expect send("a", hold_with_flanges) == "ERROR t not_saved\n"
    expect send("a", "HOLDS t FLANGE-7") == flanges_are_free
    set_disk_fault(:ok)
    expect send("a", hold_with_flanges) == held_with_flanges

    set_disk_fault(fault)
    for _ in 0..2 { expect send("a", "RELEASE t H1") == "ERROR t not_saved\n" }
    expect send("a", hold_with_flanges) == "ERROR t not_saved\n"
    expect send("a", "HOLDS t FLANGE-7") == h1_has_the_flanges
    set_disk_fault(:ok)
    expect send("a", hold_with_flanges) == held_with_flanges
    expect send("a", "RELEASE t H1") == "OK t released H1\n"
  })
}

test "whatever fails, what a handheld was told still stands, and no pump is promised twice" {
  set_time_limit(120s)
  with_holds(() => {
    expect send("a", hold_with_flanges) == held_with_flanges
    names: List<Text> = ["H2", "H3"]
    (released, held) = simulate(
      () => tasks.all(() => send("a", "RELEASE t H1"), () => race_for_a_pump("HOLD", names))
    )
    power_loss()
    start([])

    if released.starts_with("OK ") { expect send("b", hold_with_flanges) == "ERROR t name_used\n" }
    holders = send("b", "HOLDS t PUMP-200")
    expect holders.starts_with("OK ") and holders.count("\nHOLD ") <= 1
    for at, name in names {
      if held[at].starts_with("OK ") { expect holders.contains("\nHOLD {name} 1 ") }
    }
  })
}

test "the server doesn't start on a folder that's in use, can't be written or is damaged" {
  with_holds(() => {
    command = "--listen 127.0.0.1:8091 --records mine.json --holds"
    expect send("a", hold_with_flanges) == held_with_flanges
    expect run_command("{command} var/holds").exit_code == 2
    kill()
    expect run_command("{command} mine.json").exit_code == 2

    set_disk_fault(:full)
    expect run_command("{command} var/holds").exit_code == 2
    set_disk_fault(:ok)

    saved = read_file("var/holds/holds.json") else panic("nothing was saved")
    write_file("var/holds/holds.json", saved[..each(0, 40)])
    expect run_command("{command} var/holds").exit_code == 2
  })
}

// ## Drawn holds

// The example once H1's parts have been taken off, with no word of H1.
fn after_h1() -> Text {
  example.replace(`"PUMP-300": 3, "FLANGE-7": 2`, `"PUMP-300": 1, "FLANGE-7": 0`)
}

fn drawing(names: Str) -> Text {
  after_h1().replace(`"stock"`, "\"drawn\": {names}, \"stock\"")
}

const h1_is_drawn = "OK t stock 1 held 0\nEND\n"

fn has_one_free_pump() -> Bool {
  send("a", "FIND t PUMP-300 1 TRUCK-2").contains("\nTAKE 1 PUMP-300 of 1\n")
}

test "a drawn hold's parts are taken off just once, and its name stays ended" {
  with_holds(() => {
    expect send("a", hold_with_flanges) == held_with_flanges and has_one_free_pump()
    set_disk_fault(:slow(200ms))
    write_file("mine.json", drawing(`["H1", "H7"]`))
    expect consistently(10s, has_one_free_pump)
    expect send("a", "HOLDS t PUMP-300") == h1_is_drawn

    export(after_h1())
    restart()
    expect send("a", "HOLDS t PUMP-300") == h1_is_drawn and has_one_free_pump()
    expect send("a", hold_with_flanges.replace("H1", "H7")) == "ERROR t name_used\n"
    expect send("a", "RELEASE t H7") == "OK t released H7\n"
  })
}

test "a hold that was drawn while the server was down ends for good at startup" {
  with_holds(() => {
    expect send("a", hold_with_flanges) == held_with_flanges
    for contents in [drawing(`["H1", "H1"]`), after_h1()] {
      kill()
      write_file("mine.json", contents)
      start([])
      expect send("a", "HOLDS t PUMP-300") == h1_is_drawn
    }
  })
}

test "records that are refused end no hold" {
  with_holds(() => {
    expect send("a", hold_with_flanges) == held_with_flanges
    export(drawing(`["H1"]`).replace(`"PUMP-100": 0, `, ""))
    expect send("a", "HOLDS t FLANGE-7") == h1_has_the_flanges
  })
}

test "without --holds, records that have drawn names are still taken up" {
  with_server(() => {
    export(drawing(`["H1"]`))
    expect has_one_free_pump()
  })
}

test "only records that end a name wait for the disk, and no name is lost meanwhile" {
  with_holds(() => {
    expect send("a", hold_with_flanges) == held_with_flanges
    set_disk_fault(:full)
    for contents in [drawing(`["H1"]`), drawing(`["H7"]`), after_h1().replace("T06:", "T07:")] {
      export(contents)
      expect send("a", "HOLDS t FLANGE-7") == h1_has_the_flanges and has_one_free_pump()
    }

    set_disk_fault(:ok)
    wait(3s)
    expect send("a", "FIND t PUMP-300 1 TRUCK-2").contains("T07:")
    restart()
    expect send("a", "HOLDS t PUMP-300") == h1_is_drawn
    expect send("a", "RELEASE t H7") == "OK t released H7\n"

    set_disk_fault(:full, optional: true)
    export(drawing(`["H1"]`).replace("T06:", "T08:"))
    expect send("a", "FIND t PUMP-300 1 TRUCK-2").contains("T08:")
  })
}

test "whatever fails as a hold is drawn, its parts come off once, and a racing hold isn't lost" {
  set_time_limit(120s)
  with_holds(() => {
    expect send("a", hold_with_flanges) == held_with_flanges
    (held, found, _) = simulate(
      () => tasks.all(
        () => send("b", "HOLD t H2 PUMP-100 1 TRUCK-1 TAKE 1 PUMP-200"),
        () => send("c", "FIND t PUMP-300 1 TRUCK-2"),
        () => reload_config([("mine.json", drawing(`["H1"]`).bytes)]),
      )
    )
    expect found == "" or found.contains("\nTAKE 1 PUMP-300 of 1\n")

    wait(10s)
    for _ in 0..2 {
      expect send("a", "HOLDS t PUMP-300") == h1_is_drawn
      if held.starts_with("OK ") {
        expect send("a", "HOLDS t PUMP-200").contains("\nHOLD H2 1 ")
      }

      power_loss()
      write_file("mine.json", after_h1())
      start([])
    }
  })
}

// ## Moves

const flanges_are_on_truck_2 = "OK t stock 2 held 2\nHOLD H1 2 TRUCK-2\nEND\n"

test "a move outlasts a kill, and so does the refusal to hold that name again" {
  with_holds(() => {
    expect send("a", hold_with_flanges) == held_with_flanges
    for _ in 0..2 { expect send("a", "MOVE t H1 TRUCK-2") == h1_is_moved }
    expect send("a", "HOLDS t FLANGE-7") == flanges_are_on_truck_2

    restart()
    expect send("a", "HOLDS t FLANGE-7") == flanges_are_on_truck_2
    expect send("a", hold_with_flanges) == "ERROR t name_used\n"
    expect send("a", hold_with_flanges.replace("TRUCK-1", "TRUCK-2")) == "ERROR t name_used\n"

    export(drawing(`["H1"]`))
    expect send("a", "MOVE t H1 TRUCK-2") == "ERROR t unknown_hold\n"
    expect send("a", "HOLDS t PUMP-300") == h1_is_drawn
  })
}

// The last server without MOVE wrote this. H0 has ended, and H2 has a PUMP-200 for WO-41.
const older_holds: Str = embed "fixtures/holds-before-move.json"

test "holds that an older server saved can be asked for again, and moved" {
  with_holds(() => {
    kill()
    write_file("var/holds/holds.json", older_holds)
    start([])
    expect send("a", hold_with_flanges) == held_with_flanges
    expect send("a", "MOVE t H0 TRUCK-2") == "ERROR t unknown_hold\n"
    expect send("a", "MOVE t H1 DRILL-1") == "ERROR t not_offered\n"
    expect send("a", "MOVE t H1 TRUCK-2") == h1_is_moved
    expect send("a", "MOVE t H2 TRUCK-1") == "OK t moved H2\n"

    restart()
    expect send("a", "HOLDS t FLANGE-7") == flanges_are_on_truck_2
    expect send("a", "HOLDS t PUMP-200") == "OK t stock 2 held 1\nHOLD H2 1 TRUCK-1\nEND\n"
  })
}

test "a move that can't be saved isn't made, and can be asked for again" {
  with_holds(() => {
    expect send("a", hold_with_flanges) == held_with_flanges
    set_disk_fault(each(scenarios.DiskFault.full, scenarios.DiskFault.error))
    for _ in 0..2 {
      expect send("a", "MOVE t H1 TRUCK-2") == "ERROR t not_saved\n"
    }

    expect send("a", hold_with_flanges) == "ERROR t not_saved\n"
    expect send("a", "HOLDS t FLANGE-7") == h1_has_the_flanges
    set_disk_fault(:ok)
    expect send("a", hold_with_flanges) == held_with_flanges
    expect send("a", "MOVE t H1 TRUCK-2") == h1_is_moved
    expect send("a", "HOLDS t FLANGE-7") == flanges_are_on_truck_2
  })
}

test "whatever fails during a move, nobody else gets its parts, and it stands if it was reported" {
  set_time_limit(120s)
  with_holds(() => {
    expect send("a", hold_with_flanges) == held_with_flanges
    (moved, rival) = simulate(
      () => tasks.all(
        () => send("a", "MOVE t H1 TRUCK-2"),
        () => send("b", "FORCE t H2 FLANGE-7 1 TRUCK-1 TAKE 1 FLANGE-7"),
      )
    )
    expect rival == "" or rival == "ERROR t not_offered\n"
    power_loss()
    start([])

    holders = send("c", "HOLDS t FLANGE-7")
    expect holders == flanges_are_on_truck_2
      or (moved != h1_is_moved and holders == h1_has_the_flanges)
  })
}

test "of a move and a hold that would leave a job short between them, just one is made" {
  with_holds(() => {
    expect send("a", hold_for_wo41).starts_with("OK ")
    requests = ["MOVE t H1 TRUCK-1", "HOLD t H2 PUMP-100 1 TRUCK-1 TAKE 1 PUMP-200"]
    replies = simulate(only: [], () => tasks.map_index(2, i => send("handheld-{i}", requests[i])))
    expect replies.any(reply => reply.starts_with("OK "))
    expect replies.has("ERROR t would_not_last\n")
  })
}

test "a move that races a release doesn't bring the hold back" {
  with_holds(() => {
    expect send("a", hold_with_flanges) == held_with_flanges
    (moved, released) = simulate(
      only: [],
      () => tasks.all(() => send("a", "MOVE t H1 TRUCK-2"), () => send("b", "RELEASE t H1")),
    )
    expect moved == h1_is_moved or moved == "ERROR t unknown_hold\n"
    expect released == "OK t released H1\n"
    restart()
    expect send("a", "HOLDS t FLANGE-7") == flanges_are_free
  })
}

// A search of H1's pick list alone gives up on these records.
const many_routes = `
  {
    "as_of": "2027-01-07T06:00:00Z",
    "stock": {"A": 0, "B": 11, "C": 13, "D": 18, "K": 34, "L": 8},
    "machines": ["TRUCK-1", "TRUCK-2", "DRILL-1"],
    "replacements": [
      {"old_part": "A", "new_part": "B", "adapters": {"K": 2}},
      {"old_part": "A", "new_part": "C", "adapters": {"K": 2}},
      {"old_part": "A", "new_part": "D", "adapters": {"L": 4}},
      {"old_part": "A", "new_part": "D", "adapters": {"K": 1}},
      {"old_part": "A", "new_part": "D", "adapters": {"L": 2}},
      {"old_part": "A", "new_part": "D", "adapters": {"L": 1}}
    ],
    "jobs": [{"id": "J", "machine": "TRUCK-1", "date": "2027-08-01", "parts": {"A": 30}}],
    "deliveries": ["2027-07-15", "2027-10-01"]
  }
  `

const hold_many_routes = "HOLD t H1 A 30 TRUCK-1 TAKE 6 B TAKE 6 C TAKE 18 D TAKE 34 K TAKE 8 L"
const heading = "OK t as-of 2027-01-07T06:00:00Z next-ship 2027-07-15\n"

test "a hold that mixes many routes can be moved, after a kill too, and counts in full" {
  set_time_limit(120s)
  with_holds(() => {
    export(many_routes)
    expect send("a", hold_many_routes).starts_with("OK t held H1\n")
    expect send("a", "MOVE t H1 TRUCK-2") == h1_is_moved
    restart()
    expect send("a", "MOVE t H1 TRUCK-1 J") == h1_is_moved

    export(many_routes.replace(`"A": 0`, `"A": 1`).replace("2027-08-01", "2027-03-01"))
    expect send("a", "FIND t A 1 TRUCK-2")
      == "{heading}OPTION 1 LASTS\nFIT 1 A\nTAKE 1 A of 1\nEND\n"
  })
}

test "a hold whose search gives up can only move to a job that won't be short" {
  set_time_limit(120s)
  with_holds(() => {
    export(many_routes)
    expect send("a", hold_many_routes).starts_with("OK t held H1\n")
    one_kit_fewer = many_routes.replace(`"K": 34`, `"K": 33`).replace("2027-08-01", "2027-03-01")
    export(one_kit_fewer)
    expect send("a", "MOVE t H1 TRUCK-1 J") == "ERROR t would_not_last\n"
    export(one_kit_fewer.replace(`"A": 0`, `"A": 30`))
    expect send("a", "MOVE t H1 TRUCK-1 J") == h1_is_moved
  })
}

// ## What a hold supplies

fn with_pumps(old_pumps: Int, new_pumps: Int) -> Text {
  example.replace(
    `"PUMP-100": 0, "PUMP-200": 2`,
    "\"PUMP-100\": {old_pumps}, \"PUMP-200\": {new_pumps}",
  )
}

test "a hold doesn't supply its job while its parts are gone, after a kill too" {
  with_holds(() => {
    find = "FIND t PUMP-100 1 DRILL-1"
    last_pump = "FIT 1 PUMP-100\nTAKE 1 PUMP-100 of 1\n"
    expect send("a", hold_for_wo41).starts_with("OK t held H1\n")
    export(with_pumps(1, 0))
    for _ in 0..2 {
      expect send("a", find) == "{heading}OPTION 1 SHORT\n{last_pump}{wo41_is_short}END\n"
      expect send("a", "HOLD t H2 PUMP-100 1 TRUCK-1 TAKE 1 PUMP-100") == "ERROR t would_not_last\n"
      expect send("a", "HOLDS t PUMP-200") == "OK t stock 0 held 1\nHOLD H1 1 DRILL-1 WO-41\nEND\n"
      restart()
    }

    export(with_pumps(1, 1))
    expect send("a", find) == "{heading}OPTION 1 LASTS\n{last_pump}END\n"
  })
}

// ## The order of changes

// Sends the requests from one socket without waiting, and returns the first line of each reply.
fn send_together(requests: [Text]) -> List<Text> {
  udp_connect_to("a", 8090)
  var replies = ""
  for request in requests {
    replies.add(write_bytes("a", request, 0s).bytes().utf8_lossy())
  }

  for _ in requests { replies.add(write_bytes("a", "", 5s).bytes().utf8_lossy()) }

  replies.lines()
    .filter(line => line.starts_with("OK ") or line.starts_with("ERROR "))
    .map(line => copy line)
}

fn pump_is_on(place: Str) -> Text { "OK t stock 2 held 1\nHOLD H1 1 {place}\nEND\n" }

test "a move and a move back, sent together, leave the hold where it was" {
  with_holds(() => {
    expect send("a", hold_spare_pump).starts_with("OK ")
    if each(false, true) { set_disk_fault(:slow(200ms)) }
    expect send_together(["MOVE a H1 TRUCK-2", "MOVE b H1 TRUCK-1"]).sorted()
      == ["OK a moved H1", "OK b moved H1"]
    expect send("b", "HOLDS t PUMP-200") == pump_is_on("TRUCK-1")
    restart()
    expect send("b", "HOLDS t PUMP-200") == pump_is_on("TRUCK-1")
  })
}

table Errand      | verb: Str | rest: Str {
  hold_spare_pump | "HOLD"    | "PUMP-100 1 TRUCK-1 TAKE 1 PUMP-200"
  force_for_job   | "FORCE"   | "PUMP-100 1 DRILL-1 WO-41 TAKE 1 PUMP-200"
  to_truck_1      | "MOVE"    | "TRUCK-1"
  to_truck_2      | "MOVE"    | "TRUCK-2"
  to_job          | "MOVE"    | "DRILL-1 WO-41"
  to_nowhere      | "MOVE"    | "TRUCK-9"
  release         | "RELEASE" | ""
}

type Errands = List<Errand> where it.size <= 6

fn Errand.request(self, tag: Int, name: Str) -> Text { "{@verb} {tag} {name} {@rest}" }

test "requests about one hold do just what they'd do if each waited for the last" (
  errands: Errands,
) {
  set_time_limit(120s)
  with_holds(() => {
    requests = List.filled_by(errands.size, at => errands[at].request(at, "H1"))
    var desk = Desk(example_mine()), expected = List<Text>()
    for request in requests { expected.push(desk.ask(request).lines()[0]) }

    set_disk_fault(:slow(200ms), optional: true)
    expect send_together(requests).sorted() == expected.sorted()
    for _ in 0..2 {
      expect send("b", "HOLDS t PUMP-200") == desk.ask("HOLDS t PUMP-200")
      restart()
    }
  })
}

test "only requests to change the same hold wait behind its moves, however many there are" {
  with_holds(() => {
    expect send("a", hold_spare_pump).starts_with("OK ")
    set_disk_fault(:slow(10s))
    for number in 0..each(3, 201) {
      _ = write_bytes("a", "MOVE {number} H1 TRUCK-{2 - number % 2}", 0s)
    }

    expect send("b", "HOLDS t PUMP-200") == pump_is_on("TRUCK-1")
    expect send("b", "FIND t PUMP-300 1 TRUCK-1").starts_with("OK t ")
    expect send("b", "RELEASE t H2") == "ERROR t unknown_hold\n"
    set_disk_fault(:ok)
    wait(30s)
    expect send("b", "HOLDS t PUMP-200") == pump_is_on("TRUCK-2")
  })
}

// ## After not_saved

// The new file is synced and renamed, and then the folder's sync fails.
const folder_sync_fails = scenarios.DiskFault.error_after(1)

test "a move that got OK after a refused one outlasts a kill" {
  with_holds(() => {
    expect send("a", hold_spare_pump).starts_with("OK ")
    set_disk_fault(folder_sync_fails)
    expect send("a", "MOVE t H1 TRUCK-2") == "ERROR t not_saved\n"
    set_disk_fault(:ok)
    expect send("a", "MOVE t H1 TRUCK-1") == h1_is_moved
    restart()
    expect send("a", "HOLDS t PUMP-200") == pump_is_on("TRUCK-1")
  })
}

test "a save for one hold settles another, whose requests then need no disk" {
  with_holds(() => {
    expect send("a", hold_spare_pump).starts_with("OK ")
    set_disk_fault(folder_sync_fails)
    expect send("a", "MOVE t H1 TRUCK-2") == "ERROR t not_saved\n"
    set_disk_fault(:ok)
    expect send("a", "HOLD t H2 PUMP-300 1 TRUCK-1 TAKE 1 PUMP-300").starts_with("OK t held H2\n")
    set_disk_fault(folder_sync_fails, optional: true)
    expect send("a", "MOVE t H1 TRUCK-1") == h1_is_moved

    kill()
    set_disk_fault(:ok)
    start([])
    expect send("a", "HOLDS t PUMP-200") == pump_is_on("TRUCK-1")
  })
}

test "a refusal settles a hold too, even after new records, and only that hold's requests need the disk" {
  (request, error) = each((hold_spare_pump, "would_not_last"), ("RELEASE t H1", "unknown_hold"))
  with_holds(() => {
    set_disk_fault(folder_sync_fails)
    expect send("a", hold_spare_pump) == "ERROR t not_saved\n"
    export(with_pumps(0, 1))
    expect send("a", request) == "ERROR t not_saved\n"
    expect send("a", "MOVE t H1") == "ERROR t bad_request\n"
    expect send("a", "RELEASE t H2") == "ERROR t unknown_hold\n"

    for fault in [scenarios.DiskFault.ok, scenarios.DiskFault.full] {
      set_disk_fault(fault, optional: true)
      expect send("a", request) == "ERROR t {error}\n"
    }

    set_disk_fault(:ok)
    restart()
    expect send("a", "HOLDS t PUMP-200") == "OK t stock 1 held 0\nEND\n"
  })
}

table DiskState       | fault: scenarios.DiskFault {
  working             | :ok
  full                | :full
  not_syncing         | :error
  not_syncing_folders | folder_sync_fails
}

data Attempt { errand: Errand, is_for_h1: Bool, disk: DiskState }

type Attempts = List<Attempt> where it.size <= 8

fn line_about(name: Str, holders: Str) -> Text? {
  holders.lines().first_where(line => line.starts_with("HOLD {name} "))
}

test "however the disk fails, a restart finds a hold as the last reply left it, unless that was not_saved" (
  attempts: Attempts,
  loses_power: Bool,
) {
  set_time_limit(120s)
  with_holds(() => {
    var desk = desk_after([hold_spare_pump]), unsettled = Set<Text>()
    expect send("a", hold_spare_pump).starts_with("OK ")
    for tag, attempt in attempts {
      name = if attempt.is_for_h1 { "H1" } else { "H2" }
      request = attempt.errand.request(tag, name)
      set_disk_fault(attempt.disk.fault, optional: true)
      reply = send("a", request)
      if reply == "ERROR {tag} not_saved\n" {
        expect attempt.disk is not :working
        unsettled.add(name)
      } else {
        expect reply == desk.ask(request)
        unsettled.swap_remove(name)
      }
    }

    if loses_power { power_loss() } else { kill() }
    set_disk_fault(:ok)
    start([])
    (found, expected) = (send("a", "HOLDS t PUMP-200"), desk.ask("HOLDS t PUMP-200"))
    for name in ["H1", "H2"] {
      if unsettled.has(name) { continue }
      expect line_about(name, found) == line_about(name, expected)
      expect send("a", "RELEASE t {name}") == desk.ask("RELEASE t {name}")
    }
  })
}

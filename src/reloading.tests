// New records, as the running server takes them up.
import json
import tasks
import server/scenarios {
  checkpoint, consistently, kill, power_loss, reload_config, remove_file, set_disk_fault, start,
  wait, write_file,
}
import ./samples { example_mine, held_with_flanges, hold_spare_pump, hold_with_flanges }
import ./scenes {
  after_h1, drawing, example, export, h1_has_the_flanges, h1_is_drawn, pump_is_on, restart, send,
  small_mine, with_server,
}

with scenarios

// The file an hour later, when one pump has been issued.
fn newer_records() -> Text {
  small_mine.replace("T06:", "T07:").replace(`"PUMP-1": 2`, `"PUMP-1": 1`)
}

fn ask_for_a_pump(handheld: Str) -> Text { send(handheld, "FIND 1 PUMP-1 1 TRUCK-1") }

fn has_one_free_pump() -> Bool {
  send("a", "FIND t PUMP-300 1 TRUCK-2").contains("\nTAKE 1 PUMP-300 of 1\n")
}

test "a record whose machines are null is valid for any machine" {
  with_server(small_mine, keeps_holds: false, () => {
    write_file("mine.json", newer_records().replace(`"old_part"`, `"machines": null, "old_part"`))
    wait(10s)
    reply = send("a", "FIND 1 PUMP-0 1 TRUCK-1")
    expect reply.contains("T07:00:00Z") and reply.contains("FIT 1 PUMP-1\n")
  })
}

test "a changed file is taken up, and a bad or missing one leaves the last good one in use" {
  with_server(small_mine, keeps_holds: false, () => {
    write_file("mine.json", newer_records())
    wait(10s)
    reply = ask_for_a_pump("a")
    expect reply.contains("T07:00:00Z") and reply.contains("TAKE 1 PUMP-1 of 1")

    since = checkpoint()
    write_file("mine.json", small_mine.replace(`"PUMP-0": 0, `, ""))
    wait(10s)
    expect ask_for_a_pump("a") == reply and since.was_logged("PUMP-0 isn't listed in stock")

    remove_file("mine.json")
    wait(10s)
    expect ask_for_a_pump("a") == reply
  })
}

test "handhelds that ask during a reload each see one whole version" {
  with_server(small_mine, keeps_holds: false, () => {
    (replies, _) = simulate(
      only: [],
      () => tasks.all(
        () => tasks.map_index(3, i => ask_for_a_pump("handheld-{i}")),
        () => reload_config([("mine.json", newer_records().bytes)]),
      ),
    )
    for reply in replies {
      expect reply.contains(if reply.contains("T06:") { "PUMP-1 of 2" } else { "PUMP-1 of 1" })
    }
  })
}

// ## Standing holds

test "new records with fewer of a part than are held leave the hold alone, and none free" {
  with_server(() => {
    expect send("a", hold_with_flanges) == held_with_flanges
    export(example.replace(`"PUMP-300": 3`, `"PUMP-300": 1`))
    reply = send("a", "FIND t PUMP-300 1 TRUCK-2")
    expect reply.starts_with("NONE t ") and reply.ends_with("\nAVAILABLE 0\nEND\n")
    expect send("a", "HOLDS t PUMP-300") == "OK t stock 1 held 2\nHOLD H1 2 TRUCK-1\nEND\n"
    expect send("a", hold_with_flanges) == held_with_flanges
  })
}

test "a hold outlasts records that don't list its part, and a kill meanwhile" {
  with_server(() => {
    held = send("a", hold_spare_pump)
    var unlisted = example_mine()
    unlisted.replacements.clear()
    unlisted.stock.retain((part, _) => part != "PUMP-200")
    export(json.encode(unlisted))
    expect send("a", "HOLDS t PUMP-200") == "ERROR t unknown_part\n"
    expect send("a", hold_spare_pump) == held

    restart()
    export(example)
    expect send("a", "HOLDS t PUMP-200") == pump_is_on("TRUCK-1")
  })
}

// ## Drawn holds

test "a drawn hold's parts are taken off just once, and its name stays ended" {
  with_server(() => {
    expect send("a", hold_with_flanges) == held_with_flanges and has_one_free_pump()
    set_disk_fault(:slow(200ms))
    write_file("mine.json", drawing(`["H1", "H7"]`))
    expect consistently(10s, has_one_free_pump)
    expect send("a", "HOLDS t PUMP-300") == h1_is_drawn

    export(after_h1())
    restart()
    expect send("a", "HOLDS t PUMP-300") == h1_is_drawn and has_one_free_pump()
    expect send("a", hold_with_flanges.replace("H1", "H7")) == "ERROR t name_used\n"
    expect send("a", "RELEASE t H7") == "OK t released H7\n"
  })
}

test "a hold that was drawn while the server was down ends for good at startup" {
  with_server(() => {
    expect send("a", hold_with_flanges) == held_with_flanges
    for contents in [drawing(`["H1", "H1"]`), after_h1()] {
      kill()
      write_file("mine.json", contents)
      start([])
      expect send("a", "HOLDS t PUMP-300") == h1_is_drawn
    }
  })
}

test "records that are refused end no hold" {
  with_server(() => {
    expect send("a", hold_with_flanges) == held_with_flanges
    export(drawing(`["H1"]`).replace(`"PUMP-100": 0, `, ""))
    expect send("a", "HOLDS t FLANGE-7") == h1_has_the_flanges
  })
}

test "without --holds, records that have drawn names are still taken up" {
  with_server(small_mine, keeps_holds: false, () => {
    export(drawing(`["H1"]`))
    expect has_one_free_pump()
  })
}

test "only records that end a name wait for the disk, and no name is lost meanwhile" {
  with_server(() => {
    expect send("a", hold_with_flanges) == held_with_flanges
    set_disk_fault(:full)
    for contents in [drawing(`["H1"]`), drawing(`["H7"]`), after_h1().replace("T06:", "T07:")] {
      export(contents)
      expect send("a", "HOLDS t FLANGE-7") == h1_has_the_flanges and has_one_free_pump()
    }

    set_disk_fault(:ok)
    wait(3s)
    expect send("a", "FIND t PUMP-300 1 TRUCK-2").contains("T07:")
    restart()
    expect send("a", "HOLDS t PUMP-300") == h1_is_drawn
    expect send("a", "RELEASE t H7") == "OK t released H7\n"

    set_disk_fault(:full, optional: true)
    export(drawing(`["H1"]`).replace("T06:", "T08:"))
    expect send("a", "FIND t PUMP-300 1 TRUCK-2").contains("T08:")
  })
}

test "whatever fails as a hold is drawn, its parts come off once, and a racing hold isn't lost" {
  set_time_limit(120s)
  with_server(() => {
    expect send("a", hold_with_flanges) == held_with_flanges
    (held, found, _) = simulate(
      () => tasks.all(
        () => send("b", "HOLD t H2 PUMP-100 1 TRUCK-1 TAKE 1 PUMP-200"),
        () => send("c", "FIND t PUMP-300 1 TRUCK-2"),
        () => reload_config([("mine.json", drawing(`["H1"]`).bytes)]),
      )
    )
    expect found == "" or found.contains("\nTAKE 1 PUMP-300 of 1\n")

    wait(10s)
    for _ in 0..2 {
      expect send("a", "HOLDS t PUMP-300") == h1_is_drawn
      if held.starts_with("OK ") {
        expect send("a", "HOLDS t PUMP-200").contains("\nHOLD H2 1 ")
      }

      power_loss()
      write_file("mine.json", after_h1())
      start([])
    }
  })
}

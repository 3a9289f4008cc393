// Changes that race, and changes that the disk fails to save.
import tasks
import server/scenarios { kill, power_loss, set_disk_fault, start }
import ./desk { desk_after }
import ./samples {
  h1_is_moved, held_with_flanges, hold_for_wo41, hold_spare_pump, hold_with_flanges,
}
import ./scenes {
  Errand, export, flanges_are_free, flanges_are_on_truck_2, h1_has_the_flanges, pump_is_on, restart,
  send, with_pumps, with_server,
}

with scenarios

// The new file is synced and renamed, and then the folder's sync fails.
const folder_sync_fails = scenarios.DiskFault.error_after(1)

table DiskState       | fault: scenarios.DiskFault {
  working             | :ok
  full                | :full
  not_syncing         | :error
  not_syncing_folders | folder_sync_fails
}

data Attempt { errand: Errand, is_for_h1: Bool, disk: DiskState }

type Attempts = List<Attempt> where it.size <= 8

fn line_about(name: Str, holders: Str) -> Text? {
  holders.lines().first_where(line => line.starts_with("HOLD {name} "))
}

// Each handheld asks at once for one PUMP-200, under its own name.
fn race_for_a_pump(verb: Str, names: [Text]) -> List<Text> {
  tasks.map(names, name => send(name, "{verb} t {name} PUMP-100 1 TRUCK-1 TAKE 1 PUMP-200"))
}

// ## Races

test "of twenty handhelds that race for the spare pump, one gets it, and one can force the last" {
  set_time_limit(120s)
  with_server(() => simulate(only: [], () => {
    var names = List.filled_by(20, i => "H{i}")
    held = race_for_a_pump("HOLD", names)
    expect held.count(reply => reply == "ERROR t would_not_last\n") == 19
    _ = names.remove(held.find_where(reply => reply.starts_with("OK ")) else panic("nobody won"))

    forced = race_for_a_pump("FORCE", names)
    expect forced.count(reply => reply == "ERROR t not_offered\n") == 18
    expect forced.any(reply => reply.starts_with("OK ") and reply.contains("\nWARN WO-41 "))
  }))
}

test "copies of one request that race make one hold" {
  with_server(() => {
    replies =
      simulate(only: [], () => tasks.map_index(3, i => send("handheld-{i}", hold_with_flanges)))
    expect replies.all(reply => reply == held_with_flanges)
    expect send("a", "HOLDS t FLANGE-7") == h1_has_the_flanges
  })
}

test "of a move and a hold that would leave a job short between them, just one is made" {
  with_server(() => {
    expect send("a", hold_for_wo41).starts_with("OK ")
    requests = ["MOVE t H1 TRUCK-1", "HOLD t H2 PUMP-100 1 TRUCK-1 TAKE 1 PUMP-200"]
    replies = simulate(only: [], () => tasks.map_index(2, i => send("handheld-{i}", requests[i])))
    expect replies.any(reply => reply.starts_with("OK "))
    expect replies.has("ERROR t would_not_last\n")
  })
}

test "a move that races a release doesn't bring the hold back" {
  with_server(() => {
    expect send("a", hold_with_flanges) == held_with_flanges
    (moved, released) = simulate(
      only: [],
      () => tasks.all(() => send("a", "MOVE t H1 TRUCK-2"), () => send("b", "RELEASE t H1")),
    )
    expect moved == h1_is_moved or moved == "ERROR t unknown_hold\n"
    expect released == "OK t released H1\n"
    restart()
    expect send("a", "HOLDS t FLANGE-7") == flanges_are_free
  })
}

// ## Failures

test "a change that can't be saved isn't made, and can be asked for again" {
  with_server(() => {
    fault = each(scenarios.DiskFault.full, scenarios.DiskFault.error)
    set_disk_fault(fault)
    expect send("a", hold_with_flanges) == "ERROR t not_saved\n"
    expect send("a", "HOLDS t FLANGE-7") == flanges_are_free
    set_disk_fault(:ok)
    expect send("a", hold_with_flanges) == held_with_flanges

    set_disk_fault(fault)
    for _ in 0..2 { expect send("a", "RELEASE t H1") == "ERROR t not_saved\n" }
    expect send("a", hold_with_flanges) == "ERROR t not_saved\n"
    expect send("a", "HOLDS t FLANGE-7") == h1_has_the_flanges
    set_disk_fault(:ok)
    expect send("a", hold_with_flanges) == held_with_flanges
    expect send("a", "RELEASE t H1") == "OK t released H1\n"
  })
}

test "a move that can't be saved isn't made, and can be asked for again" {
  with_server(() => {
    expect send("a", hold_with_flanges) == held_with_flanges
    set_disk_fault(each(scenarios.DiskFault.full, scenarios.DiskFault.error))
    for _ in 0..2 {
      expect send("a", "MOVE t H1 TRUCK-2") == "ERROR t not_saved\n"
    }

    expect send("a", hold_with_flanges) == "ERROR t not_saved\n"
    expect send("a", "HOLDS t FLANGE-7") == h1_has_the_flanges
    set_disk_fault(:ok)
    expect send("a", hold_with_flanges) == held_with_flanges
    expect send("a", "MOVE t H1 TRUCK-2") == h1_is_moved
    expect send("a", "HOLDS t FLANGE-7") == flanges_are_on_truck_2
  })
}

test "whatever fails, what a handheld was told still stands, and no pump is promised twice" {
  set_time_limit(120s)
  with_server(() => {
    expect send("a", hold_with_flanges) == held_with_flanges
    names: List<Text> = ["H2", "H3"]
    (released, held) = simulate(
      () => tasks.all(() => send("a", "RELEASE t H1"), () => race_for_a_pump("HOLD", names))
    )
    power_loss()
    start([])

    if released.starts_with("OK ") { expect send("b", hold_with_flanges) == "ERROR t name_used\n" }
    holders = send("b", "HOLDS t PUMP-200")
    expect holders.starts_with("OK ") and holders.count("\nHOLD ") <= 1
    for at, name in names {
      if held[at].starts_with("OK ") { expect holders.contains("\nHOLD {name} 1 ") }
    }
  })
}

test "whatever fails during a move, nobody else gets its parts, and it stands if it was reported" {
  set_time_limit(120s)
  with_server(() => {
    expect send("a", hold_with_flanges) == held_with_flanges
    (moved, rival) = simulate(
      () => tasks.all(
        () => send("a", "MOVE t H1 TRUCK-2"),
        () => send("b", "FORCE t H2 FLANGE-7 1 TRUCK-1 TAKE 1 FLANGE-7"),
      )
    )
    expect rival == "" or rival == "ERROR t not_offered\n"
    power_loss()
    start([])

    holders = send("c", "HOLDS t FLANGE-7")
    expect holders == flanges_are_on_truck_2
      or (moved != h1_is_moved and holders == h1_has_the_flanges)
  })
}

// ## After not_saved

test "a move that got OK after a refused one outlasts a kill" {
  with_server(() => {
    expect send("a", hold_spare_pump).starts_with("OK ")
    set_disk_fault(folder_sync_fails)
    expect send("a", "MOVE t H1 TRUCK-2") == "ERROR t not_saved\n"
    set_disk_fault(:ok)
    expect send("a", "MOVE t H1 TRUCK-1") == h1_is_moved
    restart()
    expect send("a", "HOLDS t PUMP-200") == pump_is_on("TRUCK-1")
  })
}

test "a save for one hold settles another, whose requests then need no disk" {
  with_server(() => {
    expect send("a", hold_spare_pump).starts_with("OK ")
    set_disk_fault(folder_sync_fails)
    expect send("a", "MOVE t H1 TRUCK-2") == "ERROR t not_saved\n"
    set_disk_fault(:ok)
    expect send("a", "HOLD t H2 PUMP-300 1 TRUCK-1 TAKE 1 PUMP-300").starts_with("OK t held H2\n")
    set_disk_fault(folder_sync_fails, optional: true)
    expect send("a", "MOVE t H1 TRUCK-1") == h1_is_moved

    kill()
    set_disk_fault(:ok)
    start([])
    expect send("a", "HOLDS t PUMP-200") == pump_is_on("TRUCK-1")
  })
}

test "a refusal settles a hold too, even after new records, and only that hold's requests need the disk" {
  (request, error) = each((hold_spare_pump, "would_not_last"), ("RELEASE t H1", "unknown_hold"))
  with_server(() => {
    set_disk_fault(folder_sync_fails)
    expect send("a", hold_spare_pump) == "ERROR t not_saved\n"
    export(with_pumps(0, 1))
    expect send("a", request) == "ERROR t not_saved\n"
    expect send("a", "MOVE t H1") == "ERROR t bad_request\n"
    expect send("a", "RELEASE t H2") == "ERROR t unknown_hold\n"

    for fault in [scenarios.DiskFault.ok, scenarios.DiskFault.full] {
      set_disk_fault(fault, optional: true)
      expect send("a", request) == "ERROR t {error}\n"
    }

    set_disk_fault(:ok)
    restart()
    expect send("a", "HOLDS t PUMP-200") == "OK t stock 1 held 0\nEND\n"
  })
}

test "however the disk fails, a restart finds a hold as the last reply left it, unless that was not_saved" (
  attempts: Attempts,
  loses_power: Bool,
) {
  set_time_limit(120s)
  with_server(() => {
    var desk = desk_after([hold_spare_pump]), unsettled = Set<Text>()
    expect send("a", hold_spare_pump).starts_with("OK ")
    for tag, attempt in attempts {
      name = if attempt.is_for_h1 { "H1" } else { "H2" }
      request = attempt.errand.request(tag, name)
      set_disk_fault(attempt.disk.fault, optional: true)
      reply = send("a", request)
      if reply == "ERROR {tag} not_saved\n" {
        expect attempt.disk is not :working
        unsettled.add(name)
      } else {
        expect reply == desk.ask(request)
        unsettled.swap_remove(name)
      }
    }

    if loses_power { power_loss() } else { kill() }
    set_disk_fault(:ok)
    start([])
    (found, expected) = (send("a", "HOLDS t PUMP-200"), desk.ask("HOLDS t PUMP-200"))
    for name in ["H1", "H2"] {
      if unsettled.has(name) { continue }
      expect line_about(name, found) == line_about(name, expected)
      expect send("a", "RELEASE t {name}") == desk.ask("RELEASE t {name}")
    }
  })
}

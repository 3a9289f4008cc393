// What a server that starts again finds in its folder.
import server/scenarios { kill, read_file, run_command, set_disk_fault, start, write_file }
import ./samples { h1_is_moved, held_with_flanges, hold_with_flanges }
import ./scenes {
  drawing, export, flanges_are_on_truck_2, h1_has_the_flanges, h1_is_drawn, restart, send,
  with_server,
}

with scenarios

// The last server without MOVE wrote this. H0 has ended, and H2 has a PUMP-200 for WO-41.
const older_holds: Str = embed "fixtures/holds-before-move.json"

test "a hold and its release each outlast a kill" {
  with_server(() => {
    three_options = send("a", "FIND 17 PUMP-100 2 TRUCK-1")
    expect three_options.count("OPTION") == 3
    expect send("a", hold_with_flanges) == held_with_flanges
    one_option = send("a", "FIND t PUMP-100 2 TRUCK-2")
    expect one_option.count("OPTION") == 1

    restart()
    expect send("a", hold_with_flanges) == held_with_flanges
    expect send("a", "FIND t PUMP-100 2 TRUCK-2") == one_option
    expect send("a", "HOLDS t FLANGE-7") == h1_has_the_flanges
    for _ in 0..2 { expect send("a", "RELEASE t H1") == "OK t released H1\n" }
    expect send("a", "RELEASE t H9") == "ERROR t unknown_hold\n"

    restart()
    expect send("a", hold_with_flanges) == "ERROR t name_used\n"
    expect send("a", "FIND 17 PUMP-100 2 TRUCK-1") == three_options
  })
}

test "holds keep their order and their jobs through a restart" {
  with_server(() => {
    _ = send("a", `HOLD t z/"\ PUMP-100 1 DRILL-1 WO-41 TAKE 1 PUMP-200`)
    _ = send("a", "HOLD t .. PUMP-200 1 TRUCK-1 TAKE 1 PUMP-200")
    restart()
    expect send("a", "HOLDS t PUMP-200").lines()
      == ["OK t stock 2 held 2", `HOLD z/"\ 1 DRILL-1 WO-41`, "HOLD .. 1 TRUCK-1", "END"]
  })
}

test "a move outlasts a kill, and so does the refusal to hold that name again" {
  with_server(() => {
    expect send("a", hold_with_flanges) == held_with_flanges
    for _ in 0..2 { expect send("a", "MOVE t H1 TRUCK-2") == h1_is_moved }
    expect send("a", "HOLDS t FLANGE-7") == flanges_are_on_truck_2

    restart()
    expect send("a", "HOLDS t FLANGE-7") == flanges_are_on_truck_2
    expect send("a", hold_with_flanges) == "ERROR t name_used\n"
    expect send("a", hold_with_flanges.replace("TRUCK-1", "TRUCK-2")) == "ERROR t name_used\n"

    export(drawing(`["H1"]`))
    expect send("a", "MOVE t H1 TRUCK-2") == "ERROR t unknown_hold\n"
    expect send("a", "HOLDS t PUMP-300") == h1_is_drawn
  })
}

test "holds that an older server saved can be asked for again, and moved" {
  with_server(() => {
    kill()
    write_file("var/holds/holds.json", older_holds)
    start([])
    expect send("a", hold_with_flanges) == held_with_flanges
    expect send("a", "MOVE t H0 TRUCK-2") == "ERROR t unknown_hold\n"
    expect send("a", "MOVE t H1 DRILL-1") == "ERROR t not_offered\n"
    expect send("a", "MOVE t H1 TRUCK-2") == h1_is_moved
    expect send("a", "MOVE t H2 TRUCK-1") == "OK t moved H2\n"

    restart()
    expect send("a", "HOLDS t FLANGE-7") == flanges_are_on_truck_2
    expect send("a", "HOLDS t PUMP-200") == "OK t stock 2 held 1\nHOLD H2 1 TRUCK-1\nEND\n"
  })
}

test "the server doesn't start on a folder that's in use, can't be written or is damaged" {
  with_server(() => {
    command = "--listen 127.0.0.1:8091 --records mine.json --holds"
    expect send("a", hold_with_flanges) == held_with_flanges
    expect run_command("{command} var/holds").exit_code == 2
    kill()
    expect run_command("{command} mine.json").exit_code == 2

    set_disk_fault(:full)
    expect run_command("{command} var/holds").exit_code == 2
    set_disk_fault(:ok)

    saved = read_file("var/holds/holds.json") else panic("nothing was saved")
    write_file("var/holds/holds.json", saved[..each(0, 40)])
    expect run_command("{command} var/holds").exit_code == 2
  })
}

// Serving, starting and stopping.
import tasks
import server/scenarios { checkpoint, run_command, send_sigterm }
import ./scenes { move_to, send, small_mine, with_server }

with scenarios

// Returns what the server logs as it refuses to start on a file.
fn complaint_about(contents: Str, settings: [Str] = []) -> Text {
  var complaint = ""
  scenarios.run(
    main,
    autostart: false,
    settings: settings,
    files: [("mine.json", contents)],
    () => {
      outcome = run_command("--listen 127.0.0.1:8090 --records mine.json")
      expect outcome.exit_code == 2
      complaint = outcome.stderr
    },
  )

  complaint
}

test "a handheld is told what can replace a part" {
  with_server(small_mine, keeps_holds: false, () => {
    expect send("a", "FIND 1 PUMP-0 2 TRUCK-1\n") == """
      OK 1 as-of 2027-01-07T06:00:00Z next-ship 2027-07-15
      OPTION 1 LASTS
      FIT 2 PUMP-1
      TAKE 2 PUMP-1 of 2
      END

      """
    expect send("a", "FIND 2 PUMP-0 3 TRUCK-1").starts_with("NONE 2 ")
    expect send("a", "FIND 3 PUMP-9 1 TRUCK-1") == "ERROR 3 unknown_part\n"
  })
}

test "once a ship's day comes, the stock has to last until the one after it" {
  with_server(small_mine, keeps_holds: false, () => {
    move_to("2027-07-14")
    expect send("a", "FIND 1 PUMP-1 2 TRUCK-1").contains("OPTION 1 LASTS")

    move_to("2027-07-15")
    reply = send("a", "FIND 2 PUMP-1 2 TRUCK-1")
    expect reply.contains("next-ship 2027-10-01\nOPTION 1 SHORT") and reply.contains("WARN J1 ")

    move_to("2027-10-01")
    expect send("a", "FIND 3 PUMP-1 2 TRUCK-1").contains("next-ship none\nOPTION 1 SHORT")
  })
}

test "handhelds that ask at once each get their own reply" {
  with_server(small_mine, keeps_holds: false, () => {
    replies = simulate(only: [], () => {
      tasks.map_index(3, i => send("handheld-{i}", "FIND {i} PUMP-1 1 TRUCK-1"))
    })

    for i, reply in replies { expect reply.starts_with("OK {i} ") }
  })
}

test "a datagram that isn't a request gets no reply, and the next request does" {
  with_server(small_mine, keeps_holds: false, () => {
    expect send("a", "ERROR 1 bad_request\n") == ""
    expect send("a", [0, 1, 255]) == ""
    expect send("a", "FIND 1 PUMP-1 1 TRUCK-1".pad_end(513)) == ""
    expect send("a", "FIND 1 PUMP-1 1 TRUCK-1".pad_end(512)).starts_with("OK 1 ")
  })
}

test "without --holds, every request about holds is told so" {
  with_server(small_mine, keeps_holds: false, () => {
    for request in [
      "HOLD t H1 PUMP-1 1 TRUCK-1 TAKE 1 PUMP-1".pad_end(1400),
      "FORCE t",
      "HOLDS t PUMP-9",
      "RELEASE t H1",
      "MOVE t H1 TRUCK-2",
      "MOVE t",
    ] {
      expect send("a", request) == "ERROR t holds_off\n"
    }

    expect send("a", "FIND t") == "ERROR t bad_request\n"
  })
}

// ## Starting and stopping

test "the server doesn't start on a file with a mistake in it" {
  (right, wrong, complaint) = each(
    (`"PUMP-1": 2`, `"PUMP-1": -2`, `"stock.*, line 3": must be 0 to`),
    (`"PUMP-1": 2`, `"PUMP-1": 2, "PUMP-1": 2`, "appears twice"),
    (`"PUMP-1": 2`, `"PUMP-1": 2, "PUMP 2": 2`, "no spaces"),
    ("2027-08-01", "2027-02-30", "date"),
    (`"stock"`, `"drawn": ["H 1"], "stock"`, "no spaces"),
    (`"old_part"`, `"machine": ["TRUCK-1"], "old_part"`, "machine"),
    (`"new_part": "PUMP-1"`, `"new_part": "PUMP-9"`, "PUMP-9 isn't listed in stock"),
  )
  expect complaint_about(small_mine.replace(right, wrong)).contains(complaint)
}

test "a misspelled field is refused even where the environment says to ignore unknown ones" {
  (name, value) = each(("machine", `["TRUCK-1"]`), ("adapter", `{"PUMP-0": 1}`))
  misspelled = small_mine.replace(`"old_part"`, "\"{name}\": {value}, \"old_part\"")
  expect complaint_about(misspelled, ["STET_UNKNOWN_KEYS=warn"]).contains("{name} isn't allowed")
}

test "the server doesn't start without its file" {
  scenarios.run(main, autostart: false, () => {
    expect run_command("--listen 127.0.0.1:8090 --records mine.json").exit_code == 2
  })
}

test "SIGTERM stops the server cleanly" {
  with_server(small_mine, keeps_holds: false, () => {
    since = checkpoint()
    send_sigterm()
    expect since.exit_codes() == [0]
  })
}

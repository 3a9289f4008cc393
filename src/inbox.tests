import sim
import tasks
import server/scenarios { set_disk_fault, udp_connect_to, wait, write_bytes }
import ./desk { Desk }
import ./samples { example_mine, hold_spare_pump }
import ./scenes { Errand, pump_is_on, restart, send, with_server }

with scenarios

// Takes every request to be about one hold, and sends back its tag, unless that says to panic.
fn echo() -> u8 {
  socket = net.listen_udp("127.0.0.1", 8090) catch _ { return 1 }
  with Inbox = Unanswered {} {
    _ = tasks.race(
      () => { _ = Signal.wait_for_term() },
      () => loop {
        var bytes = List<u8>()
        :ok(_, sender) = Udp.receive(socket, edit bytes, 512) else break
        message = protocol.parse_message(bytes) else break
        Inbox.add("H1", Datagram { sender, message })
      },
      () => tasks.workers<Started>(
        () => wait_for_next(),
        started => {
          if started.datagram.message.tag == "panic" { panic("it was asked to") }
          _ = Udp.reply(socket, started.datagram.sender, started.datagram.message.tag)
        },
      ),
    )
  }

  0
}

// Sends the requests from one socket without waiting, and returns the first line of each reply.
fn send_together(requests: [Text]) -> List<Text> {
  udp_connect_to("a", 8090)
  var replies = ""
  for request in requests {
    replies.add(write_bytes("a", request, 0s).bytes().utf8_lossy())
  }

  for _ in requests { replies.add(write_bytes("a", "", 5s).bytes().utf8_lossy()) }

  replies.lines()
    .filter(line => line.starts_with("OK ") or line.starts_with("ERROR "))
    .map(line => copy line)
}

type Errands = List<Errand> where it.size <= 6

test "a request that panics doesn't hold up the next one about that hold" {
  sim.allow_panics(1)
  scenarios.run(echo, () => {
    udp_connect_to("a", 8090)
    expect write_bytes("a", "RELEASE panic H1", 1s).bytes().is_empty()
    expect write_bytes("a", "RELEASE next H1", 1s).bytes() == "next"
  })
}

test "a move and a move back, sent together, leave the hold where it was" {
  with_server(() => {
    expect send("a", hold_spare_pump).starts_with("OK ")
    if each(false, true) { set_disk_fault(:slow(200ms)) }
    expect send_together(["MOVE a H1 TRUCK-2", "MOVE b H1 TRUCK-1"]).sorted()
      == ["OK a moved H1", "OK b moved H1"]
    expect send("b", "HOLDS t PUMP-200") == pump_is_on("TRUCK-1")
    restart()
    expect send("b", "HOLDS t PUMP-200") == pump_is_on("TRUCK-1")
  })
}

test "requests about one hold do just what they'd do if each waited for the last" (
  errands: Errands,
) {
  set_time_limit(120s)
  with_server(() => {
    requests = List.filled_by(errands.size, at => errands[at].request(at, "H1"))
    var desk = Desk(example_mine()), expected = List<Text>()
    for request in requests { expected.push(desk.ask(request).lines()[0]) }

    set_disk_fault(:slow(200ms), optional: true)
    expect send_together(requests).sorted() == expected.sorted()
    for _ in 0..2 {
      expect send("b", "HOLDS t PUMP-200") == desk.ask("HOLDS t PUMP-200")
      restart()
    }
  })
}

test "only requests to change the same hold wait behind its moves, however many there are" {
  with_server(() => {
    expect send("a", hold_spare_pump).starts_with("OK ")
    set_disk_fault(:slow(10s))
    for number in 0..each(3, 201) {
      _ = write_bytes("a", "MOVE {number} H1 TRUCK-{2 - number % 2}", 0s)
    }

    expect send("b", "HOLDS t PUMP-200") == pump_is_on("TRUCK-1")
    expect send("b", "FIND t PUMP-300 1 TRUCK-1").starts_with("OK t ")
    expect send("b", "RELEASE t H2") == "ERROR t unknown_hold\n"
    set_disk_fault(:ok)
    wait(30s)
    expect send("b", "HOLDS t PUMP-200") == pump_is_on("TRUCK-2")
  })
}

import sim
import server/scenarios { udp_connect_to, write_bytes }

with scenarios

// Takes every request to be about one hold, and sends back its tag, unless that says to panic.
fn echo() -> u8 {
  socket = net.listen_udp("127.0.0.1", 8090) catch _ { return 1 }
  with Inbox = Unanswered {} {
    _ = tasks.race(
      () => { _ = Signal.wait_for_term() },
      () => loop {
        var bytes = List<u8>()
        :ok(_, sender) = Udp.receive(socket, edit bytes, 512) else break
        message = protocol.parse_message(bytes) else break
        Inbox.add("H1", Datagram { sender, message })
      },
      () => tasks.workers<Started>(
        () => wait_for_next(),
        started => {
          if started.datagram.message.tag == "panic" { panic("it was asked to") }
          _ = Udp.reply(socket, started.datagram.sender, started.datagram.message.tag)
        },
      ),
    )
  }

  0
}

test "a request that panics doesn't hold up the next one about that hold" {
  sim.allow_panics(1)
  scenarios.run(echo, () => {
    udp_connect_to("a", 8090)
    expect write_bytes("a", "RELEASE panic H1", 1s).bytes().is_empty()
    expect write_bytes("a", "RELEASE next H1", 1s).bytes() == "next"
  })
}

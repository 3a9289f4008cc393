// spares --listen HOST:PORT --records FILE
//
// A UDP server that tells a storeroom handheld which stocked parts can replace a part number, and
// whether they'll last until the next ship.
import cli
import io
import net
import serving
import tasks
import time
import ./protocol
import ./storeroom { Storeroom }

data Options is cli.Cli {
  listen: net.Address,  // where handhelds send their requests
  records: cli.File,    // the JSON file of stock, replacements and planned jobs
}

data Datagram { sender: net.Peer, bytes: List<u8> }

fn next_datagram(socket: net.Socket) -> tasks.Next<Datagram> {
  var bytes = List<u8>()
  match Udp.receive(socket, edit bytes, protocol.max_request_size) {
    :ok(_, sender) => :ok(Datagram { sender, bytes })
    :refused | :timed_out => :not_yet
    :closed | :canceled | :malformed => :done
  }
}

fn handle_datagram(socket: net.Socket, room: Storeroom, datagram: Datagram) {
  reply = protocol.reply_to(room, datagram.bytes, time.date(Clock.now())) else return

  // If the reply is lost, here or on its way, the handheld asks again.
  _ = Udp.reply(socket, datagram.sender, reply)
}

// Gives each datagram a task of its own. Returns true if it was canceled, and false if the socket
// failed.
fn serve(socket: net.Socket, room: Storeroom) -> Bool {
  tasks.workers<Datagram>(
    limits: tasks.request_limits,
    () => next_datagram(socket),
    datagram => handle_datagram(socket, room, datagram),
  )
  tasks.is_canceled()
}

// The exit code is 2 for a bad option or file, and 1 for any other failure.
fn main() -> u8 {
  Options { listen: address, records: file } = cli.read<Options>("spares")
  room = storeroom.read_file(file.path())

  _serving = serving.begin()
  socket = net.listen_udp(address.host, address.port)
  Console.line("listening on {address}")
  was_told_to_stop =
    tasks.cancel_when(() => serve(socket, room), () => { _ = Signal.wait_for_term() })
  if was_told_to_stop { 0 } else { io.report(1, "spares: the socket failed") }
}

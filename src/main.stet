// spares --listen HOST:PORT --records FILE [--holds DIR]
//
// A UDP server that tells a storeroom handheld which stocked parts can replace a part number, and
// whether they'll last until the next ship. It can hold the parts that are chosen.
import cli
import io
import net
import semaphore
import serving
import tasks
import ./hold_folder
import ./inbox { Datagram, Inbox, Started, Unanswered }
import ./keeper { Latest, Turn, Unsettled, UnsettledHolds, Version }
import ./protocol
import ./records_file
import ./reloading
import ./storeroom { Storeroom }

// This many changes are worked on at once, and as many other requests. Further changes wait in the
// inbox, and the rest in the system's buffer, which drops them when it's full.
const max_requests_at_once = 64

data Options is cli.Cli {
  listen: net.Address,  // where handhelds send their requests
  records: cli.File,    // the JSON file of stock, replacements and planned jobs
  holds: cli.File?,     // the folder that keeps the holds, which are off without one
}

// Returns the next request that doesn't ask to change a hold. One that does goes to the inbox,
// before a later one can be received. Returning `:not_yet` for it would pause the pool.
fn next_datagram(socket: net.Socket) -> tasks.Next<Datagram> {
  loop {
    var bytes = List<u8>()
    match Udp.receive(socket, edit bytes, protocol.max_request_size) {
      :ok(_, sender) => {
        message = protocol.parse_message(bytes) else continue
        datagram = Datagram { sender, message }
        name = datagram.message.hold_to_change() else return :ok(datagram)
        Inbox.add(name, datagram)
      }
      :refused | :timed_out => return :not_yet
      :closed | :canceled | :malformed => return :done
    }
  }
}

fn handle_datagram(socket: net.Socket, datagram: Datagram, folder: Path?) {
  reply = keeper.respond(datagram.message, folder) else return

  // If the reply is lost, here or on its way, the handheld asks again.
  _ = Udp.reply(socket, datagram.sender, reply)
}

// Gives each datagram a task of its own. Returns true if it was canceled, and false if the socket
// failed.
fn serve(socket: net.Socket, folder: Path?) -> Bool {
  with Inbox = Unanswered {} {
    tasks.cancel_when(
      () => tasks.workers<Datagram>(
        max_tasks: max_requests_at_once,
        limits: tasks.request_limits,
        () => next_datagram(socket),
        datagram => handle_datagram(socket, datagram, folder),
      ),
      () => tasks.workers<Started>(
        max_tasks: max_requests_at_once,
        limits: tasks.request_limits,
        () => inbox.wait_for_next(),
        started => handle_datagram(socket, started.datagram, folder),
      ),
    )
  }

  tasks.is_canceled()
}

// The exit code is 2 for a bad option, file or folder, and 1 for any other failure.
pub fn main() -> u8 {
  Options { listen: address, records, holds } = cli.read<Options>("spares")
  file = records.path()
  folder = holds.map(name => name.path())

  // The lock comes first, or a server that's still stopping could end holds by newer records.
  _lock = folder.map(path => hold_folder.lock(path))
  var room = Storeroom(records_file.load(file))
  if folder is some(path) { room = keeper.restore(room, path) }

  _serving = serving.begin()
  socket = net.listen_udp(address.host, address.port)
  Console.line("listening on {address}")
  with Latest = Version { room: Frozen.of(room) },
      Turn = semaphore.Semaphore.new(1),
      Unsettled = UnsettledHolds {} {
    was_told_to_stop = tasks.cancel_when(
      () => serve(socket, folder),
      () => {
        tasks.cancel_when(
          () => reloading.follow_file(file, folder),
          () => { _ = Signal.wait_for_term() },
        )
      },
    )
    if was_told_to_stop { 0 } else { io.report(1, "spares: the socket failed") }
  }
}

// What the scripts share: writing records, and running and asking the built server.
import exec
import net
import tasks

// The entries of the file's three long lists.
pub data Mine { stock: List<Text> = [], replacements: List<Text> = [], jobs: List<Text> = [] }

pub fn Mine.add_part(edit self, part: Str, count: Int) { @stock.push("\"{part}\": {count}") }

pub fn Mine.add_replacement(edit self, old_part: Str, new_part: Str, adapter: Str? = none) {
  adapters = adapter.map(name => "\"{name}\": 1") else ""
  @replacements.push(
    "\{\"old_part\": \"{old_part}\", \"new_part\": \"{new_part}\", \"adapters\": \{{adapters}}}"
  )
}

pub fn Mine.add_job(edit self, part: Str, count: Int) {
  head = "\"id\": \"J{@jobs.size}\", \"machine\": \"M\", \"date\": \"2027-03-01\""
  @jobs.push("\{{head}, \"parts\": \{\"{part}\": {count}}}")
}

// No ship is listed, so every job counts, whenever this runs.
pub fn Mine.json(self) -> Text {
  """
    \{"as_of": "2027-01-07T06:00:00Z", "machines": ["M", "TRUCK-1", "TRUCK-2"], "deliveries": [],
    "stock": \{{@stock.join(",")}},
    "replacements": [{@replacements.join(",")}],
    "jobs": [{@jobs.join(",")}]}
    """
}

pub fn send_from_new_socket(port: net.Port, request: Str) -> net.Socket {
  :ok(socket) = Udp.connect("127.0.0.1", port) else panic("there's no socket")
  if Udp.write(socket, request) is not :sent { panic("the request wasn't sent") }

  socket
}

// Panics unless the socket's next reply has the expected text.
pub fn check_next_reply(socket: net.Socket, expected: Str) {
  var reply = List<u8>()
  _ = tasks.limit_waits(30s, () => Udp.receive(socket, edit reply, 65_536))
  if not reply.contains(expected) {
    Log.line("expected {expected}, and got {reply.utf8_lossy()}")
    panic("a reply is wrong or missing")
  }
}

pub fn check_request(port: net.Port, request: Str, expected: Str) {
  check_next_reply(send_from_new_socket(port, request), expected)
}

pub fn start_server(port: net.Port) -> exec.Child {
  program = Env.get("PROGRAM") else panic("PROGRAM isn't set")
  command = exec.any_program(program, [
    "--listen",
    "127.0.0.1:{port}",
    "--records",
    "mine.json",
    "--holds",
    "holds",
  ])
  :started(server) = exec.start(command, exec.Start { output: :pipe, error: :inherit })
    else panic("the server didn't start")
  if Exec.stream(server, :output)?.next() is none { panic("the server didn't start") }

  server
}

pub fn stop_server(take server: exec.Child) {
  if exec.stop(server, :term, 10s) is not :exited(0) { panic("the server didn't stop cleanly") }
}

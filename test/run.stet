// Runs the built server on real sockets, with a large storeroom that also has the worst records:
// a circle of 100,000, and 300 parts that all replace each other with adapters. It's then
// killed with 2,000 holds standing, and again once some of them have moved. Last, a slow
// move is repeated, which needs a search that takes real time.
import exec
import io
import net
import settings
import tasks

const family_count = 20_000
const circle_size = 100_000
const tangle_size = 300
const hold_count = 2000
const move_count = 200

// The entries of the file's three long lists.
type Mine { stock: List<Text> = [], replacements: List<Text> = [], jobs: List<Text> = [] }

fn Mine.add_part(edit self, part: Str, count: Int) { @stock.push("\"{part}\": {count}") }

fn Mine.add_replacement(edit self, old_part: Str, new_part: Str, adapter: Str? = none) {
  adapters = adapter.map(name => "\"{name}\": 1") else ""
  @replacements.push(
    "\{\"old_part\": \"{old_part}\", \"new_part\": \"{new_part}\", \"adapters\": \{{adapters}}}"
  )
}

fn Mine.add_job(edit self, part: Str, count: Int) {
  head = "\"id\": \"J{@jobs.size}\", \"machine\": \"M\", \"date\": \"2027-03-01\""
  @jobs.push("\{{head}, \"parts\": \{\"{part}\": {count}}}")
}

// No ship is listed, so every job counts, whenever this runs.
fn Mine.json(self) -> Text {
  """
    \{"as_of": "2027-01-07T06:00:00Z", "machines": ["M", "TRUCK-1", "TRUCK-2"], "deliveries": [],
    "stock": \{{@stock.join(",")}},
    "replacements": [{@replacements.join(",")}],
    "jobs": [{@jobs.join(",")}]}
    """
}

fn large_mine() -> Mine {
  var mine = Mine {}
  for i in 0..family_count {
    mine.add_part("OLD-{i}", 0)
    mine.add_part("NEW-{i}", 5)
    mine.add_part("KIT-{i}", 3)
    mine.add_replacement("OLD-{i}", "NEW-{i}", "KIT-{i}")
    mine.add_job("OLD-{i}", 2)
  }

  for i in 0..circle_size {
    mine.add_part("CIRCLE-{i}", 1)
    mine.add_replacement("CIRCLE-{i}", "CIRCLE-{(i + 1) % circle_size}")
    if i % 100 == 0 { mine.add_job("CIRCLE-{i}", 2) }
  }

  for i in 0..tangle_size {
    mine.add_part("TANGLE-{i}", 5)
    mine.add_job("TANGLE-{i}", 7)
    for j in 0..tangle_size {
      mine.add_replacement("TANGLE-{i}", "TANGLE-{j}", "TANGLE-{(7 * i + j) % tangle_size}")
    }
  }

  mine
}

fn send_from_new_socket(port: net.Port, request: Str) -> net.Socket {
  :ok(socket) = Udp.connect("127.0.0.1", port) else panic("there's no socket")
  if Udp.write(socket, request) is not :sent { panic("the request wasn't sent") }

  socket
}

// Panics unless the socket's next reply has the expected text.
fn check_next_reply(socket: net.Socket, expected: Str) {
  var reply = List<u8>()
  _ = tasks.limit_waits(30s, () => Udp.receive(socket, edit reply, 65_536))
  if not reply.contains(expected) {
    Log.line("expected {expected}, and got {reply.utf8_lossy()}")
    panic("a reply is wrong or missing")
  }
}

fn check_request(port: net.Port, request: Str, expected: Str) {
  check_next_reply(send_from_new_socket(port, request), expected)
}

fn check_reply(port: net.Port, question: Str, expected: Str) {
  check_request(port, "FIND t {question}", expected)
}

fn start_server(port: net.Port, folder: Str = "holds") -> exec.Child {
  program = Env.get("PROGRAM") else panic("PROGRAM isn't set")
  command = exec.any_program(program, [
    "--listen",
    "127.0.0.1:{port}",
    "--records",
    "mine.json",
    "--holds",
    folder,
  ])
  :started(server) = exec.start(command, exec.Start { output: :pipe, error: :inherit })
    else panic("the server didn't start")
  if Exec.stream(server, :output)?.next() is none { panic("the server didn't start") }

  server
}

fn stop_server(take server: exec.Child) {
  if exec.stop(server, :term, 10s) is not :exited(0) { panic("the server didn't stop cleanly") }
}

// 20,000 jobs need one part that has 49 substitutes, so a move that changes a need is slow.
fn crowded_mine() -> Mine {
  var mine = Mine {}
  mine.add_part("PUMP-100", 30_000)
  mine.add_part("PUMP-200", 2)
  mine.add_replacement("PUMP-100", "PUMP-200")
  for i in 0..49 {
    mine.add_part("SPARE-{i}", 1000)
    mine.add_replacement("PUMP-100", "SPARE-{i}")
  }

  for _ in 0..=20_000 { mine.add_job("PUMP-100", 1) }

  mine
}

fn check_that_a_repeat_keeps_its_place(port: net.Port) {
  io.save("mine.json", crowded_mine().json())
  server = start_server(port, "crowded-holds")
  check_request(port, "HOLD t H1 PUMP-100 1 M J0 TAKE 1 PUMP-200", "OK t held H1\n")

  first = send_from_new_socket(port, "MOVE a H1 TRUCK-1")
  _ = tasks.sleep(250ms)
  repeat = send_from_new_socket(port, "MOVE a H1 TRUCK-1")
  check_next_reply(first, "OK a moved H1\n")
  check_request(port, "MOVE b H1 TRUCK-2", "OK b moved H1\n")
  check_next_reply(repeat, "OK a moved H1\n")
  check_request(port, "HOLDS t PUMP-200", "OK t stock 2 held 1\nHOLD H1 1 TRUCK-2\nEND\n")

  // More slow moves than the inbox has room for. HOLDS shouldn't wait while they're read.
  start = Clock.monotonic()
  for _ in 0..200 {
    for _ in 0..50 {
      for place in ["M J0", "TRUCK-1"] { _ = Udp.write(first, "MOVE a H1 {place}") }
    }

    check_request(port, "HOLDS t PUMP-200", "OK t stock 2 held 1\n")
  }

  if Clock.monotonic() - start > 10s { panic("HOLDS waited behind the moves") }
  stop_server(server)
}

fn main() {
  port = settings.port("PORT") else panic("PORT isn't set")
  io.save("mine.json", large_mine().json())
  server = start_server(port)

  _ = tasks.map_index(1000, max_tasks: 50, i => {
    check_reply(port, "OLD-{i} 1 M", "OPTION 1 LASTS\nFIT 1 NEW-{i} with 1 KIT-{i}\n")
    check_reply(port, "OLD-{i} 2 M", "WARN J{i} M 2027-03-01 lacks 1 of 2 OLD-{i} was 0\n")
    check_reply(port, "OLD-{i} 2 M J{i}", "OPTION 1 LASTS\nFIT 2 NEW-{i} with 2 KIT-{i}\n")
  })

  check_reply(port, "CIRCLE-50 1 M", "FIT 1 CIRCLE-50\n")
  check_reply(port, "CIRCLE-50 1000000 M", "END incomplete\n")
  check_reply(port, "TANGLE-0 1 M", "OPTION 1 ")
  check_reply(port, "TANGLE-0 1000000 M", "NONE t ")

  // The tangle's first job is offered its own share, although every search there gives up.
  first_in_tangle = "J{family_count + circle_size / 100}"
  for quantity in 1..=7 {
    check_reply(port, "TANGLE-0 {quantity} M {first_in_tangle}", "OPTION 1 UNSURE\n")
  }

  _ = tasks.map_index(hold_count, max_tasks: 20, i => {
    check_request(port, "HOLD t H{i} OLD-{i} 1 M TAKE 1 NEW-{i} TAKE 1 KIT-{i}", "OK t held H{i}\n")
  })

  _ = exec.stop(server, :kill, 10s)
  restarted = start_server(port)
  _ = tasks.map_index(hold_count, max_tasks: 50, i => {
    check_request(port, "HOLDS t KIT-{i}", "OK t stock 3 held 1\nHOLD H{i} 1 M\nEND\n")
    check_reply(port, "OLD-{i} 1 M", "TAKE 1 NEW-{i} of 4\nWARN J{i} ")
  })

  _ = tasks.map_index(move_count, max_tasks: 20, i => {
    check_request(port, "MOVE t H{i} M J{i}", "OK t moved H{i}\n")
  })

  // Every search in the tangle gives up, so a move to a job there may not be harmless.
  check_request(port, "FORCE t T TANGLE-0 1 M TAKE 2 TANGLE-1", "OK t held T\n")
  check_request(port, "MOVE t T M {first_in_tangle}", "ERROR t would_not_last\n")

  _ = exec.stop(restarted, :kill, 10s)
  after_moves = start_server(port)
  _ = tasks.map_index(move_count, max_tasks: 50, i => {
    check_request(port, "HOLDS t KIT-{i}", "OK t stock 3 held 1\nHOLD H{i} 1 M J{i}\nEND\n")
    check_reply(port, "OLD-{i} 1 M", "TAKE 1 NEW-{i} of 4\nEND\n")
  })

  stop_server(after_moves)
  check_that_a_repeat_keeps_its_place(port)
}

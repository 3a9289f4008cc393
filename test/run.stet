// Runs the built server on real sockets, with a large storeroom that also has the worst records:
// a circle of 100,000, and 300 parts that all replace each other with adapters. It's then
// killed with many holds standing, and again once some of them have moved.
import exec
import io
import net
import settings
import tasks
import ./harness { Mine, check_request, start_server, stop_server }

const family_count = 20_000
const circle_size = 100_000
const tangle_size = 300
const move_count = 200

fn large_mine() -> Mine {
  var mine = Mine {}
  for i in 0..family_count {
    mine.add_part("OLD-{i}", 0)
    mine.add_part("NEW-{i}", 5)
    mine.add_part("KIT-{i}", 3)
    mine.add_replacement("OLD-{i}", "NEW-{i}", "KIT-{i}")
    mine.add_job("OLD-{i}", 2)
  }

  for i in 0..circle_size {
    mine.add_part("CIRCLE-{i}", 1)
    mine.add_replacement("CIRCLE-{i}", "CIRCLE-{(i + 1) % circle_size}")
    if i % 100 == 0 { mine.add_job("CIRCLE-{i}", 2) }
  }

  for i in 0..tangle_size {
    mine.add_part("TANGLE-{i}", 5)
    mine.add_job("TANGLE-{i}", 7)
    for j in 0..tangle_size {
      mine.add_replacement("TANGLE-{i}", "TANGLE-{j}", "TANGLE-{(7 * i + j) % tangle_size}")
    }
  }

  mine
}

fn check_reply(port: net.Port, question: Str, expected: Str) {
  check_request(port, "FIND t {question}", expected)
}

pub fn check_large_mine(hold_count: Size) {
  port = settings.port("PORT") else panic("PORT isn't set")
  io.save("mine.json", large_mine().json())
  server = start_server(port)

  _ = tasks.map_index(1000, max_tasks: 50, i => {
    check_reply(port, "OLD-{i} 1 M", "OPTION 1 LASTS\nFIT 1 NEW-{i} with 1 KIT-{i}\n")
    check_reply(port, "OLD-{i} 2 M", "WARN J{i} M 2027-03-01 lacks 1 of 2 OLD-{i} was 0\n")
    check_reply(port, "OLD-{i} 2 M J{i}", "OPTION 1 LASTS\nFIT 2 NEW-{i} with 2 KIT-{i}\n")
  })

  check_reply(port, "CIRCLE-50 1 M", "FIT 1 CIRCLE-50\n")
  check_reply(port, "CIRCLE-50 1000000 M", "END incomplete\n")
  check_reply(port, "TANGLE-0 1 M", "OPTION 1 ")
  check_reply(port, "TANGLE-0 1000000 M", "NONE t ")

  // The tangle's first job is offered its own share, although every search there gives up.
  first_in_tangle = "J{family_count + circle_size / 100}"
  for quantity in 1..=7 {
    check_reply(port, "TANGLE-0 {quantity} M {first_in_tangle}", "OPTION 1 UNSURE\n")
  }

  _ = tasks.map_index(hold_count, max_tasks: 20, i => {
    check_request(port, "HOLD t H{i} OLD-{i} 1 M TAKE 1 NEW-{i} TAKE 1 KIT-{i}", "OK t held H{i}\n")
  })

  _ = exec.stop(server, :kill, 10s)
  restarted = start_server(port)
  _ = tasks.map_index(hold_count, max_tasks: 50, i => {
    check_request(port, "HOLDS t KIT-{i}", "OK t stock 3 held 1\nHOLD H{i} 1 M\nEND\n")
    check_reply(port, "OLD-{i} 1 M", "TAKE 1 NEW-{i} of 4\nWARN J{i} ")
  })

  _ = tasks.map_index(move_count, max_tasks: 20, i => {
    check_request(port, "MOVE t H{i} M J{i}", "OK t moved H{i}\n")
  })

  // Every search in the tangle gives up, so a move to a job there may not be harmless.
  check_request(port, "FORCE t T TANGLE-0 1 M TAKE 2 TANGLE-1", "OK t held T\n")
  check_request(port, "MOVE t T M {first_in_tangle}", "ERROR t would_not_last\n")

  _ = exec.stop(restarted, :kill, 10s)
  after_moves = start_server(port)
  _ = tasks.map_index(move_count, max_tasks: 50, i => {
    check_request(port, "HOLDS t KIT-{i}", "OK t stock 3 held 1\nHOLD H{i} 1 M J{i}\nEND\n")
    check_reply(port, "OLD-{i} 1 M", "TAKE 1 NEW-{i} of 4\nEND\n")
  })

  stop_server(after_moves)
}

// slow/many_holds.stet has the full number, which takes about a minute.
fn main() { check_large_mine(hold_count: 500) }

// Repeats a slow move on the built server, and then floods it with more. Both need a search that
// takes real time.
import io
import settings
import tasks
import ./harness {
  Mine, check_next_reply, check_request, send_from_new_socket, start_server, stop_server,
}

// 20,000 jobs need one part that has 49 substitutes, so a move that changes a need is slow.
fn crowded_mine() -> Mine {
  var mine = Mine {}
  mine.add_part("PUMP-100", 30_000)
  mine.add_part("PUMP-200", 2)
  mine.add_replacement("PUMP-100", "PUMP-200")
  for i in 0..49 {
    mine.add_part("SPARE-{i}", 1000)
    mine.add_replacement("PUMP-100", "SPARE-{i}")
  }

  for _ in 0..=20_000 { mine.add_job("PUMP-100", 1) }

  mine
}

fn main() {
  port = settings.port("PORT") else panic("PORT isn't set")
  io.save("mine.json", crowded_mine().json())
  server = start_server(port)
  check_request(port, "HOLD t H1 PUMP-100 1 M J0 TAKE 1 PUMP-200", "OK t held H1\n")

  first = send_from_new_socket(port, "MOVE a H1 TRUCK-1")
  _ = tasks.sleep(250ms)
  repeat = send_from_new_socket(port, "MOVE a H1 TRUCK-1")
  check_next_reply(first, "OK a moved H1\n")
  check_request(port, "MOVE b H1 TRUCK-2", "OK b moved H1\n")
  check_next_reply(repeat, "OK a moved H1\n")
  check_request(port, "HOLDS t PUMP-200", "OK t stock 2 held 1\nHOLD H1 1 TRUCK-2\nEND\n")

  // More slow moves than the inbox has room for. HOLDS shouldn't wait while they're read.
  start = Clock.monotonic()
  for _ in 0..200 {
    for _ in 0..50 {
      for place in ["M J0", "TRUCK-1"] { _ = Udp.write(first, "MOVE a H1 {place}") }
    }

    check_request(port, "HOLDS t PUMP-200", "OK t stock 2 held 1\n")
  }

  if Clock.monotonic() - start > 10s { panic("HOLDS waited behind the moves") }
  stop_server(server)
}

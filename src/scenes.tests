// What the tests share that run the real main, on a simulated network, disk and clock.
import server/scenarios {
  checkpoint, kill, move_clock, start, udp_connect_to, wait, write_bytes, write_file,
}
import ./main
import ./samples { date }

pub const example: Str = embed "../example/mine.json"

pub const small_mine = `
  {
    "as_of": "2027-01-07T06:00:00Z",
    "stock": {"PUMP-0": 0, "PUMP-1": 2},
    "machines": ["TRUCK-1"],
    "replacements": [{"old_part": "PUMP-0", "new_part": "PUMP-1"}],
    "jobs": [{"id": "J1", "machine": "TRUCK-1", "date": "2027-08-01", "parts": {"PUMP-0": 1}}],
    "deliveries": ["2027-07-15", "2027-10-01"]
  }
  `

pub fn with_pumps(old_pumps: Int, new_pumps: Int) -> Text {
  example.replace(
    `"PUMP-100": 0, "PUMP-200": 2`,
    "\"PUMP-100\": {old_pumps}, \"PUMP-200\": {new_pumps}",
  )
}

// The example once H1's parts have been taken off, with no word of H1.
pub fn after_h1() -> Text {
  example.replace(`"PUMP-300": 3, "FLANGE-7": 2`, `"PUMP-300": 1, "FLANGE-7": 0`)
}

pub fn drawing(names: Str) -> Text {
  after_h1().replace(`"stock"`, "\"drawn\": {names}, \"stock\"")
}

pub fn move_to(day: Str) {
  move_clock(date(day).start_of_day() - Moment.from_ms(checkpoint().at))
}

// Starts the server on these records, on the day that they were exported.
pub fn with_server(records: Str = example, keeps_holds: Bool = true, scene: fn()) {
  var settings: List<Str> = ["--listen", "127.0.0.1:8090", "--records", "mine.json"]
  if keeps_holds { settings.extend(["--holds", "var/holds"]) }

  scenarios.run(main.main, settings: settings, files: [("mine.json", records)], () => {
    move_to("2027-01-07")
    scene()
  })
}

// Sends a datagram from the named handheld, and returns the reply, or "" if there's none.
pub fn send(handheld: Str, request: [u8]) -> Text {
  udp_connect_to(handheld, 8090)
  write_bytes(handheld, request, 1s).bytes().utf8_lossy()
}

pub fn restart() {
  kill()
  start([])
}

pub fn export(contents: Str) {
  write_file("mine.json", contents)
  wait(10s)
}

// Replies to HOLDS.
pub const h1_has_the_flanges = "OK t stock 2 held 2\nHOLD H1 2 TRUCK-1\nEND\n"
pub const flanges_are_free = "OK t stock 2 held 0\nEND\n"
pub const flanges_are_on_truck_2 = "OK t stock 2 held 2\nHOLD H1 2 TRUCK-2\nEND\n"
pub const h1_is_drawn = "OK t stock 1 held 0\nEND\n"

pub fn pump_is_on(place: Str) -> Text { "OK t stock 2 held 1\nHOLD H1 1 {place}\nEND\n" }

// The requests about one hold that tests generate.
pub table Errand  | verb: Str | rest: Str {
  hold_spare_pump | "HOLD"    | "PUMP-100 1 TRUCK-1 TAKE 1 PUMP-200"
  force_for_job   | "FORCE"   | "PUMP-100 1 DRILL-1 WO-41 TAKE 1 PUMP-200"
  to_truck_1      | "MOVE"    | "TRUCK-1"
  to_truck_2      | "MOVE"    | "TRUCK-2"
  to_job          | "MOVE"    | "DRILL-1 WO-41"
  to_nowhere      | "MOVE"    | "TRUCK-9"
  release         | "RELEASE" | ""
}

pub fn Errand.request(self, tag: Int, name: Str) -> Text { "{@verb} {tag} {name} {@rest}" }

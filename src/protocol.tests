import ./parts { StockLevel }
import ./samples { job, one_way, today }
import ./storeroom { Records }

fn reply(records: Records, request: Str) -> Text {
  reply_to(Storeroom(records), request, today) else ""
}

// A reply without its first line.
fn body(records: Records, request: Str) -> Text { reply(records, request).cut('\n').1 else "" }

fn pumps() -> Records {
  samples.records(
    [("A", 1), ("B", 2), ("C", 5), ("KIT", 4)],
    [one_way("A", "B"), one_way("B", "C", [("KIT", 2)])],
  )
}

test "each option says what goes where, and what to take off the shelf" {
  expect reply(pumps(), "FIND t1 A 2 TRUCK\r\n") == """
    OK t1 as-of 1970-01-01T00:00:00Z next-ship 2027-07-15
    OPTION 1 LASTS
    FIT 2 B
    TAKE 2 B of 2
    OPTION 2 LASTS
    FIT 2 C via B with 4 KIT
    TAKE 4 KIT of 4
    TAKE 2 C of 5
    OPTION 3 LASTS
    FIT 1 A
    FIT 1 B
    TAKE 1 A of 1
    TAKE 1 B of 2
    END

    """
}

test "a quantity that the stock can't make up is told how much it can" {
  expect reply(pumps(), "FIND t1 A 6 TRUCK")
    == "NONE t1 as-of 1970-01-01T00:00:00Z next-ship 2027-07-15\nAVAILABLE 5\nEND\n"
}

test "the earliest ten warnings are listed, and the rest are counted" {
  jobs = List.filled_by(12, i => job("J{i + 1}", "2027-02-{(i + 1).zero_pad(2)}", [("A", 2)]))
  records = samples.records([("A", 23)], [], jobs)
  expect body(records, "FIND t1 A 1 TRUCK") == """
    OPTION 1 SHORT
    FIT 1 A
    TAKE 1 A of 23
    WARN J12 DRILL 2027-02-12 lacks 2 of 2 A was 1
    END

    """
  expect body(records, "FIND t1 A 23 TRUCK")
    .ends_with("WARN J10 DRILL 2027-02-10 lacks 2 of 2 A was 0\nMORE-WARNINGS 2\nEND\n")
}

fn drill_job() -> Records {
  samples.records(
    [("A", 3), ("B", 1)],
    [],
    [job("J1", "2027-02-01", [("A", 3)]), job("J2", "2027-09-01", [("A", 1)])],
  )
}

test "a job isn't warned about the parts that are taken for it" {
  expect body(drill_job(), "FIND t1 A 3 DRILL").contains("WARN J1 ")
  expect body(drill_job(), "FIND t1 A {each(1, 3)} DRILL J1").starts_with("OPTION 1 LASTS")
}

test "taking parts early for a job after the ship can leave another short" {
  expect body(drill_job(), "FIND t1 A 2 DRILL J2")
    .contains("WARN J1 DRILL 2027-02-01 lacks 2 of 3 A")
}

test "a named job has to be on that machine, and need that part" {
  rest = each("A 1 DRILL J9", "A 1 TRUCK J1", "B 1 DRILL J1")
  expect reply(drill_job(), "FIND t1 {rest}") == "ERROR t1 not_in_job\n"
}

test "a request that can't be answered is told why" {
  expect reply(pumps(), "FIND t1 Z 1 TRUCK") == "ERROR t1 unknown_part\n"
  expect reply(pumps(), "FIND t1 A 1 MILL") == "ERROR t1 unknown_machine\n"

  rest = each(
    "",
    "A 1",
    "A 0 TRUCK",
    "A -1 TRUCK",
    "A 1.5 TRUCK",
    "A 1000001 TRUCK",
    "Å 1 TRUCK",
    "A 1 TRUCK Å",
    "A 1 TRUCK J1 J2",
  )
  expect reply(pumps(), "FIND t1 {rest}") == "ERROR t1 bad_request\n"
}

test "any bytes get one datagram at most, which would get no reply itself" (bytes: List<u8>) {
  room = Storeroom(pumps())
  request = concat([each("", "FIND ", "FIND t1 A ", "FIND t1 A 1 TRUCK "), bytes])
  answer = reply_to(room, request, today) else return
  expect answer.size <= usual_reply_size and reply_to(room, answer, today) is none
}

// B and C each replace A, with this many different adapters.
fn with_adapters(count: Size) -> Records {
  names = List.filled_by(count, i => Name("ADAPTER-{i}"))
  var records = samples.records([("A", 0), ("B", 1), ("C", 1)])
  for name in names { records.stock[name] = 1 }
  for part in ["B", "C"] {
    records.replacements.push(one_way("A", part, names.map(name => (name, 1))))
  }

  records
}

test "an option is never cut to fit a datagram" {
  count = each(25, 1000)
  lines = body(with_adapters(count), "FIND t1 A 1 TRUCK").lines().map(line => copy line)
  expect lines.count(line => line.starts_with("OPTION")) == 1
  expect lines.count(line => line.starts_with("TAKE")) == count + 1
  expect lines.last() == "END incomplete"
}

test "an option that no datagram can hold is an error" {
  expect reply(with_adapters(2000), "FIND t1 A 1 TRUCK") == "ERROR t1 reply_too_large\n"
}

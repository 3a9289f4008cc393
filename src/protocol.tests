import random
import ./audit
import ./generated {
  random_deliveries, random_kit_shortage, random_limits, random_records, random_request,
}
import ./handheld
import ./parts { StockLevel }
import ./records_file { Records }
import ./replacement { Replacement }
import ./samples { job, one_way, only_for, room_of, today }
import ./schedule { Job }

fn reply(records: Records, datagram: [u8], limits: Limits = Limits {}) -> Text {
  message = parse_message(datagram) else return ""
  reply_to(room_of(records), message, today, keeps_holds: true, limits: limits).text
}

// A reply without its first line.
fn body(records: Records, request: Str) -> Text { reply(records, request).cut('\n').1 else "" }

fn pumps() -> Records {
  samples.records(
    [("A", 1), ("B", 2), ("C", 5), ("KIT", 4)],
    [one_way("A", "B"), one_way("B", "C", [("KIT", 2)])],
  )
}

test "each option says what goes where, and what to take off the shelf" {
  expect reply(pumps(), "FIND t1 A 2 TRUCK\r\n") == """
    OK t1 as-of 1970-01-01T00:00:00Z next-ship 2027-07-15
    OPTION 1 LASTS
    FIT 2 B
    TAKE 2 B of 2
    OPTION 2 LASTS
    FIT 2 C via B with 4 KIT
    TAKE 4 KIT of 4
    TAKE 2 C of 5
    OPTION 3 LASTS
    FIT 1 A
    FIT 1 B
    TAKE 1 A of 1
    TAKE 1 B of 2
    END

    """
}

test "a two-way record keeps its adapters and its machines in reverse" {
  var records = samples.example_mine()
  records.replacements[1].two_way = true
  expect body(records, "FIND t PUMP-300 1 TRUCK-1") == """
    OPTION 1 LASTS
    FIT 1 PUMP-300
    TAKE 1 PUMP-300 of 3
    OPTION 2 LASTS
    FIT 1 PUMP-200 with 1 FLANGE-7
    TAKE 1 FLANGE-7 of 2
    TAKE 1 PUMP-200 of 2
    END

    """
  expect body(records, "FIND t PUMP-300 4 DRILL-1") == "AVAILABLE 3\nEND\n"
}

test "a part may be named with, and its TAKE line is still right" {
  records =
    samples.records([("A", 0), ("with", 1), ("KIT", 2)], [one_way("A", "with", [("KIT", 2)])])
  expect body(records, "FIND t1 A 1 TRUCK")
    == "OPTION 1 LASTS\nFIT 1 with with 2 KIT\nTAKE 2 KIT of 2\nTAKE 1 with of 1\nEND\n"
}

test "a quantity that the stock can't make up is told how much it can" {
  expect reply(pumps(), "FIND t1 A 6 TRUCK")
    == "NONE t1 as-of 1970-01-01T00:00:00Z next-ship 2027-07-15\nAVAILABLE 5\nEND\n"
}

test "the earliest ten warnings are listed, and the rest are counted" {
  jobs = List.filled_by(12, i => job("J{i + 1}", "2027-02-{(i + 1).zero_pad(2)}", [("A", 2)]))
  records = samples.records([("A", 23)], [], jobs)
  expect body(records, "FIND t1 A 1 TRUCK") == """
    OPTION 1 SHORT
    FIT 1 A
    TAKE 1 A of 23
    WARN J12 DRILL 2027-02-12 lacks 2 of 2 A was 1
    END

    """
  expect body(records, "FIND t1 A 23 TRUCK")
    .ends_with("WARN J10 DRILL 2027-02-10 lacks 2 of 2 A was 0\nMORE-WARNINGS 2\nEND\n")
}

fn drill_job() -> Records {
  samples.records(
    [("A", 3), ("B", 1)],
    [],
    [job("J1", "2027-02-01", [("A", 3)]), job("J2", "2027-09-01", [("A", 1)])],
  )
}

test "a job isn't warned about the parts that are taken for it" {
  expect body(drill_job(), "FIND t1 A 3 DRILL").contains("WARN J1 ")
  expect body(drill_job(), "FIND t1 A {each(1, 3)} DRILL J1").starts_with("OPTION 1 LASTS")
}

test "taking parts early for a job after the ship can leave another short" {
  expect body(drill_job(), "FIND t1 A 2 DRILL J2")
    .contains("WARN J1 DRILL 2027-02-01 lacks 2 of 3 A")
}

// WO-1, WO-2 and WO-3 need these parts, in that order and each on a machine of its own.
fn work_orders(
  stock: [(Name, StockLevel)],
  replacements: [Replacement],
  needs: [List<(Name, Quantity)>],
) -> Records {
  machines: List<Name> = ["TRUCK-1", "DRILL-1", "LOADER-1"]
  jobs = List.filled_by(needs.size, i => {
    Job { ..job("WO-{i + 1}", "2027-0{i + 2}-01", needs[i]), machine: machines[i] }
  })

  Records { ..samples.records(stock, replacements, jobs), machines: Set.of(machines) }
}

// WO-2 lacks one already.
fn three_pumps() -> Records {
  work_orders([("PUMP", 3)], [], [[("PUMP", 2)], [("PUMP", 2)]])
}

test "a job that takes only its share isn't blamed for a shortage that's already there" {
  (count, asker) = each((2, "TRUCK-1 WO-1"), (1, "DRILL-1 WO-2"))
  expect body(three_pumps(), "FIND t1 PUMP {count} {asker}")
    == "OPTION 1 LASTS\nFIT {count} PUMP\nTAKE {count} PUMP of 3\nEND\n"
}

test "whoever takes more than their share is warned, and told what the job lacks now" {
  (count, asker, warning) = each(
    (1, "LOADER-1", "WO-2 DRILL-1 2027-03-01 lacks 2 of 2 PUMP was 1"),
    (3, "TRUCK-1 WO-1", "WO-2 DRILL-1 2027-03-01 lacks 2 of 2 PUMP was 1"),
    (2, "DRILL-1 WO-2", "WO-1 TRUCK-1 2027-02-01 lacks 1 of 2 PUMP was 0"),
  )
  expect body(three_pumps(), "FIND t1 PUMP {count} {asker}")
    == "OPTION 1 SHORT\nFIT {count} PUMP\nTAKE {count} PUMP of 3\nWARN {warning}\nEND\n"
}

test "a job's own share comes before an option that harms another job" {
  records = work_orders(
    [("OLD", 0), ("NEW", 1), ("ALT", 1)],
    [one_way("OLD", "NEW"), only_for("TRUCK-1", one_way("OLD", "ALT"))],
    [[("OLD", 1)], [("OLD", 2)], [("ALT", 1)]],
  )
  expect body(records, "FIND t1 OLD 1 TRUCK-1 WO-1") == """
    OPTION 1 LASTS
    FIT 1 ALT
    TAKE 1 ALT of 1
    OPTION 2 SHORT
    FIT 1 NEW
    TAKE 1 NEW of 1
    WARN WO-2 DRILL-1 2027-03-01 lacks 2 of 2 OLD was 1
    END

    """
}

test "the named job is warned about if an option takes a kit that it needs too" {
  records = work_orders(
    [("OLD", 1), ("NEW", 1), ("KIT", 1)],
    [one_way("OLD", "NEW", [("KIT", 1)])],
    [[("OLD", 1), ("KIT", 1)]],
  )
  expect body(records, "FIND t1 OLD 1 TRUCK-1 WO-1") == """
    OPTION 1 LASTS
    FIT 1 OLD
    TAKE 1 OLD of 1
    OPTION 2 SHORT
    FIT 1 NEW with 1 KIT
    TAKE 1 KIT of 1
    TAKE 1 NEW of 1
    WARN WO-1 TRUCK-1 2027-02-01 lacks 1 of 1 KIT was 0
    END

    """
}

test "a warning for the named job is about the need that remains" {
  records = work_orders(
    [("OLD", 0), ("NEW", 2), ("ALT", 1), ("KIT", 2)],
    [one_way("OLD", "NEW", [("KIT", 1)]), one_way("OLD", "ALT", [("KIT", 2)])],
    [[("OLD", 3)]],
  )
  expect body(records, "FIND t1 OLD 1 TRUCK-1 WO-1") == """
    OPTION 1 LASTS
    FIT 1 NEW with 1 KIT
    TAKE 1 KIT of 2
    TAKE 1 NEW of 2
    OPTION 2 SHORT
    FIT 1 ALT with 2 KIT
    TAKE 2 KIT of 2
    TAKE 1 ALT of 1
    WARN WO-1 TRUCK-1 2027-02-01 lacks 2 of 2 OLD was 1
    END

    """
}

// All three jobs can be done, in just one way: WO-1 gets an X, WO-2 a Z with no adapter, and WO-3
// the Y and a Z with an X.
fn tight_fit() -> Records {
  work_orders(
    [("A", 0), ("B", 0), ("C", 0), ("X", 2), ("Y", 1), ("Z", 2)],
    [
      one_way("A", "Y"),
      one_way("A", "X"),
      one_way("B", "Z", [("Z", 1)]),
      one_way("B", "Z", [("X", 1)]),
      one_way("B", "Z"),
      one_way("C", "Z", [("X", 1)]),
      one_way("C", "Y", [("X", 1)]),
      one_way("C", "X", [("X", 1)]),
      one_way("C", "Y"),
    ],
    [[("A", 1)], [("B", 1)], [("C", 2)]],
  )
}

test "a job is warned about even if it's only supplied now by moving every job before it" {
  expect body(tight_fit(), "FIND t1 Y 1 TRUCK-1") == """
    OPTION 1 SHORT
    FIT 1 Y
    TAKE 1 Y of 1
    WARN WO-3 LOADER-1 2027-04-01 lacks 1 of 2 C was 0
    END

    """
}

test "a named job has to be on that machine, and need that part" {
  rest = each("A 1 DRILL J9", "A 1 TRUCK J1", "B 1 DRILL J1")
  expect reply(drill_job(), "FIND t1 {rest}") == "ERROR t1 not_in_job\n"
}

test "a request that can't be answered is told why" {
  expect reply(pumps(), "FIND t1 Z 1 TRUCK") == "ERROR t1 unknown_part\n"
  expect reply(pumps(), "FIND t1 A 1 MILL") == "ERROR t1 unknown_machine\n"

  rest = each(
    "",
    "A 1",
    "A 0 TRUCK",
    "A -1 TRUCK",
    "A 1.5 TRUCK",
    "A 1000001 TRUCK",
    "Å 1 TRUCK",
    "A 1 TRUCK Å",
    "A 1 TRUCK J1 J2",
  )
  expect reply(pumps(), "FIND t1 {rest}") == "ERROR t1 bad_request\n"
}

test "any bytes get one datagram at most, which would get no reply itself" (bytes: List<u8>) {
  room = room_of(pumps())
  request = concat([
    each(
      "",
      "FIND ",
      "FIND t1 A ",
      "FIND t1 A 1 TRUCK ",
      "HOLDS t1 ",
      "RELEASE t1 ",
      "HOLD t1 ",
      "HOLD t1 H1 A 1 TRUCK TAKE 1 A ",
    ),
    bytes,
  ])
  message = parse_message(request) else return
  answer = reply_to(room, message, today, keeps_holds: true).text
  expect answer.size <= usual_reply_size and parse_message(answer) is none
}

// B and C each replace A, with this many different adapters.
fn with_adapters(count: Size) -> Records {
  names = List.filled_by(count, i => Name("ADAPTER-{i}"))
  var records = samples.records([("A", 0), ("B", 1), ("C", 1)])
  for name in names { records.stock[name] = 1 }
  for part in ["B", "C"] {
    records.replacements.push(one_way("A", part, names.map(name => (name, 1))))
  }

  records
}

test "an option is never cut to fit a datagram" {
  count = each(25, 1000)
  lines = body(with_adapters(count), "FIND t1 A 1 TRUCK").lines().map(line => copy line)
  expect lines.count(line => line.starts_with("OPTION")) == 1
  expect lines.count(line => line.starts_with("TAKE")) == count + 1
  expect lines.last() == "END incomplete"
}

test "an option that no datagram can hold is an error" {
  request = each("FIND t1 A 1 TRUCK", "HOLD t1 H1 A 1 TRUCK TAKE 1 B")
  expect reply(with_adapters(2000), request) == "ERROR t1 reply_too_large\n"
}

test "a circle whose best option is too long to send still gets the option that fits" {
  names = List.filled_by(80, i => Name("FINAL-DRIVE-BEARING-ASSEMBLY-{i}"))
  var records = samples.records([], [], [job("J1", "2027-03-01", [(names[79], 70)])])
  for i, name in names {
    records.stock[name] = if i == 79 { 70 } else { 1 }
    records.replacements.push(only_for("TRUCK", one_way(name, names[(i + 1) % 80])))
  }

  text = reply(records, "FIND t1 {names[0]} 70 TRUCK")
  expect text.contains("\nOPTION 1 SHORT\nFIT 70 {names[79]} via ")
  expect text.ends_with("lacks 70 of 70 {names[79]} was 0\nEND incomplete\n")
}

// ## A kit that's freed

// A job that needs one unit of one part.
fn work_order(id: Name, machine: Name, day: Str, part: Name) -> Job {
  Job { ..job(id, day, [(part, 1)]), machine }
}

// WO-1 has the only kit, so WO-2 can't use the valve that goes to WO-3.
fn one_kit() -> Records {
  records = samples.records(
    [("PUMP-1", 0), ("PUMP-2", 1), ("VALVE-1", 0), ("VALVE-2", 1), ("KIT", 1)],
    [one_way("PUMP-1", "PUMP-2", [("KIT", 1)]), one_way("VALVE-1", "VALVE-2", [("KIT", 1)])],
    [
      work_order("WO-1", "TRUCK-1", "2027-02-01", "PUMP-1"),
      work_order("WO-2", "TRUCK-1", "2027-03-01", "VALVE-1"),
      work_order("WO-3", "DRILL-1", "2027-04-01", "VALVE-2"),
    ],
  )
  Records { ..records, machines: Set.of(["TRUCK-1", "DRILL-1", "LOADER-1"]) }
}

const wo1_lacks_its_pump = "WARN WO-1 TRUCK-1 2027-02-01 lacks 1 of 1 PUMP-1 was 0"
const wo3_lacks_its_valve = "WARN WO-3 DRILL-1 2027-04-01 lacks 1 of 1 VALVE-2 was 0"

// The body of a reply that only offers PUMP-2.
fn pump_offer(warnings: [Str]) -> Text {
  "OPTION 1 SHORT\nFIT 1 PUMP-2\nTAKE 1 PUMP-2 of 1\n{warnings.join("\n")}\nEND\n"
}

test "a job is warned about if a freed kit lets an earlier job take its part" {
  expect body(one_kit(), "FIND t PUMP-2 1 LOADER-1")
    == pump_offer([wo1_lacks_its_pump, wo3_lacks_its_valve])
}

test "a freed kit can make a job shorter than it is already" {
  var records = one_kit()
  records.stock["VALVE-2"] = 3
  records.jobs[2].parts["VALVE-2"] = 4
  expect body(records, "FIND t PUMP-2 1 LOADER-1")
    == pump_offer([wo1_lacks_its_pump, "WARN WO-3 DRILL-1 2027-04-01 lacks 2 of 4 VALVE-2 was 1"])
}

test "a freed kit doesn't let a later job take an earlier one's part" {
  var records = one_kit()
  records.jobs[2].date = samples.date("2027-02-15")
  expect body(records, "FIND t PUMP-2 1 LOADER-1") == pump_offer([wo1_lacks_its_pump])
}

test "a kit is freed too when the part is taken for a later job" {
  var records = one_kit()
  records.jobs.push(work_order("WO-4", "LOADER-1", "2027-05-01", "PUMP-2"))
  expect body(records, "FIND t PUMP-2 1 LOADER-1 WO-4")
    == pump_offer([wo1_lacks_its_pump, wo3_lacks_its_valve])
}

test "the loss from a freed kit passes through a job that has a substitute" {
  var records = one_kit()
  records.stock["VALVE-3"] = 1
  records.replacements.push(only_for("DRILL-1", one_way("VALVE-2", "VALVE-3")))
  records.jobs.push(work_order("WO-4", "LOADER-1", "2027-05-01", "VALVE-3"))
  expect body(records, "FIND t PUMP-2 1 LOADER-1")
    == pump_offer([wo1_lacks_its_pump, "WARN WO-4 LOADER-1 2027-05-01 lacks 1 of 1 VALVE-3 was 0"])
}

test "one job's gain from a freed kit doesn't offset another's loss in the order of options" {
  var records = one_kit()
  records.stock["PUMP-0"] = 0
  records.stock["PUMP-9"] = 1
  records.replacements.append([one_way("PUMP-0", "PUMP-2"), one_way("PUMP-0", "PUMP-9")])
  records.jobs.push(work_order("WO-4", "LOADER-1", "2027-05-01", "PUMP-9"))
  expect body(records, "FIND t PUMP-0 1 LOADER-1") == """
    OPTION 1 SHORT
    FIT 1 PUMP-9
    TAKE 1 PUMP-9 of 1
    WARN WO-4 LOADER-1 2027-05-01 lacks 1 of 1 PUMP-9 was 0
    OPTION 2 SHORT
    FIT 1 PUMP-2
    TAKE 1 PUMP-2 of 1
    {wo1_lacks_its_pump}
    {wo3_lacks_its_valve}
    END

    """
}

test "a freed kit removes the warning for a job that gets what another can no longer use" {
  var records = one_kit()
  records.stock["SEAL"] = 2
  records.stock["PUMP-0"] = 0
  records.stock["VALVE-0"] = 0
  records.replacements.push(one_way("PUMP-0", "PUMP-2", [("SEAL", 1)]))
  records.replacements.push(one_way("VALVE-0", "VALVE-2", [("SEAL", 1)]))
  records.jobs[2] = work_order("WO-3", "DRILL-1", "2027-04-01", "VALVE-0")
  records.jobs.push(work_order("WO-4", "LOADER-1", "2027-05-01", "SEAL"))
  expect body(records, "FIND t PUMP-0 1 LOADER-1") == """
    OPTION 1 SHORT
    FIT 1 PUMP-2 with 1 SEAL
    TAKE 1 SEAL of 2
    TAKE 1 PUMP-2 of 1
    {wo1_lacks_its_pump}
    WARN WO-3 DRILL-1 2027-04-01 lacks 1 of 1 VALVE-0 was 0
    END

    """
}

// WO-1 lacks one for want of a kit, and it takes a search to show that. If an A is taken, it takes
// another to move WO-2 to C and spare WO-3.
fn short_already() -> Records {
  work_orders(
    [("OLD", 0), ("X", 1), ("Y", 1), ("KIT", 1), ("A", 2), ("C", 1)],
    [
      one_way("OLD", "X", [("KIT", 1)]),
      one_way("OLD", "Y", [("KIT", 1)]),
      only_for("DRILL-1", one_way("A", "C")),
      one_way("KIT", "C"),
    ],
    [[("OLD", 2)], [("A", 1)], [("A", 1)]],
  )
}

test "a shortage that's already there doesn't use up the steps that a harmless option needs" {
  // Nothing is offered for this request, so its steps all go on what the jobs lack now.
  var limits = Limits { plan: 0 }
  while reply(short_already(), "FIND t1 A 9 TRUCK-1", limits).ends_with("END incomplete\n") {
    limits.plan += 1
  }

  expect reply(short_already(), "FIND t1 A 1 TRUCK-1", limits)
    .ends_with("\nOPTION 1 LASTS\nFIT 1 A\nTAKE 1 A of 2\nEND\n")
}

// ## Read back against the rules

fn random_case(edit rng: random.Rng) -> (Records, Question) {
  var records = random_records(edit rng)
  records.deliveries = random_deliveries(edit rng)
  question = random_request(edit rng, edit records)
  (records, question)
}

fn request_for(question: Question) -> Text { "FIND t1 {handheld.question_words(question)}" }

test "what a handheld reads in a reply keeps the rules" {
  set_time_limit(120s)
  var rng = random.new(3)
  for _ in 0..3000 {
    (records, question) = random_case(edit rng)
    text = reply(records, request_for(question))
    expect text.ends_with("\nEND\n")
    audit.expect_rules_kept(records, question, text)
  }
}

test "where searches give up, a reply says that it's incomplete or is just what it would have been" {
  set_time_limit(120s)
  var rng = random.new(4), texts = List<Text>()
  for _ in 0..6000 {
    (records, question) = random_case(edit rng)
    text = reply(records, request_for(question), random_limits(edit rng))
    audit.expect_rules_kept(records, question, text)
    if text.ends_with("\nEND\n") { expect text == reply(records, request_for(question)) }
    texts.push(text)
  }

  // The test has to reach each kind of reply.
  incomplete = texts.filter(text => text.ends_with("END incomplete\n"))
  expect texts.size - incomplete.size > 1000
  for word in ["LASTS", "UNSURE", "SHORT", "NONE"] {
    expect incomplete.count(text => text.contains(word)) > 100
  }
}

test "the rules are kept where kits are scarce too, whether or not searches give up" {
  set_time_limit(120s)
  var rng = random.new(7)
  for _ in 0..3000 {
    var records = random_kit_shortage(edit rng)
    question = random_request(edit rng, edit records)
    text = reply(records, request_for(question))
    expect text.ends_with("\nEND\n")
    audit.expect_rules_kept(records, question, text)

    limited = reply(records, request_for(question), Limits { plan: rng.below(100) })
    audit.expect_rules_kept(records, question, limited)
  }
}

test "what's said to be available is offered when it's asked for, even where searches give up" {
  var rng = random.new(5)
  for _ in 0..3000 {
    (records, question) = random_case(edit rng)
    limits = random_limits(edit rng)
    available = handheld.read_reply(reply(records, request_for(question), limits)).available
    fewer = Question { ..question, quantity: Quantity.of(available else 0) else continue }
    text = reply(records, request_for(fewer), limits)
    expect text.starts_with("OK ")
    audit.expect_rules_kept(records, fewer, text)
  }
}

// J1 has its A now, and could use B instead if its search got that far.
test "a warning that a job's unfinished search couldn't rule out makes the reply incomplete" {
  records = samples.records(
    [("A", 1), ("B", 1)],
    [only_for("DRILL", one_way("A", "B"))],
    [job("J1", "2027-03-01", [("A", 1)])],
  )
  expect reply(records, "FIND t1 A 1 TRUCK").contains("OPTION 1 LASTS")
  expect reply(records, "FIND t1 A 1 TRUCK", Limits { job_routes: 0 })
    .ends_with("WARN J1 DRILL 2027-03-01 lacks 1 of 1 A was 0\nEND incomplete\n")
}

import random
import ./desk { Desk, heading, wo41_is_short }
import ./effort { Limits }
import ./generated { random_job_question, random_limits, random_question, records_for_round }
import ./handheld
import ./model { lacking }
import ./records_file { Records }
import ./samples {
  example_mine, held_with_flanges, hold_for_wo41, hold_spare_pump, hold_with_flanges, job, one_way,
}
import ./schedule { Job }

test "what's held isn't offered again" {
  var desk = Desk(example_mine())
  expect desk.ask(hold_with_flanges) == held_with_flanges
  expect desk.ask("FIND t PUMP-100 2 TRUCK-2")
    == "{heading}OPTION 1 SHORT\nFIT 2 PUMP-200\nTAKE 2 PUMP-200 of 2\n{wo41_is_short}END\n"
  expect desk.ask("HOLDS t FLANGE-7") == "OK t stock 2 held 2\nHOLD H1 2 TRUCK-1\nEND\n"
}

test "a hold has an option's whole pick list, and asking again changes nothing" {
  var desk = Desk(example_mine())
  expect desk.ask(hold_with_flanges.replace("TAKE 2 FLANGE-7 ", "")) == "ERROR t not_offered\n"
  expect desk.ask("{hold_with_flanges} TAKE 1 PUMP-200") == "ERROR t not_offered\n"
  expect desk.ask(hold_with_flanges.replace("2 FLANGE-7", "1 FLANGE-7")) == "ERROR t not_offered\n"
  expect desk.ask(hold_with_flanges.replace("2 FLANGE-7", "1 FLANGE-7 TAKE 1 FLANGE-7"))
    == "ERROR t bad_request\n"
  expect desk.ask(hold_with_flanges) == held_with_flanges

  verb = each("HOLD", "FORCE")
  expect desk.ask("{verb} u H1 PUMP-100 2 TRUCK-1 TAKE 2 PUMP-300 TAKE 2 FLANGE-7")
    == held_with_flanges.replace("OK t", "OK u")
  expect desk.room.free["PUMP-300"] == 1
  expect desk.ask(hold_with_flanges.replace("TRUCK-1", "TRUCK-2")) == "ERROR t name_used\n"
  expect desk.ask(hold_with_flanges.replace("H1", "H2")) == "ERROR t not_offered\n"
}

test "a refusal has the first error that applies" {
  var desk = Desk(example_mine())
  expect desk.ask(hold_with_flanges) == held_with_flanges
  (rest, error) = each(
    ("", "bad_request"),
    ("H1 PUMP-200 1 TRUCK-1", "bad_request"),
    ("H1 PUMP-200 1 TRUCK-1 WO-41", "bad_request"),
    ("H1 PUMP-200 1 TRUCK-1 TAKE 1", "bad_request"),
    ("H1 PUMP-200 1 TRUCK-1 take 1 PUMP-200", "bad_request"),
    ("H1 PUMP-200 1 TRUCK-1 TAKE 0 PUMP-200", "bad_request"),
    ("H1 PUMP-200 1 TRUCK-1 TAKE 1000000001 PUMP-200", "bad_request"),
    ("H1 PUMP-200 1 TRUCK-1 TAKE 1 PUMP-200 of 2", "bad_request"),
    ("H1 PUMP-200 0 TRUCK-1 TAKE 1 PUMP-200", "bad_request"),
    ("Å PUMP-200 1 TRUCK-1 TAKE 1 PUMP-200", "bad_request"),
    ("H1 PUMP-900 1 TRUCK-1 TAKE 1 PUMP-200", "name_used"),
    ("H1 PUMP-100 2 TRUCK-1 TAKE 2 PUMP-200", "name_used"),
    ("H2 PUMP-900 1 MILL TAKE 1 PUMP-200", "unknown_part"),
    ("H2 PUMP-200 1 MILL TAKE 1 PUMP-900", "unknown_machine"),
    ("H2 PUMP-100 1 TRUCK-1 WO-41 TAKE 1 PUMP-900", "not_in_job"),
    ("H2 PUMP-100 1 TRUCK-1 TAKE 1 PUMP-900", "not_offered"),
    ("H2 PUMP-100 9 TRUCK-1 TAKE 9 PUMP-200", "not_offered"),
  )
  expect desk.ask("{each("HOLD", "FORCE")} t {rest}") == "ERROR t {error}\n"
}

test "an option that leaves a job short needs FORCE, and asking again gets its first reply" {
  var desk = Desk(example_mine())
  expect desk.ask(hold_spare_pump).starts_with("OK t held H1\n")
  second = "t H2 PUMP-100 1 TRUCK-2 TAKE 1 PUMP-200"
  expect desk.ask("HOLD {second}") == "ERROR t would_not_last\n"
  forced =
    "OK t held H2\nOPTION 1 SHORT\nFIT 1 PUMP-200\nTAKE 1 PUMP-200 of 1\n{wo41_is_short}END\n"
  expect desk.ask("FORCE {second}") == forced
  expect desk.ask("RELEASE t H1") == "OK t released H1\n"
  expect desk.ask("{each("FORCE", "HOLD")} {second}") == forced
}

test "an UNSURE option needs FORCE too" {
  var desk = Desk { ..Desk(example_mine()), limits: Limits { job_routes: 0 } }
  rest = "t H1 PUMP-200 1 DRILL-1 TAKE 1 PUMP-200"
  expect desk.ask("HOLD {rest}") == "ERROR t would_not_last\n"
  expect desk.ask("FORCE {rest}")
    == "OK t held H1\nOPTION 1 UNSURE\nFIT 1 PUMP-200\nTAKE 1 PUMP-200 of 2\nEND incomplete\n"
}

test "a hold for a job comes off its need" {
  var desk = Desk(example_mine())
  expect desk.ask(hold_for_wo41).starts_with("OK t held H1\n")
  expect desk.ask(each("FIND t PUMP-200 1 TRUCK-1", "FIND t PUMP-100 1 DRILL-1 WO-41"))
    .starts_with("{heading}OPTION 1 LASTS\nFIT 1 PUMP-200\nTAKE 1 PUMP-200 of 1\n")
  expect desk.ask("HOLDS t PUMP-200") == "OK t stock 2 held 1\nHOLD H1 1 DRILL-1 WO-41\nEND\n"
}

test "anything may be named TAKE" {
  planned = Job { ..job("TAKE", "2027-03-01", [("TAKE", 1)]), machine: "TAKE" }
  var desk =
    Desk(Records { ..samples.records([("TAKE", 1)], [], [planned]), machines: Set.of(["TAKE"]) })
  expect desk.ask("HOLD t TAKE TAKE 1 TAKE TAKE 1 TAKE") == "ERROR t would_not_last\n"
  expect desk.ask("HOLD t TAKE TAKE 1 TAKE TAKE TAKE 1 TAKE").starts_with("OK t held TAKE\n")
}

test "the largest quantity can be held, with the largest stock of its adapter" {
  var desk = Desk(
    samples.records(
      [("A", 0), ("B", 1_000_000), ("KIT", 1_000_000_000)],
      [one_way("A", "B", [("KIT", 1000)])],
    )
  )
  expect desk.ask("HOLD t H1 A 1000000 TRUCK TAKE 1000000 B TAKE 1000000000 KIT").starts_with("OK ")
}

test "an option that FIND has no room for can't be held, and the others end as FIND does" {
  (first, second) = (Name("B".repeat(64)), Name("C".repeat(64)))
  kits = List.filled_by(5, i => Name("KIT-{i}".pad_end(64, 'x')))
  var records = samples.records([("A", 0), (first, 1), (second, 1)])
  for kit in kits { records.stock[kit] = 1 }
  for part in [first, second] {
    records.replacements.push(one_way("A", part, kits.map(kit => (kit, 1))))
  }

  var desk = Desk(records)
  found = desk.ask("FIND t A 1 TRUCK")
  expect found.ends_with("END incomplete\n") and not found.contains(second)
  request = "HOLD t H1 A 1 TRUCK TAKE 1 {kits.join(" TAKE 1 ")} TAKE 1"
  expect desk.ask("{request} {second}") == "ERROR t not_offered\n"
  expect desk.ask("{request} {first}") == found.replace(heading, "OK t held H1\n")
}

// Describes each option by its parts and its verdict, as in "S1 LASTS".
fn complete_offers(text: Str) -> List<Text> {
  found = handheld.read_reply(text)
  expect found.is_complete
  found.offers.map(offer => "{offer.takes.map(line => line.part).join(" ")} {offer.verdict}")
}

test "a ninth substitute is only offered, and can only be held, where it spares a job" {
  spares = List.filled_by(9, i => Name("S{i + 1}"))
  var records = Records { ..samples.records([("A", 0)]), machines: Set.of(["TRUCK-1", "TRUCK-2"]) }
  for spare in spares {
    records.stock[spare] = 1
    records.replacements.push(one_way("A", spare))
  }

  (find, hold_ninth) = ("FIND t A 1 TRUCK-1", "HOLD t H1 A 1 TRUCK-1 TAKE 1 S9")
  var desk = Desk(records)
  expect complete_offers(desk.ask(find)) == spares[..8].map(spare => "{spare} LASTS")
  expect desk.ask(hold_ninth) == "ERROR t not_offered\n"

  planned = job("J", "2027-03-01", spares[..8].map(spare => (spare, 1)))
  records.jobs.push(Job { ..planned, machine: "TRUCK-2" })
  desk.export(records)
  expect complete_offers(desk.ask(find)) == ["S9 LASTS"] + spares[..8].map(spare => "{spare} SHORT")
  expect desk.ask(hold_ninth).starts_with("OK t held H1\n")
}

test "a HOLD or a FORCE may be 1,400 bytes long" {
  var desk = Desk(example_mine())
  request = hold_with_flanges.replace("HOLD", each("HOLD", "FORCE"))
  expect desk.ask(request.pad_end(1401)) == ""
  expect desk.ask(request.pad_end(1400)) == held_with_flanges
}

// ## RELEASE and HOLDS

test "a released hold's parts are free again, but its name isn't" {
  var desk = Desk(example_mine())
  before = desk.ask("FIND t PUMP-100 2 TRUCK-1")
  expect desk.ask("RELEASE t H1") == "ERROR t unknown_hold\n"
  expect desk.ask(hold_with_flanges) == held_with_flanges
  for _ in 0..2 { expect desk.ask("RELEASE t H1") == "OK t released H1\n" }
  expect desk.ask(hold_with_flanges) == "ERROR t name_used\n"
  expect desk.ask("FIND t PUMP-100 2 TRUCK-1") == before
  expect desk.ask("HOLDS t PUMP-300") == "OK t stock 3 held 0\nEND\n"
}

test "RELEASE and HOLDS take one name, in 512 bytes" {
  var desk = Desk(example_mine())
  (verb, error) = each(("RELEASE", "unknown_hold"), ("HOLDS", "unknown_part"))
  expect desk.ask("{verb} t X".pad_end(512)) == "ERROR t {error}\n"
  expect desk.ask("{verb} t X".pad_end(513)) == ""
  expect desk.ask("{verb} t {each("", "Å", "PUMP-200 X")}") == "ERROR t bad_request\n"
}

test "HOLDS lists the oldest holds that fit in 1,400 bytes, and counts the rest" {
  (count, tag_size, listed, size) =
    each((17, 15, 17, 1400), (17, 16, 16, 1334), (26, 2, 17, 1400), (27, 2, 16, 1321))
  names = List.filled_by(count, i => (99 - i).zero_pad(64))
  var desk = Desk(Records { ..samples.records([("A", 99)]), machines: Set.of(["TRUCK-1"]) })
  for name in names {
    expect desk.ask("HOLD t {name} A 1 TRUCK-1 TAKE 1 A").starts_with("OK ")
  }

  tag = "t".repeat(tag_size)
  lines = names[..listed].map(name => "HOLD {name} 1 TRUCK-1\n").join("")
  more = if listed < count { "MORE-HOLDS {count - listed}\n" } else { "" }
  text = desk.ask("HOLDS {tag} A")
  expect text == "OK {tag} stock 99 held {count}\n{lines}{more}END\n" and text.size == size
}

// ## Against the model

test "whatever FIND offers can be held, and HOLD never leaves a job shorter than it was" {
  set_time_limit(120s)
  var rng = random.new(10), verdicts = Map<Text, Int>()
  for round in 0..2000 {
    var file = records_for_round(edit rng, round)
    own = random_job_question(edit rng, edit file)
    var desk = Desk(file)
    for number in 0..4 {
      desk.limits = if rng.below(2) == 0 { Limits {} } else { random_limits(edit rng) }
      question = if rng.below(2) == 0 { own } else { random_question(edit rng) }
      asked = handheld.question_words(question)
      found = handheld.read_reply(desk.ask("FIND t {asked}"))
      offer = rng.choice(found.offers) else continue
      verdicts.increment(offer.verdict)

      picks: Amounts = Map.of(offer.takes, line => (line.part, Size(line.count)))
      rest = "t H{number} {asked} {handheld.take_words(picks)}"
      before = lacking(file)
      file = samples.updated(file, question, picks)
      var text = desk.ask("HOLD {rest}")
      if offer.verdict == "LASTS" {
        expect lacking(file).all((need, lacks) => lacks <= before[need])
      } else {
        expect text == "ERROR t would_not_last\n"
        text = desk.ask("FORCE {rest}")
      }

      held = handheld.read_reply(text)
      first = found.offers.filter(other => Set.of(other.takes) == Set.of(offer.takes))[0]
      expect held == handheld.Reply { ..found, heading: "OK t held H{number}", offers: [first] }
    }
  }

  for verdict in ["LASTS", "UNSURE", "SHORT"] { expect verdicts[verdict] > 100 }
}

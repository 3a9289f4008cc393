import random
import ./forecast { Shortage, Verdict }
import ./generated {
  random_job_question, random_kit_shortage, random_limits, random_question, random_records,
  random_request, records_for_round,
}
import ./holds { Hold, Holds }
import ./model { Order }
import ./samples { hold_of, job, one_way, only_for, room_of, today, two_way, updated }

fn ask(records: Records, part: Name, quantity: Quantity) -> Answer {
  answer(room_of(records), Question { part, quantity, machine: "TRUCK" }, today)
}

// Describes each option by its pick list, as in "1 KIT, 1 B".
fn picks(answer: Answer) -> List<Text> {
  answer.options.map(
    option => option.combination.picks.map((part, count) => "{count} {part}").join(", ")
  )
}

test "parts are mixed when none has enough by itself" {
  records = samples.records(
    [("A", 1), ("B", 1), ("C", 2), ("KIT", 9)],
    [one_way("A", "B"), one_way("A", "C", [("KIT", 3)])],
  )
  expect picks(ask(records, "A", 4)) == ["1 A, 1 B, 6 KIT, 2 C"]
}

test "two substitutes can't share one kit" {
  records = samples.records(
    [("A", 0), ("B", 1), ("C", 1), ("KIT", 1)],
    [one_way("A", "B", [("KIT", 1)]), one_way("A", "C", [("KIT", 1)])],
  )
  expect picks(ask(records, "A", 1)) == ["1 KIT, 1 B", "1 KIT, 1 C"]
  expect ask(records, "A", 2) is Answer { options: [], available: 1, was_cut_short: false, .. }
}

test "a part that two chains lead to is only counted once" {
  records = samples.records(
    [("A", 0), ("B", 0), ("C", 0), ("D", 1), ("K", 1), ("L", 1)],
    [
      one_way("A", "B", [("K", 1)]),
      one_way("A", "C", [("L", 1)]),
      one_way("B", "D"),
      one_way("C", "D"),
    ],
  )
  expect ask(records, "A", 2).available == 1
}

// The jobs that each option would leave short.
fn warned(answer: Answer) -> List<Text> {
  answer.options.map(
    option => option.outlook.shortages.map(shortage => shortage.need.job).join(" ")
  )
}

test "only the later job is left short, and only if it's before the ship" {
  jobs = [
    job("LATE", "2027-07-15", [("A", 1)]),
    job("OVERDUE", "2026-12-01", [("A", 1)]),
    job("AFTER", "2027-07-16", [("A", 5)]),
  ]
  records = samples.records([("A", 3)], [], jobs)
  expect warned(ask(records, "A", 1)) == [""]
  expect warned(ask(records, "A", 2)) == ["LATE"]
  expect warned(ask(records, "A", 3)) == ["OVERDUE LATE"]
  expect warned(ask(Records { ..records, deliveries: [] }, "A", 1)) == ["AFTER"]
}

test "a job is short if it relied on the part as a substitute, or on the same kit" {
  records = samples.records(
    [("A", 0), ("B", 1), ("X", 0), ("Y", 1), ("KIT", 1)],
    [only_for("DRILL", one_way("A", "B", [("KIT", 1)])), one_way("X", "Y", [("KIT", 1)])],
    [job("J1", "2027-03-01", [("A", 1)])],
  )
  expect warned(ask(records, each("B", "X", "KIT"), 1)) == ["J1"]
  expect warned(ask(records, "Y", 1)) == [""]
}

test "a job that can switch to a substitute isn't short, unless that's for another machine" {
  (machine, warning) = each(("DRILL", ""), ("TRUCK", "J1"))
  records = samples.records(
    [("A", 1), ("B", 1)],
    [only_for(machine, one_way("A", "B"))],
    [job("J1", "2027-03-01", [("A", 1)])],
  )
  expect warned(ask(records, "A", 1)).last() == warning
}

test "a mix that leaves the jobs alone comes before the options that don't" {
  records = samples.records(
    [("A", 0), ("B", 3), ("C", 3)],
    [one_way("A", "B"), one_way("A", "C")],
    [job("J1", "2027-03-01", [("B", 2)]), job("J2", "2027-04-01", [("C", 1)])],
  )
  answer = ask(records, "A", 3)
  expect picks(answer) == ["1 B, 2 C", "3 C", "3 B"]
  expect warned(answer) == ["", "J2", "J1"]
}

test "a loss is followed through any number of freed kits" {
  // Each LOSER has a kit that the next GAINER would use, with the next LOSER's part.
  var records = samples.records([("NEW-100", 0)])
  for i in 0..100 {
    (kit, lost, gained) = (Name("KIT-{i}"), Name("LOST-{i}"), Name("GAINED-{i}"))
    for part in [lost, gained] { records.stock[part] = 0 }
    for part in [kit, Name("NEW-{i}")] { records.stock[part] = 1 }
    records.replacements.push(one_way(lost, "NEW-{i}", [(kit, 1)]))
    records.replacements.push(one_way(gained, "NEW-{i + 1}", [(kit, 1)]))
    records.jobs.push(job("LOSER-{i}", "2027-03-01", [(lost, 1)]))
    records.jobs.push(job("GAINER-{i}", "2027-03-01", [(gained, 1)]))
  }

  answer = ask(records, "NEW-0", 1)
  expect warned(answer) == [List.filled_by(100, i => "LOSER-{i}").join(" ")]
  expect not answer.was_cut_short
}

test "three parts that replace each other with kits aren't too tangled to answer for" {
  records = samples.records(
    [("A", 50), ("B", 50), ("C", 50), ("K", 500), ("L", 500)],
    [two_way("A", "B", [("K", 1)]), two_way("B", "C", [("L", 1)])],
    [job("J1", "2027-03-01", [("A", 50), ("B", 50), ("C", 51)])],
  )
  answer = ask(records, "K", 1)
  expect answer.options[0].outlook.verdict == :lasts and not answer.was_cut_short
}

// The same storeroom with up to 100 times as much of everything but each record's adapters.
fn in_bulk(edit rng: random.Rng, take records: Records) -> Records {
  for _, edit count in records.stock { count *= 1 + rng.below(100) }
  for edit planned in records.jobs {
    for _, edit count in planned.parts { count *= 1 + rng.below(100) }
  }

  records
}

test "kits that can't run out change no verdict, and make no search give up" {
  set_time_limit(120s)
  var rng = random.new(6)
  for _ in 0..3000 {
    var records = in_bulk(edit rng, random_records(edit rng))
    for edit record in records.replacements { record.adapters = Map() }
    question = Question { ..random_question(edit rng), quantity: 1 + rng.below(400) }
    bare = answer(room_of(records), question, today)

    for at, edit record in records.replacements {
      records.stock["KIT-{at}"] = 1_000_000
      record.adapters["KIT-{at}"] = 1 + rng.below(4)
    }

    with_kits = answer(room_of(records), question, today)
    expect not with_kits.was_cut_short and with_kits.available == bare.available
    expect with_kits.options.first()?.outlook.verdict == bare.options.first()?.outlook.verdict
  }
}

// J1 needs P0, and there are too many records to follow from there to P5000.
fn long_chain() -> Records {
  var records =
    samples.records([("P0", 0), ("P5000", 1)], [], [job("J1", "2027-03-01", [("P0", 1)])])
  for link in 0..5000 {
    records.stock["P{link}"] = 0
    records.replacements.push(one_way("P{link}", "P{link + 1}"))
  }

  records
}

test "if a job's substitutes are too many to follow, the parts aren't said to last" {
  answer = ask(long_chain(), "P5000", 1)
  expect answer.options[0].outlook.verdict == :unsure and answer.was_cut_short
}

test "a warning about a job whose substitutes are too many to follow isn't given as certain" {
  var records = long_chain()
  records.stock["P0"] = 1
  records.replacements[0] = only_for("DRILL", records.replacements[0])
  answer = ask(records, "P0", 1)
  expect warned(answer) == ["J1"] and answer.was_cut_short
}

test "a job whose substitutes weren't followed is only in doubt while some of its need remains" {
  (need, verdict) = each((1, Verdict.lasts), (2, Verdict.unsure))
  var records = long_chain()
  records.stock["P5000"] = 2

  // J1 gets its part, but only after its search has used up the effort for all the jobs.
  records.stock["P0"] = 1
  records.jobs.push(job("J2", "2027-04-01", [("P4700", need)]))
  question = Question { part: "P4700", quantity: 1, machine: "DRILL", job: "J2" }
  expect answer(room_of(records), question, today).options[0].outlook.verdict == verdict
}

// Thirty parts that all replace each other with adapters, and a job that needs too many of each.
fn tangle() -> Records {
  var records = samples.records([])
  for i in 0..30 {
    records.stock["T{i}"] = 5
    records.jobs.push(job("J{i}", "2027-03-01", [("T{i}", 7)]))
    for j in 0..30 {
      records.replacements.push(one_way("T{i}", "T{j}", [("T{(7 * i + j) % 30}", 1)]))
    }
  }

  records
}

test "the earliest jobs can take any of their shares without blame, though the searches give up" {
  set_time_limit(120s)
  room = room_of(tangle())
  now = forecast_now(room, "T0", none, Limits {})
  for at, need in now.needs[..3] {
    for quantity in 1..=now.covered[at].quantity {
      found = answer(
        room,
        Question { part: need.part, quantity, machine: need.machine, job: need.job },
        today,
      )
      expect found.was_cut_short and found.available == quantity
      expect found.options[0].outlook.verdict == :unsure
    }
  }
}

// ## Against the model

fn described(shortage: Shortage) -> Text {
  Shortage { need, missing, missing_before } = shortage
  "{need.job} lacks {missing} of {need.quantity} {need.part} was {missing_before}"
}

fn expect_agreement(records: Records, question: Question) {
  found = answer(room_of(records), question, today)
  expect not found.was_cut_short

  shelf = model.shelf(records)
  asked = Order { part: question.part, machine: question.machine, quantity: question.quantity }
  expect found.available == model.filled(records, shelf, [asked])[0].quantity
  expect found.options.is_empty() == (found.available < question.quantity)

  lines = model.job_lines(records, question.job, asked)
  shares = lines.map(line => line.share())
  var kept = List<List<Order>>(), losses = List<Int>()
  for option in found.options {
    left = model.minus(
      shelf,
      records.stock.map((part, _) => Int(option.combination.picks.get(part) else 0)),
    )
    expect model.after_filling(records, Set.of([shelf]), asked).has(left)

    outcome = model.filled(records, left, lines.map(line => line.remaining))
    var warnings = List<Text>(), loss = 0
    for at, line in lines {
      Order { part, quantity, .. } = line.remaining
      lacks = quantity - outcome[at].quantity
      if lacks > line.lacks_now {
        warnings.push("{line.job} lacks {lacks} of {quantity} {part} was {line.lacks_now}")
        loss += lacks - line.lacks_now
      }
    }

    expect option.outlook.shortages.map(shortage => described(shortage)) == warnings
    expect (option.outlook.verdict is :lasts) == warnings.is_empty()
    expect (option.outlook.verdict is :short) == model.leaves_a_job_shorter(records, left, lines)
    kept.push(model.filled(records, left, shares))
    losses.push(loss)
  }

  // The options are in order, and one spares the jobs' shares as well as any combination could.
  expect losses.is_sorted()
  expect kept.is_empty() or kept.has(model.filled(records, shelf, [asked] + shares)[1..])

  // If any combination would harm no job, then the first option is such a one.
  can_be_harmless = model.filled(records, shelf, shares + [asked]) == shares + [asked]
  expect can_be_harmless == (found.options.first()?.outlook.verdict == :lasts)
}

test "options and warnings agree with a model that tries everything" {
  set_time_limit(120s)
  var rng = random.new(1)
  for _ in 0..3000 {
    records = random_records(edit rng)
    expect_agreement(records, random_question(edit rng))
  }
}

test "they agree with it too when the parts are for a job, and more or fewer than it needs" {
  set_time_limit(120s)
  var rng = random.new(2)
  for _ in 0..3000 {
    var records = random_records(edit rng)
    question = random_job_question(edit rng, edit records)
    expect_agreement(records, question)
  }
}

// ## Against an updated file

// Every need that's due, in any family, and how much of it a file leaves lacking.
fn lacking(records: Records) -> List<(Need, Int)> {
  ship = model.next_ship(records)
  needs = schedule.by_date(records.jobs).flat_map(planned => planned.needs())
  now = Forecast(room_of(records), needs.filter(need => need.is_due(ship)), Limits {})
  expect not now.was_cut_short
  List.filled_by(
    now.needs.size,
    at => (now.needs[at], now.needs[at].quantity - now.covered[at].quantity),
  )
}

// The needs that lack more by the newer file.
fn made_shorter(older: Records, newer: Records) -> List<Shortage> {
  before = Map.of(lacking(older), ((need, missing)) => ((need.job, need.part), missing))
  lacking(newer)
    .map(((need, missing)) => Shortage {
      need,
      missing,
      missing_before: before[(need.job, need.part)],
    })
    .filter(shortage => shortage.missing > shortage.missing_before)
}

test "an option's warnings and its place are those that the updated file would give" {
  set_time_limit(120s)
  var rng = random.new(8), given_up = 0
  for _ in 0..10_000 {
    var records = random_kit_shortage(edit rng)
    var question = random_request(edit rng, edit records)
    if rng.below(2) == 0 {
      records = in_bulk(edit rng, records)
      question.quantity *= 1 + rng.below(30)
    }

    found = answer(room_of(records), question, today)
    if found.was_cut_short {
      given_up += 1
      continue
    }

    var losses = List<Int>()
    for option in found.options {
      due = made_shorter(records, updated(records, question, option.combination.picks))
      expect option.outlook.shortages == due
      losses.push(due.sum(shortage => shortage.missing - shortage.missing_before))
    }

    expect losses.is_sorted()
  }

  expect given_up <= 1
}

// ## With holds

fn holding(records: Records, standing: [Hold]) -> Storeroom {
  var holds = Holds()
  for at, hold in standing { holds.add("H{at}", hold) }
  room_of(records).with_holds(holds)
}

test "an answer is the one that the records would give if they were updated for the holds" {
  set_time_limit(120s)
  var rng = random.new(9)
  for round in 0..1000 {
    var records = records_for_round(edit rng, round)
    own = random_job_question(edit rng, edit records)
    var file = copy records, standing = List<Hold>()
    for _ in 0..5 {
      is_needed = file.jobs.any(planned => planned.id == own.job and planned.parts.has(own.part))
      question = if is_needed and rng.below(2) == 0 { own } else { random_question(edit rng) }
      limits = random_limits(edit rng)
      found = answer(holding(records, standing), question, today, limits)
      expect found == answer(room_of(file), question, today, limits)

      option = rng.choice(found.options) else continue
      standing.push(Hold { question, picks: option.combination.picks, lines: "" })
      file = updated(file, question, option.combination.picks)
    }
  }
}

test "neither stock nor a need goes below zero, and a job whose need is all supplied can be named" {
  records =
    samples.records([("A", 5), ("B", 1)], [], [job("J1", "2027-03-01", [("A", 3), ("B", 2)])])
  room = holding(records, [hold_of("A", 2, "J1"), hold_of("A", 2, "J1"), hold_of("B", 7)])
  expect room.free.values() == [1, 0]
  expect records.jobs[0].needs().map(need => room.unsupplied(need).quantity) == [0, 2]

  found = answer(room, hold_of("A", 1, "J1").question, today)
  expect found.options[0].outlook.verdict == :lasts
}

test "a hold whose job or part has left the records takes nothing off any other" {
  records = samples.records([("A", 3)], [], [job("J1", "2027-03-01", [("A", 2)])])
  room = holding(records, [hold_of("A", 1, "GONE"), hold_of("GONE", 1, "J1")])
  expect room.free.keys() == ["A"] and room.free["A"] == 2
  expect room.unsupplied(records.jobs[0].needs()[0]).quantity == 2
}

test "a hold only comes off a job's need while that job is on the hold's machine" {
  (machine, rest) = each(("DRILL", 1), ("TRUCK", 2))
  var planned = job("J1", "2027-03-01", [("A", 2)])
  planned.machine = Name(machine)
  room = holding(samples.records([("A", 3)], [], [planned]), [hold_of("A", 1, "J1")])
  expect room.free["A"] == 2 and room.unsupplied(planned.needs()[0]).quantity == rest
}

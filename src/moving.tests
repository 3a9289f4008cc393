import random
import ./desk { Desk, desk_after, find_one, last_one_is_short, last_one_lasts }
import ./finder { Question }
import ./generated {
  random_export, random_job_question, random_limits, random_question, random_records,
  records_for_round,
}
import ./model { Order, lacking, updated_for }
import ./records_file { Records }
import ./samples {
  example_mine, h1_is_moved, held_with_flanges, hold_for_wo41, hold_spare_pump, hold_with_flanges,
  job, one_way, only_for, room_of, today,
}
import ./schedule { Job }

test "a move can be asked for again, but the hold can't, even once it's back" {
  var desk = desk_after([hold_with_flanges])
  verb = each("HOLD", "FORCE")
  for machine in ["TRUCK-2", "TRUCK-1"] {
    for _ in 0..2 { expect desk.ask("MOVE t H1 {machine}") == h1_is_moved }
    expect desk.ask("HOLDS t FLANGE-7") == "OK t stock 2 held 2\nHOLD H1 2 {machine}\nEND\n"
    for asked in ["TRUCK-1", "TRUCK-2"] {
      request = hold_with_flanges.replace("HOLD", verb).replace("TRUCK-1", asked)
      expect desk.ask(request) == "ERROR t name_used\n"
    }
  }
}

test "a move to where the hold is changes nothing" {
  var desk = desk_after([hold_with_flanges])
  expect desk.ask("MOVE t H1 TRUCK-1") == h1_is_moved
  expect desk.ask(hold_with_flanges) == held_with_flanges
}

test "a hold that moves to a job comes off its need" {
  var desk = desk_after([hold_spare_pump])
  expect desk.ask(find_one("PUMP-200")) == last_one_is_short("PUMP-200")
  expect desk.ask("MOVE t H1 DRILL-1 WO-41") == h1_is_moved
  expect desk.ask(find_one("PUMP-200")) == last_one_lasts("PUMP-200")
  expect desk.ask("HOLDS t PUMP-200") == "OK t stock 2 held 1\nHOLD H1 1 DRILL-1 WO-41\nEND\n"
}

test "a job whose hold moves away needs the part again" {
  var desk = desk_after([hold_for_wo41])
  machine = each("TRUCK-1", "DRILL-1")
  expect desk.ask(find_one("PUMP-200")) == last_one_lasts("PUMP-200")
  expect desk.ask("MOVE t H1 {machine}") == h1_is_moved
  expect desk.ask(find_one("PUMP-200")) == last_one_is_short("PUMP-200")
  expect desk.ask("HOLDS t PUMP-200") == "OK t stock 2 held 1\nHOLD H1 1 {machine}\nEND\n"
}

test "a moved hold keeps its place in HOLDS" {
  first = "HOLD t H1 PUMP-300 1 TRUCK-1 TAKE 1 PUMP-300"
  var desk = desk_after([first, first.replace("H1", "H2")])
  expect desk.ask("MOVE t H1 TRUCK-2") == h1_is_moved
  expect desk.ask("HOLDS t PUMP-300")
    == "OK t stock 3 held 2\nHOLD H1 1 TRUCK-2\nHOLD H2 1 TRUCK-1\nEND\n"
}

test "a refused move has the first error that applies, and changes nothing" {
  var desk = Desk(example_mine())
  held = desk.ask(hold_spare_pump)
  (rest, error) = each(
    ("", "bad_request"),
    ("H1", "bad_request"),
    ("H9 DRILL-1 WO-41 NOW", "bad_request"),
    ("Å TRUCK-2", "bad_request"),
    ("H9 Å", "bad_request"),
    ("H1 TRUCK-1 Å", "bad_request"),
    ("H9 TRUCK-9", "unknown_hold"),
    ("H1 TRUCK-9", "unknown_machine"),
    ("H1 TRUCK-9 WO-9", "unknown_machine"),
    ("H1 TRUCK-2 WO-41", "not_in_job"),
    ("H1 DRILL-1 WO-9", "not_in_job"),
  )
  expect desk.ask("MOVE t {rest}") == "ERROR t {error}\n"
  expect desk.ask(hold_spare_pump) == held
}

test "a hold that has ended can't be moved" {
  var desk = desk_after([hold_spare_pump, "RELEASE t H1"])
  expect desk.ask("MOVE t H1 {each("TRUCK-1", "TRUCK-2")}") == "ERROR t unknown_hold\n"
}

test "a MOVE may be 512 bytes long" {
  var desk = desk_after([hold_with_flanges])
  expect desk.ask("MOVE t H1 TRUCK-2".pad_end(513)) == ""
  expect desk.ask("MOVE t H1 TRUCK-2".pad_end(512)) == h1_is_moved
}

test "a hold can follow its job to another machine" {
  var desk = desk_after([hold_for_wo41]), records = example_mine()
  records.jobs[0].machine = "TRUCK-1"
  records.stock["FLANGE-7"] = 0
  desk.export(records)
  expect desk.ask(find_one("PUMP-200"))
    == last_one_is_short("PUMP-200").replace("DRILL-1", "TRUCK-1")
  expect desk.ask("MOVE t H1 TRUCK-1 WO-41") == h1_is_moved
  expect desk.ask(find_one("PUMP-200")) == last_one_lasts("PUMP-200")
}

test "asking again is safe even once the part, the machine and the job have left the records" {
  var desk = desk_after([hold_spare_pump, "MOVE t H1 DRILL-1 WO-41"])
  desk.export(samples.records([]))
  expect desk.ask("MOVE t H1 DRILL-1 WO-41") == h1_is_moved
  expect desk.ask("MOVE t H1 TRUCK-9") == "ERROR t unknown_part\n"
}

// ## The new machine

test "a hold can't move to a machine that any of its parts isn't valid for" {
  mix = "HOLD t H1 PUMP-100 2 TRUCK-1 TAKE 1 PUMP-200 TAKE 1 FLANGE-7 TAKE 1 PUMP-300"
  var desk = desk_after([each(hold_with_flanges, mix)])
  expect desk.ask("MOVE t H1 DRILL-1 WO-9") == "ERROR t not_in_job\n"
  expect desk.ask("MOVE t H1 DRILL-1 {each("", "WO-41")}") == "ERROR t not_offered\n"
  expect desk.ask("MOVE t H1 TRUCK-2") == h1_is_moved
}

test "a hold needs the new machine's adapters in its own pick list, and may have some to spare" {
  (kit, count, reply) = each(
    ("K", 1, h1_is_moved),
    ("K", 2, h1_is_moved),
    ("K", 3, "ERROR t not_offered\n"),
    ("L", 1, "ERROR t not_offered\n"),
  )
  records = samples.records(
    [("A", 0), ("B", 9), ("K", 9), ("L", 9)],
    [
      only_for("TRUCK", one_way("A", "B", [("K", 2)])),
      only_for("DRILL", one_way("A", "B", [(Name(kit), count)])),
    ],
  )
  var desk = desk_after(["HOLD t H1 A 2 TRUCK TAKE 2 B TAKE 4 K"], records)
  expect desk.ask("MOVE t H1 DRILL") == reply
}

test "a move goes by today's replacement records, whatever today's stock is" {
  var desk = desk_after([hold_with_flanges]), records = example_mine()
  for _, edit count in records.stock { count = 0 }
  desk.export(records)
  expect desk.ask("MOVE t H1 TRUCK-2") == h1_is_moved

  records.replacements[1] = one_way("PUMP-300", "PUMP-200")
  desk.export(records)
  expect desk.ask("MOVE t H1 TRUCK-1") == "ERROR t not_offered\n"
}

test "where the search gives up, a hold only moves if its parts were found to suit" {
  var desk = desk_after([hold_with_flanges, "HOLD t H2 PUMP-200 1 TRUCK-1 TAKE 1 PUMP-200"])
  desk.limits = Limits { own_routes: 0 }
  expect desk.ask("MOVE t H1 TRUCK-2") == h1_is_moved

  // H1 wasn't granted by this record, so it takes a search to find that it suits.
  var records = example_mine()
  records.replacements[1].adapters.clear()
  desk.export(records)
  expect desk.ask("MOVE t H1 TRUCK-1") == "ERROR t not_offered\n"
  expect desk.ask("MOVE t H2 TRUCK-2") == "OK t moved H2\n"

  desk.limits = Limits {}
  expect desk.ask("MOVE t H1 TRUCK-1") == h1_is_moved
}

test "the largest hold can be moved" {
  records = samples.records(
    [("A", 0), ("B", 1_000_000), ("KIT", 1_000_000_000)],
    [one_way("A", "B", [("KIT", 1000)])],
  )
  var desk = desk_after(["HOLD t H1 A 1000000 TRUCK TAKE 1000000 B TAKE 1000000000 KIT"], records)
  expect desk.ask("MOVE t H1 DRILL") == h1_is_moved
}

// ## The jobs

const would_not_last = "ERROR t would_not_last\n"

test "a move can't leave its old job short" {
  var desk = desk_after([hold_for_wo41, hold_spare_pump.replace("H1", "H2")])
  expect desk.ask("MOVE t H1 {each("TRUCK-1", "DRILL-1")}") == would_not_last
  expect desk.ask("RELEASE t H2") == "OK t released H2\n"
  expect desk.ask("MOVE t H1 TRUCK-1") == h1_is_moved
}

test "nor can it make its old job take a later one's part, unless that one can wait for the ship" {
  (day, reply) = each(
    ("2027-03-01", would_not_last),
    ("2027-07-15", would_not_last),
    ("2027-07-16", h1_is_moved),
    ("9999-12-31", h1_is_moved),
  )
  jobs = [job("J1", "2027-03-01", [("A", 1)]), job("J2", day, [("A", 1)])]
  var desk = desk_after(["HOLD t H1 A 1 DRILL J1 TAKE 1 A"], samples.records([("A", 2)], [], jobs))
  expect desk.ask("MOVE t H1 TRUCK") == reply
  expect desk.ask("MOVE t H1 DRILL J2") == h1_is_moved
}

test "a hold can leave its job once its part is gone, since the job loses nothing by that" {
  var desk = desk_after([hold_for_wo41]), records = example_mine()
  for (pumps, reply) in [(1, would_not_last), (0, h1_is_moved)] {
    records.stock["PUMP-200"] = pumps
    desk.export(records)
    expect desk.ask("MOVE t H1 TRUCK-1") == reply
  }

  expect desk.ask("HOLDS t PUMP-200") == "OK t stock 0 held 1\nHOLD H1 1 TRUCK-1\nEND\n"
}

test "a shortage that a move doesn't worsen doesn't stop it" {
  records = samples.records([("A", 1)], [], [job("J1", "2027-03-01", [("A", 3)])])
  var desk = desk_after(["FORCE t H1 A 1 TRUCK TAKE 1 A"], records)
  expect desk.ask("MOVE t H1 DRILL") == h1_is_moved
  expect desk.ask("MOVE t H1 DRILL J1") == h1_is_moved
  expect desk.ask("MOVE t H1 DRILL") == would_not_last
}

// Once J1 has the hold, J2 can use its kit, with the Y that J3 was to get.
test "a move can't cost a job its part by freeing a kit" {
  records = samples.records(
    [("A", 1), ("B", 0), ("X", 1), ("Y", 1), ("KIT", 1)],
    [one_way("A", "X", [("KIT", 1)]), one_way("B", "Y", [("KIT", 1)])],
    [
      job("J1", "2027-03-01", [("A", 1)]),
      job("J2", "2027-03-02", [("B", 1)]),
      job("J3", "2027-03-03", [("Y", 1)]),
    ],
  )
  var desk = desk_after(["FORCE t H1 A 1 TRUCK TAKE 1 A"], records)
  expect desk.ask("MOVE t H1 DRILL J1") == would_not_last
}

test "where a job's search gives up, a move has to change no need, or leave them all met" {
  var desk = desk_after([hold_spare_pump])
  desk.limits = Limits { job_routes: 0 }
  expect desk.ask("MOVE t H1 TRUCK-2") == h1_is_moved
  expect desk.ask("MOVE t H1 DRILL-1 WO-41") == h1_is_moved
  expect desk.ask("MOVE t H1 TRUCK-1") == would_not_last
}

// ## Against the model

// The error for a move of the hold at `at`, or else "moved".
fn model_outcome(records: Records, before: [Hold], after: [Hold], at: Size) -> Text {
  if after == before { return "moved" }

  Question { part, quantity, machine, job: id } = after[at].question
  has_job = records.jobs.any(
    planned => planned.id == id and planned.machine == machine and planned.parts.has(part)
  )
  if id is not none and not has_job { return "not_in_job" }

  boxed = records.stock.map((name, _) => Int(after[at].picks.get(name) else 0))
  order = Order { part, machine, quantity }
  if model.after_filling(records, Set.of([boxed]), order).is_empty() { return "not_offered" }

  lacked = lacking(updated_for(records, before))
  does_harm =
    lacking(updated_for(records, after)).any((need, lacks) => lacks > (lacked.get(need) else 0))
  if does_harm { "would_not_last" } else { "moved" }
}

// The same question for any machine, or for any job on its own machine.
fn elsewhere(edit rng: random.Rng, records: Records, question: Question) -> Question {
  planned = records.jobs[rng.below(records.jobs.size)]
  if rng.below(3) > 0 {
    return Question { ..question, machine: planned.machine, job: planned.id }
  }

  Question { ..question, machine: records.machines.keys()[rng.below(2)], job: none }
}

test "a move is made just when the model allows it, and never wrongly where searches give up" {
  set_time_limit(120s)
  var rng = random.new(11), outcomes = Map<Text, Int>()
  for round in 0..3000 {
    var records = records_for_round(edit rng, round)
    own = random_job_question(edit rng, edit records)
    var desk = Desk(records), standing = List<Hold>()
    for number in 0..2 {
      found = finder.answer(desk.room, own, today)
      option = rng.choice(found.options) else break
      standing.push(Hold { question: own, picks: option.combination.picks, lines: "" })
      desk.room = desk.room.after(:add("H{number}", standing[number]))
    }

    if round >= 2000 {
      records = random_export(edit rng, records)
      desk.export(records)
    }

    for _ in 0..4 * standing.size {
      at = rng.below(standing.size)
      var after = copy standing
      after[at].question = elsewhere(edit rng, records, own)
      outcome = model_outcome(records, standing, after, at)
      outcomes.increment(outcome)

      request = "MOVE t H{at} {after[at].question.machine} {after[at].question.job else ""}"
      var hurried = Desk { ..desk, limits: random_limits(edit rng) }
      if outcome == "moved" {
        expect desk.ask(request) == "OK t moved H{at}\n"
        standing = after
      } else {
        expect desk.ask(request) == "ERROR t {outcome}\n"
        expect hurried.ask(request).starts_with("ERROR t ")
      }

      file = updated_for(records, standing)
      breakdown = Question { ..own, job: none }
      expect desk.room.free == file.stock
      expect finder.answer(desk.room, breakdown, today)
        == finder.answer(room_of(file), breakdown, today)
    }
  }

  for outcome in ["moved", "not_in_job", "not_offered", "would_not_last"] {
    expect outcomes[outcome] > 30
  }
}

// New records, in a new order, in which those that the fits used are valid for just one machine.
// Any of the others may have gone, and there may be more.
fn still_granting(edit rng: random.Rng, records: Records, fits: [Fit], machine: Name) -> Records {
  var replacements = random_records(edit rng).replacements
  for at, record in records.replacements {
    if fits.any(fit => fit.route.steps.any(step => step.record == at)) {
      replacements.push(only_for(machine, record))
    } else if rng.below(2) == 0 {
      replacements.push(record)
    }
  }

  rng.shuffle(edit replacements)
  Records { ..records, replacements }
}

test "a hold suits wherever the replacements that granted it are valid, however searches fare" {
  set_time_limit(120s)
  var rng = random.new(12), mixes = 0
  for _ in 0..2000 {
    records = random_records(edit rng)
    question = random_question(edit rng)
    var desk = Desk(records)
    options = finder.answer(desk.room, question, today).options
    picks = rng.choice(options)?.combination.picks else continue
    fits = options.filter(option => option.combination.picks == picks)[0].combination.fits
    if fits.size > 1 { mixes += 1 }
    desk.force("H1", question, picks)

    machine: Name = if question.machine == "TRUCK" { "DRILL" } else { "TRUCK" }
    desk.limits = random_limits(edit rng)
    var newer = still_granting(edit rng, records, fits, machine)
    planned = Job { ..job("LATER", "2027-08-01", [(question.part, question.quantity)]), machine }
    newer.jobs.push(planned)
    desk.export(newer)
    expect desk.ask("MOVE t H1 {machine}") == h1_is_moved

    // With all of its parts there, it counts in full.
    expect desk.ask("MOVE t H1 {machine} LATER") == h1_is_moved
    expect desk.room.unsupplied(planned.needs()[0]).quantity == 0
  }

  expect mixes > 100
}

import random
import ./desk { Desk, desk_after, find_one, heading, last_one_is_short, last_one_lasts }
import ./effort { Limits }
import ./finder { Question }
import ./generated { random_export, random_job_question, random_limits, records_for_round }
import ./holds { Hold, Holds }
import ./model
import ./parts { Name, StockLevel }
import ./records_file { Records }
import ./samples {
  date, example_mine, h1_is_moved, hold_for_wo41, hold_spare_pump, one_way, room_of, today,
}
import ./schedule { Job }
import ./storeroom { Storeroom }

fn recounted(levels: [(Name, StockLevel)], take records: Records = example_mine()) -> Records {
  for (part, level) in levels { records.stock[part] = level }
  records
}

test "the stock goes to the oldest holds, whether or not they name a job" {
  (for_truck, for_job) = (copy hold_spare_pump, hold_for_wo41.replace("H1", "H2"))
  (first, second, reply) = each(
    (for_truck, for_job, last_one_is_short("PUMP-100")),
    (for_job, for_truck, last_one_lasts("PUMP-100")),
  )
  var desk = desk_after([first, second])
  desk.export(recounted([("PUMP-100", 1), ("PUMP-200", 1)]))
  expect desk.ask(find_one("PUMP-100")) == reply
  expect desk.ask("RELEASE t H1") == "OK t released H1\n"
  expect desk.ask(find_one("PUMP-100")) == last_one_lasts("PUMP-100")
}

test "a hold that has lost an adapter supplies just the units that still have one" {
  var records = example_mine()
  records.jobs[0].machine = "TRUCK-1"
  records.jobs[0].parts["PUMP-100"] = 2
  var desk =
    desk_after(["HOLD t H1 PUMP-100 2 TRUCK-1 WO-41 TAKE 2 FLANGE-7 TAKE 2 PUMP-300"], records)
  records = recounted([("FLANGE-7", 1), ("PUMP-200", 0), ("PUMP-100", 1)], records)
  desk.export(records)
  expect desk.ask(find_one("PUMP-100"))
    == last_one_is_short("PUMP-100").replace("DRILL-1", "TRUCK-1")

  desk.export(recounted([("PUMP-100", 2)], records))
  expect desk.ask(find_one("PUMP-100"))
    == last_one_lasts("PUMP-100").replace("PUMP-100 of 1", "PUMP-100 of 2")
}

test "a hold doesn't supply its job while its parts don't suit" {
  var desk = desk_after([hold_for_wo41])
  desk.export(Records { ..recounted([("PUMP-100", 1)]), replacements: [] })
  expect desk.ask(find_one("PUMP-100")) == last_one_is_short("PUMP-100")
  expect desk.ask("HOLDS t PUMP-200") == "OK t stock 2 held 1\nHOLD H1 1 DRILL-1 WO-41\nEND\n"

  desk.export(recounted([("PUMP-100", 1), ("PUMP-200", 1)]))
  expect desk.ask(find_one("PUMP-100")) == last_one_lasts("PUMP-100")
}

test "a hold whose parts are gone can move to a job, but doesn't supply it" {
  var desk = desk_after([hold_spare_pump])
  desk.export(recounted([("PUMP-100", 1), ("PUMP-200", 0)]))
  expect desk.ask("MOVE t H1 DRILL-1 WO-41") == h1_is_moved
  expect desk.ask(find_one("PUMP-100")) == last_one_is_short("PUMP-100")
}

test "a hold's spare unit doesn't supply another job on its machine" {
  var records = recounted([("PUMP-100", 1)])
  records.jobs.push(Job { ..records.jobs[0], id: "WO-42", date: date("2027-04-01") })
  var desk = desk_after(["HOLD t H1 PUMP-100 2 DRILL-1 WO-41 TAKE 2 PUMP-200"], records)
  expect desk.ask(find_one("PUMP-100"))
    == last_one_is_short("PUMP-100").replace("WO-41 DRILL-1 2027-03-02", "WO-42 DRILL-1 2027-04-01")
}

// ## Where the search gives up

// PUMP-200 now replaces PUMP-100 only by way of other parts, which have run out.
fn by_way_of(between: Size) -> Records {
  var records = Records { ..recounted([("PUMP-100", 1), ("PUMP-200", 1)]), replacements: [] }
  var replaced: Name = "PUMP-100"
  for number in 0..between {
    part = Name("P{number}")
    records.stock[part] = 0
    records.replacements.push(one_way(replaced, part))
    replaced = part
  }

  records.replacements.push(one_way(replaced, "PUMP-200"))
  records
}

fn incomplete(reply: Str) -> Text { reply.replace("END\n", "END incomplete\n") }

test "a hold counts by other replacements too, if a search finds them" {
  var desk = desk_after([hold_for_wo41])
  desk.export(by_way_of(3))
  expect desk.ask(find_one("PUMP-100")) == last_one_lasts("PUMP-100")

  desk.export(by_way_of(700))
  expect desk.ask("FIND t PUMP-200 1 DRILL-1").ends_with("\nAVAILABLE 0\nEND incomplete\n")
}

// Only the searches for what the holds supply give up.
fn Desk.export_in_a_hurry(edit self, records: Records) {
  @limits = Limits { own_routes: 0 }
  @export(records)
  @limits = Limits {}
}

test "a FIND says so if it rests on a search for a hold that gave up, and LASTS can be trusted" {
  var desk = desk_after([hold_for_wo41]), records = by_way_of(1)
  desk.export_in_a_hurry(records)
  expect desk.ask(find_one("PUMP-100")) == incomplete(last_one_is_short("PUMP-100"))
  expect desk.ask("HOLD t H2 PUMP-300 1 TRUCK-1 TAKE 1 PUMP-300").ends_with("\nEND\n")
  expect desk.ask(find_one("PUMP-100")) == incomplete(last_one_is_short("PUMP-100"))

  records.replacements.push(one_way("FLANGE-7", "PUMP-100"))
  (pumps, verdict) = each((0, "UNSURE"), (1, "LASTS"))
  desk.export_in_a_hurry(recounted([("PUMP-100", pumps)], records))
  expect desk.ask("FIND t FLANGE-7 2 TRUCK-1")
    == "{heading}OPTION 1 {verdict}\nFIT 2 FLANGE-7\nTAKE 2 FLANGE-7 of 2\nEND incomplete\n"
}

test "a FIND doesn't rest on that search if the job can wait, or another hold supplies it" {
  var desk = desk_after([hold_for_wo41]), records = by_way_of(1)
  records.jobs[0].date = date("2027-08-01")
  desk.export_in_a_hurry(records)
  expect desk.ask(find_one("PUMP-100")) == last_one_lasts("PUMP-100")

  desk.export_in_a_hurry(recounted([("PUMP-100", 2)], by_way_of(1)))
  expect desk.ask("HOLD t H2 PUMP-100 1 DRILL-1 WO-41 TAKE 1 PUMP-100").starts_with("OK ")
  expect desk.ask(find_one("PUMP-100")) == last_one_lasts("PUMP-100")
}

test "a hold that may be supplying its job can only leave if that job can do without it" {
  (pumps, reply) = each((0, "ERROR t would_not_last\n"), (1, h1_is_moved))
  var desk = desk_after([hold_for_wo41])
  desk.export_in_a_hurry(recounted([("PUMP-100", pumps)], by_way_of(1)))
  expect desk.ask("MOVE t H1 TRUCK-1") == reply
}

// ## Against the model

// How much the jobs need between them, once the holds have come off.
fn total_need(room: Storeroom) -> Int {
  room.records.jobs.sum(planned => planned.needs().sum(need => Int(room.unsupplied(need).quantity)))
}

fn as_an_older_server_saved(standing: [Hold]) -> Holds {
  var holds = Holds()
  for at, hold in standing { holds.add("H{at}", Hold { ..hold, granted_by: [] }) }
  holds
}

test "whatever becomes of the records, a hold supplies just what its share can make up" {
  set_time_limit(120s)
  var rng = random.new(13), shortfalls = 0, doubts = 0
  for round in 0..2000 {
    var records = records_for_round(edit rng, round)
    own = random_job_question(edit rng, edit records)
    breakdown = Question { ..own, job: none }
    var desk = Desk(records)
    for number in 0..3 {
      question = if rng.below(3) == 0 { breakdown } else { own }
      found = finder.answer(desk.room, question, today)
      option = rng.choice(found.options) else break
      desk.force("H{number}", question, option.combination.picks)
    }

    for number in 0..3 {
      before = total_need(desk.room)
      newer = random_export(edit rng, records)
      desk.export(newer)
      if total_need(desk.room) > before { shortfalls += 1 }
      if rng.below(3) == 0 { _ = desk.ask("RELEASE t H{number}") }

      standing = desk.room.holds.standing.map((_, hold) => hold.value)
      updated = room_of(model.updated_for(newer, standing))
      expect total_need(desk.room) == total_need(updated)
      expect finder.answer(desk.room, breakdown, today) == finder.answer(updated, breakdown, today)

      // A search that gives up never counts too much, and changes no answer that seems complete.
      hurried =
        room_of(newer).with_holds(as_an_older_server_saved(standing), random_limits(edit rng))
      found = finder.answer(hurried, breakdown, today)
      expect total_need(hurried) >= total_need(updated)
      expect found.was_cut_short or found == finder.answer(updated, breakdown, today)
      if found.was_cut_short { doubts += 1 }
    }
  }

  expect shortfalls > 100 and doubts > 50
}

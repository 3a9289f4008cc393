import random
import ./desk { Desk, desk_after, heading, wo41_is_short }
import ./finder { Question }
import ./generated { random_export, random_job_question, random_kit_shortage, random_records }
import ./model
import ./parts { Name, StockLevel }
import ./samples { example_mine, h1_is_moved, hold_for_truck, hold_for_wo41, today }
import ./storeroom { Records, Storeroom }

const find_last_pump = "FIND t PUMP-100 1 DRILL-1"
const last_pump = "FIT 1 PUMP-100\nTAKE 1 PUMP-100 of 1\n"
const it_lasts = "{heading}OPTION 1 LASTS\n{last_pump}END\n"
const it_is_short = "{heading}OPTION 1 SHORT\n{last_pump}{wo41_is_short}END\n"

fn recounted(levels: [(Name, StockLevel)], take records: Records = example_mine()) -> Records {
  for (part, level) in levels { records.stock[part] = level }
  records
}

test "the stock goes to the oldest holds, whether or not they name a job" {
  (for_truck, for_job) = (copy hold_for_truck, hold_for_wo41.replace("H1", "H2"))
  (first, second, reply) = each((for_truck, for_job, it_is_short), (for_job, for_truck, it_lasts))
  var desk = desk_after([first, second])
  desk.export(recounted([("PUMP-100", 1), ("PUMP-200", 1)]))
  expect desk.ask(find_last_pump) == reply
  expect desk.ask("RELEASE t H1") == "OK t released H1\n"
  expect desk.ask(find_last_pump) == it_lasts
}

test "a hold that has lost an adapter supplies just the units that still have one" {
  var records = example_mine()
  records.jobs[0].machine = "TRUCK-1"
  records.jobs[0].parts["PUMP-100"] = 2
  var desk =
    desk_after(["HOLD t H1 PUMP-100 2 TRUCK-1 WO-41 TAKE 2 FLANGE-7 TAKE 2 PUMP-300"], records)
  records = recounted([("FLANGE-7", 1), ("PUMP-200", 0), ("PUMP-100", 1)], records)
  desk.export(records)
  expect desk.ask(find_last_pump) == it_is_short.replace("DRILL-1", "TRUCK-1")

  desk.export(recounted([("PUMP-100", 2)], records))
  expect desk.ask(find_last_pump) == it_lasts.replace("PUMP-100 of 1", "PUMP-100 of 2")
}

test "a hold doesn't supply its job while its parts don't suit" {
  var desk = desk_after([hold_for_wo41])
  desk.export(Records { ..recounted([("PUMP-100", 1)]), replacements: [] })
  expect desk.ask(find_last_pump) == it_is_short
  expect desk.ask("HOLDS t PUMP-200") == "OK t stock 2 held 1\nHOLD H1 1 DRILL-1 WO-41\nEND\n"

  desk.export(recounted([("PUMP-100", 1), ("PUMP-200", 1)]))
  expect desk.ask(find_last_pump) == it_lasts
}

test "a hold whose parts are gone can move to a job, but doesn't supply it" {
  var desk = desk_after([hold_for_truck])
  desk.export(recounted([("PUMP-100", 1), ("PUMP-200", 0)]))
  expect desk.ask("MOVE t H1 DRILL-1 WO-41") == h1_is_moved
  expect desk.ask(find_last_pump) == it_is_short
}

// ## Against the model

// How much the jobs need between them, once the holds have come off.
fn total_need(room: Storeroom) -> Int {
  room.records.jobs.sum(planned => planned.needs().sum(need => Int(room.unheld(need).quantity)))
}

test "whatever becomes of the records, a hold supplies just what its share can make up" {
  set_time_limit(120s)
  var rng = random.new(13), shortfalls = 0
  for round in 0..2000 {
    var records = if round % 2 == 0 {
      random_records(edit rng)
    } else {
      random_kit_shortage(edit rng)
    }

    own = random_job_question(edit rng, edit records)
    breakdown = Question { ..own, job: none }
    var desk = Desk(records)
    for number in 0..3 {
      question = if rng.below(3) == 0 { breakdown } else { own }
      found = finder.answer(desk.room, question, today)
      option = rng.choice(found.options) else break
      desk.force("H{number}", question, option.combination.picks)
    }

    for number in 0..3 {
      before = total_need(desk.room)
      newer = random_export(edit rng, records)
      desk.export(newer)
      if total_need(desk.room) > before { shortfalls += 1 }
      if rng.below(3) == 0 { _ = desk.ask("RELEASE t H{number}") }

      standing = desk.room.holds.standing.map((_, hold) => hold.value)
      updated = Storeroom(model.updated_for(newer, standing))
      expect total_need(desk.room) == total_need(updated)
      expect finder.answer(desk.room, breakdown, today) == finder.answer(updated, breakdown, today)
    }
  }

  expect shortfalls > 100
}

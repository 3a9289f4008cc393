// Answers a handheld's question from the storeroom's records. Nothing here waits or reads a clock.
import ./allocation { Want, allocate }
import ./combination { Combination, Fit, needed, total_count }
import ./effort { Effort }
import ./parts { Amounts, Name, Quantity, is_in_stock }
import ./routes { Route, is_sound }
import ./storeroom { Records, Storeroom }

const max_unmixed = 8
const steps_per_search = 200_000

pub data Question { part: Name, quantity: Quantity, machine: Name }

pub data Answer {
  options: List<Combination>,  // the best comes first
  available: Int,              // how much of the quantity the stock can make up
  was_cut_short: Bool,         // whether a search gave up, so that it may have missed an option
}

pub type Refusal = unknown_part | unknown_machine

// Whether someone could take these parts off the shelf, and do the whole job with them.
spec fn is_usable(fits: [Fit], records: Records, question: Question) -> Bool {
  all_fit = every fit in fits {
    is_sound(fit.route, records.replacements, question.part, question.machine)
  }

  all_exist = every part: Name { needed(fits, part) <= (records.stock.get(part) else 0) }

  all_fit and all_exist and fits.sum(fit => fit.count) == question.quantity
}

// Returns the combinations that make up the whole quantity by a single route.
fn unmixed_combinations(records: Records, question: Question, found: [Route]) -> List<Combination> {
  proved require every route in found {
    is_sound(route, records.replacements, question.part, question.machine)
  }

  claim every combination in result { is_usable(combination.fits, records, question) }

  var combinations = List<Combination>()
  for route in found {
    if combinations.size == max_unmixed { break }
    combination = Combination([Fit { route, count: question.quantity }])
    if is_in_stock(records.stock, combination.picks) { combinations.push(combination) }
  }

  combinations
}

pub fn answer(room: Storeroom, question: Question) -> Answer fails Refusal {
  claim if succeeds {
    every option in result.options { is_usable(option.fits, room.records, question) }
  }

  claim terminates

  if not room.records.stock.has(question.part) { fail :unknown_part }
  if not room.records.machines.has(question.machine) { fail :unknown_machine }

  var effort = Effort(steps_per_search)
  found = routes.find(room, question.part, question.machine, edit effort)
  var options = unmixed_combinations(room.records, question, found)

  wants = [Want { routes: found, quantity: question.quantity }]
  mix = allocate(room.records.stock, Amounts(), wants, edit effort)[0]
  available = total_count(mix)
  if available == question.quantity and options.all(option => option.fits != mix) {
    options.push(Combination(mix))
  }

  Answer { options, available, was_cut_short: effort.was_cut_short }
}

// Answers a handheld's question from the storeroom's records. Nothing here waits or reads a clock.
import time { Date }
import ./allocation { Allocation, Want, allocate, follows_routes, is_stocked }
import ./combination { Combination, Fit, makes_up, total_count }
import ./competition { competing_needs, misses_no_rival, needs_that_count }
import ./effort { Effort, Limits, a_search_gave_up }
import ./forecast { Forecast, Outlook, Verdict, rests_on_a_search_that_gave_up }
import ./parts { Amounts, Name, Quantity, Stock, is_in_stock }
import ./records_file { Records }
import ./refusals { Refusal }
import ./routes { Route, can_supply, is_bare, is_sound, misses_no_route }
import ./schedule { Need, is_next_delivery, next_delivery }
import ./storeroom { Storeroom }

part proofs/finder

const max_unmixed = 8

pub data Question {
  part: Name,
  quantity: Quantity,
  machine: Name,
  job: Name? = none,  // the planned job that the parts are for, if any
}

pub data Option { combination: Combination, outlook: Outlook }

pub data Answer {
  options: List<Option>,  // the best comes first
  available: Int,         // how much of the quantity the stock can make up
  next_delivery: Date?,
  was_cut_short: Bool,  // if so, an option may be missing or a warning needless
}

// Whether someone could take these parts off the shelf, and do the whole job with them.
spec fn is_usable(fits: [Fit], room: Storeroom, question: Question) -> Bool {
  makes_up(fits, question.quantity, question, room.records.replacements, room.free)
}

// Whether one valid route could supply the whole quantity.
spec fn has_single_route(room: Storeroom, question: Question) -> Bool {
  any route: Route {
    is_sound(route, room.records.replacements, question.part, question.machine)
      and can_supply(room.free, route, question.quantity)
  }
}

// Why a question has to be refused, if it does.
spec fn refusal_for(records: Records, question: Question) -> Refusal? {
  if not records.stock.has(question.part) { return :unknown_part }
  if not records.machines.has(question.machine) { return :unknown_machine }

  id = try question.job
  is_in_job = any job in records.jobs {
    job.id == id and job.machine == question.machine and job.parts.has(question.part)
  }

  if is_in_job { none } else { :not_in_job }
}

// What a need comes to once the parts that are asked for have been taken.
spec fn remaining(need: Need, question: Question) -> Int {
  is_own =
    need.job == question.job and need.machine == question.machine and need.part == question.part
  if is_own { max(need.quantity - question.quantity, 0) } else { need.quantity }
}

// Whether each warning says what its job lacks now, and that it would lack more of what remains.
spec fn blames_fairly(outlook: Outlook, now: Forecast, question: Question) -> Bool {
  (outlook.verdict is :short) == (outlook.shortages.size > 0)
    and every shortage in outlook.shortages {
      any at, need in now.needs {
        shortage.is_about(need)
          and shortage.need.quantity == remaining(need, question)
          and shortage.missing_before == now.lacks(at)
          and shortage.missing > now.lacks(at)
      }
    }
}

// Whether what an option leaves can supply all the jobs at once, so that each is no shorter than it
// is now, or else lacks just what its warning says.
spec fn hides_no_harm(option: Option, now: Forecast, question: Question, stock: Stock) -> Bool {
  any plan: Allocation {
    is_stocked(plan, option.combination.picks, stock)
      and follows_routes(plan, now.covered)
      and every at, need in now.needs {
        lacks = remaining(need, question) - plan[at].sum(fit => fit.count)
        lacks <= now.lacks(at) or any shortage in option.outlook.shortages {
          shortage.is_about(need) and shortage.missing == lacks
        }
      }
  }
}

// Whether an option without a warning is UNSURE just when the search for the jobs' shares gave up,
// and left one short that still needs the part. So it only LASTS if no job is in that doubt.
spec fn is_sure_only_if_known(outlook: Outlook, now: Forecast, question: Question) -> Bool {
  has_doubt = now.was_cut_short
    and any at, need in now.needs { now.lacks(at) > 0 and remaining(need, question) > 0 }
  outlook.shortages.size > 0
    or outlook.verdict == if has_doubt { Verdict.unsure } else { Verdict.lasts }
}

// Returns the combinations that make up the whole quantity by a single route.
fn unmixed_combinations(room: Storeroom, question: Question, found: [Route]) -> List<Combination> {
  proved require every route in found {
    is_sound(route, room.records.replacements, question.part, question.machine)
      and route.is_bounded()
  }

  claim every combination in result { is_usable(combination.fits, room, question) }
  claim result.size > 0
    or every route in found { not can_supply(room.free, route, question.quantity) }

  var combinations = List<Combination>()
  for route in found {
    if combinations.size == max_unmixed { break }
    combination = Combination([Fit { route, count: question.quantity }])
    if is_in_stock(room.free, combination.picks) { combinations.push(combination) }
  }

  combinations
}

// Makes up as much of the quantity as it can. It's planned ahead of the jobs, so it keeps its
// units, but is moved to other parts wherever that lets a job keep its own.
fn least_harmful_mix(
  room: Storeroom,
  question: Question,
  found: [Route],
  forecast: Forecast,
  edit effort: Effort,
) -> List<Fit> {
  proved require every route in found {
    is_sound(route, room.records.replacements, question.part, question.machine)
      and route.is_bounded()
  }

  claim if succeeds { effort.has_kept_track(old effort) }

  claim makes_up(
    result,
    result.sum(fit => fit.count),
    question,
    room.records.replacements,
    room.free,
  )
  claim result.sum(fit => fit.count) <= question.quantity

  wants = [Want { routes: found, quantity: question.quantity }] + forecast.covered
  allocate(room.free, Amounts(), wants, edit effort)[0]
}

// Adds each combination's warnings, and puts those that cost the jobs least first.
fn ranked_options(
  combinations: [Combination],
  forecast: Forecast,
  stock: Stock,
  limits: Limits,
) -> List<Option> {
  proved require every combination in combinations { is_in_stock(stock, combination.picks) }
  claim result.size == combinations.size
  claim every option in result {
    any combination in combinations { identical(option.combination, combination) }
  }

  claim if succeeds {
    result.any(option => option.outlook.was_cut_short) == a_search_gave_up()
  }

  claim every option in result {
    forecast.warns_enough(option.outlook, option.combination.picks, stock)
      and forecast.warns_only_of_losses(option.outlook.shortages)
      and forecast.admits_doubt(option.outlook)
  }

  var options = combinations.map(combination => Option {
    combination,
    outlook: forecast.after_taking(combination.picks, stock, limits),
  })

  options.sort_by(option => (Int(option.outlook.verdict), option.outlook.units_lost()))
  options
}

pub fn Question.is_for(self, need: Need) -> Bool {
  need.job == @job and need.machine == @machine and need.part == @part
}

// Whether the job that it names, if any, is on that machine and needs that part. It needn't be due.
fn Question.fits_its_job(self, room: Storeroom) -> Bool {
  proved require room.records.stock.has(@part)
  claim result
    == (@job is none or any job in room.records.jobs {
      job.id == @job and job.machine == @machine and job.parts.has(@part)
    })

  @job is none or room.related_needs(@part).any(need => @is_for(need))
}

pub fn Question.check(self, room: Storeroom) fails Refusal {
  claim succeeds == (refusal_for(room.records.value, self) is none)
  claim if fails refusal { refusal == refusal_for(room.records.value, self) }

  if not room.records.stock.has(@part) { fail :unknown_part }
  if not room.records.machines.has(@machine) { fail :unknown_machine }
  if not @fits_its_job(room) { fail :not_in_job }
}

// What's asked for on behalf of a planned job comes off that job's need, or it would be counted
// twice.
fn Question.drawn_for(self, need: Need) -> Size {
  if @is_for(need) { min(@quantity, need.quantity) } else { 0 }
}

// How the jobs that compete for a part fare with every need in full. It isn't told who's asking.
fn forecast_now(room: Storeroom, part: Name, ship: Date?, limits: Limits) -> Forecast {
  proved require room.records.stock.has(part)
  claim result.needs == needs_that_count(room, part, ship)
  claim misses_no_rival(result.needs, room, part, ship)
  claim if succeeds { result.was_cut_short == rests_on_a_search_that_gave_up() }

  Forecast(room, competing_needs(room, part, ship), limits)
}

pub fn answer(
  room: Storeroom,
  question: Question,
  today: Date,
  limits: Limits = Limits {},
) -> Answer fails Refusal {
  claim if succeeds {
    every option in result.options { is_usable(option.combination.fits, room, question) }
  }

  // Nobody is sent to the shelf for more than is free.
  claim if succeeds {
    every option in result.options {
      every part, count in option.combination.picks { count <= (room.free.get(part) else 0) }
    }
  }

  // The picture of how the jobs fare now leaves out no job that could lose by the request.
  spec next_ship = next_delivery(room.records.deliveries, today)
  spec now = forecast_now(room, question.part, next_ship, limits)
  claim if succeeds {
    now.needs == needs_that_count(room, question.part, next_ship)
      and misses_no_rival(now.needs, room, question.part, next_ship)
      and now.has_right_routes(room)
  }

  // Whichever job is named, an option is judged against that same picture.
  claim if succeeds {
    every option in result.options {
      blames_fairly(option.outlook, now, question)
        and hides_no_harm(option, now, question, room.free)
        and is_sure_only_if_known(option.outlook, now, question)
    }
  }

  claim if succeeds { result.was_cut_short == rests_on_a_search_that_gave_up() }
  claim if fails { not rests_on_a_search_that_gave_up() }
  claim if succeeds and not result.was_cut_short { not room.supply_was_cut_short(now.needs) }

  claim if succeeds {
    is_next_delivery(result.next_delivery, room.records.deliveries, today)
  }

  // Something is offered just when the whole quantity is available. Otherwise, what's said to be
  // available can really be made up.
  claim if succeeds and result.options.size > 0 { result.available == question.quantity }
  claim if succeeds and result.options.is_empty() {
    result.available < question.quantity and any fits: List<Fit> {
      makes_up(fits, result.available, question, room.records.replacements, room.free)
    }
  }

  // Nobody is turned away while there's enough of the part itself, or of any one substitute unless
  // they're told that the search was cut short.
  claim if succeeds and result.options.is_empty() {
    (room.free.get(question.part) else 0) < question.quantity
      and (result.was_cut_short or not has_single_route(room, question))
  }

  // Whatever the replacement records are, a question is only refused for a mistake of its own.
  claim succeeds == (refusal_for(room.records.value, question) is none)
  claim if fails refusal { refusal == refusal_for(room.records.value, question) }
  claim terminates
  claim never panics

  question.check(room)

  records = room.records
  ship = next_delivery(records.deliveries, today)
  var forecast = forecast_now(room, question.part, ship, limits)
  spec before = forecast
  drawn = forecast.needs.map(need => question.drawn_for(need))
  own_share = Combination(forecast.draw(drawn))

  var route_effort = Effort(limits.own_routes), mix_effort = Effort(limits.mix)
  found = routes.find(room, room.free, question.part, question.machine, edit route_effort)
  var combinations = unmixed_combinations(room, question, found)
  mix = least_harmful_mix(room, question, found, forecast, edit mix_effort)
  if total_count(mix) == question.quantity and combinations.all(other => other.fits != mix) {
    combinations.push(Combination(mix))
  }

  var options = ranked_options(combinations, forecast, room.free, limits)

  prove every option in options { is_usable(option.combination.fits, room, question) }
  prove every fit in own_share.fits {
    is_sound(fit.route, records.replacements, question.part, question.machine)
  }

  // A job's own share harms nobody, but a search that gave up may have missed it.
  if own_share.fits.sum(fit => i128(fit.count)) == question.quantity
      and options.all(option => option.outlook.verdict is :short)
      and is_in_stock(room.free, own_share.picks) {
    prove is_usable(own_share.fits, room, question)
    options = ranked_options([own_share], forecast, room.free, limits) + options
  }

  prove every option in options {
    blames_fairly(option.outlook, before, question)
      and hides_no_harm(option, before, question, room.free)
      and is_sure_only_if_known(option.outlook, before, question)
  } by {
    shares_suffice(option, before, forecast, question, room.free)
  }

  proof if options.is_empty() { no_single_route_suffices(found, room, question) }
  available = if options.is_empty() { total_count(mix) } else { question.quantity }
  was_cut_short = forecast.was_cut_short
    or route_effort.was_cut_short
    or mix_effort.was_cut_short
    or options.any(option => option.outlook.was_cut_short)
  Answer { options, available, next_delivery: ship, was_cut_short }
}

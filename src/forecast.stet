// Works out what the planned jobs can get before the next ship, and what taking parts costs them.
import ./allocation {
  Allocation, Want, allocate, are_bounded, could_be_stocked, follows_routes, is_stocked,
  leaves_room_for,
}
import ./combination { Fit, needed, total_count }
import ./effort { Effort, Limits, a_search_gave_up }
import ./parts { Amounts, Count, Name, Stock, is_in_stock, max_quantity, max_stock }
import ./routes { Route, is_sound, misses_no_route }
import ./schedule { Need }
import ./storeroom { Storeroom }

// How the jobs would fare if nothing were taken. The lists are all in the order of `needs`.
pub type Forecast {
  pub readonly needs: List<Need>,
  pub readonly covered: List<Want>,  // as much of each need as the stock can supply
  plan: Allocation,
  pub readonly was_cut_short: Bool,  // whether a search gave up, for the jobs or for their holds
}
  claim @covered.size == @needs.size and follows_routes(@plan, @covered) and are_bounded(@covered)
  claim every at, fits in @plan {
    count_of(fits) == @covered[at].quantity and @covered[at].quantity <= @needs[at].quantity
  }
  claim could_be_stocked(@plan)

spec fn count_of(fits: [Fit]) -> Int { fits.sum(fit => fit.count) }

// Whether a job has only valid routes, and has all of them unless a search gave up.
spec fn are_routes_for(found: [Route], need: Need, room: Storeroom, was_cut_short: Bool) -> Bool {
  all_valid = every route in found {
    is_sound(route, room.records.replacements, need.part, need.machine)
  }

  all_valid and (was_cut_short or misses_no_route(found, room, room.free, need.part, need.machine))
}

pub spec fn Forecast.has_right_routes(self, room: Storeroom) -> Bool {
  every at, need in @needs {
    are_routes_for(@covered[at].routes, need, room, @was_cut_short)
  }
}

// Whether this call rests on a search that gave up: one of its own, or the earlier one for what a
// hold supplies.
pub spec fn rests_on_a_search_that_gave_up() -> Bool {
  a_search_gave_up() or Storeroom.supply_was_cut_short returned true
}

// A job may use substitutes too. If there isn't enough for all, the earlier needs are served first.
pub fn Forecast.new(room: Storeroom, take needs: List<Need>, limits: Limits) -> Forecast {
  claim result.needs == old needs
  claim result.has_right_routes(room)
  claim if succeeds { result.was_cut_short == rests_on_a_search_that_gave_up() }
  claim result.was_cut_short or not room.supply_was_cut_short(result.needs)

  var route_effort = Effort(limits.job_routes), wants = List<Want>()
  for done, need in needs {
    invariant wants.size == done and are_bounded(wants)
    invariant every at, want in wants {
      are_routes_for(want.routes, needs[at], room, route_effort.was_cut_short)
    }

    found = routes.find(room, room.free, need.part, need.machine, edit route_effort)
    prove are_routes_for(found, need, room, route_effort.was_cut_short)
    wants.push(Want { routes: found, quantity: need.quantity })
  }

  var plan_effort = Effort(limits.plan)
  plan = allocate(room.free, Amounts(), wants, edit plan_effort)
  covered = List.filled_by(wants.size, at => Want { ..wants[at], quantity: total_count(plan[at]) })
  was_cut_short =
    room.supply_was_cut_short(needs) or route_effort.was_cut_short or plan_effort.was_cut_short
  Forecast { needs, covered, plan, was_cut_short }
}

fn Forecast.has_unmet_need(self) -> Bool {
  any at in 0..@needs.size { @covered[at].quantity < @needs[at].quantity }
}

// Whether a job that looks short may not be, since a search gave up.
fn Forecast.is_in_doubt(self) -> Bool {
  claim result == (@was_cut_short and any at in 0..@needs.size { @lacks(at) > 0 })

  @was_cut_short and @has_unmet_need()
}

// Takes what's drawn for each need off that need and off its share of the stock, and returns the
// units that came out of those shares. The stock isn't shared out again, or a later job would seem
// to have units that are leaving the shelf.
pub fn Forecast.draw(edit self, amounts: [Size]) -> List<Fit> {
  proved require amounts.size == @needs.size
  proved require every at, amount in amounts { amount <= @needs[at].quantity }
  claim @needs.size == amounts.size and @was_cut_short == old @was_cut_short
  claim every at, amount in amounts {
    need = (old @needs)[at]
    share = (old @covered)[at]
    @needs[at] == Need { ..need, quantity: need.quantity - amount }
      and @covered[at].quantity == max(share.quantity - amount, 0)
      and identical(@covered[at].routes, share.routes)
  }

  claim every part: Name { needed(result, part) <= max_stock }

  claim every fit in result {
    any at, amount in amounts {
      amount > 0 and any route in (old @covered)[at].routes { identical(fit.route, route) }
    }
  }

  var drawn = List<Fit>()
  for at, amount in amounts {
    invariant every part: Name {
      needed(drawn, part) + @plan.sum(fits => needed(fits, part)) <= max_stock
    }

    invariant @covered.size == @needs.size
    invariant every each, share in @covered { share.quantity <= @needs[each].quantity }

    if amount == 0 { continue }
    from_share = min(amount, @covered[at].quantity)
    @needs[at].quantity -= amount
    @covered[at].quantity -= from_share
    drawn.append(remove_units(edit @plan[at], from_share))
  }

  drawn
}

// Removes the first `count` units, and returns them.
fn remove_units(edit fits: List<Fit>, count: Size) -> List<Fit> {
  claim count_of(fits) == max(count_of(old fits) - count, 0)
  claim fits.size == (old fits).size
  claim every at, fit in fits { identical(fit.route, (old fits)[at].route) }
  claim every fit in result {
    any source in old fits { identical(fit.route, source.route) }
  }

  claim every part: Name {
    needed(fits, part) + needed(result, part) == needed(old fits, part)
  }

  var removed = List<Fit>(), left = count
  for edit fit in fits {
    units = min(left, fit.count)
    if units > 0 { removed.push(Fit { route: fit.route, count: units }) }
    fit.count -= units
    left -= units
  }

  removed
}

pub spec fn Forecast.lacks(self, at: Int) -> Int { @needs[at].quantity - @covered[at].quantity }

// Whether each need that's short is known to have been at least as short before.
pub spec fn Forecast.adds_no_shortage(self, earlier: Forecast) -> Bool {
  is_known = not @was_cut_short and not earlier.was_cut_short
  every at, need in @needs {
    @lacks(at) == 0
      or (is_known and any was_at, was in earlier.needs {
        was.job == need.job and was.part == need.part and @lacks(at) <= earlier.lacks(was_at)
      })
  }
}

// Whether it's certain that no need lacks more than it did. If a search gave up, that takes every
// need being met.
pub fn Forecast.is_no_worse_than(self, earlier: Forecast) -> Bool {
  claim if result { @adds_no_shortage(earlier) }

  if @was_cut_short or earlier.was_cut_short { return not @has_unmet_need() }

  var lacked = Map<(Name, Name), Int>()
  for at, need in earlier.needs {
    invariant every key, count in lacked {
      any was_at, was in earlier.needs {
        was.job == key.0 and was.part == key.1 and count == earlier.lacks(was_at)
      }
    }

    lacked[(need.job, need.part)] = need.quantity - earlier.covered[at].quantity
  }

  // A need that holds supplied in full isn't among the earlier ones, and lacked nothing.
  every at, need in @needs {
    need.quantity - @covered[at].quantity <= (lacked.get((need.job, need.part)) else 0)
  }
}

// A need that would get less than it does now.
pub data Shortage { need: Need, missing: Count, missing_before: Count }

pub spec fn Shortage.is_about(self, need: Need) -> Bool {
  @need == Need { ..need, quantity: @need.quantity }
}

// The best comes first.
pub table Verdict | word: Str {
  lasts           | "LASTS"
  unsure          | "UNSURE"
  short           | "SHORT"
}

// `was_cut_short` is only about the search that was made for this outlook.
pub data Outlook { verdict: Verdict, shortages: List<Shortage>, was_cut_short: Bool }

// Nothing limits the number of jobs, so a total over them is an i128.
pub fn Outlook.units_lost(self) -> i128 {
  @shortages.sum(shortage => i128(shortage.missing - shortage.missing_before))
}

// Whether this plan gives each need all that it's covered for now, unless a warning says just what
// it would lack.
spec fn Forecast.is_kept_by(self, plan: [List<Fit>], shortages: [Shortage]) -> Bool {
  follows_routes(plan, @covered) and every at, fits in plan {
    count_of(fits) >= @covered[at].quantity or any shortage in shortages {
      shortage.need == @needs[at] and shortage.missing == @needs[at].quantity - count_of(fits)
    }
  }
}

// Whether, with `picks` gone, the jobs can all be supplied at once, but for what the warnings say.
pub spec fn Forecast.warns_enough(self, outlook: Outlook, picks: Amounts, stock: Stock) -> Bool {
  is_flagged = (outlook.verdict is :short) == (outlook.shortages.size > 0)
  is_flagged and any plan: Allocation {
    is_stocked(plan, picks, stock) and @is_kept_by(plan, outlook.shortages)
  }
}

// Whether each warning is about a need that would lose some of its share.
pub spec fn Forecast.warns_only_of_losses(self, shortages: [Shortage]) -> Bool {
  every shortage in shortages {
    any at, need in @needs {
      shortage.need == need
        and shortage.missing_before == @lacks(at)
        and @lacks(at) < shortage.missing <= need.quantity
    }
  }
}

// Whether an outlook without a warning is unsure just when a search gave up and some need looks
// short, since that need might have had a use for what's taken.
pub spec fn Forecast.admits_doubt(self, outlook: Outlook) -> Bool {
  has_doubt = @was_cut_short and any at in 0..@needs.size { @lacks(at) > 0 }
  (outlook.verdict is :unsure) == (outlook.shortages.is_empty() and has_doubt)
}

fn Forecast.shortages_under(self, plan: [List<Fit>]) -> List<Shortage> {
  proved require every fits in plan { count_of(fits) <= max_quantity }
  proved require follows_routes(plan, @covered)
  claim @is_kept_by(plan, result)
  claim @warns_only_of_losses(result)

  var shortages = List<Shortage>()
  for at, need in @needs {
    missing = need.quantity - total_count(plan[at])
    missing_before = need.quantity - @covered[at].quantity
    if missing > missing_before { shortages.push(Shortage { need, missing, missing_before }) }
  }

  shortages
}

fn Forecast.wants_in_full(self) -> List<Want> {
  List.filled_by(@needs.size, at => Want { ..@covered[at], quantity: @needs[at].quantity })
}

// How the jobs fare once `picks` are gone, and what's left is shared out afresh.
pub fn Forecast.after_taking(self, picks: Amounts, stock: Stock, limits: Limits) -> Outlook {
  proved require is_in_stock(stock, picks)
  claim @warns_enough(result, picks, stock)
  claim @warns_only_of_losses(result.shortages)
  claim @admits_doubt(result)
  claim if succeeds { result.was_cut_short == a_search_gave_up() }

  // No need can gain unless an earlier one loses, so first see whether they can all keep their
  // shares. Searching for what they lack already could use up the steps that it takes to show that.
  var effort = Effort(limits.plan)
  plan = if leaves_room_for(@plan, picks, stock) {
    @plan
  } else {
    allocate(stock, picks, @covered, edit effort)
  }

  // A need that loses its part frees its kit. One that's short now may then use that kit, along
  // with a part that a later need was to get.
  var shortages = @shortages_under(plan), fresh_effort = Effort(limits.plan)
  if not shortages.is_empty() and @has_unmet_need() {
    shortages = @shortages_under(allocate(stock, picks, @wants_in_full(), edit fresh_effort))
  }

  verdict: Verdict = if not shortages.is_empty() {
    :short
  } else if @is_in_doubt() {
    :unsure
  } else {
    :lasts
  }

  Outlook { verdict, shortages, was_cut_short: effort.was_cut_short or fresh_effort.was_cut_short }
}

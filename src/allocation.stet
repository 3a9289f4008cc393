// Allots stocked parts to those who want them. It numbers the parts, and the planner does the rest.
import ./combination { Fit, add_picks, have_bounded_routes, needed }
import ./effort { Effort }
import ./parts { Amounts, Count, Name, Stock, is_in_stock, max_stock, units }
import ./planner { Demand, is_a_use, used_by, used_by_all }
import ./routes { Route, needed_for_one }
import ./tally { Tally }

part proofs/allocation

// A quantity, and the routes that can supply it.
pub data Want { routes: List<Route>, quantity: Count }

// What each want gets, in the same order.
pub type Allocation = List<List<Fit>>

// Whether the stock holds every part and adapter in an allocation, on top of those that are taken.
pub spec fn is_stocked(allocation: [List<Fit>], taken: Amounts, stock: Stock) -> Bool {
  every part: Name {
    units(taken, part) + allocation.sum(fits => needed(fits, part)) <= (stock.get(part) else 0)
  }
}

// Whether some stock could hold it. That keeps the arithmetic in range.
pub spec fn could_be_stocked(allocation: [List<Fit>]) -> Bool {
  every part: Name { allocation.sum(fits => needed(fits, part)) <= max_stock }
}

pub spec fn are_bounded(wants: [Want]) -> Bool {
  every want in wants {
    every route in want.routes { route.is_bounded() }
  }
}

spec fn only_uses(fits: [Fit], routes: [Route]) -> Bool {
  every fit in fits {
    any route in routes { identical(fit.route, route) }
  }
}

// Whether each want is only supplied by its own routes.
pub spec fn follows_routes(allocation: [List<Fit>], wants: [Want]) -> Bool {
  allocation.size == wants.size
    and every at, fits in allocation { only_uses(fits, wants[at].routes) }
}

pub fn leaves_room_for(allocation: [List<Fit>], taken: Amounts, stock: Stock) -> Bool {
  proved require is_in_stock(stock, taken) and could_be_stocked(allocation)
  proved require every fits in allocation { have_bounded_routes(fits) }
  claim result == is_stocked(allocation, taken, stock)

  var picks = copy taken
  for done, fits in allocation {
    invariant every part: Name {
      units(picks, part) == units(taken, part) + allocation[..done].sum(each => needed(each, part))
    }

    add_picks(edit picks, fits)
  }

  is_in_stock(stock, picks)
}

// The planner's number for each part.
type Numbers = Map<Name, Size>

fn way_for(route: Route, edit numbers: Numbers) -> Tally {
  proved require route.is_bounded()
  proved require are_distinct(numbers)
  claim are_distinct(numbers) and extends(numbers, old numbers)
  claim stands_for(result, route, numbers)

  var uses = Tally()
  amounts = route.uses()
  for part, count in amounts {
    invariant are_distinct(numbers) and extends(numbers, old numbers)
    invariant every number: Size { 0 <= uses.amount(number) <= planner.max_use }
    invariant every number: Size { number < numbers.size or uses.amount(number) == 0 }
    invariant every name: Name {
      (if _rest.has(name) { 0 } else { units(amounts, name) })
        == if numbers.get(name) is some(number) { uses.amount(number) } else { 0 }
    }

    uses.add(numbers.get_or_insert(part, numbers.size), count)
  }

  uses
}

fn demand_for(want: Want, edit numbers: Numbers) -> Demand {
  proved require every route in want.routes { route.is_bounded() }
  proved require are_distinct(numbers)
  claim are_distinct(numbers) and extends(numbers, old numbers)
  claim all_stand_for(result.ways, want.routes, numbers) and result.quantity == want.quantity

  var ways = List<Tally>()
  for done, route in want.routes {
    invariant all_stand_for(ways, want.routes[..done], numbers)

    ways.push(way_for(route, edit numbers))
  }

  Demand { ways, quantity: want.quantity }
}

fn fits_of(routes: [Route], counts: [Size]) -> List<Fit> {
  proved require counts.size == routes.size
  claim only_uses(result, routes) and result.sum(fit => fit.count) == counts.sum()
  claim every part: Name { needed(result, part) == needed_by(counts, routes, part) }

  var fits = List<Fit>()
  for at, route in routes {
    invariant every part: Name {
      needed(fits, part)
        == range_list(0, at).sum(done => counts[done] * needed_for_one(routes[done], part))
    }

    if counts[at] > 0 { fits.push(Fit { route, count: counts[at] }) }
  }

  fits
}

// Shares out what's left of the stock once `taken` is gone. Earlier wants are served first.
pub fn allocate(stock: Stock, taken: Amounts, wants: [Want], edit effort: Effort) -> Allocation {
  proved require are_bounded(wants)
  proved require is_in_stock(stock, taken)
  claim is_stocked(result, taken, stock)
  claim follows_routes(result, wants)
  claim every at, fits in result { fits.sum(fit => fit.count) <= wants[at].quantity }
  claim if succeeds { effort.has_kept_track(old effort) }
  claim never panics

  var numbers = Numbers(), demands = List<Demand>()
  for done, want in wants {
    invariant are_distinct(numbers) and demands.size == done
    invariant every at, demand in demands {
      all_stand_for(demand.ways, wants[at].routes, numbers)
        and demand.quantity == wants[at].quantity
    }

    demands.push(demand_for(want, edit numbers))
  }

  left = numbers.map((part, _) => (stock.get(part) else 0) - units(taken, part))
  counts = planner.plan(left, demands, edit effort)
  allocation = List.filled_by(wants.size, at => fits_of(wants[at].routes, counts[at]))
  prove every part: Name {
    allocation.sum(fits => needed(fits, part))
      == if numbers.get(part) is some(number) { used_by_all(counts, demands, number) } else { 0 }
  } by {
    prove every at, fits in allocation {
      needed(fits, part)
        == if numbers.get(part) is some(number) {
          used_by(counts[at], demands[at].ways, number)
        } else {
          0
        }
    } by {
      same_by_number(counts[at], demands[at].ways, wants[at].routes, numbers, part)
    }
  }

  allocation
}

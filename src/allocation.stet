// Allots stocked parts to those who want them. The planner proposes, and this module checks.
import ./combination { Fit, add_picks, needed }
import ./effort { Effort }
import ./parts { Amounts, Name, Stock, is_in_stock, units }
import ./planner { Demand }
import ./routes { Route }
import ./tally { Tally }

// A quantity, and the routes that can supply it.
pub data Want { routes: List<Route>, quantity: Size }

// What each want gets, in the same order.
pub type Allocation = List<List<Fit>>

// Whether the stock holds every part and adapter in an allocation, on top of those that are taken.
pub spec fn is_stocked(allocation: [List<Fit>], taken: Amounts, stock: Stock) -> Bool {
  every part: Name {
    units(taken, part) + allocation.sum(fits => needed(fits, part)) <= (stock.get(part) else 0)
  }
}

spec fn only_uses(fits: [Fit], routes: [Route]) -> Bool {
  every fit in fits {
    any route in routes { identical(fit.route, route) }
  }
}

// Whether each want is only supplied by its own routes.
pub spec fn follows_routes(allocation: [List<Fit>], wants: [Want]) -> Bool {
  allocation.size == wants.size
    and every at, fits in allocation { only_uses(fits, wants[at].routes) }
}

pub fn leaves_room_for(allocation: [List<Fit>], taken: Amounts, stock: Stock) -> Bool {
  claim result == is_stocked(allocation, taken, stock)

  var picks = copy taken
  for fits in allocation { add_picks(edit picks, fits) }

  is_in_stock(stock, picks)
}

// Numbers the parts for the planner, and returns its counts for each want's routes.
fn propose(stock: Stock, taken: Amounts, wants: [Want], edit effort: Effort) -> List<List<Size>> {
  var numbers = Map<Name, Size>(), demands = List<Demand>()
  for want in wants {
    var ways = List<Tally>()
    for route in want.routes {
      var uses = Tally()
      for part, count in route.uses() { uses.add(numbers.get_or_insert(part, numbers.size), count) }
      ways.push(uses)
    }

    demands.push(Demand { ways, quantity: want.quantity })
  }

  left = numbers.map((part, _) => stock[part] - units(taken, part))
  planner.plan(left, demands, edit effort)
}

fn fits_of(routes: [Route], counts: [Size]) -> List<Fit> {
  claim only_uses(result, routes)

  var fits = List<Fit>()
  for at, route in routes {
    if counts[at] > 0 { fits.push(Fit { route, count: counts[at] }) }
  }

  fits
}

// Shares out what's left of the stock once `taken` is gone. Earlier wants are served first.
pub fn allocate(stock: Stock, taken: Amounts, wants: [Want], edit effort: Effort) -> Allocation {
  claim is_stocked(result, taken, stock)
  claim follows_routes(result, wants)

  counts = propose(stock, taken, wants, edit effort)
  allocation = List.filled_by(wants.size, at => fits_of(wants[at].routes, counts[at]))
  if not leaves_room_for(allocation, taken, stock) { panic("the planner counted a unit twice") }

  allocation
}

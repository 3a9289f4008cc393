// Follows replacement records from a part number to the stocked parts that can stand in for it.
import ./effort { Effort }
import ./parts { Amounts, Name, Stock, is_in_stock, max_stock, units }
import ./replacement { Replacement, permits }
import ./storeroom { Storeroom }

part proofs/routes

// Records that fork and rejoin can lead to one part with exponentially many sets of adapters.
// Without this limit, those would use up the effort before the parts beyond them were reached.
const max_routes_to_a_part = 16

// One replacement: the position of its record, and the part that it leads to.
pub data Step { record: Size, part: Name }

// A chain of replacements that ends at `part`. The wanted part itself has a route with no steps.
pub data Route { part: Name, steps: List<Step> = [], adapters: Amounts = Map() }

// Whether each step of a route is permitted, and it has the adapters of all its steps.
pub spec fn is_sound(route: Route, records: [Replacement], wanted: Name, machine: Name) -> Bool {
  steps = route.steps
  is_chain = every at, step in steps {
    replaced = if at == 0 { wanted } else { steps[at - 1].part }
    records.get(step.record) is some(record) and permits(record, machine, replaced, step.part)
  }

  has_adapters = every adapter: Name {
    units(route.adapters, adapter) == steps.sum(step => required(records, step, adapter))
  }

  is_chain and route.part == (steps.last()?.part else wanted) and has_adapters
}

// Nothing is offered for a part that no record replaces, however many it replaces itself.
pub proof fn never_in_reverse(route: Route, records: [Replacement], wanted: Name, machine: Name) {
  require is_sound(route, records, wanted, machine)
  require every record in records {
    record.old_part != wanted and not (record.two_way and record.new_part == wanted)
  }

  claim route.part == wanted

  if route.steps.size > 0 { prove records.get(route.steps[0].record) is none }
}

// How many of an adapter a step's record calls for.
spec fn required(records: [Replacement], step: Step, adapter: Name) -> Int {
  record = records.get(step.record) else return 0
  record.adapters.get(adapter) else 0
}

pub spec fn needed_for_one(route: Route, part: Name) -> Int {
  (route.adapters.get(part) else 0) + if part == route.part { 1 } else { 0 }
}

// Whether some stock could hold the adapters for one unit. That keeps the arithmetic in range.
pub spec fn Route.is_bounded(self) -> Bool {
  every adapter: Name { units(@adapters, adapter) <= max_stock }
}

// Everything that comes off the shelf for one unit. A part can also be one of its own adapters.
pub fn Route.uses(self) -> Amounts {
  proved require @is_bounded()
  claim every part: Name { units(result, part) == needed_for_one(self, part) }

  var uses = copy @adapters
  uses.get_or_insert(@part, 0) += 1
  uses
}

// Returns this route with one more step, or none if that record can't be used from here.
fn Route.extended(self, records: [Replacement], at: Size, machine: Name) -> Route? {
  proved require at < records.size and @is_bounded()
  claim every wanted: Name {
    if is_sound(self, records, wanted, machine) and result is some(longer) {
      is_sound(longer, records, wanted, machine)
    }
  }

  claim every fitted: Name {
    (result?.part == fitted) == permits(records[at], machine, @part, fitted)
  }

  claim if result is some(longer) {
    every adapter: Name {
      units(longer.adapters, adapter) == needed_after(self, records[at], adapter)
    }
  }

  part = try records[at].substitute_for(@part, machine)
  adapters = records[at].add_adapters_to(@adapters)
  Route { part, steps: @steps + [Step { record: at, part }], adapters }
}

fn Route.needs_no_more_than(self, other: Route) -> Bool {
  claim result
    == every adapter: Name { units(@adapters, adapter) <= units(other.adapters, adapter) }

  @adapters.all((adapter, count) => count <= units(other.adapters, adapter))
}

// Whether the stock has enough for this many units by one route.
pub spec fn can_supply(stock: Stock, route: Route, quantity: Int) -> Bool {
  every part: Name {
    quantity * needed_for_one(route, part) <= (stock.get(part) else 0)
  }
}

pub spec fn Route.is_as_good_as(self, other: Route) -> Bool {
  @part == other.part
    and every adapter: Name { units(@adapters, adapter) <= units(other.adapters, adapter) }
}

fn only_stocked(take routes: List<Route>, stock: Stock) -> List<Route> {
  proved require every route in routes { route.is_bounded() }
  claim identical(result, stocked_among(old routes, stock))

  var stocked = List<Route>()
  for route in take routes {
    if is_in_stock(stock, route.uses()) { stocked.push(route) }
  }

  stocked
}

// Whether a route is just the part itself, with no adapters.
pub spec fn is_bare(route: Route, part: Name) -> Bool {
  route.part == part and route.adapters.is_empty()
}

// Whether each valid route that's in stock was found, or else one that's as good.
pub spec fn misses_no_route(
  found: [Route],
  room: Storeroom,
  stock: Stock,
  wanted: Name,
  machine: Name,
) -> Bool {
  opaque
  every route: Route {
    if is_sound(route, room.records.replacements, wanted, machine) and can_supply(stock, route, 1) {
      any other in found { other.is_as_good_as(route) }
    }
  }
}

// Returns the routes by which the stock can supply at least one unit, shortest first.
//
// A route is dropped if an earlier one reaches the same part with no more of any adapter. Going
// around a circle of records only adds adapters, so that's where every circle ends.
pub fn find(
  room: Storeroom,
  stock: Stock,
  wanted: Name,
  machine: Name,
  edit effort: Effort,
) -> List<Route> {
  claim every route in result { is_sound(route, room.records.replacements, wanted, machine) }
  claim every route in result { can_supply(stock, route, 1) and route.is_bounded() }

  // A search that misses a substitute says so, and none misses the part itself.
  claim effort.was_cut_short or misses_no_route(result, room, stock, wanted, machine)
  claim if succeeds { effort.has_kept_track(old effort) }
  claim if (stock.get(wanted) else 0) > 0 {
    any route in result { is_bare(route, wanted) }
  }

  claim terminates
  claim never panics

  records = room.records.replacements
  var routes: List<Route> = [Route { part: wanted }], next = 0
  var routes_to = Map<Name, List<Size>>()
  routes_to[wanted] = [0]
  while next < routes.size {
    invariant every route in routes {
      is_sound(route, records, wanted, machine) and route.is_bounded()
    }

    invariant routes.size > 0 and is_bare(routes[0], wanted) and lists_by_part(routes_to, routes)
    invariant effort.has_kept_track(old effort)
    invariant next <= routes.size
    invariant effort.was_cut_short
      or every done in 0..next { is_explored(routes, routes[done], records, machine, stock) }
    decreases routes.size - next + effort.steps_left

    start = copy routes[next]
    spec work_left = routes.size + effort.steps_left
    spec earlier = routes
    spec was_cut_short = effort.was_cut_short
    positions = room.replacements_of(start.part)
    for tried, at in positions {
      invariant every route in routes {
        is_sound(route, records, wanted, machine) and route.is_bounded()
      }

      invariant lists_by_part(routes_to, routes) and starts_with(routes, earlier)
      invariant effort.has_kept_track(old effort)
      invariant if was_cut_short { effort.was_cut_short }
      invariant effort.was_cut_short or every position in positions[..tried] {
        is_followed(routes, start, records[position], machine, stock)
      }

      invariant next < routes.size and routes.size + effort.steps_left <= work_left

      if not effort.spend(1 + start.steps.size + start.adapters.size) { break }
      route = start.extended(records, at, machine) else continue
      if not is_in_stock(stock, route.adapters) { continue }

      edit rivals = routes_to.get_or_insert(route.part, [])
      if rivals.any(rival => routes[rival].needs_no_more_than(route)) { continue }
      if rivals.size >= max_routes_to_a_part {
        effort.cut_short()
        continue
      }

      rivals.push(routes.size)
      routes.push(route)
    }

    prove effort.was_cut_short or is_explored(routes, start, records, machine, stock)
    next += 1
  }

  prove if not effort.was_cut_short { misses_no_route(routes, room, stock, wanted, machine) } by {
    explored_routes_miss_none(routes, room, stock, wanted, machine)
  }

  // A part that has run out was still needed above, since it may have a replacement of its own.
  spec explored = routes
  routes = only_stocked(routes, stock)
  prove can_supply(stock, explored[0], 1) == ((stock.get(wanted) else 0) > 0)
  prove if not effort.was_cut_short { misses_no_route(routes, room, stock, wanted, machine) } by {
    only_stocked_routes_matter(explored, routes, room, stock, wanted, machine)
  }

  routes
}

// Why a search that didn't give up has missed nothing: it followed every record from every route.
part of routes

spec fn lists_by_part(routes_to: Map<Name, List<Size>>, routes: [Route]) -> Bool {
  every part, positions in routes_to {
    every at in positions { at < routes.size and routes[at].part == part }
  }
}

spec fn starts_with(routes: [Route], earlier: [Route]) -> Bool {
  earlier.size <= routes.size and every at, route in earlier { identical(routes[at], route) }
}

// How many of an adapter a route needs if it goes on by one more record.
spec fn needed_after(start: Route, record: Replacement, adapter: Name) -> Int {
  units(start.adapters, adapter) + (record.adapters.get(adapter) else 0)
}

spec fn is_as_good_as_going_on(route: Route, start: Route, record: Replacement) -> Bool {
  every adapter: Name {
    units(route.adapters, adapter) <= needed_after(start, record, adapter)
  }
}

spec fn can_go_on(stock: Stock, start: Route, record: Replacement) -> Bool {
  every adapter: Name {
    needed_after(start, record, adapter) <= (stock.get(adapter) else 0)
  }
}

// Whether going on from `start` by a record would find nothing better than these routes.
spec fn is_followed(
  routes: [Route],
  start: Route,
  record: Replacement,
  machine: Name,
  stock: Stock,
) -> Bool {
  every fitted: Name {
    if permits(record, machine, start.part, fitted) and can_go_on(stock, start, record) {
      any route in routes {
        route.part == fitted and is_as_good_as_going_on(route, start, record)
      }
    }
  }
}

spec fn is_explored(
  routes: [Route],
  start: Route,
  records: [Replacement],
  machine: Name,
  stock: Stock,
) -> Bool {
  every record in records { is_followed(routes, start, record, machine, stock) }
}

// Whether a route is as good as the first `count` of these steps.
spec fn keeps_up(
  route: Route,
  steps: [Step],
  count: Int,
  records: [Replacement],
  wanted: Name,
) -> Bool {
  require 0 <= count <= steps.size

  route.part == (if count == 0 { wanted } else { steps[count - 1].part }) and every adapter: Name {
    units(route.adapters, adapter) <= steps[..count].sum(step => required(records, step, adapter))
  }
}

proof fn some_route_keeps_up(
  routes: [Route],
  goal: Route,
  count: Int,
  room: Storeroom,
  stock: Stock,
  wanted: Name,
  machine: Name,
) {
  records = room.records.replacements

  require routes.size > 0 and is_bare(routes[0], wanted)
  require every start in routes { is_explored(routes, start, records, machine, stock) }
  require is_sound(goal, records, wanted, machine) and can_supply(stock, goal, 1)
  require 0 <= count <= goal.steps.size
  decreases count

  claim any route in routes { keeps_up(route, goal.steps, count, records, wanted) }

  if count == 0 { return }

  some_route_keeps_up(routes, goal, count - 1, room, stock, wanted, machine)
  if routes.first_where(route => keeps_up(route, goal.steps, count - 1, records, wanted))
      is some(start) {
    last = goal.steps[count - 1]
    record = records[last.record]
    prove every adapter: Name {
      needed_after(start, record, adapter)
        <= goal.steps[..count].sum(step => required(records, step, adapter))
        <= needed_for_one(goal, adapter)
    }

    prove permits(record, machine, start.part, last.part) and can_go_on(stock, start, record)
    prove is_followed(routes, start, record, machine, stock)
  }
}

proof fn explored_routes_miss_none(
  routes: [Route],
  room: Storeroom,
  stock: Stock,
  wanted: Name,
  machine: Name,
) {
  records = room.records.replacements

  require routes.size > 0 and is_bare(routes[0], wanted)
  require every start in routes { is_explored(routes, start, records, machine, stock) }

  claim misses_no_route(routes, room, stock, wanted, machine)

  prove every goal: Route {
    if is_sound(goal, records, wanted, machine) and can_supply(stock, goal, 1) {
      any route in routes { route.is_as_good_as(goal) }
    }
  } by {
    some_route_keeps_up(routes, goal, goal.steps.size, room, stock, wanted, machine)
  }
}

spec fn stocked_among(routes: [Route], stock: Stock) -> [Route] {
  routes.filter(route => can_supply(stock, route, 1))
}

proof fn only_stocked_routes_matter(
  all: [Route],
  kept: [Route],
  room: Storeroom,
  stock: Stock,
  wanted: Name,
  machine: Name,
) {
  require misses_no_route(all, room, stock, wanted, machine)
  require identical(kept, stocked_among(all, stock))

  claim misses_no_route(kept, room, stock, wanted, machine)
}

// Follows replacement records from a part number to the stocked parts that can stand in for it.
import ./effort { Effort }
import ./parts { Amounts, Name, is_in_stock, units }
import ./replacement { Replacement, permits }
import ./storeroom { Storeroom }

// Records that fork and rejoin can lead to one part with exponentially many sets of adapters.
// Without this limit, those would use up the effort before the parts beyond them were reached.
const max_routes_to_a_part = 16

// One replacement: the position of its record, and the part that it leads to.
pub data Step { record: Size, part: Name }

// A chain of replacements that ends at `part`. The wanted part itself has a route with no steps.
pub data Route { part: Name, steps: List<Step> = [], adapters: Amounts = Map() }

// Whether each step of a route is permitted, and it has the adapters of all its steps.
pub spec fn is_sound(route: Route, records: [Replacement], wanted: Name, machine: Name) -> Bool {
  steps = route.steps
  is_chain = every at, step in steps {
    replaced = if at == 0 { wanted } else { steps[at - 1].part }
    records.get(step.record) is some(record) and permits(record, machine, replaced, step.part)
  }

  has_adapters = every adapter: Name {
    units(route.adapters, adapter) == steps.sum(step => required(records, step, adapter))
  }

  is_chain and route.part == (steps.last()?.part else wanted) and has_adapters
}

// Nothing is offered for a part that no record replaces, however many it replaces itself.
pub proof fn never_in_reverse(route: Route, records: [Replacement], wanted: Name, machine: Name) {
  require is_sound(route, records, wanted, machine)
  require every record in records {
    record.old_part != wanted and not (record.two_way and record.new_part == wanted)
  }

  claim route.part == wanted

  if route.steps.size > 0 { prove records.get(route.steps[0].record) is none }
}

// How many of an adapter a step's record calls for.
spec fn required(records: [Replacement], step: Step, adapter: Name) -> Int {
  record = records.get(step.record) else return 0
  record.adapters.get(adapter) else 0
}

// Everything that comes off the shelf for one unit. A part can also be one of its own adapters.
pub fn Route.uses(self) -> Amounts {
  claim every part: Name {
    units(result, part) == units(@adapters, part) + if part == @part { 1 } else { 0 }
  }

  var uses = copy @adapters
  uses.get_or_insert(@part, 0) += 1
  uses
}

// Returns this route with one more step, or none if that record can't be used from here.
fn Route.extended(self, records: [Replacement], at: Size, machine: Name) -> Route? {
  claim every wanted: Name {
    if is_sound(self, records, wanted, machine) and result is some(longer) {
      is_sound(longer, records, wanted, machine)
    }
  }

  part = try records[at].substitute_for(@part, machine)
  adapters = records[at].add_adapters_to(@adapters)
  Route { part, steps: @steps + [Step { record: at, part }], adapters }
}

fn Route.needs_no_more_than(self, other: Route) -> Bool {
  @adapters.all((adapter, count) => count <= units(other.adapters, adapter))
}

// Returns the routes by which the stock can supply at least one unit, shortest first.
//
// A route is dropped if an earlier one reaches the same part with no more of any adapter. Going
// around a circle of records only adds adapters, so that's where every circle ends.
pub fn find(room: Storeroom, wanted: Name, machine: Name, edit effort: Effort) -> List<Route> {
  claim every route in result { is_sound(route, room.records.replacements, wanted, machine) }
  claim terminates

  stock = room.records.stock
  records = room.records.replacements
  var routes: List<Route> = [Route { part: wanted }], next = 0
  var routes_to = Map<Name, List<Size>>()
  routes_to[wanted] = [0]
  while next < routes.size {
    invariant every route in routes { is_sound(route, records, wanted, machine) }
    decreases routes.size - next + effort.steps_left

    start = copy routes[next]
    spec work_left = routes.size + effort.steps_left
    for at in room.replacements_of(start.part) {
      invariant next < routes.size and routes.size + effort.steps_left <= work_left

      if not effort.spend(1 + start.steps.size + start.adapters.size) { break }
      route = start.extended(records, at, machine) else continue
      if not is_in_stock(stock, route.adapters) { continue }

      edit rivals = routes_to.get_or_insert(route.part, [])
      if rivals.any(rival => routes[rival].needs_no_more_than(route)) { continue }
      if rivals.size >= max_routes_to_a_part {
        effort.cut_short()
        continue
      }

      rivals.push(routes.size)
      routes.push(route)
    }

    next += 1
  }

  // A part that has run out was still needed above, since it may have a replacement of its own.
  routes.retain(route => is_in_stock(stock, route.uses()))
  routes
}

// Which of the planned jobs' needs a request has to be weighed against.
import time { Date }
import ./parts { Name }
import ./routes { Route, is_sound, needed_for_one }
import ./schedule { Need, planned_needs }
import ./storeroom { Storeroom }

part proofs/competition

// Whether any valid way to supply `wanted` uses a part, to be fitted or as an adapter.
spec fn can_use(room: Storeroom, wanted: Name, machine: Name, part: Name) -> Bool {
  any route: Route {
    is_sound(route, room.records.replacements, wanted, machine) and needed_for_one(route, part) > 0
  }
}

// Whether there's a part that both a need and someone who wants `wanted` could use.
spec fn competes(room: Storeroom, need: Need, wanted: Name, machine: Name) -> Bool {
  any part: Name {
    can_use(room, need.part, need.machine, part) and can_use(room, wanted, machine, part)
  }
}

spec fn can_wait(need: Need, ship: Date?) -> Bool { ship is some(arrival) and need.date > arrival }

spec fn less_holds(need: Need, room: Storeroom) -> Need {
  Need { ..need, quantity: max(need.quantity - room.supplied_to(need), 0) }
}

// The needs for a part's family that can't wait for the ship, in the order that they're served, and
// less what their holds supply.
pub spec fn needs_that_count(room: Storeroom, part: Name, ship: Date?) -> [Need] {
  planned_needs(room.records.jobs)
    .filter(need => room.are_related(need.part, part))
    .filter(need => not can_wait(need, ship))
    .map(need => less_holds(need, room))
    .filter(need => need.quantity > 0)
}

// Whether each need that isn't counted is all supplied by holds, can wait for the ship, or has no
// use for any part that the request or a counted need could use. This doesn't depend on how the
// families are made.
pub spec fn misses_no_rival(counted: [Need], room: Storeroom, part: Name, ship: Date?) -> Bool {
  every need in planned_needs(room.records.jobs) {
    is_apart_from_request = every machine: Name { not competes(room, need, part, machine) }
    is_apart_from_jobs = every other in counted {
      not competes(room, need, other.part, other.machine)
    }

    rest = less_holds(need, room)
    counted.has(rest)
      or rest.quantity == 0
      or can_wait(need, ship)
      or (is_apart_from_request and is_apart_from_jobs)
  }
}

pub fn competing_needs(room: Storeroom, part: Name, ship: Date?) -> List<Need> {
  proved require room.records.stock.has(part)
  claim result == needs_that_count(room, part, ship)
  claim misses_no_rival(result, room, part, ship)

  due = room.related_needs(part).filter(need => need.is_due(ship))
  prove due
    == planned_needs(room.records.jobs)
      .filter(need => room.are_related(need.part, part))
      .filter(need => not can_wait(need, ship))
  unsupplied = due.map(need => room.unsupplied(need))
  prove unsupplied == due.map(need => less_holds(need, room))
  prove every need in unsupplied { room.are_related(need.part, part) }

  // A need that holds supply in full is left out, or the search for its routes would use up steps.
  unsupplied.filter(need => need.quantity > 0)
}

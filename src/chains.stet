// The replacements that a hold was granted by. A later search might not find them again, so the
// hold keeps them. Records have no ids and may change places, so each is known by what it says.
import ./combination { Fit, add_picks, makes_up, needed }
import ./finder { Question }
import ./holds { Hold }
import ./parts { Amounts, Count, Name, Quantity, Stock, is_in_stock, units }
import ./replacement { Replacement }
import ./routes { Route, Step, is_sound }
import ./storeroom { Storeroom }

// One replacement: the part that it leads to, and what each unit needs with it.
pub data Link { part: Name, adapters: Map<Name, Quantity> }

// Some units that were all granted by the same replacements.
pub data Chain { links: List<Link>, count: Count }

pub fn Chain.new(fit: Fit, records: [Replacement]) -> Chain {
  proved require every step in fit.route.steps { step.record < records.size }
  claim never panics

  links =
    fit.route.steps.map(step => Link { part: step.part, adapters: records[step.record].adapters })
  Chain { links, count: fit.count }
}

fn Link.is_given_by(self, record: Replacement, replaced: Name, machine: Name) -> Bool {
  record.substitute_for(replaced, machine) == @part and record.adapters == @adapters
}

// Returns none if today's records don't give the machine every link, or the stock lacks an adapter.
fn Chain.route_today(self, question: Question, room: Storeroom, stock: Stock) -> Route? {
  claim if result is some(found) {
    is_sound(found, room.records.replacements, question.part, question.machine)
      and found.is_bounded()
  }

  records = room.records.replacements
  var route = Route { part: question.part }
  for link in @links {
    invariant is_sound(route, records, question.part, question.machine) and route.is_bounded()

    positions = room.replacements_of(route.part)
    at = try positions.first_where(
      at => link.is_given_by(records[at], route.part, question.machine)
    )
    route.part = link.part
    route.steps.push(Step { record: at, part: link.part })
    route.adapters = records[at].add_adapters_to(route.adapters)
    if not is_in_stock(stock, route.adapters) { return none }
  }

  route
}

// Whether a stock makes up a hold's whole quantity on its machine, just as it was granted.
pub fn fits_as_granted(hold: Hold, room: Storeroom, stock: Stock) -> Bool {
  claim if result {
    any found: List<Fit> {
      makes_up(found, hold.question.quantity, hold.question, room.records.replacements, stock)
    }
  }

  spec var fits = List<Fit>()
  var picks = Amounts(), missing: Count = hold.question.quantity
  for chain in hold.granted_by {
    invariant makes_up(
      fits,
      hold.question.quantity - missing,
      hold.question,
      room.records.replacements,
      stock,
    )
    invariant every part: Name { units(picks, part) == needed(fits, part) }

    route = chain.route_today(hold.question, room, stock) else return false
    fit = Fit { route, count: chain.count }
    spec fits.push(fit)
    add_picks(edit picks, [fit])
    if chain.count > missing or not is_in_stock(stock, picks) { return false }

    missing -= chain.count
  }

  missing == 0
}

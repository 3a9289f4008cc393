// A slow, plain model of the spec, for small storerooms. It tries everything, and calls none of the
// server's code.
import time { Date }
import ./finder { Question }
import ./holds { Hold }
import ./parts { Amounts, Name, Quantity }
import ./records_file { Records }
import ./replacement { Replacement }
import ./samples { today }

// A count for each part, in the order of the stock.
pub type Counts = List<Int>

// What one machine wants.
pub data Order { part: Name, machine: Name, quantity: Int }

pub fn shelf(records: Records) -> Counts { records.stock.map((_, count) => Int(count)) }

pub fn minus(a: Counts, b: Counts) -> Counts { List.filled_by(a.size, i => a[i] - b[i]) }

pub fn plus(records: Records, take counts: Counts, part: Name, count: Int) -> Counts {
  counts[records.stock.keys().find(part) else panic("every part is listed")] += count
  counts
}

// Returns the parts that a record lets a machine use in place of this one.
pub fn substitutes(record: Replacement, part: Name, machine: Name) -> List<Name> {
  if record.machines is some(machines) and not machines.has(machine) { return [] }

  var found = List<Name>()
  if record.old_part == part { found.push(record.new_part) }
  if record.two_way and record.new_part == part { found.push(record.old_part) }
  found
}

// Returns what one unit would use, for each chain of records that doesn't come back on itself.
fn ways(records: Records, chain: List<Name>, machine: Name, adapters: Counts) -> List<Counts> {
  here = chain[chain.size - 1]
  var found: List<Counts> = [plus(records, adapters, here, 1)]
  for record in records.replacements {
    var more = copy adapters
    for adapter, count in record.adapters { more = plus(records, more, adapter, count) }
    for next in substitutes(record, here, machine) {
      if not chain.has(next) { found.append(ways(records, chain + [next], machine, more)) }
    }
  }

  found
}

// Returns every shelf that can be left after filling an order from any of these.
pub fn after_filling(records: Records, take shelves: Set<Counts>, order: Order) -> Set<Counts> {
  all_ways = ways(records, [order.part], order.machine, List.filled(records.stock.size, 0))
  for _ in 0..order.quantity {
    var after = Set<Counts>()
    for before in shelves {
      for way in all_ways {
        left = minus(before, way)
        if left.all(count => count >= 0) { after.add(left) }
      }
    }

    shelves = after
  }

  shelves
}

// Returns the orders, each cut down to what it can get without taking from an earlier one.
pub fn filled(records: Records, start: Counts, take orders: List<Order>) -> List<Order> {
  var shelves = Set.of([start])
  for edit order in orders {
    while after_filling(records, shelves, order).is_empty() { order.quantity -= 1 }
    shelves = after_filling(records, shelves, order)
  }

  orders
}

// The file as it would be without the holds' shares of the stock, which the oldest takes first, and
// without as much of each job's need as those shares make up.
pub fn updated_for(take file: Records, standing: [Hold]) -> Records {
  for hold in standing {
    Question { part, machine, quantity, .. } = hold.question
    share = file.stock.map((name, count) => Int(min(count, hold.picks.get(name) else 0)))
    for at, name in file.stock.keys() { file.stock[name] -= share[at] }

    made_up = filled(file, share, [Order { part, machine, quantity }])[0].quantity
    supplied = Quantity.of(made_up) else continue
    file = samples.updated(file, Question { ..hold.question, quantity: supplied }, Amounts())
  }

  file
}

pub fn next_ship(records: Records) -> Date? {
  records.deliveries.sorted().first_where(day => day > today)
}

// One part of a job that's due: what it lacks now, and what it needs once an option is taken.
pub data Line { job: Name, lacks_now: Int, remaining: Order }

// Returns the lines, earliest first, for a request that may be on behalf of a job.
pub fn job_lines(records: Records, named: Name?, asked: Order) -> List<Line> {
  var jobs = List<Name>(), orders = List<Order>()
  for job in records.jobs.sorted_by(job => job.date) {
    if next_ship(records) is some(ship) and job.date > ship { continue }
    for part, quantity in job.parts {
      jobs.push(job.id)
      orders.push(Order { part, machine: job.machine, quantity })
    }
  }

  now = filled(records, shelf(records), orders)
  List.filled_by(orders.size, at => {
    order = orders[at]
    drawn = if jobs[at] == named and order.part == asked.part { asked.quantity } else { 0 }
    remaining = Order { ..order, quantity: max(order.quantity - drawn, 0) }
    Line { job: jobs[at], lacks_now: order.quantity - now[at].quantity, remaining }
  })
}

// What a line has to get if it's to be no shorter than it is now.
pub fn Line.share(self) -> Order {
  Order { ..@remaining, quantity: max(@remaining.quantity - @lacks_now, 0) }
}

// Whether any job would lack more, if what's left were shared out afresh.
pub fn leaves_a_job_shorter(records: Records, left: Counts, lines: [Line]) -> Bool {
  for at, order in filled(records, left, lines.map(line => line.remaining)) {
    if lines[at].remaining.quantity - order.quantity > lines[at].lacks_now { return true }
  }

  false
}

// What each job that's due lacks of each part.
pub fn lacking(file: Records) -> Map<(Name, Name), Int> {
  lines = job_lines(file, none, Order { part: "A", machine: "TRUCK", quantity: 0 })
  Map.of(lines, line => ((line.job, line.remaining.part), line.lacks_now))
}

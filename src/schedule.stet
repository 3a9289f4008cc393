// Planned maintenance, and which of it has to be done from the stock that's already here.
import json { Json }
import time { Date }
import ./parts { Name, Quantity }

pub data Job is Json { id: Name, machine: Name, date: Date, parts: Map<Name, Quantity> }

// One line of a job's list of parts.
pub data Need { job: Name, machine: Name, date: Date, part: Name, quantity: Size }

pub fn Job.needs(self) -> List<Need> {
  @parts.map((part, quantity) => Need { job: @id, machine: @machine, date: @date, part, quantity })
}

// A ship that's due today isn't the next one. Its cargo may be on the shelf already, and may have
// to last the winter.
pub fn next_delivery(deliveries: [Date], today: Date) -> Date? {
  claim (result is none) == every date in deliveries { date <= today }
  claim if result is some(next) {
    deliveries.has(next)
      and next > today
      and every date in deliveries { date <= today or date >= next }
  }

  deliveries.filter(date => date > today).min_by(date => date)
}

// A job on the ship's own day can't count on its cargo, and an overdue job still needs its parts.
pub fn Need.is_due(self, next_delivery: Date?) -> Bool {
  ship = next_delivery else return true
  @date <= ship
}

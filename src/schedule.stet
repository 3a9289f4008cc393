// Planned maintenance, and which of it has to be done from the stock that's already here.
import json { Json }
import time { Date }
import ./parts { Count, Name, Quantity }

pub data Job is Json { id: Name, machine: Name, date: Date, parts: Map<Name, Quantity> }

// One line of a job's list of parts.
pub data Need { job: Name, machine: Name, date: Date, part: Name, quantity: Count }

// Which need a hold is for.
pub data NeedKey { job: Name, machine: Name, part: Name }

pub fn Need.key(self) -> NeedKey {
  claim result.job == @job and result.machine == @machine and result.part == @part

  NeedKey { job: @job, machine: @machine, part: @part }
}

pub spec fn needs_of(job: Job) -> [Need] {
  job.parts.entry_list().map(line => Need {
    job: job.id,
    machine: job.machine,
    date: job.date,
    part: line.key,
    quantity: line.value,
  })
}

pub fn by_date(jobs: [Job]) -> List<Job> {
  claim is_permutation(result, jobs)
  claim every at in 1..result.size { result[at - 1].date <= result[at].date }

  jobs.sorted_by(job => job.date)
}

// Every line of every job, by date and then in the file's order.
pub spec fn planned_needs(jobs: [Job]) -> [Need] {
  claim every job in jobs {
    every part, quantity in job.parts {
      result.has(Need { job: job.id, machine: job.machine, date: job.date, part, quantity })
    }
  }

  claim every need in result {
    any job in jobs {
      need.job == job.id
        and need.machine == job.machine
        and need.date == job.date
        and job.parts.get(need.part) == need.quantity
    }
  }

  by_date(jobs).flat_map(job => needs_of(job))
}

pub fn Job.needs(self) -> List<Need> {
  claim result == needs_of(self)

  @parts.map((part, quantity) => Need { job: @id, machine: @machine, date: @date, part, quantity })
}

// Whether this is the earliest ship after today, or none if there's no such ship.
pub spec fn is_next_delivery(ship: Date?, deliveries: [Date], today: Date) -> Bool {
  next = ship else return every date in deliveries { date <= today }
  deliveries.has(next)
    and next > today
    and every date in deliveries { date <= today or date >= next }
}

// A ship that's due today isn't the next one. Its cargo may be on the shelf already, and may have
// to last the winter.
pub fn next_delivery(deliveries: [Date], today: Date) -> Date? {
  claim is_next_delivery(result, deliveries, today)

  deliveries.filter(date => date > today).min_by(date => date)
}

// A job on the ship's own day can't count on its cargo, and an overdue job still needs its parts.
pub fn Need.is_due(self, next_delivery: Date?) -> Bool {
  claim result == not (next_delivery is some(arrival) and arrival < @date)

  ship = next_delivery else return true
  @date <= ship
}

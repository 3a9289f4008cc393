// Holds a reply's text against the numbered rules in NOTES.md. It calls none of the server's code.
import ./finder { Question }
import ./handheld { FitLine, Offer, Reply }
import ./model { Counts, Line, Order, plus }
import ./records_file { Records }

fn nothing(records: Records) -> Counts { List.filled(records.stock.size, 0) }

// Returns the adapters that a FIT line's units would need, for each choice of records that leads
// along its chain of parts.
fn adapter_choices(records: Records, asked: Order, fit: FitLine) -> List<Counts> {
  var choices: List<Counts> = [nothing(records)], here = copy asked.part
  if fit.part == here and fit.via.is_empty() { return choices }

  for next in fit.via + [fit.part] {
    var longer = List<Counts>()
    for record in records.replacements {
      if not model.substitutes(record, here, asked.machine).has(next) { continue }
      for choice in choices {
        var more = copy choice
        for kit, count in record.adapters { more = plus(records, more, kit, count * fit.count) }
        longer.push(more)
      }
    }

    choices = longer
    here = next
  }

  choices
}

// Rules 1 to 3. Returns all that the FIT lines use.
fn expect_valid_fits(records: Records, asked: Order, offer: Offer) -> Counts {
  expect offer.fits.sum(fit => fit.count) == asked.quantity

  var used = nothing(records)
  for fit in offer.fits {
    var adapters = nothing(records)
    for (kit, count) in fit.adapters {
      adapters = plus(records, adapters, kit, count)
      used = plus(records, used, kit, count)
    }

    expect fit.count > 0 and adapter_choices(records, asked, fit).has(adapters)
    used = plus(records, used, fit.part, fit.count)
  }

  used
}

// Rule 4, within a combination. Returns all that the TAKE lines pick.
fn expect_stocked_picks(records: Records, offer: Offer) -> Counts {
  var picked = nothing(records)
  for line in offer.takes {
    expect offer.takes.count(other => other.part == line.part) == 1
    expect 0 < line.count <= line.on_shelf and line.on_shelf == records.stock[line.part]
    picked = plus(records, picked, line.part, line.count)
  }

  picked
}

// The WARN lines that are due if only `left` stays on the shelf, and is shared out afresh.
fn due_warnings(records: Records, left: Counts, lines: [Line]) -> List<Text> {
  outcome = model.filled(records, left, lines.map(line => line.remaining))
  var warnings = List<Text>()
  for at, line in lines {
    Order { part, machine, quantity } = line.remaining
    lacks = quantity - outcome[at].quantity
    if lacks <= line.lacks_now { continue }

    job = records.jobs.first_where(job => job.id == line.job) else panic("a line has a job")
    warnings.push(
      "WARN {job.id} {machine} {job.date} lacks {lacks} of {quantity} {part} was {line.lacks_now}"
    )
  }

  warnings
}

// Rule 5, and rule 4 between a combination and the jobs.
fn expect_true_verdict(records: Records, left: Counts, lines: [Line], offer: Offer) {
  is_harmful = model.leaves_a_job_shorter(records, left, lines)
  expect offer.verdict == if is_harmful { "SHORT" } else { "LASTS" }
  expect offer.warnings == due_warnings(records, left, lines)
}

// What's left of those rules where a search gave up: LASTS can still be trusted.
fn expect_safe_verdict(records: Records, left: Counts, lines: [Line], offer: Offer) {
  expect ["LASTS", "UNSURE", "SHORT"].has(offer.verdict)
  expect (offer.verdict == "SHORT") == (offer.warnings.size > 0)
  if offer.verdict == "LASTS" { expect_true_verdict(records, left, lines, offer) }
}

// Nothing that the stock could make up is withheld, and a harmless option comes first.
fn expect_best_offer(records: Records, asked: Order, lines: [Line], reply: Reply) {
  shelf = model.shelf(records)
  expect (reply.available else asked.quantity) == model.filled(records, shelf, [asked])[0].quantity

  everything = lines.map(line => line.share()) + [asked]
  can_be_harmless = model.filled(records, shelf, everything) == everything
  expect can_be_harmless == (reply.offers.first()?.verdict == "LASTS")
}

// The request's tag has to be t1.
pub fn expect_rules_kept(records: Records, question: Question, text: Str) {
  reply = handheld.read_reply(text)
  status = if reply.offers.is_empty() { "NONE" } else { "OK" }
  ship = model.next_ship(records).map(day => "{day}") else "none"
  expect reply.heading == "{status} t1 as-of 1970-01-01T00:00:00Z next-ship {ship}"
  expect reply.offers.is_empty() == (reply.available is not none)
  expect (reply.available else 0) < question.quantity

  asked = Order { part: question.part, machine: question.machine, quantity: question.quantity }
  lines = model.job_lines(records, question.job, asked)
  for offer in reply.offers {
    used = expect_valid_fits(records, asked, offer)
    expect expect_stocked_picks(records, offer) == used

    left = model.minus(model.shelf(records), used)
    expect_safe_verdict(records, left, lines, offer)
    if reply.is_complete { expect_true_verdict(records, left, lines, offer) }
  }

  if reply.is_complete { expect_best_offer(records, asked, lines, reply) }
}

// Decides whether a hold can move to another machine or job.
import time { Date }
import ./combination { Fit, makes_up }
import ./competition { competing_needs }
import ./effort { Limits }
import ./forecast { Forecast }
import ./holds { Change, Hold, Place }
import ./parts { Name, Stock, StockLevel, units }
import ./refusals { Refusal }
import ./schedule { Need, next_delivery }
import ./storeroom { Storeroom }
import ./supply { Supply }

pub data MoveRequest { name: Name, place: Place }

// Whether a hold's quantity can be made up on its machine, from its pick list alone.
spec fn has_parts_that_suit(hold: Hold, room: Storeroom) -> Bool {
  any boxed: Stock {
    is_held = every part: Name { (boxed.get(part) else 0) <= units(hold.picks, part) }
    is_held and any fits: List<Fit> {
      makes_up(fits, hold.question.quantity, hold.question, room.records.replacements, boxed)
    }
  }
}

// It's judged by its whole pick list, so it can move while some of its parts are missing.
fn suits_its_machine(hold: Hold, room: Storeroom, limits: Limits) -> Bool {
  claim if result { has_parts_that_suit(hold, room) }

  var boxed = Stock()
  for part, count in hold.picks { boxed[part] = StockLevel.of(count) else return false }
  prove every part: Name { (boxed.get(part) else 0) <= units(hold.picks, part) }
  Supply(hold, boxed, room, limits).count == hold.question.quantity
}

// Whether a hold is for one of these needs, and may supply more of it than was found.
fn supply_was_cut_short(room: Storeroom, name: Name, needs: [Need]) -> Bool {
  supply = room.supply_of(name) else return false
  supply.was_cut_short and needs.any(need => supply.question.is_for(need))
}

// Whether no need in a part's family lacks more once the named hold has moved. It isn't only its
// old job that can lose: that job may take a later one's share, and the new job's share may free a
// kit.
fn spares_every_job(
  before: Storeroom,
  after: Storeroom,
  name: Name,
  part: Name,
  ship: Date?,
  limits: Limits,
) -> Bool {
  proved require before.records.stock.has(part) and after.records.stock.has(part)

  needs_before = competing_needs(before, part, ship)
  needs_after = competing_needs(after, part, ship)
  changes_no_need = needs_after == needs_before
    and not supply_was_cut_short(before, name, needs_before)
    and not supply_was_cut_short(after, name, needs_after)
  changes_no_need
    or Forecast(after, needs_after, limits).is_no_worse_than(Forecast(before, needs_before, limits))
}

// Returns the change to make, or none if the hold is there already.
pub fn decide(room: Storeroom, request: MoveRequest, today: Date, limits: Limits) -> Change?
    fails Refusal {
  claim if succeeds and result is some(change) {
    room.allows(change) and change == :move(request.name, request.place)
  }

  // Asking again succeeds, and changes nothing.
  claim if room.holds.standing.get(request.name) is some(hold)
      and hold.question.machine == request.place.machine
      and hold.question.job == request.place.job {
    succeeds and result is none
  }

  // A machine is never given parts that it can't use, or that lack an adapter.
  claim if succeeds and result is not none and room.holds.standing.get(request.name) is some(hold) {
    has_parts_that_suit(hold.moved_to(request.place), room)
  }

  // No job is left shorter than it was.
  claim if succeeds
      and result is some(change)
      and room.holds.standing.get(request.name) is some(hold) {
    next_ship = next_delivery(room.records.deliveries, today)
    after = room.after(change, limits)
    needs_before = competing_needs(room, hold.question.part, next_ship)
    needs_after = competing_needs(after, hold.question.part, next_ship)
    changes_no_need = needs_after == needs_before
      and not supply_was_cut_short(room, request.name, needs_before)
      and not supply_was_cut_short(after, request.name, needs_after)
    changes_no_need
      or Forecast(after, needs_after, limits).adds_no_shortage(Forecast(room, needs_before, limits))
  }

  MoveRequest { name, place } = request
  hold = room.holds.standing.get(name) else fail :unknown_hold
  if hold.is_at(place) { return none }

  moved = hold.moved_to(place)
  moved.question.check(room)
  if not suits_its_machine(moved, room, limits) { fail :not_offered }

  change = Change.move(name, place)
  ship = next_delivery(room.records.deliveries, today)
  room_after = room.after(change, limits)
  if not spares_every_job(room, room_after, name, moved.question.part, ship, limits) {
    fail :would_not_last
  }

  change
}

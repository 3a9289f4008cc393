// Decides whether a hold can move to another machine or job.
import time { Date }
import ./allocation { Want, allocate }
import ./combination { total_count }
import ./competition { competing_needs }
import ./effort { Effort, Limits }
import ./forecast { Forecast }
import ./holds { Change, Hold, Place }
import ./parts { Amounts, Name, Stock, StockLevel }
import ./protocol { Reply, refusal }
import ./routes
import ./schedule { next_delivery }
import ./storeroom { Storeroom }

pub data MoveRequest { name: Name, place: Place }

// Reads `name machine [job]`.
pub fn parse_request(words: [Str]) -> MoveRequest? {
  [name, ..] = words else return none
  MoveRequest { name: try Name.of(name), place: try protocol.parse_place(words[1..]) }
}

// Whether a hold's pick list makes up its quantity on its machine. It's planned as if the pick list
// were the whole stock, so what's on the shelf makes no difference.
fn suits_its_machine(hold: Hold, room: Storeroom, limits: Limits) -> Bool {
  var boxed = Stock()
  for part, count in hold.picks { boxed[part] = StockLevel.of(count) else return false }

  question = hold.question
  var route_effort = Effort(limits.own_routes), mix_effort = Effort(limits.mix)
  found = routes.find(room, boxed, question.part, question.machine, edit route_effort)
  want = Want { routes: found, quantity: question.quantity }
  fits = allocate(boxed, Amounts(), [want], edit mix_effort)[0]
  total_count(fits) == question.quantity
}

// Whether no need in a part's family lacks more afterward. It isn't only the hold's old job that
// can lose: that job may take a later one's share, and the new job's share may free a kit.
fn spares_every_job(
  before: Storeroom,
  after: Storeroom,
  part: Name,
  ship: Date?,
  limits: Limits,
) -> Bool {
  proved require before.records.stock.has(part) and after.records.stock.has(part)

  needs_before = competing_needs(before, part, ship)
  needs_after = competing_needs(after, part, ship)
  needs_after == needs_before
    or Forecast(after, needs_after, limits).is_no_worse_than(Forecast(before, needs_before, limits))
}

fn moved_line(tag: Name, name: Name) -> Text { "OK {tag} moved {name}\n" }

pub fn reply_to_move(
  room: Storeroom,
  tag: Name,
  request: MoveRequest,
  today: Date,
  limits: Limits,
) -> Reply {
  MoveRequest { name, place } = request
  hold = room.holds.standing.get(name) else return refusal(tag, "unknown_hold")
  if hold.is_at(place) { return Reply { tag, text: moved_line(tag, name) } }

  moved = hold.moved_to(place)
  moved.question.check(room) catch why { return refusal(tag, why.name) }
  if not suits_its_machine(moved, room, limits) { return refusal(tag, "not_offered") }

  change = Change.move(name, place)
  ship = next_delivery(room.records.deliveries, today)
  if not spares_every_job(room, room.after(change), moved.question.part, ship, limits) {
    return refusal(tag, "would_not_last")
  }

  Reply { tag, text: moved_line(tag, name), change }
}

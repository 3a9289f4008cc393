// Decides whether a hold can move to another machine or job.
import ./allocation { Want, allocate }
import ./combination { total_count }
import ./effort { Effort, Limits }
import ./holds { Hold, Place }
import ./parts { Amounts, Name, Stock, StockLevel }
import ./protocol { Reply, refusal }
import ./routes
import ./storeroom { Storeroom }

pub data MoveRequest { name: Name, place: Place }

// Reads `name machine [job]`.
pub fn parse_request(words: [Str]) -> MoveRequest? {
  [name, ..] = words else return none
  MoveRequest { name: try Name.of(name), place: try protocol.parse_place(words[1..]) }
}

// Whether a hold's pick list makes up its quantity on its machine. It's planned as if the pick list
// were the whole stock, so what's on the shelf makes no difference.
fn suits_its_machine(hold: Hold, room: Storeroom, limits: Limits) -> Bool {
  var boxed = Stock()
  for part, count in hold.picks { boxed[part] = StockLevel.of(count) else return false }

  question = hold.question
  var route_effort = Effort(limits.own_routes), mix_effort = Effort(limits.mix)
  found = routes.find(room, boxed, question.part, question.machine, edit route_effort)
  want = Want { routes: found, quantity: question.quantity }
  fits = allocate(boxed, Amounts(), [want], edit mix_effort)[0]
  total_count(fits) == question.quantity
}

fn moved_line(tag: Name, name: Name) -> Text { "OK {tag} moved {name}\n" }

pub fn reply_to_move(room: Storeroom, tag: Name, request: MoveRequest, limits: Limits) -> Reply {
  MoveRequest { name, place } = request
  hold = room.holds.standing.get(name) else return refusal(tag, "unknown_hold")
  if hold.is_at(place) { return Reply { tag, text: moved_line(tag, name) } }

  moved = hold.moved_to(place)
  moved.question.check(room) catch why { return refusal(tag, why.name) }
  if not suits_its_machine(moved, room, limits) { return refusal(tag, "not_offered") }

  Reply { tag, text: moved_line(tag, name), change: :move(name, place) }
}

// Decides whether a hold can move to another machine or job.
import ./holds { Place }
import ./parts { Name }
import ./protocol { Reply, refusal }
import ./storeroom { Storeroom }

pub data MoveRequest { name: Name, place: Place }

// Reads `name machine [job]`.
pub fn parse_request(words: [Str]) -> MoveRequest? {
  [name, ..] = words else return none
  MoveRequest { name: try Name.of(name), place: try protocol.parse_place(words[1..]) }
}

fn moved_line(tag: Name, name: Name) -> Text { "OK {tag} moved {name}\n" }

pub fn reply_to_move(room: Storeroom, tag: Name, request: MoveRequest) -> Reply {
  MoveRequest { name, place } = request
  hold = room.holds.standing.get(name) else return refusal(tag, "unknown_hold")
  if hold.is_at(place) { return Reply { tag, text: moved_line(tag, name) } }

  moved = hold.moved_to(place)
  moved.question.check(room) catch why { return refusal(tag, why.name) }

  Reply { tag, text: moved_line(tag, name), change: :move(name, place) }
}

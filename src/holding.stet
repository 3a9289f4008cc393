// Replies to the requests about holds, and works out how they'd change the holds.
import time { Date }
import ./effort { Limits }
import ./finder { Question }
import ./holds { Hold }
import ./parts { Amounts, Name, max_stock }
import ./protocol { Reply, parse_question, refusal }
import ./storeroom { Storeroom }

pub data HoldRequest { name: Name, question: Question, picks: Amounts, is_forced: Bool }

// Adapters are for each unit, so a pick list can have more of one than any quantity.
type PickCount = Int where 1 <= it <= max_stock

fn parse_picks(words: [Str]) -> Amounts? {
  var picks = Amounts()
  for line in words.chunks(3) {
    ["TAKE", count, word] = line else return none
    part = try Name.of(word)
    if picks.has(part) { return none }
    picks[part] = try PickCount.of(try count.parse_digits(10))
  }

  picks
}

// Reads the words that follow the tag of a HOLD or a FORCE.
pub fn parse_request(words: [Str], is_forced: Bool) -> HoldRequest? {
  // A job may be named TAKE, so only the number of words tells whether there is one.
  picks_start = if words.size % 3 == 1 { 4 } else { 5 }
  if words.size <= picks_start { return none }

  HoldRequest {
    name: try Name.of(words[0]),
    question: try parse_question(words[1..picks_start]),
    picks: try parse_picks(words[picks_start..]),
    is_forced,
  }
}

fn held_lines(tag: Name, name: Name, hold: Hold) -> Text { "OK {tag} held {name}\n{hold.lines}" }

pub fn reply_to_hold(
  room: Storeroom,
  tag: Name,
  request: HoldRequest,
  today: Date,
  limits: Limits,
) -> Reply {
  HoldRequest { name, question, picks, is_forced } = request
  if room.holds.standing.get(name) is some(hold)
      and hold.question == question
      and hold.picks == picks {
    return Reply { text: held_lines(tag, name, hold.value) }
  }

  if room.holds.is_used(name) { return refusal(tag, "name_used") }

  answer = finder.answer(room, question, today, limits) catch why { return refusal(tag, why.name) }
  page = protocol.lay_out(room, tag, answer) else return refusal(tag, "reply_too_large")
  at = page.shown.first_where(at => answer.options[at].combination.picks == picks)
    else return refusal(tag, "not_offered")
  option = answer.options[at]
  if option.outlook.verdict is not :lasts and not is_forced {
    return refusal(tag, "would_not_last")
  }

  hold = Hold { question, picks, lines: protocol.option_lines(room, 1, option) + page.end_line }
  var after = copy room.holds.value
  after.add(name, hold)
  Reply { text: held_lines(tag, name, hold), new_holds: Frozen.of(after) }
}

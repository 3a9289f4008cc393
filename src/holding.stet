// Replies to the requests about holds, and works out how they'd change the holds.
import time { Date }
import ./chains { Chain }
import ./effort { Limits }
import ./finder { Question }
import ./forecast { rests_on_a_search_that_gave_up }
import ./holds { Hold, Holds }
import ./parts { Amounts, Name, max_stock }
import ./protocol { Reply, parse_question, refusal, usual_reply_size }
import ./storeroom { Storeroom }

pub data HoldRequest { name: Name, question: Question, picks: Amounts, is_forced: Bool }

// Adapters are for each unit, so a pick list can have more of one than any quantity.
type PickCount = Int where 1 <= it <= max_stock

fn parse_picks(words: [Str]) -> Amounts? {
  var picks = Amounts()
  for line in words.chunks(3) {
    ["TAKE", count, word] = line else return none
    part = try Name.of(word)
    if picks.has(part) { return none }
    picks[part] = try PickCount.of(try count.parse_digits(10))
  }

  picks
}

// Reads the words that follow the tag of a HOLD or a FORCE.
pub fn parse_request(words: [Str], is_forced: Bool) -> HoldRequest? {
  // A job may be named TAKE, so only the number of words tells whether there is one.
  picks_start = if words.size % 3 == 1 { 4 } else { 5 }
  if words.size <= picks_start { return none }

  HoldRequest {
    name: try Name.of(words[0]),
    question: try parse_question(words[1..picks_start]),
    picks: try parse_picks(words[picks_start..]),
    is_forced,
  }
}

fn held_lines(tag: Name, name: Name, lines: Str) -> Text { "OK {tag} held {name}\n{lines}" }

pub fn reply_to_hold(
  room: Storeroom,
  tag: Name,
  request: HoldRequest,
  today: Date,
  limits: Limits,
) -> Reply {
  // What's held is what was asked for, under a new name and from free units. It's an option in the
  // answer to that question, and one that LASTS unless it's forced.
  claim if result.change is some(change) {
    room.allows(change)
      and change is :add(added, hold)
      and added == request.name
      and hold.question == request.question
      and hold.picks == request.picks
  }

  claim if result.change is not none {
    finder.answer(room, request.question, today, limits) returns answer
      and any option in answer.options {
        option.combination.picks == request.picks
          and (request.is_forced or option.outlook.verdict is :lasts)
      }
  }

  // Until the hold has moved, asking again changes nothing, and gets the lines that were first
  // sent.
  claim if result.change is some(:add(added, hold)) {
    hold.lines is some(lines) and result.text == held_lines(tag, added, lines)
  }

  claim if room.holds.standing.get(request.name) is some(hold)
      and hold.lines is some(lines)
      and hold.question == request.question
      and hold.picks == request.picks {
    result.change is none and result.text == held_lines(tag, request.name, lines)
  }

  claim if room.holds.standing.get(request.name) is some(hold) and hold.lines is none {
    result.change is none and result.text == refusal(tag, :name_used).text
  }

  claim if succeeds and rests_on_a_search_that_gave_up() {
    result.text.ends_with("END incomplete\n") or result.text.starts_with("ERROR ")
  }

  HoldRequest { name, question, picks, is_forced } = request
  if room.holds.standing.get(name) is some(hold)
      and hold.lines is some(lines)
      and hold.question == question
      and hold.picks == picks {
    return Reply { tag, text: held_lines(tag, name, lines) }
  }

  if room.holds.is_used(name) { return refusal(tag, :name_used) }

  answer = finder.answer(room, question, today, limits) catch why { return refusal(tag, why) }
  page = protocol.lay_out(room, tag, answer) else return refusal(tag, :reply_too_large)
  at = page.shown.first_where(at => answer.options[at].combination.picks == picks)
    else return refusal(tag, :not_offered)
  option = answer.options[at]
  if option.outlook.verdict is not :lasts and not is_forced { return refusal(tag, :would_not_last) }

  lines = protocol.option_lines(room, 1, option) + page.end_line
  prove every fit in option.combination.fits {
    every step in fit.route.steps { step.record < room.records.replacements.size }
  }

  granted_by = option.combination.fits.map(fit => Chain(fit, room.records.replacements))
  hold = Hold { question, picks, lines, granted_by }
  Reply { tag, text: held_lines(tag, name, lines), change: :add(name, hold) }
}

pub fn reply_to_release(holds: Holds, tag: Name, name: Name) -> Reply {
  claim if holds.standing.has(name) {
    result.change is some(:end(names)) and names == [name]
  } else {
    result.change is none
  }

  text = "OK {tag} released {name}\n"
  if holds.ended.has(name) { return Reply { tag, text } }
  if not holds.standing.has(name) { return refusal(tag, :unknown_hold) }

  Reply { tag, text, change: :end([name]) }
}

fn holder_line(name: Name, count: Size, question: Question) -> Text {
  job = question.job.map(id => " {id}") else ""
  "HOLD {name} {count} {question.machine}{job}\n"
}

// Lists all of the lines if they fit, or else as many as leave room to count the rest.
fn listing(heading: Str, lines: [Text]) -> Text {
  whole = "{heading}{lines.join("")}END\n"
  if whole.size <= usual_reply_size { return whole }

  var text = copy heading, rest = lines.size
  for line in lines {
    if text.size + line.size + more_lines(rest - 1).size > usual_reply_size { break }
    text.add(line)
    rest -= 1
  }

  text + more_lines(rest)
}

fn more_lines(count: Int) -> Text { "MORE-HOLDS {count}\nEND\n" }

pub fn reply_to_holds(room: Storeroom, tag: Name, part: Name) -> Reply {
  stock = room.records.stock.get(part) else return refusal(tag, :unknown_part)

  var lines = List<Text>(), held = i128(0)
  for name, hold in room.holds.standing {
    count = hold.picks.get(part) else continue
    lines.push(holder_line(name, count, hold.question))
    held += count
  }

  Reply { tag, text: listing("OK {tag} stock {stock} held {held}\n", lines) }
}

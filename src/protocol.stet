// Turns a request's datagram into a reply's. README.md describes both, and no other module reads or
// writes their text.
import time { Date }
import ./combination { Fit }
import ./effort { Limits }
import ./finder { Answer, Option, Question }
import ./forecast { Shortage, rests_on_a_search_that_gave_up }
import ./holding { HoldRequest }
import ./holds { Change, Holds, Place }
import ./moving { MoveRequest }
import ./parts { Amounts, Name, Quantity, max_stock }
import ./refusals { Refusal }
import ./schedule { Need }
import ./storeroom { Storeroom }

// Only a request with a pick list may be longer than usual.
const usual_request_size = 512
pub const max_request_size = 1400

// A reply of this size crosses an ordinary network in one piece.
const usual_reply_size = 1400
const max_reply_size = 60_000

const max_warnings = 10

// Room for a reply's last line.
const max_end_size = 32

// ## Reading a request

pub table Verb | word: Str | max_size: Int {
  find         | "FIND"    | usual_request_size
  hold         | "HOLD"    | max_request_size
  force        | "FORCE"   | max_request_size
  holds        | "HOLDS"   | usual_request_size
  release      | "RELEASE" | usual_request_size
  move         | "MOVE"    | usual_request_size
}

pub type Request =
  | find(Question)
  | hold(HoldRequest)
  | holds(Name)
  | release(Name)
  | move(MoveRequest)
  | malformed(Verb)

pub data Message { tag: Name, request: Request }

// Returns the name of the hold that a well-formed request asks to make, move or release.
pub fn Message.hold_to_change(self) -> Name? {
  match @request {
    :hold(request) => request.name
    :move(request) => request.name
    :release(name) => name
    :find(_) | :holds(_) | :malformed(_) => none
  }
}

// Reads `machine [job]`.
fn parse_place(words: [Str]) -> Place? {
  match words {
    [machine] => Place { machine: try Name.of(machine), job: none }
    [machine, job] => Place { machine: try Name.of(machine), job: try Name.of(job) }
    else => none
  }
}

// Reads `part quantity machine [job]`.
fn parse_question(words: [Str]) -> Question? {
  [part, quantity, ..] = words else return none
  Place { machine, job } = try parse_place(words[2..])
  Question {
    part: try Name.of(part),
    quantity: try Quantity.of(try quantity.parse_digits(10)),
    machine,
    job,
  }
}

fn parse_name(words: [Str]) -> Name? {
  [word] = words else return none
  Name.of(word)
}

// Adapters are for each unit, so a pick list can have more of one than any quantity.
type PickCount = Int where 1 <= it <= max_stock

fn parse_picks(words: [Str]) -> Amounts? {
  var picks = Amounts()
  for line in words.chunks(3) {
    ["TAKE", count, word] = line else return none
    part = try Name.of(word)
    if picks.has(part) { return none }
    picks[part] = try PickCount.of(try count.parse_digits(10))
  }

  picks
}

// Reads `name part quantity machine [job] TAKE n part ...`.
fn parse_hold(words: [Str], is_forced: Bool) -> HoldRequest? {
  // A job may be named TAKE, so only the number of words tells whether there is one.
  picks_start = if words.size % 3 == 1 { 4 } else { 5 }
  if words.size <= picks_start { return none }

  HoldRequest {
    name: try Name.of(words[0]),
    question: try parse_question(words[1..picks_start]),
    picks: try parse_picks(words[picks_start..]),
    is_forced,
  }
}

// Reads `name machine [job]`.
fn parse_move(words: [Str]) -> MoveRequest? {
  [name, ..] = words else return none
  MoveRequest { name: try Name.of(name), place: try parse_place(words[1..]) }
}

// Reads the words that follow the tag.
fn parse_request(verb: Verb, words: [Str]) -> Request? {
  match verb {
    :find => :find(try parse_question(words))
    :hold | :force => :hold(try parse_hold(words, is_forced: verb is :force))
    :holds => :holds(try parse_name(words))
    :release => :release(try parse_name(words))
    :move => :move(try parse_move(words))
  }
}

// Whether a datagram begins with a request's word and a tag, and isn't too long for that request.
spec fn is_request(datagram: [u8]) -> Bool {
  words = datagram.utf8_lossy().word_list()
  if words.size < 2 { return false }

  is_short = (words[0] == "FIND"
      or words[0] == "HOLDS"
      or words[0] == "RELEASE"
      or words[0] == "MOVE")
    and datagram.size <= 512
  is_long = (words[0] == "HOLD" or words[0] == "FORCE") and datagram.size <= 1400
  (is_short or is_long) and words[1].size <= 64 and every byte in words[1] { '!' <= byte <= '~' }
}

// Returns none for a datagram that gets no reply. No reply begins as a request does, so a forged
// sender can't set two servers answering each other forever.
pub fn parse_message(datagram: [u8]) -> Message? {
  claim (result is not none) == is_request(datagram)
  claim if result?.request is some(request) and request is not :malformed(_) {
    first_word = datagram.utf8_lossy().word_list().first()
    (request is :find(_)) == (first_word == "FIND")
      and (request is :move(_)) == (first_word == "MOVE")
  }

  claim terminates
  claim never panics

  text = datagram.utf8_lossy()
  words = text.words().list()
  [verb_word, tag_word, ..] = words[..] else return none
  verb = try Verb.all.first_where(verb => verb.word == verb_word)
  tag = try Name.of(tag_word)
  if datagram.size > verb.max_size { return none }

  Message { tag, request: parse_request(verb, words[2..]) else :malformed(verb) }
}

// ## Writing an answer

fn fit_line(fit: Fit) -> Text {
  proved require fit.route.is_bounded()

  var line = "FIT {fit.count} {fit.route.part}"
  if fit.route.steps.size > 1 {
    line.add(" via")
    for step in fit.route.steps[..fit.route.steps.size - 1] { line.add(" {step.part}") }
  }

  if not fit.route.adapters.is_empty() {
    line.add(" with")
    for adapter, count in fit.route.adapters { line.add(" {fit.count * count} {adapter}") }
  }

  "{line}\n"
}

fn warning_line(shortage: Shortage) -> Text {
  Need { job, machine, date, part, quantity } = shortage.need
  "WARN {job} {machine} {date} lacks {shortage.missing} of {quantity} {part} was {shortage.missing_before}\n"
}

fn option_lines(room: Storeroom, number: Int, option: Option) -> Text {
  var lines = "OPTION {number} {option.outlook.verdict.word}\n"
  for fit in option.combination.fits { lines.add(fit_line(fit)) }
  for part, count in option.combination.picks {
    lines.add("TAKE {count} {part} of {room.free.get(part) else 0}\n")
  }

  shortages = option.outlook.shortages
  for shortage in shortages.first_items(max_warnings) { lines.add(warning_line(shortage)) }
  if shortages.size > max_warnings { lines.add("MORE-WARNINGS {shortages.size - max_warnings}\n") }

  lines
}

fn heading_lines(room: Storeroom, tag: Name, answer: Answer) -> Text {
  status = if answer.options.is_empty() { "NONE" } else { "OK" }
  ship = answer.next_delivery.map(date => "{date}") else "none"
  var lines = "{status} {tag} as-of {time.Timestamp.of(room.records.as_of)} next-ship {ship}\n"
  if answer.options.is_empty() { lines.add("AVAILABLE {answer.available}\n") }

  lines
}

// The reply to a FIND. `shown` has the positions of the options that it had room for.
data Page { text: Text, shown: List<Size>, end_line: Text }

// An option is sent whole or not at all, since half of one could lack an adapter. Only the best one
// that a datagram can hold may make the reply larger than usual.
fn lay_out(room: Storeroom, tag: Name, answer: Answer) -> Page? {
  claim if result is some(page) and answer.was_cut_short { page.text.ends_with("END incomplete\n") }
  claim if result is some(page) and answer.options.size > 0 { page.text.size <= max_reply_size }

  claim if result is some(page) and answer.was_cut_short { page.end_line == "END incomplete\n" }
  claim if result is some(page) {
    every at in page.shown { at < answer.options.size }
  }

  // An answer is only withheld if it has options, and not one of them could be sent by itself.
  claim if result is none {
    space = max_reply_size - heading_lines(room, tag, answer).size - max_end_size
    answer.options.size > 0
      and every option in answer.options { option_lines(room, 1, option).size > space }
  }

  var reply = heading_lines(room, tag, answer)
  var is_incomplete = answer.was_cut_short, shown = List<Size>()
  for done, option in answer.options {
    invariant if shown.is_empty() {
      reply == heading_lines(room, tag, answer) and every skipped in answer.options[..done] {
        reply.size + option_lines(room, 1, skipped).size + max_end_size > max_reply_size
      }
    }

    lines = option_lines(room, shown.size + 1, option)
    max_size = if shown.is_empty() { max_reply_size } else { usual_reply_size }
    if reply.size + lines.size + max_end_size <= max_size {
      reply.add(lines)
      shown.push(done)
    } else {
      is_incomplete = true
      if not shown.is_empty() { break }
    }
  }

  if shown.is_empty() and not answer.options.is_empty() { return none }

  end_line = if is_incomplete { "END incomplete\n" } else { "END\n" }
  Page { text: reply + end_line, shown, end_line }
}

// ## The reply to each request

// If there's a change, the text mustn't be sent until that's saved and in effect.
pub data Reply { text: Text, change: Change? = none }

pub fn refusal(tag: Name, why: Refusal) -> Reply { Reply { text: "ERROR {tag} {why.name}\n" } }

fn reply_to_find(
  room: Storeroom,
  tag: Name,
  question: Question,
  today: Date,
  limits: Limits,
) -> Reply {
  answer = finder.answer(room, question, today, limits) catch why { return refusal(tag, why) }
  page = lay_out(room, tag, answer) else return refusal(tag, :reply_too_large)
  Reply { text: page.text }
}

fn held_lines(tag: Name, name: Name, lines: Str) -> Text { "OK {tag} held {name}\n{lines}" }

fn reply_to_hold(
  room: Storeroom,
  tag: Name,
  request: HoldRequest,
  today: Date,
  limits: Limits,
) -> Reply {
  // What's held is what was asked for, under a new name and from free units. It's an option in the
  // answer to that question, and one that LASTS unless it's forced.
  claim if result.change is some(change) {
    room.allows(change)
      and change is :add(added, hold)
      and added == request.name
      and hold.question == request.question
      and hold.picks == request.picks
  }

  claim if result.change is not none {
    finder.answer(room, request.question, today, limits) returns answer
      and any option in answer.options {
        option.combination.picks == request.picks
          and (request.is_forced or option.outlook.verdict is :lasts)
      }
  }

  // Until the hold has moved, asking again changes nothing, and gets the lines that were first
  // sent.
  claim if result.change is some(:add(added, hold)) {
    hold.lines is some(lines) and result.text == held_lines(tag, added, lines)
  }

  claim if room.holds.standing.get(request.name) is some(hold)
      and hold.lines is some(lines)
      and hold.question == request.question
      and hold.picks == request.picks {
    result.change is none and result.text == held_lines(tag, request.name, lines)
  }

  claim if room.holds.standing.get(request.name) is some(hold) and hold.lines is none {
    result.change is none and result.text == refusal(tag, :name_used).text
  }

  claim if succeeds and rests_on_a_search_that_gave_up() {
    result.text.ends_with("END incomplete\n") or result.text.starts_with("ERROR ")
  }

  repeated = holding.lines_to_repeat(room.holds, request) catch why { return refusal(tag, why) }
  if repeated is some(first) { return Reply { text: held_lines(tag, request.name, first) } }

  // Only an option that a FIND would have had room for can be held.
  answer = finder.answer(room, request.question, today, limits) catch why {
    return refusal(tag, why)
  }

  page = lay_out(room, tag, answer) else return refusal(tag, :reply_too_large)
  at = holding.choose(answer.options, page.shown, request) catch why { return refusal(tag, why) }

  option = answer.options[at]
  lines = option_lines(room, 1, option) + page.end_line
  change = holding.grant(request, option, lines, room.records.replacements)
  Reply { text: held_lines(tag, request.name, lines), change }
}

fn reply_to_release(holds: Holds, tag: Name, name: Name) -> Reply {
  claim if holds.standing.has(name) {
    result.change is some(:end(names)) and names == [name]
  } else {
    result.change is none
  }

  change = holding.release(holds, name) catch why { return refusal(tag, why) }
  Reply { text: "OK {tag} released {name}\n", change }
}

fn moved_line(tag: Name, name: Name) -> Text { "OK {tag} moved {name}\n" }

fn reply_to_move(
  room: Storeroom,
  tag: Name,
  request: MoveRequest,
  today: Date,
  limits: Limits,
) -> Reply {
  claim if result.change is not none {
    moving.decide(room, request, today, limits) returns decided
      and identical(decided, result.change)
  }

  // Asking again changes nothing, and gets the same reply.
  claim if result.change is not none { result.text == moved_line(tag, request.name) }
  claim if room.holds.standing.get(request.name) is some(hold)
      and hold.question.machine == request.place.machine
      and hold.question.job == request.place.job {
    result.change is none and result.text == moved_line(tag, request.name)
  }

  change = moving.decide(room, request, today, limits) catch why { return refusal(tag, why) }
  Reply { text: moved_line(tag, request.name), change }
}

fn holder_line(name: Name, count: Size, question: Question) -> Text {
  job = question.job.map(id => " {id}") else ""
  "HOLD {name} {count} {question.machine}{job}\n"
}

// Lists all of the lines if they fit, or else as many as leave room to count the rest.
fn listing(heading: Str, lines: [Text]) -> Text {
  whole = "{heading}{lines.join("")}END\n"
  if whole.size <= usual_reply_size { return whole }

  var text = copy heading, rest = lines.size
  for line in lines {
    if text.size + line.size + more_lines(rest - 1).size > usual_reply_size { break }
    text.add(line)
    rest -= 1
  }

  text + more_lines(rest)
}

fn more_lines(count: Int) -> Text { "MORE-HOLDS {count}\nEND\n" }

// The reply to a HOLDS.
fn list_holders(room: Storeroom, tag: Name, part: Name) -> Reply {
  stock = room.records.stock.get(part) else return refusal(tag, :unknown_part)

  var lines = List<Text>(), held = i128(0)
  for name, hold in room.holds.standing {
    count = hold.picks.get(part) else continue
    lines.push(holder_line(name, count, hold.question))
    held += count
  }

  Reply { text: listing("OK {tag} stock {stock} held {held}\n", lines) }
}

pub fn reply_to(
  room: Storeroom,
  message: Message,
  today: Date,
  keeps_holds: Bool,
  limits: Limits = Limits {},
) -> Reply {
  // If any search gave up, the handheld is told, unless no datagram can hold the answer or a hold
  // is refused. The reply to a move has no END line either.
  claim if succeeds and rests_on_a_search_that_gave_up() {
    result.text.ends_with("END incomplete\n")
      or result.text.ends_with(" reply_too_large\n")
      or (message.request is not :find(_) and result.text.starts_with("ERROR "))
      or message.request is :move(_)
  }

  claim if result.change is some(change) { keeps_holds and room.allows(change) }

  // A request only changes the hold that it waited in line for.
  claim if result.change is some(change) {
    message.hold_to_change() is some(named) and match change {
      :add(changed, _) | :move(changed, _) => changed == named
      :end(names) => names == [named]
    }
  }

  // Whatever the records are, a request gets a reply.
  claim terminates
  claim never panics

  Message { tag, request } = message
  is_find = request is :find(_) | :malformed(:find)
  if not is_find and not keeps_holds { return refusal(tag, :holds_off) }

  match request {
    :malformed(_) => refusal(tag, :bad_request)
    :find(question) => reply_to_find(room, tag, question, today, limits)
    :hold(asked) => reply_to_hold(room, tag, asked, today, limits)
    :holds(part) => list_holders(room, tag, part)
    :release(name) => reply_to_release(room.holds, tag, name)
    :move(asked) => reply_to_move(room, tag, asked, today, limits)
  }
}

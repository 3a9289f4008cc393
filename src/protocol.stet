// Turns a request's datagram into a reply's. README.md describes both.
import time { Date }
import ./combination { Fit }
import ./effort { Limits, a_search_gave_up }
import ./finder { Answer, Option, Question }
import ./forecast { Shortage }
import ./parts { Name, Quantity }
import ./schedule { Need }
import ./storeroom { Storeroom }

pub const max_request_size = 512

// A reply of this size crosses an ordinary network in one piece.
const usual_reply_size = 1400
const max_reply_size = 60_000

const max_warnings = 10

// Room for a reply's last line.
const max_end_size = 32

// Reads the words that follow a request's tag.
fn parse_question(words: [Str]) -> Question? {
  [part, quantity, machine, ..] = words else return none
  job: Name? = match words[3..] {
    [] => none
    [id] => try Name.of(id)
    else => return none
  }

  Question {
    part: try Name.of(part),
    quantity: try Quantity.of(try quantity.parse_digits(10)),
    machine: try Name.of(machine),
    job,
  }
}

fn fit_line(fit: Fit) -> Text {
  proved require fit.route.is_bounded()

  var line = "FIT {fit.count} {fit.route.part}"
  if fit.route.steps.size > 1 {
    line.add(" via")
    for step in fit.route.steps[..fit.route.steps.size - 1] { line.add(" {step.part}") }
  }

  if not fit.route.adapters.is_empty() {
    line.add(" with")
    for adapter, count in fit.route.adapters { line.add(" {fit.count * count} {adapter}") }
  }

  "{line}\n"
}

fn warning_line(shortage: Shortage) -> Text {
  Need { job, machine, date, part, quantity } = shortage.need
  "WARN {job} {machine} {date} lacks {shortage.missing} of {quantity} {part} was {shortage.missing_before}\n"
}

fn option_lines(room: Storeroom, number: Int, option: Option) -> Text {
  var lines = "OPTION {number} {option.outlook.verdict.word}\n"
  for fit in option.combination.fits { lines.add(fit_line(fit)) }
  for part, count in option.combination.picks {
    lines.add("TAKE {count} {part} of {room.free.get(part) else 0}\n")
  }

  shortages = option.outlook.shortages
  for shortage in shortages.first_items(max_warnings) { lines.add(warning_line(shortage)) }
  if shortages.size > max_warnings { lines.add("MORE-WARNINGS {shortages.size - max_warnings}\n") }

  lines
}

fn heading_lines(room: Storeroom, tag: Name, answer: Answer) -> Text {
  status = if answer.options.is_empty() { "NONE" } else { "OK" }
  ship = answer.next_delivery.map(date => "{date}") else "none"
  var lines = "{status} {tag} as-of {time.Timestamp.of(room.records.as_of)} next-ship {ship}\n"
  if answer.options.is_empty() { lines.add("AVAILABLE {answer.available}\n") }

  lines
}

// An option is sent whole or not at all, since half of one could lack an adapter. Only the best one
// that a datagram can hold may make the reply larger than usual.
fn answer_lines(room: Storeroom, tag: Name, answer: Answer) -> Text? {
  claim if result is some(text) and answer.was_cut_short { text.ends_with("END incomplete\n") }
  claim if result is some(text) and answer.options.size > 0 { text.size <= max_reply_size }

  // An answer is only withheld if it has options, and not one of them could be sent by itself.
  claim if result is none {
    space = max_reply_size - heading_lines(room, tag, answer).size - max_end_size
    answer.options.size > 0
      and every option in answer.options { option_lines(room, 1, option).size > space }
  }

  var reply = heading_lines(room, tag, answer)
  var is_incomplete = answer.was_cut_short, sent = 0
  for done, option in answer.options {
    invariant if sent == 0 {
      reply == heading_lines(room, tag, answer) and every skipped in answer.options[..done] {
        reply.size + option_lines(room, 1, skipped).size + max_end_size > max_reply_size
      }
    }

    lines = option_lines(room, sent + 1, option)
    max_size = if sent == 0 { max_reply_size } else { usual_reply_size }
    if reply.size + lines.size + max_end_size <= max_size {
      reply.add(lines)
      sent += 1
    } else {
      is_incomplete = true
      if sent > 0 { break }
    }
  }

  if sent == 0 and not answer.options.is_empty() { return none }

  reply + if is_incomplete { "END incomplete\n" } else { "END\n" }
}

// Whether a datagram begins with FIND and a tag.
spec fn is_request(datagram: [u8]) -> Bool {
  words = datagram.utf8_lossy().word_list()
  words.size >= 2
    and words[0] == "FIND"
    and words[1].size <= 64
    and every byte in words[1] { '!' <= byte <= '~' }
}

// Returns none for a datagram that doesn't begin with FIND and a tag. No reply begins that way, so
// a forged sender can't set two servers answering each other forever.
pub fn reply_to(room: Storeroom, datagram: [u8], today: Date, limits: Limits = Limits {}) -> Text? {
  // If any search gave up, the handheld is told, unless no datagram can hold the answer.
  claim if succeeds and a_search_gave_up() {
    result is some(reply)
      and (reply.ends_with("END incomplete\n") or reply.ends_with(" reply_too_large\n"))
  }

  // Whatever the records are, a request gets a reply.
  claim (result is not none) == is_request(datagram)
  claim terminates
  claim never panics

  text = datagram.utf8_lossy()
  words = text.words().list()
  ["FIND", tag_word, ..] = words[..] else return none
  tag = try Name.of(tag_word)

  question = parse_question(words[2..]) else return "ERROR {tag} bad_request\n"
  answer = finder.answer(room, question, today, limits) catch refusal {
    return "ERROR {tag} {refusal.name}\n"
  }

  answer_lines(room, tag, answer) else "ERROR {tag} reply_too_large\n"
}

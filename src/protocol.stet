// Turns a request's datagram into a reply's. README.md describes both.
import time
import ./finder { Question }
import ./parts { Name, Quantity }
import ./storeroom { Storeroom }

pub const max_request_size = 512

// Reads the words that follow a request's tag.
fn parse_question(words: [Str]) -> Question? {
  [part, quantity, machine] = words else return none
  Question {
    part: try Name.of(part),
    quantity: try Quantity.of(try quantity.parse_digits(10)),
    machine: try Name.of(machine),
  }
}

// Returns none for a datagram that doesn't begin with FIND and a tag. No reply begins that way, so
// a forged sender can't set two servers answering each other forever.
pub fn reply_to(room: Storeroom, datagram: [u8]) -> Text? {
  text = datagram.utf8_lossy()
  words = text.words().list()
  ["FIND", tag_word, ..] = words[..] else return none
  tag = try Name.of(tag_word)

  question = parse_question(words[2..]) else return "ERROR {tag} bad_request\n"
  answer = finder.answer(room, question) catch refusal { return "ERROR {tag} {refusal.name}\n" }
  match answer {
    :in_stock => "OK {tag} as-of {time.Timestamp.of(room.records.as_of)}\nTAKE {question.quantity} {question.part}\n"
    :too_few(available) =>
      "NONE {tag} as-of {time.Timestamp.of(room.records.as_of)}\nAVAILABLE {available}\n"
  }
}

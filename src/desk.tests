// Answers requests as the server does, but keeps its holds in memory.
import ./effort { Limits }
import ./finder { Question }
import ./handheld { question_words, take_words }
import ./parts { Amounts }
import ./protocol
import ./records_file { Records }
import ./samples { example_mine, room_of, today }
import ./storeroom { Storeroom }

pub data Desk { room: Storeroom, limits: Limits = Limits {} }

pub fn Desk.new(records: Records) -> Desk { Desk { room: room_of(records) } }

pub fn Desk.ask(edit self, request: Str) -> Text {
  message = protocol.parse_message(request) else return ""
  reply = protocol.reply_to(@room, message, today, keeps_holds: true, limits: @limits)
  if reply.change is some(change) {
    expect reply.text.starts_with("OK ")
    @room = @room.after(change, @limits)
  }

  reply.text
}

pub fn desk_after(requests: [Str], records: Records = example_mine()) -> Desk {
  var desk = Desk(records)
  for request in requests { expect desk.ask(request).starts_with("OK ") }
  desk
}

pub fn Desk.export(edit self, records: Records) {
  @room = room_of(records).with_holds(@room.holds, @limits)
}

// Holds one of the options that the question has.
pub fn Desk.force(edit self, name: Str, question: Question, picks: Amounts) {
  expect @ask("FORCE t {name} {question_words(question)} {take_words(picks)}")
    .starts_with("OK t held ")
}

pub const heading = "OK t as-of 1970-01-01T00:00:00Z next-ship 2027-07-15\n"
pub const wo41_is_short = "WARN WO-41 DRILL-1 2027-03-02 lacks 1 of 1 PUMP-100 was 0\n"

// Asks for one of the example's pumps, for a breakdown of the drill.
pub fn find_one(pump: Str) -> Text { "FIND t {pump} 1 DRILL-1" }

// The replies to that when it's the last one, if WO-41 can do without it and if it can't.
pub fn last_one_lasts(pump: Str) -> Text {
  "{heading}OPTION 1 LASTS\nFIT 1 {pump}\nTAKE 1 {pump} of 1\nEND\n"
}

pub fn last_one_is_short(pump: Str) -> Text {
  "{heading}OPTION 1 SHORT\nFIT 1 {pump}\nTAKE 1 {pump} of 1\n{wo41_is_short}END\n"
}

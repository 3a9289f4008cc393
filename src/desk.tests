// Answers requests as the server does, but keeps its holds in memory.
import ./effort { Limits }
import ./finder { Question }
import ./parts { Amounts }
import ./protocol
import ./records_file { Records }
import ./samples { example_mine, room_of, today }
import ./storeroom { Storeroom }

pub data Desk { room: Storeroom, limits: Limits = Limits {} }

pub fn Desk.new(records: Records) -> Desk { Desk { room: room_of(records) } }

pub fn Desk.ask(edit self, request: Str) -> Text {
  message = protocol.parse_message(request) else return ""
  reply = protocol.reply_to(@room, message, today, keeps_holds: true, limits: @limits)
  if reply.change is some(change) {
    expect reply.text.starts_with("OK ")
    @room = @room.after(change, @limits)
  }

  reply.text
}

pub fn desk_after(requests: [Str], records: Records = example_mine()) -> Desk {
  var desk = Desk(records)
  for request in requests { expect desk.ask(request).starts_with("OK ") }
  desk
}

pub fn Desk.export(edit self, records: Records) {
  @room = room_of(records).with_holds(@room.holds, @limits)
}

// Holds one of the options that the question has.
pub fn Desk.force(edit self, name: Str, question: Question, picks: Amounts) {
  asked = "{question.part} {question.quantity} {question.machine} {question.job else ""}"
  takes = picks.map((part, count) => "TAKE {count} {part}").join(" ")
  expect @ask("FORCE t {name} {asked} {takes}").starts_with("OK t held ")
}

pub const heading = "OK t as-of 1970-01-01T00:00:00Z next-ship 2027-07-15\n"
pub const wo41_is_short = "WARN WO-41 DRILL-1 2027-03-02 lacks 1 of 1 PUMP-100 was 0\n"

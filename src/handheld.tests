// Writes a request and reads a reply as a handheld would, going by README.md alone. Anything else
// in a reply is a panic.
import ./finder { Question }
import ./parts { Amounts, Name }

pub fn question_words(question: Question) -> Text {
  "{question.part} {question.quantity} {question.machine} {question.job else ""}"
}

pub fn take_words(picks: Amounts) -> Text {
  picks.map((part, count) => "TAKE {count} {part}").join(" ")
}

// `via` has the parts on the way, and `adapters` is for all the units together.
pub data FitLine { count: Int, part: Name, via: List<Name>, adapters: List<(Name, Int)> }

pub data TakeLine { count: Int, part: Name, on_shelf: Int }

pub data Offer {
  verdict: Text,
  fits: List<FitLine> = [],
  takes: List<TakeLine> = [],
  warnings: List<Text> = [],  // whole lines
}

pub data Reply {
  heading: Text,
  available: Int? = none,
  offers: List<Offer> = [],
  is_complete: Bool,
}

fn number(word: Str) -> Int { word.to_int() else panic("that isn't a number") }

fn read_fit(line: Str) -> FitLine {
  (route, kits) = line.cut_text(" with ")
  (fitted, via) = route.cut_text(" via ")
  head = fitted.words().list()
  ["FIT", count, part] = head[..] else panic("that isn't a FIT line")
  kit_words = (kits else "").words().list()
  FitLine {
    count: number(count),
    part: Name(part),
    via: (via else "").words().map(word => Name(word)),
    adapters: kit_words.chunks(2).map(pair => (Name(pair[1]), number(pair[0]))),
  }
}

fn Offer.read_line(edit self, line: Str) {
  words = line.split(' ').list()
  match words[..] {
    ["FIT", ..] => @fits.push(read_fit(line))
    ["TAKE", count, part, "of", on_shelf] =>
      @takes.push(TakeLine { count: number(count), part: Name(part), on_shelf: number(on_shelf) })
    ["WARN", ..] => @warnings.push(line)
    else => panic("that line doesn't belong in an option")
  }
}

pub fn read_reply(text: Str) -> Reply {
  lines = text.lines()
  is_complete = match lines[lines.size - 1] {
    "END" => true
    "END incomplete" => false
    else => panic("the reply has no end")
  }

  var reply = Reply { heading: lines[0], is_complete }
  for line in lines[1..lines.size - 1] {
    words = line.split(' ').list()
    match words[..] {
      ["AVAILABLE", count] => reply.available = number(count)
      ["OPTION", place, verdict] if number(place) == reply.offers.size + 1 =>
        reply.offers.push(Offer { verdict })
      else => reply.offers[reply.offers.size - 1].read_line(line)
    }
  }

  reply
}

// Decides whether a hold can be granted or released.
import ./chains { Chain }
import ./finder { Option, Question }
import ./holds { Change, Hold, Holds }
import ./parts { Amounts, Name }
import ./refusals { Refusal }
import ./replacement { Replacement }
import ./routes { is_sound }

pub data HoldRequest { name: Name, question: Question, picks: Amounts, is_forced: Bool }

// Returns the lines that were first sent if this asks for a standing hold again, or none if its
// name is new.
pub fn lines_to_repeat(holds: Holds, request: HoldRequest) -> Text? fails Refusal {
  if holds.standing.get(request.name) is some(hold)
      and hold.lines is some(lines)
      and hold.question == request.question
      and hold.picks == request.picks {
    return lines
  }

  if holds.is_used(request.name) { fail :name_used }

  none
}

// Returns the position of the option to hold, which has to be one of those in `shown`.
pub fn choose(options: [Option], shown: [Size], request: HoldRequest) -> Size fails Refusal {
  proved require every at in shown { at < options.size }

  at = shown.first_where(at => options[at].combination.picks == request.picks)
    else fail :not_offered
  if options[at].outlook.verdict is not :lasts and not request.is_forced { fail :would_not_last }

  at
}

// `lines` is kept for whoever asks again.
pub fn grant(request: HoldRequest, option: Option, lines: Str, records: [Replacement]) -> Change {
  proved require every fit in option.combination.fits {
    is_sound(fit.route, records, request.question.part, request.question.machine)
  }

  claim result is :add(name, hold)
    and name == request.name
    and hold.question == request.question
    and hold.picks == request.picks

  granted_by = option.combination.fits.map(fit => Chain(fit, records))
  :add(request.name, Hold { question: request.question, picks: request.picks, lines, granted_by })
}

// Returns the change to make, or none if the name has ended already.
pub fn release(holds: Holds, name: Name) -> Change? fails Refusal {
  if holds.ended.has(name) { return none }
  if not holds.standing.has(name) { fail :unknown_hold }

  :end([name])
}

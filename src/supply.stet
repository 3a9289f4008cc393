// How much of its quantity a hold really supplies. Newer records may have fewer of its parts than
// are held, or may no longer allow them on its machine.
import ./allocation { Want, allocate }
import ./chains { fits_as_granted }
import ./combination { Fit, makes_up, total_count }
import ./effort { Effort, Limits, a_search_gave_up }
import ./finder { Question }
import ./holds { Hold, Holds }
import ./parts { Amounts, Count, Name, Stock, max_quantity }
import ./replacement { Replacement }
import ./routes
import ./schedule { NeedKey }
import ./storeroom { Storeroom }

pub data Supply {
  question: Question,
  share: Stock,
  count: Count = 0,             // how much of the quantity was made up from the share
  was_cut_short: Bool = false,  // whether a search gave up before it had found it all
}

pub spec fn Supply.is_real(self, records: [Replacement]) -> Bool {
  @count <= @question.quantity
    and (@count == 0 or any fits: List<Fit> { makes_up(fits, @count, @question, records, @share) })
}

// The hold is planned as if its share were the whole stock, so what's on the shelf makes no
// difference.
pub fn Supply.new(hold: Hold, share: Stock, room: Storeroom, limits: Limits) -> Supply {
  claim result.question == hold.question and result.share == share
  claim result.is_real(room.records.replacements)
  claim if succeeds {
    result.was_cut_short == (a_search_gave_up() and result.count < hold.question.quantity)
  }

  question = hold.question
  if share.all((_, level) => level == 0) { return Supply { question, share } }
  if fits_as_granted(hold, room, share) {
    return Supply { question, share, count: question.quantity }
  }

  var route_effort = Effort(limits.own_routes), mix_effort = Effort(limits.mix)
  found = routes.find(room, share, question.part, question.machine, edit route_effort)
  want = Want { routes: found, quantity: question.quantity }
  fits = allocate(share, Amounts(), [want], edit mix_effort)[0]
  count = total_count(fits)
  prove makes_up(fits, count, question, room.records.replacements, share)
  gave_up = route_effort.was_cut_short or mix_effort.was_cut_short
  Supply { question, share, count, was_cut_short: gave_up and count < question.quantity }
}

// Returns what each of these holds supplies to its job, given their shares in the same order. What
// the room has worked out for its own holds is used again, or each change would repeat every
// search.
pub fn supplies_of(holds: Holds, shares: [Stock], room: Storeroom, limits: Limits) -> List<Supply> {
  proved require shares.size == holds.standing.size
  claim result.size == shares.size
  claim every at, supply in result {
    supply.question == holds.standing.value_at(at).question
      and supply.share == shares[at]
      and supply.is_real(room.records.replacements)
  }

  List.filled_by(shares.size, at => {
    hold = holds.standing.value_at(at)
    if hold.question.job is none { return Supply { question: hold.question, share: shares[at] } }

    match room.supply_of(holds.standing.key_at(at)) {
      some(known) if known.question == hold.question and known.share == shares[at] => known
      else => Supply(hold.value, shares[at], room, limits)
    }
  })
}

// Nothing limits the number of holds, so a total over them is an i128.
pub type Total = i128 where it >= 0

pub spec fn Supply.is_for(self, need: NeedKey) -> Bool {
  @question.job == need.job and @question.machine == need.machine and @question.part == need.part
}

pub spec fn Supply.count_for(self, need: NeedKey) -> Int {
  if @is_for(need) { @count } else { 0 }
}

fn Supply.need(self) -> NeedKey? {
  NeedKey { job: try @question.job, machine: @question.machine, part: @question.part }
}

// How much is supplied to each need.
pub fn by_need(supplies: [Supply]) -> Map<NeedKey, Total> {
  claim every need: NeedKey {
    (result.get(need) else 0) == supplies.sum(each => each.count_for(need))
  }

  var totals = Map<NeedKey, Total>()
  for done, supply in supplies {
    invariant every _, total in totals { total <= done * max_quantity }
    invariant every need: NeedKey {
      (totals.get(need) else 0) == supplies[..done].sum(each => each.count_for(need))
    }

    if supply.need() is some(need) { totals.get_or_insert(need, 0) += supply.count }
  }

  totals
}

// The needs with a supply that was cut short, which may get more than was found.
pub fn cut_short_needs(supplies: [Supply]) -> Set<NeedKey> {
  claim every need: NeedKey {
    result.has(need) == any each in supplies { each.was_cut_short and each.is_for(need) }
  }

  var needs = Set<NeedKey>()
  for supply in supplies {
    if supply.was_cut_short and supply.need() is some(need) { needs.add(need) }
  }

  needs
}

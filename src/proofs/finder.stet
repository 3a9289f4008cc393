// The lemmas behind the claims of `answer`.
part of finder

// A job is shorter than it is now just when it loses some of the share that's left after the draw.
proof fn shares_suffice(
  option: Option,
  now: Forecast,
  drawn: Forecast,
  question: Question,
  stock: Stock,
) {
  require drawn.needs.size == now.needs.size
  require every at, need in now.needs {
    drawn.needs[at] == Need { ..need, quantity: drawn.needs[at].quantity }
      and drawn.needs[at].quantity == remaining(need, question)
      and drawn.covered[at].quantity == max(remaining(need, question) - now.lacks(at), 0)
      and identical(drawn.covered[at].routes, now.covered[at].routes)
  }

  require drawn.warns_enough(option.outlook, option.combination.picks, stock)
  require drawn.warns_only_of_losses(option.outlook.shortages)
  require drawn.admits_doubt(option.outlook) and drawn.was_cut_short == now.was_cut_short

  claim is_sure_only_if_known(option.outlook, now, question)
  claim blames_fairly(option.outlook, now, question) and hides_no_harm(option, now, question, stock)
}

proof fn no_single_route_suffices(found: [Route], room: Storeroom, question: Question) {
  (part, quantity, machine) = (question.part, question.quantity, question.machine)
  stock = room.free

  require every route in found { not can_supply(stock, route, quantity) }

  claim if any route in found { is_bare(route, part) } { (stock.get(part) else 0) < quantity }
  claim if misses_no_route(found, room, stock, part, machine) {
    not has_single_route(room, question)
  }
}

// A way to make up a quantity, and what it takes off the shelf.
import ./finder { Question }
import ./parts { Amounts, Count, Name, Stock, max_quantity, units }
import ./replacement { Replacement }
import ./routes { Route, is_sound, needed_for_one }

// Some units that are all fitted by the same route.
pub data Fit { route: Route, count: Count }

pub fn total_count(fits: [Fit]) -> Count {
  proved require fits.sum(fit => fit.count) <= max_quantity

  fits.sum(fit => fit.count)
}

// How many units of a part these fits need, both to be fitted and as adapters.
pub spec fn needed(fits: [Fit], part: Name) -> Int {
  claim result >= 0

  fits.sum(fit => fit.count * needed_for_one(fit.route, part))
}

// Whether these fits make up so many of the part that's asked for, on that machine and from a
// stock.
pub spec fn makes_up(
  fits: [Fit],
  count: Int,
  question: Question,
  records: [Replacement],
  stock: Stock,
) -> Bool {
  all_fit = every fit in fits {
    is_sound(fit.route, records, question.part, question.machine)
  }

  all_exist = every part: Name { needed(fits, part) <= (stock.get(part) else 0) }

  all_fit and all_exist and fits.sum(fit => fit.count) == count
}

// The most that a pick list can hold of one part.
const max_picks = 1 << 56

pub spec fn have_bounded_routes(fits: [Fit]) -> Bool {
  every fit in fits { fit.route.is_bounded() }
}

fn add_fit(edit picks: Amounts, fit: Fit) {
  proved require fit.route.is_bounded()
  proved require every part: Name {
    units(picks, part) + fit.count * needed_for_one(fit.route, part) <= max_picks
  }

  claim never panics
  claim every part: Name {
    units(picks, part) == units(old picks, part) + fit.count * needed_for_one(fit.route, part)
  }

  uses = fit.route.uses()
  for part, count in uses {
    invariant every name: Name {
      units(picks, name)
        == units(old picks, name) + if _rest.has(name) { 0 } else { fit.count * units(uses, name) }
    }

    picks.get_or_insert(part, 0) += fit.count * count
  }
}

pub fn add_picks(edit picks: Amounts, fits: [Fit]) {
  proved require have_bounded_routes(fits)
  proved require every part: Name { units(picks, part) + needed(fits, part) <= max_picks }
  claim every part: Name {
    units(picks, part) == units(old picks, part) + needed(fits, part)
  }

  claim never panics

  for done, fit in fits {
    invariant every part: Name {
      units(picks, part) == units(old picks, part) + needed(fits[..done], part)
    }

    prove every part: Name {
      needed(fits, part)
        == needed(fits[..done], part)
          + fit.count * needed_for_one(fit.route, part)
          + needed(fits[done + 1..], part)
    }

    add_fit(edit picks, fit)
  }
}

pub type Combination { pub readonly fits: List<Fit>, pub readonly picks: Amounts }
  claim have_bounded_routes(@fits)
  // The pick list has every part and adapter, once for each place that it goes.
  claim every part: Name { units(@picks, part) == needed(@fits, part) }

pub fn Combination.new(take fits: List<Fit>) -> Combination {
  proved require have_bounded_routes(fits)
  proved require every part: Name { needed(fits, part) <= max_picks }
  claim identical(result.fits, old fits)

  var picks = Amounts()
  add_picks(edit picks, fits)
  Combination { fits, picks }
}

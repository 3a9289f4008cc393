// A way to make up a quantity, and what it takes off the shelf.
import ./parts { Amounts, Count, Name, units }
import ./routes { Route, needed_for_one }

// Some units that are all fitted by the same route.
pub data Fit { route: Route, count: Count }

pub fn total_count(fits: [Fit]) -> Int { fits.sum(fit => fit.count) }

// How many units of a part these fits need, both to be fitted and as adapters.
pub spec fn needed(fits: [Fit], part: Name) -> Int {
  fits.sum(fit => fit.count * needed_for_one(fit.route, part))
}

// The most that a pick list can hold of one part.
const max_picks = 1 << 56

pub spec fn have_bounded_routes(fits: [Fit]) -> Bool {
  every fit in fits { fit.route.is_bounded() }
}

pub fn add_picks(edit picks: Amounts, fits: [Fit]) {
  proved require have_bounded_routes(fits)
  proved require every part: Name { units(picks, part) + needed(fits, part) <= max_picks }
  claim every part: Name {
    units(picks, part) == units(old picks, part) + needed(fits, part)
  }

  claim never panics

  for fit in fits {
    for part, count in fit.route.uses() { picks.get_or_insert(part, 0) += fit.count * count }
  }
}

pub type Combination { pub readonly fits: List<Fit>, pub readonly picks: Amounts }
  claim have_bounded_routes(@fits)
  // The pick list has every part and adapter, once for each place that it goes.
  claim every part: Name { units(@picks, part) == needed(@fits, part) }

pub fn Combination.new(take fits: List<Fit>) -> Combination {
  proved require have_bounded_routes(fits)
  proved require every part: Name { needed(fits, part) <= max_picks }
  claim identical(result.fits, old fits)

  var picks = Amounts()
  add_picks(edit picks, fits)
  Combination { fits, picks }
}

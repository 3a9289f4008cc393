// Helpers that build small storerooms for tests.
import ./parts { Name, Quantity, StockLevel }
import ./replacement { Replacement }
import ./storeroom { Records }

// The machines are TRUCK and DRILL.
pub fn records(stock: [(Name, StockLevel)], replacements: [Replacement] = []) -> Records {
  Records {
    as_of: Moment.epoch(),
    stock: Map.of_pairs(stock),
    machines: Set.of(["TRUCK", "DRILL"]),
    replacements,
  }
}

pub fn one_way(old_part: Name, new_part: Name, adapters: [(Name, Quantity)] = []) -> Replacement {
  Replacement { old_part, new_part, adapters: Map.of_pairs(adapters) }
}

pub fn two_way(old_part: Name, new_part: Name, adapters: [(Name, Quantity)] = []) -> Replacement {
  Replacement { ..one_way(old_part, new_part, adapters), two_way: true }
}

pub fn only_for(machine: Name, record: Replacement) -> Replacement {
  Replacement { ..record, machines: [machine] }
}

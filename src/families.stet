// Groups parts into families. Two parts are in one family if any series of records links them, in
// any direction or as adapters. Taking a part can't affect a job that needs another family's.
import graph
import ./parts { Name }
import ./records_file { Records }
import ./replacement { Replacement }
import ./schedule { Need }

// Whether all of each record's parts, adapters included, are in one family.
pub spec fn keeps_records_whole(families: Map<Name, Size>, records: [Replacement]) -> Bool {
  every record in records {
    family = families.get(record.old_part)
    families.get(record.new_part) == family
      and every adapter, _ in record.adapters { families.get(adapter) == family }
  }
}

spec fn joins(sets: graph.UnionFind, numbers: Map<Name, Size>, part: Name, other: Name) -> Bool {
  numbers.get(part) is some(a)
    and numbers.get(other) is some(b)
    and sets.smallest_in_set(a) == sets.smallest_in_set(b)
}

spec fn joins_record(sets: graph.UnionFind, numbers: Map<Name, Size>, record: Replacement) -> Bool {
  joins(sets, numbers, record.old_part, record.new_part)
    and every adapter, _ in record.adapters { joins(sets, numbers, record.old_part, adapter) }
}

// Returns the number of each part's family.
pub fn families_of(records: Records) -> Map<Name, Size> {
  claim every part, _ in records.stock { result.has(part) }
  claim keeps_records_whole(result, records.replacements)

  var numbers = Map<Name, Size>(), sets = graph.UnionFind.new()
  for part, _ in records.stock { numbers[part] = numbers.size }
  for done, record in records.replacements {
    invariant every earlier in records.replacements[..done] { joins_record(sets, numbers, earlier) }

    parts = record.parts()
    for at, part in parts {
      invariant every earlier in records.replacements[..done] {
        joins_record(sets, numbers, earlier)
      }

      invariant every joined in parts[..at] { joins(sets, numbers, record.old_part, joined) }

      _ = sets.union(numbers[record.old_part], numbers[part])
    }
  }

  spec positions = numbers
  roots = sets.labels(numbers.size)
  for _, edit number in numbers { number = roots[number] }
  prove every part, position in positions { numbers.get(part) == sets.smallest_in_set(position) }

  numbers
}

pub fn by_family(needs: [Need], families: Map<Name, Size>) -> Map<Size, List<Need>> {
  claim every family: Size {
    (result.get(family) else []) == needs.filter(need => families.get(need.part) == family)
  }

  var groups = Map<Size, List<Need>>()
  for need in needs { groups.get_or_insert(families[need.part], []).push(need) }

  groups
}

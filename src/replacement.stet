// A replacement record, and when it may be used.
import json { Json }
import ./parts { Amounts, Name, Quantity, max_stock, units }

// Says that `new_part` can be fitted in place of `old_part`.
pub data Replacement is Json {
  old_part: Name,
  new_part: Name,
  two_way: Bool = false,                  // whether the old part can replace the new one too
  machines: List<Name>? = none,           // the only machines that it's valid for, if it has any
  adapters: Map<Name, Quantity> = Map(),  // what each unit needs with it, in either direction
}

// Returns the part that this record lets a machine use in place of `part`, if any.
pub fn Replacement.substitute_for(self, part: Name, machine: Name) -> Name? {
  claim every other: Name { (result == other) == permits(self, machine, part, other) }

  if @machines is some(machines) and not machines.has(machine) { return none }
  if part == @old_part { return @new_part }
  if part == @new_part and @two_way { @old_part } else { none }
}

// Whether a record lets a machine use `fitted` in place of `replaced`.
pub spec fn permits(record: Replacement, machine: Name, replaced: Name, fitted: Name) -> Bool {
  is_forward = replaced == record.old_part and fitted == record.new_part
  is_reverse = replaced == record.new_part and fitted == record.old_part
  is_for_machine = if record.machines is some(machines) { machines.has(machine) } else { true }
  is_for_machine and (is_forward or (is_reverse and record.two_way))
}

pub fn Replacement.add_adapters_to(self, amounts: Amounts) -> Amounts {
  proved require every part: Name { units(amounts, part) <= max_stock }
  claim every part: Name {
    units(result, part) == units(amounts, part) + (@adapters.get(part) else 0)
  }

  var total = copy amounts
  for adapter, count in @adapters { total.get_or_insert(adapter, 0) += count }

  total
}

// Every part that the record mentions.
pub fn Replacement.parts(self) -> List<Name> { [@old_part, @new_part] + @adapters.keys() }

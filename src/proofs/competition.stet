// Why needs in different families never compete: no valid route leaves its family.
part of competition

proof fn route_stays_in_family(
  room: Storeroom,
  route: Route,
  wanted: Name,
  machine: Name,
  part: Name,
) {
  require is_sound(route, room.records.replacements, wanted, machine)
  require needed_for_one(route, part) > 0
  claim room.are_related(part, wanted)

  prove every step in route.steps {
    record = room.records.replacements[step.record]
    room.are_related(record.old_part, wanted)
      and (room.are_related(part, wanted) or not record.adapters.has(part))
  }
}

proof fn only_uses_its_family(room: Storeroom, wanted: Name, machine: Name, part: Name) {
  about can_use
  claim if can_use(room, wanted, machine, part) { room.are_related(part, wanted) }

  prove every route: Route {
    if is_sound(route, room.records.replacements, wanted, machine)
        and needed_for_one(route, part) > 0 {
      room.are_related(part, wanted)
    }
  } by {
    route_stays_in_family(room, route, wanted, machine, part)
  }
}

// Finds the legs that a truck can get to from the depot, and those that it can get home from.
import ./rules
import ./town { Bearing, JunctionId, Leg, StreetId, Town }

pub fn legs_with_a_way(town: Town, bearing: Bearing) -> Set<Leg> {
  claim every leg: Leg { result.has(leg) == rules.has_way(town, bearing, leg) }

  exits = Exits.new(town, bearing)
  var found = Set.of(exits.at(town.depot)), pending = exits.at(town.depot)
  prove every leg in pending { rules.has_way(town, bearing, leg) } by {
    way_begins(town, bearing, leg)
  }

  while pending.pop() is some(near) {
    invariant every leg: Leg {
      if rules.touches_depot(town, bearing, leg) { found.has(leg) }
    }

    invariant every leg: Leg {
      if found.has(leg) { rules.has_way(town, bearing, leg) }
    }

    invariant every leg in pending { found.has(leg) }
    invariant is_closed(town, bearing, found, pending)

    fresh = next_legs(town, bearing, exits, near).filter(far => not found.has(far))
    prove every far in fresh { rules.has_way(town, bearing, far) } by {
      way_goes_on(town, bearing, near, far)
    }

    found.extend(fresh)
    pending.extend(fresh)
  }

  proof misses_no_way(town, bearing, found)
  found
}

// The legs that can come next to `near` on a trip, away from the depot.
fn next_legs(town: Town, bearing: Bearing, exits: Exits, near: Leg) -> List<Leg> {
  proved require lists_exits(town, bearing, exits)
  claim every far: Leg { result.has(far) == rules.joins(town, bearing, near, far) }

  match bearing {
    :out => exits.at(town.end_of(near)).filter(far => not town.is_banned(near, far))
    :home => exits.at(town.start_of(near)).filter(far => not town.is_banned(far, near))
  }
}

// The open legs at each junction: those that leave it going out, or that enter it coming home.
pub type Exits { legs: Map<JunctionId, List<Leg>> = Map() }

pub fn Exits.at(self, junction: JunctionId) -> List<Leg> { @legs.get(junction) else [] }

pub spec fn is_exit(town: Town, bearing: Bearing, junction: JunctionId, leg: Leg) -> Bool {
  (start, end) = rules.ends(town, leg) else return false
  rules.is_open(town, leg) and junction == if bearing == :out { start } else { end }
}

pub spec fn lists_exits(town: Town, bearing: Bearing, exits: Exits) -> Bool {
  every junction: JunctionId {
    every leg: Leg {
      exits.at(junction).has(leg) == is_exit(town, bearing, junction, leg)
    }
  }
}

pub fn Exits.new(town: Town, bearing: Bearing) -> Exits {
  claim lists_exits(town, bearing, result)

  var exits = Exits {}
  for street: StreetId, _ in town.map.streets {
    invariant every junction: JunctionId {
      every leg: Leg {
        exits.at(junction).has(leg)
          == (Int(leg.street) < street and is_exit(town, bearing, junction, leg))
      }
    }

    exits.add_if_open(town, bearing, Leg { street, is_forward: true })
    exits.add_if_open(town, bearing, Leg { street, is_forward: false })
  }

  exits
}

fn Exits.add_if_open(edit self, town: Town, bearing: Bearing, added: Leg) {
  claim every junction: JunctionId {
    every leg: Leg {
      @at(junction).has(leg)
        == ((old self).at(junction).has(leg)
          or (leg == added and is_exit(town, bearing, junction, leg)))
    }
  }

  if town.is_wrong_way(added) { return }
  near_end = if bearing == :out { town.start_of(added) } else { town.end_of(added) }
  @legs.get_or_insert(near_end, []).push(added)
}

// No legal turn leads out of the set, except from a leg that's still pending.
spec fn is_closed(town: Town, bearing: Bearing, found: Set<Leg>, pending: [Leg]) -> Bool {
  every near: Leg {
    every far: Leg {
      if found.has(near) and rules.joins(town, bearing, near, far) {
        found.has(far) or pending.has(near)
      }
    }
  }
}

proof fn misses_no_way(town: Town, bearing: Bearing, found: Set<Leg>) {
  require every leg: Leg {
    if rules.touches_depot(town, bearing, leg) { found.has(leg) }
  }

  require is_closed(town, bearing, found, [])
  claim every leg: Leg {
    if rules.has_way(town, bearing, leg) { found.has(leg) }
  }

  prove every leg: Leg {
    every way: rules.Way {
      if rules.is_way(town, bearing, way.legs, leg) { found.has(leg) }
    }
  } by {
    stays_inside(town, bearing, found, way.legs, leg)
  }
}

proof fn stays_inside(town: Town, bearing: Bearing, found: Set<Leg>, legs: [Leg], to: Leg) {
  require every leg: Leg {
    if rules.touches_depot(town, bearing, leg) { found.has(leg) }
  }

  require is_closed(town, bearing, found, []), rules.is_way(town, bearing, legs, to)
  claim found.has(to)

  if legs.size > 1 {
    stays_inside(town, bearing, found, legs[..legs.size - 1], legs[legs.size - 2])
  }
}

pub proof fn way_begins(town: Town, bearing: Bearing, leg: Leg) {
  require rules.touches_depot(town, bearing, leg)
  claim rules.has_way(town, bearing, leg)

  shows_a_way(town, bearing, rules.Way { legs: [leg] }, leg)
}

pub proof fn way_goes_on(town: Town, bearing: Bearing, near: Leg, far: Leg) {
  require rules.has_way(town, bearing, near), rules.joins(town, bearing, near, far)
  claim rules.has_way(town, bearing, far)

  prove every way: rules.Way {
    if rules.is_way(town, bearing, way.legs, near) { rules.has_way(town, bearing, far) }
  } by {
    shows_a_way(town, bearing, rules.Way { legs: way.legs + [far] }, far)
  }
}

proof fn shows_a_way(town: Town, bearing: Bearing, way: rules.Way, to: Leg) {
  require rules.is_way(town, bearing, way.legs, to)
  claim rules.has_way(town, bearing, to)
}

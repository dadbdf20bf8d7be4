// What can never happen on a legal route, worded without the rules' own bookkeeping. If a rule
// were stated wrongly, the checker could agree with it and these would still fail.
import ./plan { Step }
import ./rules {
  aboard, empties, ends, heading, is_legal_route, is_legal_so_far, part_of, picked_up, position,
}
import ./town { Leg, Load, Town, Turn, Waste }

spec fn drives(step: Step, leg: Leg) -> Bool {
  match step {
    :drive(driven) | :collect(driven, _) => driven == leg
    :unload(_) | :depot => false
  }
}

// Nobody meets a truck coming the wrong way.
pub proof fn never_goes_the_wrong_way(
  town: Town,
  capacity: Load,
  route: [Step],
  at: Int,
  leg: Leg,
) {
  require is_legal_route(town, capacity, route), 0 <= at < route.size, drives(route[at], leg)
  claim town.map.streets.get(Int(leg.street)) is some(street)
    and (leg.is_forward or not street.is_one_way)
}

// One street leads to the next by a turn that's allowed, however often the truck unloads between.
pub proof fn never_jumps_or_makes_a_banned_turn(
  town: Town,
  capacity: Load,
  route: [Step],
  first: Int,
  from: Leg,
  next: Int,
  onto: Leg,
) {
  require is_legal_route(town, capacity, route), 0 <= first < next < route.size
  require drives(route[first], from), drives(route[next], onto)
  require every at in first + 1..next { route[at] is :unload(_) }
  claim ends(town, from) is some((_, corner))
    and ends(town, onto) is some((start, _))
    and start == corner
    and not town.banned.has(Turn { from: from.street, at: corner, onto: onto.street })

  starts_legally(town, capacity, route, next + 1)
  unloading_moves_nothing(town, route, first + 1, next)
}

// No stretch of a route picks up more than a compartment holds, unless it visits a site that
// accepts that waste.
pub proof fn never_overflows(
  town: Town,
  capacity: Load,
  route: [Step],
  from: Int,
  to: Int,
  waste: Waste,
) {
  require is_legal_route(town, capacity, route), 0 <= from <= to <= route.size
  require every at in from..to { not empties(town, route[at], waste) }
  claim route[from..to].sum(step => picked_up(town, step, waste)) <= part_of(capacity, waste)

  stays_within_capacity(town, capacity, route[..to], waste)
  stays_aboard(town, route, from, to, waste)
}

// Whatever is picked up reaches a site that accepts it.
pub proof fn never_keeps_waste(town: Town, capacity: Load, route: [Step], at: Int, waste: Waste) {
  require is_legal_route(town, capacity, route), 0 <= at < route.size
  require picked_up(town, route[at], waste) > 0
  claim any later in at + 1..route.size { empties(town, route[later], waste) }

  if every later in at + 1..route.size { not empties(town, route[later], waste) } {
    stays_aboard(town, route, at + 1, route.size, waste)
  }
}

proof fn starts_legally(town: Town, capacity: Load, steps: [Step], size: Int) {
  require is_legal_so_far(town, capacity, steps), 0 <= size <= steps.size
  claim is_legal_so_far(town, capacity, steps[..size])

  if size < steps.size {
    starts_legally(town, capacity, steps[..steps.size - 1], size)
  }
}

proof fn unloading_moves_nothing(town: Town, steps: [Step], from: Int, to: Int) {
  require 0 <= from <= to <= steps.size, every at in from..to { steps[at] is :unload(_) }
  claim position(town, steps[..to]) == position(town, steps[..from])
  claim heading(steps[..to]) == heading(steps[..from])

  if from < to { unloading_moves_nothing(town, steps, from, to - 1) }
}

proof fn stays_within_capacity(town: Town, capacity: Load, steps: [Step], waste: Waste) {
  require is_legal_so_far(town, capacity, steps)
  claim aboard(town, steps, waste) <= part_of(capacity, waste)

  if steps.size > 0 {
    stays_within_capacity(town, capacity, steps[..steps.size - 1], waste)
  }
}

proof fn stays_aboard(town: Town, steps: [Step], from: Int, to: Int, waste: Waste) {
  require 0 <= from <= to <= steps.size,
    every at in from..to { not empties(town, steps[at], waste) }
  claim aboard(town, steps[..to], waste)
    == aboard(town, steps[..from], waste)
      + steps[from..to].sum(step => picked_up(town, step, waste))
  claim aboard(town, steps[..to], waste) >= aboard(town, steps[..from], waste)

  if from < to { stays_aboard(town, steps, from, to - 1, waste) }
}

// What can never happen under a plan that keeps the rules, worded without their own bookkeeping. If
// a rule were stated wrongly, the checker could agree with it and these would still fail.
import ./errands { starts_legally }
import ./plan { Plan, Reason, Route, Step }
import ./reach { way_begins, way_goes_on }
import ./rules {
  aboard, empties, ends, heading, is_legal_route, is_legal_so_far, part_of, picked_up, position,
}
import ./town { Leg, Load, Positive, Side, Town, TruckId, Turn, Waste, Week }

spec fn drives(step: Step, leg: Leg) -> Bool {
  match step {
    :drive(driven) | :collect(driven, _) => driven == leg
    :unload(_) | :depot => false
  }
}

// Nobody meets a truck coming the wrong way.
pub proof fn never_goes_the_wrong_way(
  town: Town,
  capacity: Load,
  route: [Step],
  at: Int,
  leg: Leg,
) {
  require is_legal_route(town, capacity, route), 0 <= at < route.size, drives(route[at], leg)
  claim town.map.streets.get(Int(leg.street)) is some(street)
    and (leg.is_forward or not street.is_one_way)
}

// One street leads to the next by a turn that's allowed, however often the truck unloads between.
pub proof fn never_jumps_or_makes_a_banned_turn(
  town: Town,
  capacity: Load,
  route: [Step],
  first: Int,
  from: Leg,
  next: Int,
  onto: Leg,
) {
  require is_legal_route(town, capacity, route), 0 <= first < next < route.size
  require drives(route[first], from), drives(route[next], onto)
  require every at in first + 1..next { route[at] is :unload(_) }
  claim ends(town, from) is some((_, corner))
    and ends(town, onto) is some((start, _))
    and start == corner
    and not town.banned.has(Turn { from: from.street, at: corner, onto: onto.street })

  starts_legally(town, capacity, route, next + 1)
  unloading_moves_nothing(town, route, first + 1, next)
}

// Pulling in is the only way round a ban, and only at the depot. It never moves a truck.
pub proof fn only_the_depot_gets_round_a_ban(
  town: Town,
  capacity: Load,
  route: [Step],
  first: Int,
  from: Leg,
  next: Int,
  onto: Leg,
) {
  require is_legal_route(town, capacity, route), 0 <= first < next < route.size
  require drives(route[first], from), drives(route[next], onto)
  require every at in first + 1..next { route[at] is :unload(_) | :depot }
  claim ends(town, from) is some((_, corner))
    and ends(town, onto) is some((start, _))
    and start == corner
    and if town.banned.has(Turn { from: from.street, at: corner, onto: onto.street }) {
      corner == town.depot and any at in first + 1..next { route[at] is :depot }
    }

  starts_legally(town, capacity, route, next + 1)
  stopping_moves_nothing(town, capacity, route, first + 1, next)
}

// In a town that allows U-turns only at dead ends, no truck turns round where it had a choice.
pub proof fn never_turns_round_needlessly(
  town: Town,
  listed: Set<Turn>,
  capacity: Load,
  route: [Step],
  first: Int,
  from: Leg,
  next: Int,
  onto: Leg,
  other: Leg,
) {
  require rules.has_bans(town, listed, :dead_ends)
  require is_legal_route(town, capacity, route), 0 <= first < next < route.size
  require drives(route[first], from), drives(route[next], onto), from.street == onto.street
  require every at in first + 1..next { route[at] is :unload(_) }
  require rules.is_open(town, other)
  require ends(town, from) is some((_, corner))
    and ends(town, other) is some((start, _))
    and start == corner
  claim other.street == from.street

  never_jumps_or_makes_a_banned_turn(town, capacity, route, first, from, next, onto)
  never_goes_the_wrong_way(town, capacity, route, first, from)
  never_goes_the_wrong_way(town, capacity, route, next, onto)
}

// No stretch of a route picks up more than a compartment holds, unless it visits a site that
// accepts that waste.
pub proof fn never_overflows(
  town: Town,
  capacity: Load,
  route: [Step],
  from: Int,
  to: Int,
  waste: Waste,
) {
  require is_legal_route(town, capacity, route), 0 <= from <= to <= route.size
  require every at in from..to { not empties(town, route[at], waste) }
  claim route[from..to].sum(step => picked_up(town, step, waste)) <= part_of(capacity, waste)

  stays_within_capacity(town, capacity, route[..to], waste)
  stays_aboard(town, route, from, to, waste)
}

// Whatever is picked up reaches a site that accepts it.
pub proof fn never_keeps_waste(town: Town, capacity: Load, route: [Step], at: Int, waste: Waste) {
  require is_legal_route(town, capacity, route), 0 <= at < route.size
  require picked_up(town, route[at], waste) > 0
  claim any later in at + 1..route.size { empties(town, route[later], waste) }

  if every later in at + 1..route.size { not empties(town, route[later], waste) } {
    stays_aboard(town, route, at + 1, route.size, waste)
  }
}

spec fn time_worked(town: Town, routes: [Route], truck: TruckId, day: Int) -> Int {
  routes.sum(route => {
    if route.truck == truck and route.day == day { rules.time_after(town, route.steps) } else { 0 }
  })
}

// No crew works longer than the shift, even with all that it does that day added up.
pub proof fn never_overworks_a_crew(town: Town, week: Week, plan: Plan, truck: TruckId, day: Int) {
  require rules.keeps_every_rule(town, plan), town.week == week
  claim time_worked(town, plan.routes, truck, day) <= week.shift_seconds
}

// A truck that's in the shop does no work that day.
pub proof fn never_works_a_day_off(town: Town, plan: Plan, truck: TruckId, day: Positive) {
  require rules.keeps_every_rule(town, plan)
  require Int(truck) < town.trucks.size, town.trucks[truck].days_off.has(day)
  claim not plan.routes.any(route => route.truck == truck and route.day == day)
  claim time_worked(town, plan.routes, truck, day) == 0
}

// No side is left out if any truck could collect it, by any legal route that fits the shift. How
// many days that would take plays no part, and neither do days off.
pub proof fn never_leaves_out_a_collectable_side(
  town: Town,
  plan: Plan,
  side: Side,
  truck: TruckId,
  route: [Step],
  at: Int,
  leg: Leg,
) {
  require rules.keeps_every_rule(town, plan)
  require Int(truck) < town.trucks.size, is_legal_route(town, town.trucks[truck].capacity, route)
  require rules.fits_shift(town, route)
  require 0 <= at < route.size, route[at] == :collect(leg, side.hand), leg.street == side.street
  claim rules.times_collected_by(plan.routes, side) == 1
  claim every skip in plan.skips { skip.side != side }

  capacity = town.trucks[truck].capacity
  has_way_out(town, capacity, route[..at + 1])
  has_way_home(town, capacity, route, at + 1)
  has_site(town, capacity, route, at, :trash)
  has_site(town, capacity, route, at, :recycling)

  // The route is evidence against each reason, so the plan has none to give.
  prove every reason: Reason { not rules.is_true_of(town, side, reason) }
}

proof fn has_way_out(town: Town, capacity: Load, steps: [Step]) {
  require is_legal_so_far(town, capacity, steps)
  claim match heading(steps) {
    some(leg) => rules.has_way(town, :out, leg)
      and rules.is_open(town, leg)
      and position(town, steps) is some(at)
      and rules.arrives_at(town, leg, at)
    none => position(town, steps) == town.depot
  }

  if steps.size > 0 {
    before = steps[..steps.size - 1]
    has_way_out(town, capacity, before)
    if steps[steps.size - 1] is :drive(leg) | :collect(leg, _) {
      match heading(before) {
        some(last) => way_goes_on(town, :out, last, leg)
        none => way_begins(town, :out, leg)
      }
    }
  }
}

proof fn has_way_home(town: Town, capacity: Load, route: [Step], size: Int) {
  require is_legal_route(town, capacity, route), 0 <= size <= route.size
  decreases route.size - size
  claim if heading(route[..size]) is some(leg) { rules.has_way(town, :home, leg) }

  has_way_out(town, capacity, route[..size])
  if heading(route[..size]) is some(leg) {
    if size == route.size {
      way_begins(town, :home, leg)
    } else {
      starts_legally(town, capacity, route, size + 1)
      has_way_home(town, capacity, route, size + 1)
      match route[size] {
        :drive(next) | :collect(next, _) => way_goes_on(town, :home, next, leg)
        :depot => way_begins(town, :home, leg)
        :unload(_) => {}
      }
    }
  }
}

proof fn has_site(town: Town, capacity: Load, route: [Step], at: Int, waste: Waste) {
  require is_legal_route(town, capacity, route), 0 <= at < route.size
  claim if picked_up(town, route[at], waste) > 0 { rules.has_site_for(town, waste) }

  if picked_up(town, route[at], waste) > 0 {
    never_keeps_waste(town, capacity, route, at, waste)
    prove every later in at + 1..route.size {
      if empties(town, route[later], waste) { rules.has_site_for(town, waste) }
    } by {
      starts_legally(town, capacity, route, later + 1)
      has_way_out(town, capacity, route[..later])
      has_way_home(town, capacity, route, later)
    }
  }
}

proof fn unloading_moves_nothing(town: Town, steps: [Step], from: Int, to: Int) {
  require 0 <= from <= to <= steps.size, every at in from..to { steps[at] is :unload(_) }
  claim position(town, steps[..to]) == position(town, steps[..from])
  claim heading(steps[..to]) == heading(steps[..from])

  if from < to { unloading_moves_nothing(town, steps, from, to - 1) }
}

proof fn stopping_moves_nothing(town: Town, capacity: Load, steps: [Step], from: Int, to: Int) {
  require 0 <= from <= to <= steps.size, is_legal_so_far(town, capacity, steps[..to])
  require every at in from..to { steps[at] is :unload(_) | :depot }
  claim position(town, steps[..to]) == position(town, steps[..from])
  claim heading(steps[..to]) == heading(steps[..from])
    or (position(town, steps[..to]) == town.depot and any at in from..to { steps[at] is :depot })

  if from < to { stopping_moves_nothing(town, capacity, steps, from, to - 1) }
}

proof fn stays_within_capacity(town: Town, capacity: Load, steps: [Step], waste: Waste) {
  require is_legal_so_far(town, capacity, steps)
  claim aboard(town, steps, waste) <= part_of(capacity, waste)

  if steps.size > 0 {
    stays_within_capacity(town, capacity, steps[..steps.size - 1], waste)
  }
}

proof fn stays_aboard(town: Town, steps: [Step], from: Int, to: Int, waste: Waste) {
  require 0 <= from <= to <= steps.size,
    every at in from..to { not empties(town, steps[at], waste) }
  claim aboard(town, steps[..to], waste)
    == aboard(town, steps[..from], waste)
      + steps[from..to].sum(step => picked_up(town, step, waste))
  claim aboard(town, steps[..to], waste) >= aboard(town, steps[..from], waste)

  if from < to { stays_aboard(town, steps, from, to - 1, waste) }
}

// The rules of NOTES.md, for the prover. They read only the fields of a town and a plan, and call
// none of the code that they judge. Keep it that way, or one slip could change both.
import ./plan { Plan, Reason, Route, Skip, Step }
import ./town {
  Bearing, Hand, JunctionId, Leg, Load, Side, Street, StreetMap, Town, Turn, UTurns, Waste,
}

// Which turns are banned

pub spec fn leads_away(street: Street, at: JunctionId) -> Bool {
  street.from == at or (street.to == at and not street.is_one_way)
}

// A U-turn where another street leads away. One on a one-way street is the wrong way anyway.
pub spec fn is_avoidable_u_turn(map: StreetMap, turn: Turn) -> Bool {
  street = map.streets.get(Int(turn.from)) else return false
  turn.onto == turn.from
    and not street.is_one_way
    and (street.from == turn.at or street.to == turn.at)
    and any other in 0..map.streets.size {
      other != Int(turn.from) and leads_away(map.streets[other], turn.at)
    }
}

// The town bans the listed turns, those that its setting for U-turns stands for, and no others.
pub spec fn has_bans(town: Town, listed: Set<Turn>, u_turns: UTurns) -> Bool {
  every turn: Turn {
    town.banned.has(turn)
      == (listed.has(turn) or (u_turns == :dead_ends and is_avoidable_u_turn(town.map, turn)))
  }
}

// Where a truck is

// A leg's two junctions, in the order that it's driven.
pub spec fn ends(town: Town, leg: Leg) -> (JunctionId, JunctionId)? {
  street = try town.map.streets.get(Int(leg.street))
  if leg.is_forward { (street.from, street.to) } else { (street.to, street.from) }
}

// The junction that a truck is at after these steps.
pub spec fn position(town: Town, steps: [Step]) -> JunctionId? {
  last = steps.last() else return town.depot
  match last {
    :drive(leg) | :collect(leg, _) => (try ends(town, leg)).1
    :unload(_) | :depot => position(town, steps[..steps.size - 1])
  }
}

// The leg that the truck's next turn is from. Unloading doesn't change it.
pub spec fn heading(steps: [Step]) -> Leg? {
  match try steps.last() {
    :drive(leg) | :collect(leg, _) => leg
    :unload(_) => heading(steps[..steps.size - 1])
    :depot => none
  }
}

// What it carries

pub spec fn part_of(load: Load, waste: Waste) -> Int {
  if waste == :trash { load.trash } else { load.recycling }
}

pub spec fn picked_up(town: Town, step: Step, waste: Waste) -> Int {
  :collect(leg, hand) = step else return 0
  pickup = town.required.get(Side { street: leg.street, hand }) else return 0
  part_of(pickup.load, waste)
}

// Only a site that accepts a waste empties it.
pub spec fn empties(town: Town, step: Step, waste: Waste) -> Bool {
  :unload(id) = step else return false
  site = town.sites.get(Int(id)) else return false
  if waste == :trash { site.accepts_trash } else { site.accepts_recycling }
}

pub spec fn aboard(town: Town, steps: [Step], waste: Waste) -> Int {
  claim result >= 0

  last = steps.last() else return 0
  if empties(town, last, waste) { return 0 }
  aboard(town, steps[..steps.size - 1], waste) + picked_up(town, last, waste)
}

// How long it takes

pub spec fn duration(town: Town, step: Step) -> Int {
  match step {
    :drive(leg) => driving_time(town, leg)
    :collect(leg, hand) => {
      side = Side { street: leg.street, hand }
      pickup = town.required.get(side) else return driving_time(town, leg)
      driving_time(town, leg) + pickup.seconds
    }
    :unload(id) => if town.sites.get(Int(id)) is some(site) { site.seconds } else { 0 }
    :depot => 0
  }
}

spec fn driving_time(town: Town, leg: Leg) -> Int {
  street = town.map.streets.get(Int(leg.street)) else return 0
  if leg.is_forward { street.seconds } else { street.seconds_back }
}

pub spec fn time_after(town: Town, steps: [Step]) -> Int { steps.sum(step => duration(town, step)) }

pub spec fn fits_shift(town: Town, route: [Step]) -> Bool {
  if town.week is some(week) { time_after(town, route) <= week.shift_seconds }
}

// What it may do next

pub spec fn may_drive(town: Town, before: [Step], leg: Leg) -> Bool {
  street = town.map.streets.get(Int(leg.street)) else return false
  start = if leg.is_forward { street.from } else { street.to }
  is_banned = heading(before) is some(last)
    and town.banned.has(Turn { from: last.street, at: start, onto: leg.street })
  position(town, before) == start and (leg.is_forward or not street.is_one_way) and not is_banned
}

// On a two-way street, traffic keeps to one hand. On a one-way street, both sides go its way.
pub spec fn moves_with_traffic(town: Town, leg: Leg, hand: Hand) -> Bool {
  street = town.map.streets.get(Int(leg.street)) else return false
  if street.is_one_way { return leg.is_forward }
  if leg.is_forward { hand == town.drives_on } else { hand != town.drives_on }
}

pub spec fn has_room(town: Town, capacity: Load, before: [Step], step: Step) -> Bool {
  aboard(town, before, :trash) + picked_up(town, step, :trash) <= capacity.trash
    and aboard(town, before, :recycling) + picked_up(town, step, :recycling) <= capacity.recycling
}

pub spec fn may_take(town: Town, capacity: Load, before: [Step], step: Step) -> Bool {
  match step {
    :drive(leg) => may_drive(town, before, leg)
    :collect(leg, hand) => may_drive(town, before, leg)
      and town.required.has(Side { street: leg.street, hand })
      and moves_with_traffic(town, leg, hand)
      and has_room(town, capacity, before, step)
    :unload(id) => town.sites.get(Int(id)) is some(site) and position(town, before) == site.junction
    :depot => position(town, before) == town.depot
  }
}

// Whole routes and plans

pub spec fn is_legal_so_far(town: Town, capacity: Load, steps: [Step]) -> Bool {
  last = steps.last() else return true
  before = steps[..steps.size - 1]
  is_legal_so_far(town, capacity, before) and may_take(town, capacity, before, last)
}

pub spec fn is_legal_route(town: Town, capacity: Load, route: [Step]) -> Bool {
  is_legal_so_far(town, capacity, route)
    and position(town, route) == town.depot
    and aboard(town, route, :trash) == 0
    and aboard(town, route, :recycling) == 0
}

pub spec fn may_run(town: Town, route: Route) -> Bool {
  truck = town.trucks.get(Int(route.truck)) else return false
  not truck.days_off.has(route.day)
    and is_legal_route(town, truck.capacity, route.steps)
    and fits_shift(town, route.steps)
}

pub spec fn has_legal_routes(town: Town, plan: Plan) -> Bool {
  every route in plan.routes { may_run(town, route) }
}

// A town without a shift has only day 1.
pub spec fn has_one_route_a_day(town: Town, routes: [Route]) -> Bool {
  every later in 0..routes.size {
    (town.week is not none or routes[later].day == 1) and every at in 0..later {
      routes[at].truck != routes[later].truck or routes[at].day != routes[later].day
    }
  }
}

pub spec fn times_collected(route: [Step], side: Side) -> Int {
  route.count(
    step => step is :collect(leg, hand) and leg.street == side.street and hand == side.hand
  )
}

pub spec fn times_collected_by(routes: [Route], side: Side) -> Int {
  routes.sum(route => times_collected(route.steps, side))
}

pub spec fn times_skipped(skips: [Skip], side: Side) -> Int {
  skips.count(skip => skip.side == side)
}

pub spec fn times_listed(plan: Plan, side: Side) -> Int {
  times_collected_by(plan.routes, side) + times_skipped(plan.skips, side)
}

pub spec fn lists_each_side_once(town: Town, plan: Plan) -> Bool {
  every side, _ in town.required { times_listed(plan, side) == 1 }
}

// Where a truck can get to

// The street exists, and may be driven in this direction.
pub spec fn is_open(town: Town, leg: Leg) -> Bool {
  town.map.streets.get(Int(leg.street)) is some(street)
    and (leg.is_forward or not street.is_one_way)
}

pub spec fn may_turn(town: Town, from: Leg, onto: Leg) -> Bool {
  (_, corner) = ends(town, from) else return false
  (start, _) = ends(town, onto) else return false
  start == corner and not town.banned.has(Turn { from: from.street, at: corner, onto: onto.street })
}

// The leg can be a trip's first, going out, or its last, coming home.
pub spec fn touches_depot(town: Town, bearing: Bearing, leg: Leg) -> Bool {
  (start, end) = ends(town, leg) else return false
  is_open(town, leg) and town.depot == if bearing == :out { start } else { end }
}

// The legs can be neighbors on a trip, with `near` on the depot's side.
pub spec fn joins(town: Town, bearing: Bearing, near: Leg, far: Leg) -> Bool {
  is_open(town, far)
    and if bearing == :out { may_turn(town, near, far) } else { may_turn(town, far, near) }
}

// A trip's legs, listed from the depot, so a trip home is listed backward.
pub spec data Way { legs: List<Leg> }

pub spec fn is_way(town: Town, bearing: Bearing, legs: [Leg], to: Leg) -> Bool {
  legs.size > 0
    and touches_depot(town, bearing, legs[0])
    and legs[legs.size - 1] == to
    and every at in 1..legs.size { joins(town, bearing, legs[at - 1], legs[at]) }
}

// Some legal trip, of any length, ends with this leg going out, or begins with it coming home.
pub spec fn has_way(town: Town, bearing: Bearing, leg: Leg) -> Bool {
  any way: Way { is_way(town, bearing, way.legs, leg) }
}

// Why a side is reported

pub spec fn arrives_at(town: Town, leg: Leg, at: JunctionId) -> Bool {
  ends(town, leg) is some((_, end)) and end == at
}

// A truck can be at this junction on a route from the depot and back.
pub spec fn can_stop_at(town: Town, at: JunctionId) -> Bool {
  at == town.depot or any leg: Leg {
    arrives_at(town, leg, at) and has_way(town, :out, leg) and has_way(town, :home, leg)
  }
}

pub spec fn has_site_for(town: Town, waste: Waste) -> Bool {
  any site in town.sites {
    can_stop_at(town, site.junction)
      and if waste == :trash { site.accepts_trash } else { site.accepts_recycling }
  }
}

// The side can be collected from this leg.
pub spec fn passes(town: Town, leg: Leg, side: Side) -> Bool {
  leg.street == side.street and moves_with_traffic(town, leg, side.hand)
}

// The reason would keep the side from being collected, however long a route may be.
pub spec fn rules_out(town: Town, side: Side, load: Load, reason: Reason) -> Bool {
  match reason {
    :no_way_there => not any leg: Leg { passes(town, leg, side) and has_way(town, :out, leg) }
    :no_way_back => not any leg: Leg { passes(town, leg, side) and has_way(town, :home, leg) }
    :no_truck => every truck in town.trucks {
      load.trash > truck.capacity.trash or load.recycling > truck.capacity.recycling
    }
    :no_trash_site => load.trash > 0 and not has_site_for(town, :trash)
    :no_recycling_site => load.recycling > 0 and not has_site_for(town, :recycling)
    :no_time => false
  }
}

// A route of any length, which may collect other sides too.
pub spec data Errand { steps: List<Step> }

pub spec fn collects_in_time(town: Town, side: Side, route: [Step]) -> Bool {
  times_collected(route, side) > 0
    and fits_shift(town, route)
    and any truck in town.trucks { is_legal_route(town, truck.capacity, route) }
}

pub spec fn has_time_for(town: Town, side: Side) -> Bool {
  any errand: Errand { collects_in_time(town, side, errand.steps) }
}

// No reason is true of a side that isn't required.
pub spec fn is_true_of(town: Town, side: Side, reason: Reason) -> Bool {
  pickup = town.required.get(side) else return false
  if reason != :no_time { return rules_out(town, side, pickup.load, reason) }
  town.week is not none
    and (every other: Reason { not rules_out(town, side, pickup.load, other) })
    and not has_time_for(town, side)
}

pub spec fn gives_true_reasons(town: Town, skips: [Skip]) -> Bool {
  every skip in skips { is_true_of(town, skip.side, skip.reason) }
}

// All of the rules

pub spec fn keeps_every_rule(town: Town, plan: Plan) -> Bool {
  has_legal_routes(town, plan)
    and has_one_route_a_day(town, plan.routes)
    and lists_each_side_once(town, plan)
    and gives_true_reasons(town, plan.skips)
}

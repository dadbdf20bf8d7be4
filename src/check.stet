// Finds every place where a plan breaks a rule.
import ./obstacles { find_obstacles }
import ./plan { Plan, Progress, Reason, Route, Skip, Step }
import ./rules
import ./town { JunctionId, Leg, Load, Side, Town, Waste }

pub type Fault =
  | elsewhere(at: JunctionId, needed: JunctionId)
  | wrong_way(Leg)
  | banned_turn(from: Leg, onto: Leg)
  | against_traffic(Side)
  | not_required(Side)
  | overflow(Waste, load: Int, capacity: Int)
  | ends_away(JunctionId)
  | ends_loaded(Waste, load: Int)
  | day_off(day: Int)
  | overlong(day: Int, seconds: Int, shift_seconds: Int)
  | false_reason(Skip, true_reason: Reason?)
  | missed(Side)
  | repeated(Side, times: Int)

pub type Place = step(route: Int, at: Int) | route_end(route: Int) | skip(at: Int) | whole_plan

pub data Problem { place: Place, fault: Fault }

pub fn find_problems(town: Town, plan: Plan) -> List<Problem> {
  require plan.is_timetable_for(town)
  claim result.is_empty() == rules.keeps_every_rule(town, plan)

  fleet_problems(town, plan) + skip_problems(town, plan.skips) + coverage_problems(town, plan)
}

fn fleet_problems(town: Town, plan: Plan) -> List<Problem> {
  claim result.is_empty() == rules.has_legal_routes(town, plan)

  var problems = List<Problem>()
  for number, route in plan.routes { problems.append(route_problems(town, number, route)) }

  problems
}

// The checker's running account of a truck is the one that the rules give.
spec fn follows(town: Town, progress: Progress, steps: [Step]) -> Bool {
  rules.position(town, steps) == progress.at
    and rules.heading(steps) == progress.arrived_by
    and rules.aboard(town, steps, :trash) == progress.load.trash
    and rules.aboard(town, steps, :recycling) == progress.load.recycling
    and if progress.arrived_by is some(leg) {
      rules.ends(town, leg) is some((_, end)) and end == progress.at
    }
}

fn route_problems(town: Town, number: Int, route: Route) -> List<Problem> {
  claim result.is_empty() == rules.may_run(town, route)

  capacity = town.trucks[route.truck].capacity
  var problems = List<Problem>(), progress = Progress.new(town)
  for at, step in route.steps {
    invariant follows(town, progress, route.steps[..at])
    invariant problems.is_empty() == rules.is_legal_so_far(town, capacity, route.steps[..at])
    invariant if problems.is_empty() { progress.load.fits_in(capacity) }

    faults = step_faults(town, capacity, progress, step)
    problems.append(faults.map(fault => Problem { place: :step(number, at), fault }))
    progress.advance(town, step)
  }

  last_faults = end_faults(town, progress) + shift_faults(town, route)
  day_faults(town, route).map(fault => Problem { place: :step(number, 0), fault })
    + problems
    + last_faults.map(fault => Problem { place: :route_end(number), fault })
}

fn day_faults(town: Town, route: Route) -> List<Fault> {
  if town.trucks[route.truck].is_off(route.day) { [:day_off(route.day)] } else { [] }
}

fn step_faults(town: Town, capacity: Load, before: Progress, step: Step) -> List<Fault> {
  match step {
    :drive(leg) => driving_faults(town, before, leg)
    :collect(leg, hand) => {
      side = Side { street: leg.street, hand }
      driving_faults(town, before, leg) + collecting_faults(town, capacity, before.load, leg, side)
    }
    :unload(site) => position_faults(before, town.sites[site].junction)
    :depot => position_faults(before, town.depot)
  }
}

fn position_faults(before: Progress, needed: JunctionId) -> List<Fault> {
  if before.at == needed { [] } else { [:elsewhere(before.at, needed)] }
}

fn driving_faults(town: Town, before: Progress, leg: Leg) -> List<Fault> {
  var faults = position_faults(before, town.start_of(leg))
  if town.is_wrong_way(leg) { faults.push(:wrong_way(leg)) }
  if before.arrived_by is some(from) and town.is_banned(from, leg) {
    faults.push(:banned_turn(from, leg))
  }

  faults
}

fn collecting_faults(town: Town, capacity: Load, load: Load, leg: Leg, side: Side) -> List<Fault> {
  pickup = town.required.get(side) else return [:not_required(side)]
  var faults = List<Fault>()
  if leg != town.leg_along(side) { faults.push(:against_traffic(side)) }
  after = load.plus(pickup.load)
  for waste in [Waste.trash, Waste.recycling] {
    // Only the side that tips a compartment over is reported, and not each one after it.
    if load.of(waste) <= capacity.of(waste) < after.of(waste) {
      faults.push(:overflow(waste, after.of(waste), capacity.of(waste)))
    }
  }

  faults
}

fn end_faults(town: Town, end: Progress) -> List<Fault> {
  var faults = List<Fault>()
  if end.at != town.depot { faults.push(:ends_away(end.at)) }
  if end.load.trash != 0 { faults.push(:ends_loaded(:trash, end.load.trash)) }
  if end.load.recycling != 0 { faults.push(:ends_loaded(:recycling, end.load.recycling)) }
  faults
}

fn shift_faults(town: Town, route: Route) -> List<Fault> {
  claim result.is_empty() == rules.fits_shift(town, route.steps)

  week = town.week else return []
  seconds = route.steps.sum(step => step.seconds(town))
  if seconds <= week.shift_seconds { return [] }
  [:overlong(route.day, seconds, week.shift_seconds)]
}

fn skip_problems(town: Town, skips: [Skip]) -> List<Problem> {
  claim result.is_empty() == rules.gives_true_reasons(town, skips)

  obstacles = find_obstacles(town)
  var problems = List<Problem>()
  for at, skip in skips {
    if skip_fault(obstacles, skip) is some(fault) {
      problems.push(Problem { place: :skip(at), fault })
    }
  }

  problems
}

fn skip_fault(obstacles: Map<Side, List<Reason>>, skip: Skip) -> Fault? {
  reasons = obstacles.get(skip.side) else return :not_required(skip.side)
  if reasons.has(skip.reason) { none } else { :false_reason(skip, reasons.first()) }
}

fn coverage_problems(town: Town, plan: Plan) -> List<Problem> {
  claim result.is_empty() == rules.lists_each_side_once(town, plan)

  mentions = count_mentions(plan)
  var problems = List<Problem>()
  for side, _ in town.required {
    times = mentions.of(side)
    if times != 1 {
      fault: Fault = if times == 0 { :missed(side) } else { :repeated(side, times) }
      problems.push(Problem { place: :whole_plan, fault })
    }
  }

  problems
}

// How many times each side is collected or skipped.
fn count_mentions(plan: Plan) -> Tally {
  claim every side: Side { result.of(side) == rules.times_listed(plan, side) }

  var mentions = Tally {}
  for number, route in plan.routes {
    invariant every side: Side {
      mentions.of(side) == rules.times_collected_by(plan.routes[..number], side)
    }

    mentions.add_route(route.steps)
  }

  for at, skip in plan.skips {
    invariant every side: Side {
      mentions.of(side)
        == rules.times_collected_by(plan.routes, side) + rules.times_skipped(plan.skips[..at], side)
    }

    mentions.add(skip.side)
  }

  mentions
}

type Tally { counts: Map<Side, Int> = Map() }

fn Tally.of(self, side: Side) -> Int { @counts.get(side) else 0 }

fn Tally.add(edit self, added: Side) {
  claim every side: Side { @of(side) == (old self).of(side) + Int(side == added) }

  @counts.get_or_insert(added, 0) += 1
}

fn Tally.add_route(edit self, route: [Step]) {
  claim every side: Side {
    @of(side) == (old self).of(side) + rules.times_collected(route, side)
  }

  for step in route {
    if step.side() is some(side) { @add(side) }
  }
}

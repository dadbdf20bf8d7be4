// Makes a plan for a town: finds what can be collected, orders it, and divides it among the trucks.
import ./blocks { find_blocks }
import ./calendar { on_duty }
import ./check
import ./disposal { Disposal }
import ./fleet
import ./obstacles { find_obstacles }
import ./plan { Plan, Route, Skip }
import ./roads { Roads }
import ./rules
import ./shift { Shift }
import ./tour { Job, order_jobs }
import ./town { Positive, Town, Truck }
import ./week { Outing, plan_week }

pub fn make_plan(town: Town) -> Plan {
  claim rules.keeps_every_rule(town, result)

  plan = with_fewer_routes(town, propose(town))

  // The search isn't proved, so its plan passes the same check as one that was edited by hand.
  if not check.find_problems(town, plan).is_empty() { panic("the planner broke a rule") }
  plan
}

fn propose(town: Town) -> Plan {
  roads = Roads.new(town)
  var jobs = List<Job>(), skips = List<Skip>()
  for side, reasons in find_obstacles(town) {
    match reasons.first() {
      some(reason) => skips.push(Skip { side, reason })
      none => jobs.push(Job.new(town, roads, side))
    }
  }

  var disposal = Disposal.new(town, roads)
  outings = match town.week {
    some(week) => {
      blocks = find_blocks(roads, edit disposal, town.trucks, jobs, week.shift_seconds)
      plan_week(roads, edit disposal, town, week, jobs, blocks)
    }
    none => {
      tour = order_jobs(roads, edit disposal.atlas, jobs)
      on_one_day(fleet.divide(roads, edit disposal, town.trucks, tour))
    }
  }

  routes = outings.map(outing => {
    Route { day: outing.day, truck: outing.truck, steps: outing.shift.steps(town, roads, disposal) }
  })

  Plan { routes, skips }
}

// Among so few routes, one more than the town needs without its shift is over a tenth more.
const few_routes = 10

// Tries the plan that fewer trucks would get without a shift. It takes one day, so splits nothing.
fn with_fewer_routes(town: Town, take plan: Plan) -> Plan {
  week = town.week else return plan
  if not (2 <= plan.routes.size <= few_routes) { return plan }
  last_day = max(week.days, plan.routes[plan.routes.size - 1].day)
  (day, numbers) = fullest_day(town.trucks, plan.routes.size - 1, last_day)
  trucks = numbers.map(number => town.trucks[number])

  // allow(repeated-copy): it recurses under ten times, and planning costs far more
  var other = propose(Town { ..town, week: none, trucks })
  for edit route in other.routes {
    route.day = day
    route.truck = numbers[route.truck]
  }

  fits =
    other.routes.all(route => route.steps.sum(step => step.seconds(town)) <= week.shift_seconds)
  if fits and other.skips == plan.skips { with_fewer_routes(town, other) } else { plan }
}

// The earliest day that comes nearest to having `count` trucks on duty, and the first listed of
// those. Each day before it has fewer, so it may be left as a gap.
fn fullest_day(trucks: [Truck], count: Size, last_day: Positive) -> (Positive, List<Int>) {
  var best: (Positive, List<Int>) = (1, [])
  for day in 1..=last_day {
    numbers = copy on_duty(trucks, day).first_items(count)
    if numbers.size > best.1.size { best = (day, numbers) }
    if best.1.size == min(count, trucks.size) { break }
  }

  best
}

fn on_one_day(shifts: [Shift]) -> List<Outing> {
  List
    .filled_by(shifts.size, truck => Outing { day: 1, truck, shift: shifts[truck] })
    .filter(outing => not outing.shift.jobs.is_empty())
}

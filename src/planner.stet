// Makes a plan for a town: finds what can be collected, orders it, and divides it among the trucks.
import ./blocks { Block, find_blocks }
import ./check
import ./fleet
import ./lateness { is_prompt }
import ./plan { Plan, Route, Skip, Step }
import ./rebook { with_fewer_trucks }
import ./rules
import ./shift { Outing, Shift }
import ./survey { Survey }
import ./town { Positive, Town, TruckId }
import ./week { plan_week }

pub fn make_plan(town: Town) -> Plan {
  claim rules.keeps_every_rule(town, result)

  draft = propose(town)
  plan = with_fewer_routes(town, draft.blocks, draft.plan()) else draft.plan()

  // The search isn't proved, so its plan passes the same check as one that was edited by hand.
  if not check.find_problems(town, plan).is_empty() { panic("the planner broke a rule") }
  plan
}

// A plan whose routes can still be given other days and trucks.
data Draft {
  outings: List<Outing>,
  steps: List<List<Step>>,  // For each outing.
  skips: List<Skip>,
  blocks: List<Block>,  // Only a town with a shift has any.
}

fn Draft.plan(self) -> Plan {
  routes = List.filled_by(@outings.size, at => {
    Route { day: @outings[at].day, truck: @outings[at].truck, steps: @steps[at] }
  })

  Plan { routes: routes.sorted_by(route => (route.day, route.truck)), skips: @skips }
}

fn propose(town: Town) -> Draft {
  var survey = Survey.new(town), blocks = List<Block>()
  outings = match town.week {
    some(week) => {
      blocks = find_blocks(edit survey, town.trucks, week.shift_seconds)
      plan_week(edit survey, town, week, blocks)
    }
    none => {
      tour = survey.tour()
      on_one_day(fleet.divide(survey.roads, edit survey.disposal, town.trucks, tour))
    }
  }

  steps = outings.map(outing => survey.steps_of(town, outing.shift))
  Draft { outings, steps, skips: survey.skips, blocks }
}

// Among so few routes, one more than the town needs without its shift is over a tenth more.
const few_routes = 10

// Tries the plan that fewer trucks would get without a shift. It takes one day, so splits nothing,
// and its routes are then spread over the week.
fn with_fewer_routes(town: Town, blocks: [Block], plan: Plan) -> Plan? {
  week = try town.week
  if not (2 <= plan.routes.size <= few_routes) { return none }
  last_day = max(week.days, plan.routes[plan.routes.size - 1].day)
  (day, ids) = fullest_day(town, plan.routes.size - 1, last_day)
  trucks = ids.map(id => town.trucks[id])

  // allow(repeated-copy): it recurses under ten times, and planning costs far more
  var other = propose(Town { ..town, week: none, trucks })
  for edit outing in other.outings {
    outing.day = day
    outing.truck = ids[Int(outing.truck)]
  }

  fits = other.steps.all(steps => steps.sum(step => step.seconds(town)) <= week.shift_seconds)
  if not fits or other.skips != plan.skips { return none }
  if with_fewer_routes(town, blocks, other.plan()) is some(fewer) { return fewer }
  other.outings = with_fewer_trucks(town, week, blocks, other.outings)
  if is_prompt(town, week, blocks, other.outings) { other.plan() } else { none }
}

// The earliest day that comes nearest to having `count` trucks on duty, and the first listed of
// those. Each day before it has fewer, so it may be left as a gap.
fn fullest_day(town: Town, count: Size, last_day: Positive) -> (Positive, List<TruckId>) {
  var best: (Positive, List<TruckId>) = (1, [])
  for day in 1..=last_day {
    ids = copy town.on_duty(day).first_items(count)
    if ids.size > best.1.size { best = (day, ids) }
    if best.1.size == min(count, town.trucks.size) { break }
  }

  best
}

fn on_one_day(shifts: [Shift]) -> List<Outing> {
  List
    .filled_by(shifts.size, at => Outing { day: 1, truck: TruckId(at), shift: shifts[at] })
    .filter(outing => not outing.shift.jobs.is_empty())
}

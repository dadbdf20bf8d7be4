// Shares all of a town's jobs among some trucks on one day, so that the last is home early. That's
// the plan for a town without a shift, and it's also the last way that's tried for a short week.
import ./fleet
import ./plan { Plan }
import ./rebook { spread_over_week }
import ./shift { Outing, Shift }
import ./survey { Survey }
import ./town { Positive, Town, TruckId }
import ./workload { Workload }

// The town has no shift.
pub fn plan_day(town: Town) -> Plan {
  var survey = Survey.new(town)
  outings = share_day(edit survey, town, 1, town.truck_ids())
  survey.into_plan(town, outings)
}

// Every job has to fit in one of the crew's trucks. A truck that gets no job has no outing.
fn share_day(edit survey: Survey, town: Town, day: Positive, crew: [TruckId]) -> List<Outing> {
  tour = survey.tour()
  shifts = fleet.divide(survey.roads, edit survey.disposal, crew.map(id => town.trucks[id]), tour)
  List
    .filled_by(crew.size, at => Outing { day, truck: crew[at], shift: shifts[at] })
    .filter(outing => not outing.shift.jobs.is_empty())
}

// Among so few routes, one more than the town needs without its shift is over a tenth more.
const few_routes = 10

// Shares the jobs among fewer and fewer trucks, as if there were no shift, for as long as their
// routes still fit it. Each such plan takes one day, so it splits no street, and its routes are
// then spread over the week. Returns the last that's prompt, or else the plan that was given.
pub fn with_fewer_routes(work: Workload, take plan: Plan) -> Plan {
  town = work.town
  var route_count = plan.routes.size, last_day: Positive = plan.routes.last()?.day else 1
  while 2 <= route_count <= few_routes {
    (day, crew) = fullest_day(town, route_count - 1, max(last_day, work.week.days))

    // allow(repeated-copy): it loops under ten times, and planning costs far more
    var survey = Survey.new(Town { ..town, week: none, trucks: crew.map(id => town.trucks[id]) })

    // Without the shift or the other trucks, different sides might be reported.
    if survey.skips != plan.skips { break }
    outings = share_day(edit survey, town, day, crew)
    if outings.any(outing => is_too_long(survey, work, outing.shift)) { break }

    route_count = outings.size
    last_day = day
    if spread_over_week(work, outings) is some(spread) { plan = survey.into_plan(town, spread) }
  }

  plan
}

// The earliest day that comes nearest to having `count` trucks on duty, and the first listed of
// those. Each day before it has fewer, so it may be left as a gap.
fn fullest_day(town: Town, count: Size, last_day: Positive) -> (Positive, List<TruckId>) {
  var best: (Positive, List<TruckId>) = (1, [])
  for day in 1..=last_day {
    crew = copy town.on_duty(day).first_items(count)
    if crew.size > best.1.size { best = (day, crew) }
    if best.1.size == min(count, town.trucks.size) { break }
  }

  best
}

// Here a cost has an hour for each pull-in, which really takes no time, so the steps decide.
fn is_too_long(survey: Survey, work: Workload, shift: Shift) -> Bool {
  limit = work.week.shift_seconds
  shift.cost > limit
    and survey.steps_of(work.town, shift).sum(step => step.seconds(work.town)) > limit
}

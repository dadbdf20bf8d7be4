// Searches for a good week. A week is prompt if it keeps the rule in lateness.stet.
import ./budget { Budget }
import ./calendar { max_helpers }
import ./dispatch { plan_in_style }
import ./district { Growth }
import ./lateness { is_prompt }
import ./one_day { with_fewer_routes }
import ./plan { Plan }
import ./rebook { spread_over_week }
import ./roster { rosters }
import ./score { Score, score_of }
import ./shift { Outing }
import ./style { Style }
import ./survey { Survey }
import ./target { Target }
import ./town { Town, Week }
import ./workload { Workload }

// Every week that's tried, in order. A step passes over any week that its stage's budget can't pay
// for, unless that one is vital. So the whole cost is three budgets, at most three vital weeks, the
// two steps that take no budget, of a week each, and fewer than ten plans in stage 4.
pub fn plan_week(town: Town, week: Week) -> Plan {
  var survey = Survey.new(town)
  job_count = survey.jobs.size
  if job_count == 0 { return survey.into_plan(town, []) }
  work = Workload.new(edit survey, town, week)
  var search = Search.new(survey, work)

  // Stage 1 looks for the least overrun and the fewest routes.
  var budget = Budget.new(job_count)
  search.try_style(search.quickest)
  search.try_variations(edit budget)  // Until `is_enough` says so.
  search.try_smaller_crew()
  search.try_rosters(edit budget)  // Until none promises a better week.

  // Stage 2 is needed only if the leading week collects a street late while a truck stays in.
  if not search.leader().is_prompt {
    budget = Budget.new(job_count)
    search.try_filling_days(edit budget)
    search.try_early_trucks(edit budget)
  }

  // Stage 3 takes the best week that's prompt, and looks for one with fewer trucks.
  var best = search.best_prompt()
  budget = Budget.new(job_count)
  for tried in search.attempts { best.try_spreading(work, tried) }
  search.try_smaller_fleets(edit budget, edit best)  // Until the week needs no larger fleet.

  // Stage 4 may replace a week of a few routes with one that has fewer, planned in another way.
  with_fewer_routes(work, (take search.survey).into_plan(town, best.outings))
}

data Attempt { style: Style, outings: List<Outing>, score: Score, is_prompt: Bool }

// A search for a good week, with all that it has tried.
type Search {
  survey: Survey,
  work: read Workload,
  target: Target,
  stopping: Stopping,
  quickest: Style,
  usual_growth: Growth,
  attempts: List<Attempt> = [],
}

fn Search.new(take survey: Survey, work: Workload) -> Search {
  tour = survey.tour()
  target = Target.new(edit survey, work.town, work.week, tour)
  has_many_jobs = tour.size > few_jobs
  stopping = stopping_for(has_many_jobs, survey.disposal.atlas.coverage() > wide_coverage)

  // Growing outward is slow, as well as useless, in a large town that has hardly any loops.
  has_loops = work.town.map.streets.size * 10 > work.town.map.junctions.size * 11
  Search {
    survey,
    work,
    target,
    stopping,
    quickest: Style { crew_size: 1, growth: Growth.along(tour) },
    usual_growth: if has_many_jobs and not has_loops { Growth.along(tour) } else { :outward },
  }
}

fn Search.has_tried(self, style: Style) -> Bool { @attempts.any(tried => tried.style == style) }

// No style is planned twice.
fn Search.try_style(edit self, style: Style) {
  if @has_tried(style) { return }
  outings = plan_in_style(edit @survey, @work, style)
  score = score_of(outings, @work.week)
  @attempts.push(Attempt { style, score, is_prompt: is_prompt(@work, outings), outings })
}

// The best week so far, prompt or not. Of those that are as good, it's the first that was tried.
fn Search.leader(self) -> read Attempt {
  @attempts.min_by(tried => tried.score) else panic("the quickest style is tried first")
}

// The same, among those that are prompt.
fn Search.best_prompt(self) -> Attempt {
  prompt = @attempts.filter(tried => tried.is_prompt)
  prompt.min_by(tried => tried.score) else panic("a week that fills its days is prompt")
}

fn Search.trucks_for(self, route_count: Int) -> Int {
  @work.ranking.trucks_for(route_count, @work.week)
}

// When to stop

// A town of up to this many jobs is quick to plan in every style, unless its jobs are far apart.
const few_jobs = 200

// They're far apart if the searches between them have covered more nodes than this.
const wide_coverage = 1_000_000

// How soon the variations stop. The slower each one is, the sooner.
type Stopping = after_all | when_tight | on_target

table stopping_for(has_many_jobs: Bool, are_far_apart: Bool) -> Stopping {
  false | false => :after_all
  false | true  => :when_tight
  true  | _     => :on_target
}

// Whether the leader is good enough to try no more variations.
fn Search.is_enough(self, has_varied: Bool) -> Bool {
  // A week aims for at most a tenth more routes than the town needs. The target only estimates that
  // need, so a twelfth more leaves a margin. Before any variation, the quickest week gets about
  // half of that, since the usual style comes next and often does better.
  slack = if has_varied { @target.routes / 12 } else { @target.routes / 25 }
  is_on_target = @leader().score.routes <= @target.routes + slack and not @runs_over()
  match @stopping {
    :after_all => false
    :when_tight => is_on_target and @is_tight()
    :on_target => is_on_target
  }
}

fn Search.runs_over(self) -> Bool { @leader().score.last_day_worked > @target.last_day }

// Whether the leader needs all of its trucks, and would need all of its routes with a tenth more
// time each.
fn Search.is_tight(self) -> Bool {
  leader = @leader()
  longer_shift = @work.week.shift_seconds + @work.week.shift_seconds / 10
  leader.score.trucks <= @trucks_for(leader.score.routes)
    and leader.outings.sum(outing => outing.shift.cost) > (leader.score.routes - 1) * longer_shift
}

// Stage 1: overrun and routes

fn Search.try_variations(edit self, edit budget: Budget) {
  for at, style in @variations(@work.town.trucks.size) {
    if @is_enough(has_varied: at > 0) { return }

    // However large the town, it mustn't run over because a scarce truck does others' work.
    is_vital = @runs_over() and style.is_thrifty and style.growth is :along_tour(_)
    if budget.spend_on(style, is_vital) { @try_style(style) }
  }
}

// The usual style, and then the most promising others. Larger crews tend to need fewer routes, but
// more trucks.
fn Search.variations(self, max_crew: Int) -> List<Style> {
  usual = Style { crew_size: min(@trucks_for(@target.routes), max_crew), growth: @usual_growth }
  var styles: List<Style> = [usual], crew_size = usual.crew_size
  if @work.blocks.any(block => block.chances < @work.town.trucks.size) {
    styles.push(Style { ..@quickest, is_thrifty: true })
    styles.push_unique(Style { ..usual, crew_size: 1, is_thrifty: true })
  }

  styles.push(Style { ..usual, patience: 12 })
  largest = min(max_crew, max_helpers)
  while crew_size < largest {
    crew_size = min(2 * crew_size, max_crew)
    styles.push(Style { ..usual, crew_size })
  }

  for size in 1..=largest { styles.push_unique(Style { ..usual, crew_size: size }) }

  if usual.growth is :outward {
    for seed in 1..=12 {
      styles.push(Style { ..usual, crew_size: 1 + seed % largest, seed: u64(seed) })
    }
  }

  styles
}

// A crew that proved larger than the week needs has left days unused.
fn Search.try_smaller_crew(edit self) {
  score = @leader().score
  crew_size = @trucks_for(score.routes)
  if crew_size < score.trucks { @try_style(Style { crew_size, growth: @usual_growth }) }
}

// If trucks have days off, tries the leader's style with each choice of them that promises a better
// week. The most promising is vital.
fn Search.try_rosters(edit self, edit budget: Budget) {
  week = @work.week
  score = @leader().score
  horizon = max(score.last_day_worked, week.days)
  if @work.town.trucks.all(truck => truck.days_on(horizon) == horizon) { return }
  var style = Style { ..@leader().style, horizon }
  choices = rosters(style.ranking(@work), horizon, score.routes)
  for at, roster in choices.sorted_by(roster => roster.score(week)) {
    if roster.score(week) >= @leader().score { return }
    style.regulars = roster.ranks()
    if budget.spend_on(style, is_vital: at == 0) { @try_style(style) }
  }
}

// Stage 2: late streets

// A district past the week takes whatever is near, which saves routes, but may leave an earlier
// truck with nothing to do. Each week that did that is planned again, filling a day at a time. That
// always gives a prompt week, so the leader's is vital.
fn Search.try_filling_days(edit self, edit budget: Budget) {
  late = @attempts.filter(tried => not tried.is_prompt)
  for at, tried in late.sorted_by(tried => tried.score) {
    style = Style { ..tried.style, horizon: none, fills_days: true }
    if budget.spend_on(style, is_vital: at == 0) { @try_style(style) }
  }
}

// In those weeks, the trucks that have to go out early may be enough for the last day too.
fn Search.try_early_trucks(edit self, edit budget: Budget) {
  for tried in @attempts.filter(tried => tried.style.fills_days) {
    early = tried.outings.filter(outing => outing.day < tried.score.last_day_worked)
    regulars = Set.of(early.map(outing => tried.style.ranking(@work).rank_of(outing.truck)))
    promised = Score { ..tried.score, trucks: regulars.size }
    if regulars.is_empty() or promised >= @best_prompt().score { continue }
    style = Style { ..tried.style, regulars }
    if budget.spend_on(style) { @try_style(style) }
  }
}

// Stage 3: trucks

// Becomes the other week, spread over the days, if that's better and has no more routes.
fn Attempt.try_spreading(edit self, work: Workload, other: Attempt) {
  if other.score.routes > @score.routes { return }
  outings = spread_over_week(work, other.outings) else return
  score = score_of(outings, work.week)
  if score < @score {
    self = Attempt { style: other.style, outings, score, is_prompt: true }
  }
}

// If the best week's crew still leaves days unused, tries the variations that each smaller fleet
// would have had, until the week needs no more trucks than that fleet has.
fn Search.try_smaller_fleets(edit self, edit budget: Budget, edit best: Attempt) {
  for size in @trucks_for(best.score.routes)..best.style.crew_size {
    for variation in @variations(size) {
      if best.score.trucks <= size { return }
      style = Style { ..variation, fills_days: best.style.fills_days }
      if @has_tried(style) or not budget.spend_on(style) { continue }
      @try_style(style)
      best.try_spreading(@work, @attempts[@attempts.size - 1])
    }
  }
}

// Divides the jobs among days and trucks, so that no route is longer than the shift.
import ./calendar { max_helpers }
import ./dispatch { plan_in_style }
import ./district { Growth }
import ./lateness { is_prompt }
import ./one_day { with_fewer_routes }
import ./plan { Plan }
import ./ranking { Ranking }
import ./rebook { spread_over_week }
import ./roster { rosters }
import ./score { Score, score_of }
import ./shift { Outing }
import ./style { Style, usual_patience }
import ./survey { Survey }
import ./tour { Job }
import ./town { Load, Town, Truck, Week }
import ./workload { Workload }

// A town of up to this many jobs is planned in every style. A larger one is planned until it's
// near its target for routes, and needs no more days than that many would.
const few_jobs = 200

// But few jobs are far apart if their searches cover this many nodes. Every style would then take
// seconds, so a week that's on target is only bettered if it has a truck or a route to spare.
const wide_coverage = 1_000_000

// What may be spent on styles after the first, in jobs times effort. It's about fifteen seconds.
const max_effort = 100_000

data Attempt { style: Style, outings: List<Outing>, score: Score }

// A search for a good week, with all that it has tried.
type Search {
  work: read Workload,
  job_count: Int,
  are_far_apart: Bool,
  target: Int,  // The number of routes to aim for.
  quickest: Style,
  growth: Growth,
  attempts: List<Attempt> = [],
}

pub fn plan_week(town: Town, week: Week) -> Plan {
  var survey = Survey.new(town)
  if survey.jobs.is_empty() { return survey.into_plan(town, []) }
  work = Workload.new(edit survey, town, week)
  tour = survey.tour()
  target = route_target(edit survey, town.trucks, week, tour)

  // Growing outward is slow, as well as useless, in a large town that has hardly any loops.
  has_loops = town.map.streets.size * 10 > town.map.junctions.size * 11
  var search = Search {
    work,
    job_count: survey.jobs.size,
    are_far_apart: survey.disposal.atlas.coverage() > wide_coverage,
    target,
    quickest: Style { crew_size: 1, growth: Growth.along(tour) },
    growth: if has_loops or survey.jobs.size <= few_jobs { :outward } else { Growth.along(tour) },
  }

  search.try_styles(edit survey)
  search.retry_late_weeks(edit survey)
  best = search.save_trucks(edit survey)

  // A week of a few routes may still be replaced, by one that's planned another way.
  with_fewer_routes(work, survey.into_plan(town, best.outings))
}

// The best week that's prompt. Of those that are as good, it's the first that was tried.
fn Search.best(self) -> Attempt {
  prompt = @attempts.filter(tried => is_prompt(@work, tried.outings))
  prompt.min_by(tried => tried.score) else panic("a week that fills its days is prompt")
}

fn Search.budget(self) -> Int { max(max_effort / @job_count, usual_patience) }

// No style is planned twice.
fn Search.try_style(edit self, edit survey: Survey, style: Style) -> Attempt {
  if @attempts.first_where(tried => tried.style == style) is some(tried) { return tried }
  outings = plan_in_style(edit survey, @work, style)
  fresh = Attempt { style, score: score_of(outings, @work.week), outings }
  @attempts.push(fresh)
  fresh
}

fn Attempt.keep_better(edit self, take other: Attempt) {
  if other.score < @score { self = other }
}

fn Search.try_styles(edit self, edit survey: Survey) {
  last_day = last_day_for(@target, @work.town, @work.week)
  styles = @variations(@work.town.trucks.size)
  var best = @try_style(edit survey, @quickest), effort_left = @budget()
  for style in styles {
    slack = if style == styles[0] { @target / 25 } else { @target / 12 }
    runs_over = best.score.last_day_worked > last_day
    is_on_target = best.score.routes <= @target + slack and not runs_over
    if @job_count > few_jobs and is_on_target { break }
    if @are_far_apart and is_on_target and is_tight(best.outings, @work.ranking, @work.week) {
      break
    }

    // However large the town, it mustn't run over because a scarce truck does others' work.
    is_vital = runs_over and style.is_thrifty and style.growth is :along_tour(_)
    if style.effort() > effort_left and not is_vital { continue }
    effort_left -= style.effort()
    best.keep_better(@try_style(edit survey, style))
  }

  // A crew that proved larger than the week needs has left days unused.
  crew_size = @work.ranking.trucks_for(best.score.routes, @work.week)
  if crew_size < best.score.trucks {
    best.keep_better(@try_style(edit survey, Style { crew_size, growth: @growth }))
  }

  @try_rosters(edit survey, best, effort_left)
}

// A district past the week takes whatever is near, which saves routes, but may leave an earlier
// truck with nothing to do. If the best week did that, its style and others like it are planned
// again, a day at a time. That always gives a prompt week.
fn Search.retry_late_weeks(edit self, edit survey: Survey) {
  var effort_left = @budget()
  for place, tried in @attempts.sorted_by(tried => tried.score) {
    if is_prompt(@work, tried.outings) {
      if place == 0 { return }
    } else if place == 0 or tried.style.effort() <= effort_left {
      effort_left -= tried.style.effort()
      _ = @try_style(edit survey, Style { ..tried.style, horizon: none, fills_days: true })
    }
  }

  // The trucks that have to go out early may be enough for the last day too.
  for tried in @attempts.filter(tried => tried.style.fills_days) {
    ranking = tried.style.ranking(@work)
    early = tried.outings.filter(outing => outing.day < tried.score.last_day_worked)
    regulars = Set.of(early.map(outing => ranking.rank_of(outing.truck)))
    if regulars.is_empty() or tried.style.effort() > effort_left { continue }
    if (Score { ..tried.score, trucks: regulars.size }) >= @best().score { continue }
    effort_left -= tried.style.effort()
    _ = @try_style(edit survey, Style { ..tried.style, regulars })
  }
}

// The best week, once those with no more routes than it are spread over the days. If its crew still
// leaves days unused, the styles that a smaller fleet would have had are tried too.
fn Search.save_trucks(edit self, edit survey: Survey) -> Attempt {
  var best = @best(), effort_left = @budget()
  for tried in @attempts { @try_rebooking(tried, edit best) }

  for size in @work.ranking.trucks_for(best.score.routes, @work.week)..best.style.crew_size {
    for plain in @variations(size) {
      style = Style { ..plain, fills_days: best.style.fills_days }
      if best.score.trucks <= size { return best }
      if style.effort() > effort_left or @attempts.any(tried => tried.style == style) { continue }
      effort_left -= style.effort()
      tried = @try_style(edit survey, style)
      @try_rebooking(tried, edit best)
    }
  }

  best
}

fn Search.try_rebooking(self, tried: Attempt, edit best: Attempt) {
  if tried.score.routes > best.score.routes { return }
  if spread_over_week(@work, tried.outings) is some(outings) {
    best.keep_better(Attempt { style: tried.style, score: score_of(outings, @work.week), outings })
  }
}

// Whether it needs all of its trucks, and would need all of its routes with a tenth more time each.
fn is_tight(outings: [Outing], ranking: Ranking, week: Week) -> Bool {
  seconds = outings.sum(outing => outing.shift.cost)
  score_of(outings, week).trucks <= ranking.trucks_for(outings.size, week)
    and seconds > (outings.size - 1) * (week.shift_seconds + week.shift_seconds / 10)
}

// Plans in the best week's style again, with each choice of trucks that promises a better one.
fn Search.try_rosters(edit self, edit survey: Survey, take best: Attempt, effort_left: Int) {
  last_day = max(best.score.last_day_worked, @work.week.days)
  if @work.town.trucks.all(truck => truck.days_on(last_day) == last_day) { return }
  var style = Style { ..best.style, horizon: last_day }
  ranking = style.ranking(@work)
  promising =
    rosters(ranking, last_day, best.score.routes).sorted_by(roster => roster.score(@work.week))
  for roster in promising.first_items(max(effort_left / style.effort(), 1)) {
    if roster.score(@work.week) >= best.score { break }
    style.regulars = roster.ranks()
    best.keep_better(@try_style(edit survey, style))
  }
}

// About how many routes it would take if any truck could take any job, on any day.
fn route_target(edit survey: Survey, trucks: [Truck], week: Week, tour: [Job]) -> Int {
  var room = Load {}
  for truck in trucks {
    room.trash = max(room.trash, truck.capacity.trash)
    room.recycling = max(room.recycling, truck.capacity.recycling)
  }

  // Each stretch could be put in a better order, which is worth about a fiftieth.
  seconds = week.shift_seconds + week.shift_seconds / 50
  var done = 0, count = 0
  while done < tour.size {
    done += survey.longest_shift(room, tour[done..], seconds).jobs.size
    count += 1
  }

  count
}

// The week's last day, or a later one if the whole fleet needs that long.
fn last_day_for(route_count: Int, town: Town, week: Week) -> Int {
  var room = 0, day = 0
  while room < route_count {
    day += 1
    room += town.on_duty(day).size
  }

  max(day, week.days)
}

// The most promising come first. Larger crews tend to need fewer routes, but more trucks.
fn Search.variations(self, max_crew: Int) -> List<Style> {
  usual = Style {
    crew_size: min(@work.ranking.trucks_for(@target, @work.week), max_crew),
    growth: @growth,
  }

  var styles: List<Style> = [usual], crew_size = usual.crew_size
  if @work.blocks.any(block => block.chances < @work.town.trucks.size) {
    styles.push(Style { ..@quickest, is_thrifty: true })
    styles.push_unique(Style { ..usual, crew_size: 1, is_thrifty: true })
  }

  styles.push(Style { ..usual, patience: 12 })
  largest = min(max_crew, max_helpers)
  while crew_size < largest {
    crew_size = min(2 * crew_size, max_crew)
    styles.push(Style { ..usual, crew_size })
  }

  for size in 1..=largest { styles.push_unique(Style { ..usual, crew_size: size }) }

  if usual.growth is :outward {
    for seed in 1..=12 {
      styles.push(Style { ..usual, crew_size: 1 + seed % largest, seed: u64(seed) })
    }
  }

  styles
}

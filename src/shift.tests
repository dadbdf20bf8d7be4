import random
import ./best
import ./model { random_town }
import ./samples { Sketch }
import ./survey { Survey }

// A one-way ring of four streets, with a minute's detour to each site.
const ring = "ab,A,B,yes,1; bc,B,C,yes,1; cd,C,D,yes,1; da,D,A,yes,1; x,B,X,no,30; y,D,Y,no,30"

// The first truck's collections and unloads, with the sides taken in the order given.
fn stops(sides: Str, sites: Str, max_cost: Int = 9999) -> Text {
  built = Sketch { streets: ring, sides, sites }.build()
  var survey = Survey.new(built)
  shift = survey.longest_shift(built.trucks[0].capacity, survey.jobs, max_cost)
  names = survey.steps_of(built, shift).filter_map(step => match step {
    :collect(leg, _) => "{built.map.streets[leg.street].id}"
    :unload(site) => "{built.sites[site].id}"
    else => none
  })

  names.join(" ")
}

test "a truck unloads before either compartment would overflow, and not when it's just full" {
  sites = "DUMP,Y,yes,yes"
  expect stops("ab,left,5,9; bc,left,5,1", sites) == "ab bc DUMP"
  expect stops("ab,left,5,0; bc,left,6,0", sites) == "ab DUMP bc DUMP"
  expect stops("ab,left,0,5; bc,left,0,6", sites) == "ab DUMP bc DUMP"
  expect stops("ab,left,0,0", sites) == "ab"
}

test "a truck empties just the compartment that needs it" {
  expect stops("ab,left,9,1; da,left,9,1", "TRASH,X,yes,no; PAPER,Y,no,yes")
    == "ab TRASH da TRASH PAPER"
}

test "a truck unloads early if it's passing a site" {
  expect stops("ab,left,4,0; bc,left,4,0; cd,left,4,0", "DUMP,X,yes,yes") == "ab DUMP bc cd DUMP"
}

test "a shift stops at the last job that it can get home from in time" {
  sides = "ab,left,6,0; bc,left,6,0"
  expect stops(sides, "DUMP,Y,yes,yes", max_cost: 128) == "ab DUMP bc DUMP"
  expect stops(sides, "DUMP,Y,yes,yes", max_cost: 127) == "ab DUMP"
  expect stops(sides, "DUMP,Y,yes,yes", max_cost: 63) == ""
}

// Tries every choice of what to empty before each job.
fn least_cost(edit survey: Survey, capacity: Load, jobs: [Job], at: Node, load: Load) -> Int? {
  var costs = List<Int>()
  for emptying in Emptying.all {
    trash = if emptying.empties_trash { 0 } else { load.trash }
    recycling = if emptying.empties_recycling { 0 } else { load.recycling }
    travel = survey.disposal.cost(
      survey.roads,
      at,
      jobs.first()?.start else entering_depot,
      emptying,
    ) else continue
    if jobs.first() is some(job) {
      next = Load { trash: trash + job.load.trash, recycling: recycling + job.load.recycling }
      if next.trash > capacity.trash or next.recycling > capacity.recycling { continue }
      rest = least_cost(edit survey, capacity, jobs[1..], job.end, next) else continue
      costs.push(travel + job.seconds + rest)
    } else if trash == 0 and recycling == 0 {
      costs.push(travel)
    }
  }

  costs.min()
}

// With four jobs there are at most 16 different loads, so no useful candidate is dropped.
test "a short shift unloads in the cheapest places" (seed: Int) {
  var rng = random.new(seed)
  for _ in 0..5 {
    built = model.Model {
      ..random_town(edit rng),
      trucks: [model.Load { trash: 6, recycling: 5 }],
    }.build()

    var survey = Survey.new(built)
    jobs = rng.sample(survey.jobs, 4)
    if jobs.is_empty() { continue }
    capacity = built.trucks[0].capacity
    shift = survey.longest_shift(capacity, jobs, Int.max_value())
    expect shift.cost == least_cost(edit survey, capacity, jobs, leaving_depot, Load {})
  }
}

fn every_order(jobs: [Job]) -> List<List<Job>> {
  if jobs.is_empty() { return [[]] }
  var orders = List<List<Job>>()
  for at, first in jobs {
    var others = copy jobs
    others.remove(at)
    for rest in every_order(others) { orders.push([first] + rest) }
  }

  orders
}

// So the order of its sides is all that can keep a short route from being the best.
test "in the right order, a short shift is the best possible route" (seed: Int) {
  var rng = random.new(seed)
  drawn = best.workable_town(edit rng, [model.Load { trash: 6, recycling: 5 }], rng.between(1, 4))
  built = drawn.build()
  var survey = Survey.new(built), costs = List<Int>()
  for jobs in every_order(survey.jobs) {
    shift = survey.longest_shift(built.trucks[0].capacity, jobs, Int.max_value())
    costs.push(best.cost_of(built, survey.steps_of(built, shift)))
  }

  expect costs.min() == best.earliest_finish(drawn)
}

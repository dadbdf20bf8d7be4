// One truck's day: given jobs in order, chooses where it breaks off to unload.
//
// Unloading only when a compartment is full is often wasteful, since the truck may have passed a
// site a moment ago. So this carries several candidates along the jobs, each with its own cost and
// load, and keeps the most promising.
import ./disposal { Disposal, Emptying }
import ./plan { Step }
import ./roads { Node, Roads, entering_depot, leaving_depot }
import ./tour { Job }
import ./town { Load, Positive, Town, TruckId }

// More candidates find slightly shorter routes, more slowly. Any number finds a legal one, since
// each candidate can still empty both compartments before its next job.
const max_candidates = 16

// What's emptied before each job, and last of all on the way home.
pub data Shift { jobs: List<Job> = [], emptyings: List<Emptying> = [], cost: Int = 0 }

// A shift that has been given a day and a truck.
pub data Outing { day: Positive, truck: TruckId, shift: Shift }

// A trip to unload, before the job at `position`. Candidates share their earlier trips.
data Trip { position: Size, emptying: Emptying, previous: Size? }

data Candidate { cost: Int = 0, load: Load = Load {}, last_trip: Size? = none }

// A candidate that has taken one more job, after emptying what `emptying` says.
data Branch { candidate: Candidate, emptying: Emptying, rank: F64 }

// Takes jobs from the front for as long as the truck can get home empty within `max_cost`. Each job
// has to fit in the empty truck, and have sites for its wastes.
pub fn longest_shift(
  roads: Roads,
  edit disposal: Disposal,
  capacity: Load,
  jobs: [Job],
  max_cost: Int,
) -> Shift {
  var candidates: List<Candidate> = [Candidate {}], trips = List<Trip>(), at = leaving_depot
  var job_count = 0, best = Candidate {}
  for position, job in jobs {
    branches =
      branch_out(costs_between(roads, edit disposal, at, job.start), capacity, candidates, job)
    candidates = most_promising(branches).map(branch => {
      if branch.emptying == :nothing { return branch.candidate }
      trips.push(Trip { position, emptying: branch.emptying, previous: branch.candidate.last_trip })
      Candidate { ..branch.candidate, last_trip: trips.size - 1 }
    })

    at = job.end
    home = cheapest_home(costs_between(roads, edit disposal, at, entering_depot), candidates)
    if home.cost > max_cost { break }
    job_count += 1
    best = home
  }

  Shift {
    jobs: copy jobs[..job_count],
    emptyings: emptyings_of(best, trips, job_count),
    cost: best.cost,
  }
}

// The cost of each kind of Emptying between two nodes.
type Costs { by_emptying: [Int?; 4] }

fn Costs.of(self, emptying: Emptying) -> Int? { @by_emptying[Int(emptying)] }

fn costs_between(roads: Roads, edit disposal: Disposal, from: Node, to: Node) -> Costs {
  var costs = Costs { by_emptying: [none; 4] }
  for emptying in Emptying.all {
    costs.by_emptying[Int(emptying)] = disposal.cost(roads, from, to, emptying)
  }

  costs
}

// Every way for the candidates to take the job without overflowing.
fn branch_out(costs: Costs, capacity: Load, candidates: [Candidate], job: Job) -> List<Branch> {
  var branches = List<Branch>()
  for emptying in Emptying.all {
    travel = costs.of(emptying) else continue
    for before in candidates {
      if is_pointless(emptying, before.load) { continue }
      load = left_after(emptying, before.load).plus(job.load)
      if not load.fits_in(capacity) { continue }
      cost = before.cost + travel + job.seconds
      rank = F64(cost) + cost_of_carrying(costs, capacity, load)
      branches.push(Branch { candidate: Candidate { ..before, cost, load }, emptying, rank })
    }
  }

  branches
}

fn is_pointless(emptying: Emptying, load: Load) -> Bool {
  (emptying.empties_trash and load.trash == 0)
    or (emptying.empties_recycling and load.recycling == 0)
}

fn left_after(emptying: Emptying, load: Load) -> Load {
  Load {
    trash: if emptying.empties_trash { 0 } else { load.trash },
    recycling: if emptying.empties_recycling { 0 } else { load.recycling },
  }
}

// An estimate: a compartment that's half full owes half of a trip to empty it.
fn cost_of_carrying(costs: Costs, capacity: Load, load: Load) -> F64 {
  share_of(costs.of(:trash), load.trash, capacity.trash)
    + share_of(costs.of(:recycling), load.recycling, capacity.recycling)
}

fn share_of(trip_cost: Int?, load: Int, capacity: Int) -> F64 {
  if load == 0 { return 0.0 }
  F64(trip_cost else panic("a waste that's aboard has a site")) * F64(load) / F64(capacity)
}

// The best by rank, leaving out any that costs no less and carries no less than a better one.
fn most_promising(take branches: List<Branch>) -> List<Branch> {
  branches.sort_by(branch => branch.rank)
  var kept = List<Branch>()
  for branch in branches {
    if kept.size == max_candidates { break }
    this = branch.candidate
    if not kept.any(
      other => other.candidate.cost <= this.cost and other.candidate.load.fits_in(this.load)
    ) {
      kept.push(branch)
    }
  }

  kept
}

// The candidate that's cheapest once it has unloaded and driven home, with that added to its cost.
fn cheapest_home(costs: Costs, candidates: [Candidate]) -> Candidate {
  finished = candidates.map(candidate => {
    travel = costs.of(final_emptying(candidate.load)) else panic("a waste that's aboard has a site")
    Candidate { ..candidate, cost: candidate.cost + travel }
  })

  finished.min_by(candidate => candidate.cost) else panic("a job fits in the empty truck")
}

pub fn final_emptying(load: Load) -> Emptying {
  match (load.trash > 0, load.recycling > 0) {
    (false, false) => :nothing
    (true, false) => :trash
    (false, true) => :recycling
    (true, true) => :both
  }
}

fn emptyings_of(candidate: Candidate, trips: [Trip], job_count: Size) -> List<Emptying> {
  var emptyings = List.filled(job_count, Emptying.nothing), next = candidate.last_trip
  while next is some(number) {
    trip = trips[number]
    emptyings[trip.position] = trip.emptying
    next = trip.previous
  }

  emptyings.push(final_emptying(candidate.load))
  emptyings
}

// The most of each waste that's ever aboard. Any truck that holds this could drive the shift.
pub fn Shift.peak_load(self) -> Load {
  var aboard = Load {}, peak = Load {}
  for position, job in @jobs {
    aboard = left_after(@emptyings[position], aboard).plus(job.load)
    peak.trash = max(peak.trash, aboard.trash)
    peak.recycling = max(peak.recycling, aboard.recycling)
  }

  peak
}

// The shift, street by street.
pub fn Shift.steps(self, town: Town, roads: Roads, disposal: Disposal) -> List<Step> {
  if @jobs.is_empty() { return [] }
  var steps = List<Step>(), at = leaving_depot
  for position, job in @jobs {
    steps.append(disposal.steps(roads, at, job.start, @emptyings[position]))
    steps.push(:collect(town.leg_along(job.side), job.side.hand))
    at = job.end
  }

  steps + disposal.steps(roads, at, entering_depot, @emptyings[@jobs.size])
}

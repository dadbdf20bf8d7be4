// Divides a tour of the town among the trucks, so that the last one is home early.
import ./disposal { Disposal }
import ./roads { Roads }
import ./shift { Shift, longest_shift }
import ./tour { Job, order_jobs }
import ./town { Truck }

// Which jobs a truck takes out of turn, before the rest of the tour.
type Priority =
  | last_chance     // Those that fit no later truck. This breaks up the tour the least.
  | fewest_chances  // Those that fit the fewest, so they don't pile up for the last of one kind.

// A job that no truck has taken yet, and how many of the trucks that are still to choose it fits.
data Waiting { job: Job, chances: Int }

// Returns a shift for each truck. Every job has to fit in some truck.
pub fn divide(roads: Roads, edit disposal: Disposal, trucks: [Truck], tour: [Job]) -> List<Shift> {
  usual = divide_by(roads, edit disposal, trucks, tour, :last_chance)

  // If trucks differ only in size, a job that fits one fits every later one, so priorities agree.
  if differ_only_in_size(trucks) { return usual }
  other = divide_by(roads, edit disposal, trucks, tour, :fewest_chances)
  if longest_cost(other) < longest_cost(usual) { other } else { usual }
}

// Returns a shift for each truck, or none if this cut of the tour doesn't fit in the time.
pub fn divide_in_time(
  roads: Roads,
  edit disposal: Disposal,
  trucks: [Truck],
  tour: [Job],
  seconds: Int,
) -> List<Shift>? {
  order = pickiest_first(trucks, tour)
  waiting = with_chances(trucks, tour)
  divide_within(roads, edit disposal, trucks, order, waiting, :last_chance, seconds)
}

fn with_chances(trucks: [Truck], tour: [Job]) -> List<Waiting> {
  tour.map(job => Waiting { job, chances: trucks.count(truck => job.load.fits_in(truck.capacity)) })
}

fn differ_only_in_size(trucks: [Truck]) -> Bool {
  trucks.all(a => trucks.all(b => a.capacity.fits_in(b.capacity) or b.capacity.fits_in(a.capacity)))
}

fn divide_by(
  roads: Roads,
  edit disposal: Disposal,
  trucks: [Truck],
  tour: [Job],
  priority: Priority,
) -> List<Shift> {
  order = pickiest_first(trucks, tour)
  waiting = with_chances(trucks, tour)
  var best = divide_within(roads, edit disposal, trucks, order, waiting, priority, Int.max_value())
    else panic("with no time limit, a truck takes every job that fits")

  // Search for the tightest limit that leaves no job over, to within a fifth of a percent.
  var too_tight = -1, enough = longest_cost(best)
  while enough - too_tight > 1 + enough / 500 {
    limit = too_tight + (enough - too_tight) / 2
    if divide_within(roads, edit disposal, trucks, order, waiting, priority, limit)
        is some(shifts) {
      enough = longest_cost(shifts)
      best = shifts
    } else {
      too_tight = limit
    }
  }

  for number, edit shift in best { reorder(roads, edit disposal, trucks[number], edit shift) }

  best
}

// A stretch of the town's tour may start and end far from the depot, or have gaps where this truck
// left jobs to others. A tour of just its own jobs is then often shorter.
fn reorder(roads: Roads, edit disposal: Disposal, truck: Truck, edit shift: Shift) {
  jobs = order_jobs(roads, edit disposal.atlas, shift.jobs)
  other = longest_shift(roads, edit disposal, truck.capacity, jobs, Int.max_value())
  if other.cost < shift.cost { shift = other }
}

fn longest_cost(shifts: [Shift]) -> Int { shifts.map(shift => shift.cost).max() else 0 }

// Positions in `trucks`. One that fits few of the jobs chooses before others can take those.
fn pickiest_first(trucks: [Truck], jobs: [Job]) -> List<Int> {
  job_counts = trucks.map(truck => jobs.count(job => job.load.fits_in(truck.capacity)))
  List.filled_by(trucks.size, number => Int(number)).sorted_by(number => job_counts[number])
}

// Each truck in turn takes as long a stretch of the tour as it can. Returns none if jobs are left.
fn divide_within(
  roads: Roads,
  edit disposal: Disposal,
  trucks: [Truck],
  order: [Int],
  tour: [Waiting],
  priority: Priority,
  max_cost: Int,
) -> List<Shift>? {
  var shifts = trucks.map(_ => Shift {}), remaining = copy tour
  for number in order {
    capacity = trucks[number].capacity
    var offered = remaining.filter(waiting => waiting.job.load.fits_in(capacity))
    match priority {
      :last_chance => offered.sort_by(waiting => waiting.chances > 1)
      :fewest_chances => offered.sort_by(waiting => waiting.chances)
    }

    jobs = offered.map(waiting => waiting.job)
    shifts[number] = longest_shift(roads, edit disposal, capacity, jobs, max_cost)
    taken = Set.of(shifts[number].jobs.map(job => job.side))
    remaining.retain(waiting => not taken.has(waiting.job.side))
    for edit waiting in remaining {
      if waiting.job.load.fits_in(capacity) { waiting.chances -= 1 }
    }
  }

  if remaining.is_empty() { shifts } else { none }
}

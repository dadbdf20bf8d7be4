// Divides a tour of the town among the trucks, so that the last one is home early.
import ./disposal { Disposal }
import ./roads { Roads }
import ./shift { Shift, longest_shift }
import ./tour { Job, order_jobs }
import ./town { Truck }

// Returns a shift for each truck. Every job has to fit in some truck.
pub fn divide(roads: Roads, edit disposal: Disposal, trucks: [Truck], tour: [Job]) -> List<Shift> {
  order = pickiest_first(trucks, tour)
  var best = divide_within(roads, edit disposal, trucks, order, tour, Int.max_value())
    else panic("with no time limit, a truck takes every job that fits")

  // Search for the tightest limit that leaves no job over, to within a fifth of a percent.
  var too_tight = -1, enough = longest_cost(best)
  while enough - too_tight > 1 + enough / 500 {
    limit = too_tight + (enough - too_tight) / 2
    if divide_within(roads, edit disposal, trucks, order, tour, limit) is some(shifts) {
      enough = longest_cost(shifts)
      best = shifts
    } else {
      too_tight = limit
    }
  }

  for number, edit shift in best { reorder(roads, edit disposal, trucks[number], edit shift) }

  best
}

// A stretch of the town's tour may start and end far from the depot, or have gaps where this truck
// left jobs to others. A tour of just its own jobs is then often shorter.
fn reorder(roads: Roads, edit disposal: Disposal, truck: Truck, edit shift: Shift) {
  jobs = order_jobs(roads, shift.jobs)
  other = longest_shift(roads, edit disposal, truck.capacity, jobs, Int.max_value())
  if other.cost < shift.cost { shift = other }
}

fn longest_cost(shifts: [Shift]) -> Int { shifts.map(shift => shift.cost).max() else 0 }

// The trucks' numbers. One that fits few of the jobs chooses before others can take those.
fn pickiest_first(trucks: [Truck], jobs: [Job]) -> List<Int> {
  job_counts = trucks.map(truck => jobs.count(job => job.load.fits_in(truck.capacity)))
  List.filled_by(trucks.size, number => Int(number)).sorted_by(number => job_counts[number])
}

// Each truck in turn takes as long a stretch of the tour as it can. Returns none if jobs are left.
fn divide_within(
  roads: Roads,
  edit disposal: Disposal,
  trucks: [Truck],
  order: [Int],
  tour: [Job],
  max_cost: Int,
) -> List<Shift>? {
  var shifts = trucks.map(_ => Shift {}), remaining = copy tour
  for turn, number in order {
    capacity = trucks[number].capacity
    later = order[turn + 1..]

    // A job that no later truck can take goes first, so that it isn't stranded.
    var offered = remaining.filter(job => job.load.fits_in(capacity))
    offered.sort_by(job => later.any(other => job.load.fits_in(trucks[other].capacity)))
    shifts[number] = longest_shift(roads, edit disposal, capacity, offered, max_cost)
    taken = Set.of(shifts[number].jobs.map(job => job.side))
    remaining.retain(job => not taken.has(job.side))
  }

  if remaining.is_empty() { shifts } else { none }
}

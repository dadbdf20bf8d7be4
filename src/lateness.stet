// The rule that a street isn't collected late while a truck stays in.
import ./shift { Outing }
import ./town { Positive, Truck, TruckId }
import ./workload { Workload }

// Whether each street that's collected after the week's end had to be: no truck that could take it
// alone stays in on an earlier day.
pub fn is_prompt(work: Workload, outings: [Outing]) -> Bool {
  late = outings.filter(outing => outing.day > work.week.days)
  if late.is_empty() { return true }
  days = Map.of_pairs(late.flat_map(outing => outing.shift.jobs.map(job => (job.side, outing.day))))
  for id: TruckId, truck in work.town.trucks {
    day_in = first_day_in(truck, id, outings)
    for block in work.blocks {
      day = days.get(block.jobs[0].side) else continue
      if day_in < day and block.is_whole_street and block.suits(truck.capacity) { return false }
    }
  }

  true
}

// The first day on which the truck has no route, and isn't off.
fn first_day_in(truck: Truck, id: TruckId, outings: [Outing]) -> Positive {
  days_out = Set.of(outings.filter(outing => outing.truck == id).map(outing => outing.day))
  var day: Positive = 1
  while days_out.has(day) or truck.is_off(day) { day += 1 }

  day
}

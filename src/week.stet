// Divides the jobs among days and trucks, so that no route is longer than the shift.
import ./blocks { Block, find_blocks }
import ./calendar { Calendar }
import ./disposal { Disposal }
import ./district { Backlog }
import ./roads { Roads, entering_depot, leaving_depot }
import ./shift { Shift }
import ./tour { Job }
import ./town { Positive, Truck, Week }

pub data Outing { day: Positive, truck: Int, shift: Shift }

// Returns the outings by day, and then by truck. Each job has to fit some truck, and the shift.
pub fn plan_week(
  roads: Roads,
  edit disposal: Disposal,
  trucks: [Truck],
  week: Week,
  jobs: [Job],
) -> List<Outing> {
  // Districts start from the hardest blocks, so that those left for last are easy to fit in.
  var blocks = find_blocks(roads, edit disposal, trucks, jobs, week.shift_seconds)
  blocks.sort_by(block => (block.chances, -remoteness(roads, block)))
  outings = attempt(roads, edit disposal, trucks, week, blocks)
  outings.sorted_by(outing => (outing.day, outing.truck))
}

// Roughly how long a route for just this block would take.
fn remoteness(roads: Roads, block: Block) -> Int {
  first = block.jobs[0]
  out = roads.cost_between(leaving_depot, first.start)
  out + block.jobs.sum(job => job.seconds) + roads.cost_between(first.end, entering_depot)
}

// A street is never split here, since a block is only ever given whole to one day's crew.
fn attempt(
  roads: Roads,
  edit disposal: Disposal,
  trucks: [Truck],
  week: Week,
  blocks: [Block],
) -> List<Outing> {
  var calendar = Calendar.new(trucks, week.days)
  var backlog = Backlog.new(blocks, week.shift_seconds), outings = List<Outing>()
  for number, block in blocks {
    if not backlog.has(number) { continue }
    crew = calendar.crew_for(block)
    members = crew.trucks.map(truck => trucks[truck])
    for at, shift in backlog.take_district(roads, edit disposal, members, number) {
      if shift.jobs.is_empty() { continue }
      calendar.book(crew.day, crew.trucks[at])
      outings.push(Outing { day: crew.day, truck: crew.trucks[at], shift })
    }
  }

  outings
}

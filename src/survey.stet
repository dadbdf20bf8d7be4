// What's worked out about a town before any route is planned.
import ./disposal { Disposal }
import ./obstacles { find_obstacles }
import ./plan { Plan, Route, Skip, Step }
import ./roads { Roads }
import ./shift { Outing, Shift, longest_shift }
import ./tour { Job, order_jobs }
import ./town { Load, Town }

// Each required side is a job if it can be collected, and otherwise a skip.
pub data Survey { roads: Roads, disposal: Disposal, jobs: List<Job>, skips: List<Skip> }

pub fn Survey.new(town: Town) -> Survey {
  roads = Roads.new(town)
  var jobs = List<Job>(), skips = List<Skip>()
  for side, reasons in find_obstacles(town) {
    match reasons.first() {
      some(reason) => skips.push(Skip { side, reason })
      none => jobs.push(Job.new(town, roads, side))
    }
  }

  disposal = Disposal.new(town, roads)
  Survey { roads, disposal, jobs, skips }
}

// All of the jobs, in an order that needs little driving between them.
pub fn Survey.tour(edit self) -> List<Job> { order_jobs(@roads, edit @disposal.atlas, @jobs) }

pub fn Survey.longest_shift(edit self, capacity: Load, jobs: [Job], max_cost: Int) -> Shift {
  longest_shift(@roads, edit @disposal, capacity, jobs, max_cost)
}

pub fn Survey.steps_of(self, town: Town, shift: Shift) -> List<Step> {
  shift.steps(town, @roads, @disposal)
}

// The outings may come in any order. This gives up the survey, as its paths take a lot of memory.
pub fn Survey.into_plan(take self, town: Town, outings: [Outing]) -> Plan {
  routes = outings.map(outing => {
    Route { day: outing.day, truck: outing.truck, steps: @steps_of(town, outing.shift) }
  })

  Plan { routes: routes.sorted_by(route => (route.day, route.truck)), skips: @skips }
}

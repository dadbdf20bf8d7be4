// Puts sides in an order that needs little driving between them. Loads play no part here.
import ./atlas { Atlas }
import ./roads { Node, Roads }
import ./shorten { Stop, depot, shorten }
import ./town { Load, Side, Town }

// A required side. `seconds` covers both driving along it and collecting it.
pub data Job { side: Side, start: Node, end: Node, load: Load, seconds: Int }

pub fn Job.new(town: Town, roads: Roads, side: Side) -> Job {
  pickup = town.required.get(side) else panic("the side is required")
  leg = town.leg_along(side)
  seconds = Int(town.seconds_to_drive(leg)) + pickup.seconds
  Job { side, start: roads.start_of(leg), end: roads.end_of(leg), load: pickup.load, seconds }
}

// Each job has to be on some route from the depot and back.
pub fn order_jobs(roads: Roads, edit atlas: Atlas, jobs: [Job]) -> List<Job> {
  shorten(roads, edit atlas, nearest_first(roads, edit atlas, depot, jobs))
}

// Works more jobs into a ring, whose last job leads back to its first. The depot is no part of it,
// so for jobs that are close together, no search has to cross the town.
pub fn widen_ring(roads: Roads, edit atlas: Atlas, ring: [Job], added: [Job]) -> List<Job> {
  last = ring.last() else panic("a ring has a job")
  base = Stop { start: last.start, end: last.end }
  shorten(
    roads,
    edit atlas,
    nearest_first(roads, edit atlas, base, added) + ring[..ring.size - 1],
    base,
  ) + [last]
}

// From the base, always goes on to the nearest job that's left.
fn nearest_first(roads: Roads, edit atlas: Atlas, base: Stop, jobs: [Job]) -> List<Job> {
  var waiting = Map<Node, List<Job>>()
  for job in jobs { waiting.get_or_insert(job.start, []).push(job) }

  var ordered = List<Job>(), at = base.end
  while ordered.size < jobs.size {
    var nearest: Job? = none
    atlas.explore_from(roads, at, (node, _) => {
      if edit waiting.get(node) is some(here) { nearest = here.pop() }
      nearest is none
    })

    job = nearest else panic("a path leads to every job")
    ordered.push(job)
    at = job.end
  }

  ordered
}

// Shortens a tour by swapping neighboring stretches of it, until no such swap helps. The usual
// move, which reverses a stretch, is no use here, since a side is collected in only one direction.
import ./atlas { Atlas }
import ./roads { Node, Roads, entering_depot, leaving_depot }
import ./tour { Job }

// How many nearby stops are tried as the one to follow each stop.
const neighbor_count = 12

// A job, or the depot. Stop 0 is the base, which closes the tour into a ring.
pub data Stop { start: Node, end: Node }

pub const depot = Stop { start: entering_depot, end: leaving_depot }

// A stop to go on to, and the cost of getting there.
data Hop { to: Size, cost: Int }

type Ring {
  stops: List<Stop>,
  neighbors: List<List<Hop>>,  // For each stop, nearest first.
  hops: List<Hop>,             // For each stop, the one that it takes now.
  order: List<Size>,           // The stops in turn, from the base.
  positions: List<Size>,       // For each stop, where it is in `order`.
}

// The ring cut after stops a, b and c, which come in that order. The stretch that ends at b then
// changes places with the one that ends at c. `slack` is the saving, if c's new hop were free.
data Swap { a: Size, b: Size, c: Size, from_a: Hop, from_b: Hop, slack: Int }

pub fn shorten(roads: Roads, edit atlas: Atlas, jobs: [Job], base: Stop = depot) -> List<Job> {
  if jobs.size < 2 { return copy jobs }
  var ring = Ring.new(roads, edit atlas, base, jobs)

  // Each swap saves at least a second, so this ends.
  var has_improved = true
  while has_improved {
    has_improved = false
    for stop in 0..ring.stops.size {
      if ring.improve_after(roads, edit atlas, stop) { has_improved = true }
    }
  }

  ring.order[1..].map(stop => jobs[stop - 1])
}

fn Ring.new(roads: Roads, edit atlas: Atlas, base: Stop, jobs: [Job]) -> Ring {
  var stops: List<Stop> = [base]
  for job in jobs { stops.push(Stop { start: job.start, end: job.end }) }

  hops = List.filled_by(stops.size, from => {
    to = (from + 1) % stops.size
    Hop { to, cost: atlas.cost_between(roads, stops[from].end, stops[to].start) }
  })

  order = List.filled_by(stops.size, stop => Size(stop))
  Ring { neighbors: find_neighbors(roads, edit atlas, stops), stops, hops, order, positions: order }
}

fn find_neighbors(roads: Roads, edit atlas: Atlas, stops: [Stop]) -> List<List<Hop>> {
  var starting_at = Map<Node, List<Size>>()
  for number, stop in stops { starting_at.get_or_insert(stop.start, []).push(number) }

  stops.map(stop => {
    var nearest = List<Hop>()
    atlas.explore_from(roads, stop.end, (node, cost) => {
      if starting_at.get(node) is some(here) { nearest.append(here.map(to => Hop { to, cost })) }
      nearest.size < min(neighbor_count, stops.size)
    })

    nearest
  })
}

// Makes the best swap that shortens the hop after `a`. Returns false if none saves anything.
fn Ring.improve_after(edit self, roads: Roads, edit atlas: Atlas, a: Size) -> Bool {
  swaps = @promising_swaps(a)
  radius = swaps.map(swap => swap.slack).max() else return false
  after_a = @hops[a].to
  ends = swaps.map(swap => @stops[swap.c].end)
  costs = atlas.costs_to(roads, ends, @stops[after_a].start, radius)

  var best: (Swap, Hop)? = none, best_saving = 0
  for at, swap in swaps {
    cost = costs[at] else continue
    if swap.slack - cost > best_saving {
      best = (swap, Hop { to: after_a, cost })
      best_saving = swap.slack - cost
    }
  }

  (swap, from_c) = best else return false
  @apply(swap, from_c)
  true
}

// The swaps that are still ahead after their first new hop, and after their second.
fn Ring.promising_swaps(self, a: Size) -> List<Swap> {
  var swaps = List<Swap>()
  for from_a in @neighbors[a] {
    first_saving = @hops[a].cost - from_a.cost
    if first_saving <= 0 { break }
    b = @stop_before(from_a.to)
    if b == a { continue }
    for from_b in @neighbors[b] {
      second_saving = first_saving + @hops[b].cost - from_b.cost
      if second_saving <= 0 { break }
      c = @stop_before(from_b.to)
      if @hop_count(a, c) > @hop_count(a, b) {
        swaps.push(Swap { a, b, c, from_a, from_b, slack: second_saving + @hops[c].cost })
      }
    }
  }

  swaps
}

fn Ring.stop_before(self, stop: Size) -> Size {
  @order[(@positions[stop] - 1).floor_mod(@order.size)]
}

fn Ring.hop_count(self, from: Size, to: Size) -> Int {
  (@positions[to] - @positions[from]).floor_mod(@order.size)
}

fn Ring.apply(edit self, swap: Swap, from_c: Hop) {
  @hops[swap.a] = swap.from_a
  @hops[swap.b] = swap.from_b
  @hops[swap.c] = from_c

  // Swapping any two of the three stretches gives the same ring, so move the two without the base.
  cuts = [swap.a, swap.b, swap.c].map(stop => @positions[stop] + 1).sorted()
  @order[cuts[0]..cuts[1]].reverse()
  @order[cuts[1]..cuts[2]].reverse()
  @order[cuts[0]..cuts[2]].reverse()
  for position in cuts[0]..cuts[2] { @positions[@order[position]] = position }
}

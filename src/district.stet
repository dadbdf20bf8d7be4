// Gives a crew of trucks a day's work: one block, and as many of those around it as fit the shift.
import ./atlas { Atlas }
import ./blocks { Block }
import ./disposal { Disposal }
import ./fleet
import ./roads { Node, Roads, entering_depot, leaving_depot }
import ./shift { Shift, final_emptying }
import ./tour { Job, widen_ring }
import ./town { Side, Truck }

// How many of a ring's jobs are tried as its first, and how many blocks may fail to fit before a
// district is full. A block of two jobs is only sure to fit if each is tried first.
pub type Patience = Int where it >= 2

// Which blocks a district takes next. Following the town's tour is quick, and suits long dead ends.
// In a grid, the tour may pass a street's two sides far apart, and it's better to take the nearest.
pub type Growth = outward | along_tour(places: Map<Side, Size>)

pub fn Growth.along(tour: [Job]) -> Growth {
  :along_tour(Map.of_pairs(List.filled_by(tour.size, at => (tour[at].side, Size(at)))))
}

pub fn place_of(places: Map<Side, Size>, job: Job) -> Size {
  places.get(job.side) else panic("every job is on the tour")
}

// The blocks, and which of them have a day. To follow the tour, they have to be in its order.
pub type Backlog {
  blocks: List<Block>,
  is_taken: List<Bool>,
  first_waiting: Size = 0,  // Each block before it is taken, or is beyond the trucks at hand.
  starting_at: Map<Node, List<Size>>,
  shift_seconds: Int,
  patience: Patience,
  growth: Growth,
}

pub fn Backlog.new(
  blocks: [Block],
  shift_seconds: Int,
  patience: Patience,
  growth: Growth,
) -> Backlog {
  var starting_at = Map<Node, List<Size>>()
  for number, block in blocks {
    for job in block.jobs { starting_at.get_or_insert(job.start, []).push_unique(number) }
  }

  Backlog {
    blocks: copy blocks,
    is_taken: blocks.map(_ => false),
    starting_at,
    shift_seconds,
    patience,
    growth,
  }
}

pub fn Backlog.has(self, number: Size) -> Bool { not @is_taken[number] }

// Returns a shift for each truck. Between them, they have to be able to collect the first block.
// With `hardest_first`, blocks that suit more trucks than it does only get the time that's left.
pub fn Backlog.take_district(
  edit self,
  roads: Roads,
  edit disposal: Disposal,
  trucks: [Truck],
  first: Size,
  hardest_first: Bool = false,
) -> List<Shift> {
  @is_taken[first] = true
  @first_waiting = first + 1
  var shifts = @share(roads, edit disposal, trucks, @blocks[first].jobs)
    else panic("the crew was chosen for this block")
  if hardest_first {
    @grow(roads, edit disposal, trucks, edit shifts, @blocks[first].chances)
  }

  @grow(roads, edit disposal, trucks, edit shifts)

  // The crew has to stop when its busiest truck does, but the others may have time left.
  if trucks.size > 1 {
    for at, truck in trucks {
      if shifts[at].jobs.is_empty() { continue }
      @grow(roads, edit disposal, [truck], edit shifts[at..at + 1])
    }
  }

  shifts
}

// Adds twice as many blocks each time until they don't fit, and then half as many.
fn Backlog.grow(
  edit self,
  roads: Roads,
  edit disposal: Disposal,
  trucks: [Truck],
  edit shifts: [Shift],
  max_chances: Int = Int.max_value(),
) {
  var ring = shifts.flat_map(shift => shift.jobs), center = ring[0].start
  var count = 1, is_doubling = true, missed = List<Size>()
  while missed.size < @patience {
    offered = @handiest(roads, edit disposal.atlas, shifts, center, count, (number, block) => {
      block.chances <= max_chances and not missed.has(number) and block.suits_crew(trucks)
    })

    if offered.is_empty() { return }
    if @widen(roads, edit disposal, trucks, ring, offered) is some((wider, longer)) {
      for at, shift in longer { shifts[at] = shift }
      for number in offered { @is_taken[number] = true }
      ring = wider
      count = if is_doubling { count * 2 } else { count.ceil_div(2) }
    } else {
      // In a large district, a few blocks more or less aren't worth another search.
      if offered.size <= 1 + ring.size / (128 * @patience) { missed.push(offered[0]) }
      is_doubling = false
      count = offered.size.ceil_div(2)
    }
  }
}

// The start of each leg that's driven just to get from one job to the next.
fn passed_by(roads: Roads, edit atlas: Atlas, shifts: [Shift]) -> List<Node> {
  var nodes = List<Node>()
  for shift in shifts {
    for at in 1..shift.jobs.size {
      nodes.append(atlas.passed_between(roads, shift.jobs[at - 1].end, shift.jobs[at].start))
    }
  }

  nodes
}

// Up to `count` blocks. Going outward, those that are passed anyway come before those nearest the
// center, since one-way streets and bans on U-turns make a ragged edge slow to drive.
fn Backlog.handiest(
  self,
  roads: Roads,
  edit atlas: Atlas,
  shifts: [Shift],
  center: Node,
  count: Int,
  is_wanted: fn(Size, Block) -> Bool,
) -> List<Size> {
  var found = Set<Size>()
  if @growth is :along_tour(_) {
    for number in @first_waiting..@blocks.size {
      if found.size == count { break }
      if @has(number) and is_wanted(number, @blocks[number]) { found.add(number) }
    }

    return found.keys()
  }

  for node in passed_by(roads, edit atlas, shifts) { found.extend(@waiting_at(node, is_wanted)) }

  atlas.explore_from(roads, center, (node, _) => {
    found.extend(@waiting_at(node, is_wanted))
    found.size < count
  })

  copy found.keys().first_items(count)
}

fn Backlog.waiting_at(self, node: Node, is_wanted: fn(Size, Block) -> Bool) -> List<Size> {
  here = @starting_at.get(node) else return []
  here.filter(number => @has(number) and is_wanted(number, @blocks[number]))
}

// The ring with the blocks added, and its shifts, if it still fits.
fn Backlog.widen(
  self,
  roads: Roads,
  edit disposal: Disposal,
  trucks: [Truck],
  ring: [Job],
  offered: [Size],
) -> (List<Job>, List<Shift>)? {
  added = offered.flat_map(number => @blocks[number].jobs)
  if (ring + added).sum(job => job.seconds) > trucks.size * @shift_seconds { return none }
  wider = match @growth {
    :outward => widen_ring(roads, edit disposal.atlas, ring, added)
    :along_tour(places) => (ring + added).sorted_by(job => place_of(places, job))
  }

  shifts = try @share(roads, edit disposal, trucks, wider)
  (wider, shifts)
}

// A shift for each truck, if a way is found for them to do all of the ring in time.
fn Backlog.share(
  self,
  roads: Roads,
  edit disposal: Disposal,
  trucks: [Truck],
  ring: [Job],
) -> List<Shift>? {
  best = best_start(roads, edit disposal, ring)
  for turn in 0..ring.size by ring.size.ceil_div(@patience) {
    start = (best + turn) % ring.size
    tour = ring[start..] + ring[..start]
    if fleet.divide_in_time(roads, edit disposal, trucks, tour, @shift_seconds) is some(shifts) {
      return shifts
    }
  }

  none
}

// Where it costs least to join the ring from the depot, and to leave it for home.
fn best_start(roads: Roads, edit disposal: Disposal, ring: [Job]) -> Size {
  costs = List.filled_by(ring.size, at => {
    (last, first) = (ring[(at - 1).floor_mod(ring.size)], ring[at])
    home = disposal.cost(roads, last.end, entering_depot, final_emptying(last.load))
    saved = disposal.cost(roads, last.end, first.start, :nothing)
    roads.cost_between(leaving_depot, first.start)
      + (home else panic("a job's waste has a site"))
      - (saved else panic("a path leads to every job"))
  })

  costs.find_min_by(cost => cost) else panic("a ring has a job")
}

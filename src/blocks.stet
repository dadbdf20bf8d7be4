// Groups the sides that have to be collected on the same day, and says which trucks can do that.
import ./survey { Survey }
import ./tour { Job }
import ./town { Load, Truck }

// Both sides of a street, or else one side that may have any day. A truck can collect it all in one
// shift exactly when it has room for one of the loads in `needs`. `chances` is how many
// of the town's trucks can.
pub data Block {
  jobs: List<Job>,
  needs: List<Load>,
  is_whole_street: Bool = true,
  chances: Int = 0,
}

pub fn find_blocks(edit survey: Survey, trucks: [Truck], shift_seconds: Int) -> List<Block> {
  var blocks = List<Block>()
  for _, sides in survey.jobs.group_by(job => job.side.street) {
    if sides is [a, b] {
      both = Block { jobs: sides, needs: needs_of(edit survey, a, b, shift_seconds) }
      if both.suits_crew(trucks) {
        blocks.push(both)
        continue
      }
    }

    for job in sides {
      blocks.push(Block { jobs: [job], needs: [job.load], is_whole_street: sides.size == 1 })
    }
  }

  blocks.map(block => Block {
    ..block,
    chances: trucks.count(truck => block.suits(truck.capacity)),
  })
}

// A compartment holds both sides' waste, or else is emptied between them, so only four sizes of
// truck differ. With two jobs, `longest_shift` drops no candidate, so its answer is exact.
fn needs_of(edit survey: Survey, a: Job, b: Job, seconds: Int) -> List<Load> {
  sum = a.load.plus(b.load)
  var needs = List<Load>()
  for trash in [max(a.load.trash, b.load.trash), sum.trash] {
    for recycling in [max(a.load.recycling, b.load.recycling), sum.recycling] {
      room = Load { trash, recycling }
      if needs.any(need => need.fits_in(room)) { continue }
      is_enough =
        [[a, b], [b, a]].any(order => { survey.longest_shift(room, order, seconds).jobs.size == 2 })

      if is_enough { needs.push(room) }
    }
  }

  needs
}

pub fn Block.suits(self, capacity: Load) -> Bool { @needs.any(need => need.fits_in(capacity)) }

// Whether one of the trucks, or two between them, can collect the block.
pub fn Block.suits_crew(self, trucks: [Truck]) -> Bool {
  @crew_among(trucks, truck => truck.capacity) is not none
}

// The first of the free trucks that can collect the block alone, or else the first two that can
// take a side each. Returns their positions in `free`.
pub fn Block.crew_among<T>(self, free: [T], capacity_of: fn(T) -> Load) -> List<Size>? {
  if free.find_where(truck => @suits(capacity_of(truck))) is some(only) { return [only] }
  [a, b] = @jobs else return none
  for (own, other) in [(a, b), (b, a)] {
    first = try free.find_where(truck => own.load.fits_in(capacity_of(truck)))
    for second, truck in free {
      if second != first and other.load.fits_in(capacity_of(truck)) { return [first, second] }
    }
  }

  none
}

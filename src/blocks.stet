// Groups the sides that have to be collected on the same day, and says which trucks can do that.
import ./disposal { Disposal }
import ./roads { Roads }
import ./shift { longest_shift }
import ./tour { Job }
import ./town { Load, Truck }

// Both sides of a street, or else one side that may have any day. A truck can collect it all in one
// shift exactly when it has room for one of the loads in `needs`. `chances` is how many
// of the town's trucks can.
pub data Block {
  jobs: List<Job>,
  needs: List<Load>,
  is_whole_street: Bool = true,
  chances: Int = 0,
}

// Each job has to fit some truck, and a shift, by itself.
pub fn find_blocks(
  roads: Roads,
  edit disposal: Disposal,
  trucks: [Truck],
  jobs: [Job],
  shift_seconds: Int,
) -> List<Block> {
  everyone = List.filled_by(trucks.size, number => Int(number))
  var blocks = List<Block>()
  for _, sides in jobs.group_by(job => job.side.street) {
    if sides is [a, b] {
      both = Block { jobs: sides, needs: needs_of(roads, edit disposal, a, b, shift_seconds) }
      if both.crew_among(trucks, everyone) is not none {
        blocks.push(both)
        continue
      }
    }

    for job in sides {
      blocks.push(Block { jobs: [job], needs: [job.load], is_whole_street: sides.size == 1 })
    }
  }

  blocks.map(block => Block { ..block, chances: trucks.count(truck => block.suits(truck)) })
}

// A compartment holds both sides' waste, or else is emptied between them, so only four sizes of
// truck differ. With two jobs, `longest_shift` drops no candidate, so its answer is exact.
fn needs_of(roads: Roads, edit disposal: Disposal, a: Job, b: Job, seconds: Int) -> List<Load> {
  sum = a.load.plus(b.load)
  var needs = List<Load>()
  for trash in [max(a.load.trash, b.load.trash), sum.trash] {
    for recycling in [max(a.load.recycling, b.load.recycling), sum.recycling] {
      room = Load { trash, recycling }
      if needs.any(need => need.fits_in(room)) { continue }
      is_enough = [[a, b], [b, a]].any(order => {
        longest_shift(roads, edit disposal, room, order, seconds).jobs.size == 2
      })

      if is_enough { needs.push(room) }
    }
  }

  needs
}

pub fn Block.suits(self, truck: Truck) -> Bool { @needs.any(need => need.fits_in(truck.capacity)) }

// The first of the free trucks that can collect the block alone, or else the first two that can
// take a side each.
pub fn Block.crew_among(self, trucks: [Truck], free: [Int]) -> List<Int>? {
  if free.first_where(number => @suits(trucks[number])) is some(number) { return [number] }
  [a, b] = @jobs else return none
  for (own, other) in [(a, b), (b, a)] {
    first = try free.first_where(number => own.load.fits_in(trucks[number].capacity))
    second =
      free.first_where(number => number != first and other.load.fits_in(trucks[number].capacity))
    if second is some(number) { return [first, number] }
  }

  none
}

// Keeps track of which trucks are free on which days, and finds the best ones for more work.
import ./blocks { Block }
import ./town { Positive, Truck }

// The trucks are given by their numbers, in order.
pub data Crew { day: Positive, trucks: List<Int> }

// Up to the horizon, a truck gets all of its days before the next one gets any. After that, the
// days fill up one at a time.
pub type Calendar {
  trucks: List<Truck>,  // The most wanted come first.
  horizon: Int,
  free: List<List<Int>>,  // For each day, up to the first on which no truck is out.
}

pub fn Calendar.new(trucks: [Truck], horizon: Int) -> Calendar {
  everyone = List.filled_by(trucks.size, number => Int(number))
  Calendar { trucks: copy trucks, horizon, free: [everyone] }
}

pub fn Calendar.crew_for(self, block: Block) -> Crew {
  var best: (Crew, (Int, Int, Int))? = none
  for at, free in @free {
    trucks = block.crew_among(@trucks, free) else continue
    drawbacks: (Int, Int, Int) = (max(at + 1, @horizon), trucks.size, trucks.sum())
    if best is some((_, least)) and least <= drawbacks { continue }
    best = (Crew { day: at + 1, trucks: trucks.sorted() }, drawbacks)
  }

  (best else panic("the whole fleet can collect any block")).0
}

// A larger crew would save very little, and its district would be slow to plan.
pub const max_helpers = 12

// Adds those of the first `count` trucks that are free that day.
pub fn Calendar.with_helpers(self, crew: Crew, count: Int) -> Crew {
  var trucks = copy crew.trucks
  for number in @free[crew.day - 1].first_items(max_helpers) {
    if number < count { trucks.push_unique(number) }
  }

  Crew { ..crew, trucks: trucks.sorted() }
}

pub fn Calendar.book(edit self, day: Positive, truck: Int) {
  if day == @free.size { @free.push(copy @free[day - 1]) }
  @free[day - 1].retain(number => number != truck)
}

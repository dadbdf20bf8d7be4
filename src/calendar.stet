// Keeps track of which trucks are free on which days, and finds the best ones for more work.
import ./blocks { Block }
import ./town { Load, Positive, Truck }

// The trucks are given by their numbers, in order.
pub data Crew { day: Positive, trucks: List<Int> }

pub data Booking { day: Positive, truck: Int }

// Up to the horizon, a truck gets all of its days before the next one gets any. After that, the
// days fill up one at a time. Any regulars come before the other trucks, and share the first days.
pub type Calendar {
  trucks: List<Truck>,  // The most wanted come first.
  horizon: Int,
  regulars: Set<Int>,
  free: List<List<Int>> = [],  // For each day that has been looked at, those neither off nor out.
}

pub fn Calendar.new(trucks: [Truck], horizon: Int, regulars: Set<Int>) -> Calendar {
  Calendar { trucks: copy trucks, horizon, regulars }
}

pub fn Calendar.crew_for(edit self, block: Block) -> Crew {
  (day, trucks) = @best_day((trucks, free) => block.crew_among(trucks, free))
    else panic("the whole fleet can collect any block")
  Crew { day, trucks: trucks.sorted() }
}

// The best day for some work, and the trucks that `choose` picks for it from those that are free.
// It never looks past a day on which the whole fleet is free, so that day is never left as a gap.
// Days off don't recur, so there's always such a day.
pub fn Calendar.best_day(
  edit self,
  choose: fn([Truck], [Int]) -> List<Int>?,
) -> (Positive, List<Int>)? {
  var best: ((Positive, List<Int>), (Int, Int, Int))? = none, day: Positive = 1
  loop {
    @look_ahead_to(day)
    free = @free[day - 1]
    if choose(@trucks, free) is some(trucks) {
      reluctance = trucks.sum(number => if @regulars.has(number) { 0 } else { number + 1 })
      drawbacks: (Int, Int, Int) = (max(day, @horizon), trucks.size, reluctance)
      is_best = if best is some((_, least)) { drawbacks < least } else { true }
      if is_best { best = ((day, trucks), drawbacks) }
    }

    if free.size == @trucks.size or (best is not none and day >= @horizon) { break }
    day += 1
  }

  (try best).0
}

// Returns none if the trucks that are free that day can't collect the block.
pub fn Calendar.crew_on(edit self, day: Positive, block: Block) -> Crew? {
  @look_ahead_to(day)
  Crew { day, trucks: (try block.crew_among(@trucks, @free[day - 1])).sorted() }
}

fn Calendar.look_ahead_to(edit self, day: Positive) {
  while @free.size < day {
    (ready, others) = line_up(@trucks, @free.size + 1, @regulars)
    @free.push(ready + others)
  }
}

// The numbers of the trucks that aren't off.
pub fn on_duty(trucks: [Truck], day: Positive) -> List<Int> {
  List
    .filled_by(trucks.size, number => Int(number))
    .filter(number => not trucks[number].is_off(day))
}

// The trucks on duty, in two groups. The first are wanted, and can go out without any of the
// others, as they aren't listed after an equal one.
pub fn line_up(trucks: [Truck], day: Positive, wanted: Set<Int>) -> (List<Int>, List<Int>) {
  var ready = List<Int>(), others = List<Int>(), held_back = Set<Load>()
  for number in on_duty(trucks, day) {
    capacity = trucks[number].capacity
    if not wanted.has(number) { held_back.add(capacity) }
    if held_back.has(capacity) { others.push(number) } else { ready.push(number) }
  }

  (ready, others)
}

// A larger crew would save very little, and its district would be slow to plan.
pub const max_helpers = 12

// Adds those of the first `count` trucks that are free that day, or else up to `count` regulars.
pub fn Calendar.with_helpers(self, crew: Crew, count: Int) -> Crew {
  var trucks = copy crew.trucks
  for at, number in @free[crew.day - 1].first_items(max_helpers) {
    is_helper = if @regulars.is_empty() {
      number < count
    } else {
      at < count and @regulars.has(number)
    }

    if not is_helper { break }
    trucks.push_unique(number)
  }

  Crew { ..crew, trucks: trucks.sorted() }
}

pub fn Calendar.book(edit self, day: Positive, truck: Int) {
  @free[day - 1].retain(number => number != truck)
}

// Keeps track of which trucks are free on which days, and finds the best ones for more work.
import ./blocks { Block }
import ./ranking { Rank, Ranking }
import ./town { Positive }

// The most wanted truck comes first.
pub data Crew { day: Positive, ranks: List<Rank> }

pub data Booking { day: Positive, rank: Rank }

// Up to the horizon, a truck gets all of its days before the next one gets any. After that, the
// days fill up one at a time. Any regulars come before the other trucks, and share the first days.
pub type Calendar {
  ranking: read Ranking,
  horizon: Int,
  regulars: Set<Rank>,
  free: List<List<Rank>> = [],  // For each day that has been looked at, those neither off nor out.
}

pub fn Calendar.new(ranking: Ranking, horizon: Int, regulars: Set<Rank>) -> Calendar {
  Calendar { ranking, horizon, regulars }
}

pub fn Calendar.crew_for(edit self, block: Block) -> Crew {
  (day, ranks) = @best_day((ranking, free) => crew_among(ranking, free, block))
    else panic("the whole fleet can collect any block")
  Crew { day, ranks }
}

// The best day for some work, and the trucks that `choose` picks for it from those that are free.
// It never looks past a day on which the whole fleet is free, so that day is never left as a gap.
// Days off don't recur, so there's always such a day.
pub fn Calendar.best_day(
  edit self,
  choose: fn(Ranking, [Rank]) -> List<Rank>?,
) -> (Positive, List<Rank>)? {
  var best: ((Positive, List<Rank>), (Int, Int, Int))? = none, day: Positive = 1
  loop {
    @look_ahead_to(day)
    free = @free[day - 1]
    if choose(@ranking, free) is some(ranks) {
      reluctance = ranks.sum(rank => if @regulars.has(rank) { 0 } else { Int(rank) + 1 })
      drawbacks: (Int, Int, Int) = (max(day, @horizon), ranks.size, reluctance)
      is_best = if best is some((_, least)) { drawbacks < least } else { true }
      if is_best { best = ((day, ranks), drawbacks) }
    }

    if free.size == @ranking.trucks.size or (best is not none and day >= @horizon) { break }
    day += 1
  }

  (try best).0
}

// Returns none if the trucks that are free that day can't collect the block.
pub fn Calendar.crew_on(edit self, day: Positive, block: Block) -> Crew? {
  @look_ahead_to(day)
  Crew { day, ranks: try crew_among(@ranking, @free[day - 1], block) }
}

fn crew_among(ranking: Ranking, free: [Rank], block: Block) -> List<Rank>? {
  positions = try block.crew_among(free, rank => ranking.trucks[rank].capacity)
  positions.map(at => free[at]).sorted()
}

fn Calendar.look_ahead_to(edit self, day: Positive) {
  while @free.size < day {
    (ready, others) = @ranking.line_up(@free.size + 1, @regulars)
    @free.push(ready + others)
  }
}

// A larger crew would save very little, and its district would be slow to plan.
pub const max_helpers = 12

// Adds those of the first `count` trucks that are free that day, or else up to `count` regulars.
pub fn Calendar.with_helpers(self, crew: Crew, count: Int) -> Crew {
  var ranks = copy crew.ranks
  for at, rank in @free[crew.day - 1].first_items(max_helpers) {
    is_helper = if @regulars.is_empty() {
      Int(rank) < count
    } else {
      at < count and @regulars.has(rank)
    }

    if not is_helper { break }
    ranks.push_unique(rank)
  }

  Crew { ..crew, ranks: ranks.sorted() }
}

pub fn Calendar.book(edit self, day: Positive, rank: Rank) {
  @free[day - 1].retain(other => other != rank)
}

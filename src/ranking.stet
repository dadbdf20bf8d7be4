// The order in which a week calls on the trucks.
import ./blocks { Block }
import ./town { Load, Positive, Town, Truck, TruckId, Waste, Week }

// A truck's place in a ranking. Days are booked by rank, and a finished outing has a TruckId.
pub type Rank = index of Ranking.trucks

pub type Ranking {
  pub readonly trucks: List<Truck>,  // The most wanted come first.
  ids: List<TruckId>,                // In the same order.
}

// Starts with the trucks that suit the most blocks, or the fewest to be thrifty, and then with
// those that would unload least often. Equal trucks stay in their listed order.
pub fn Ranking.new(town: Town, blocks: [Block], is_thrifty: Bool = false) -> Ranking {
  var total = Load {}
  for job in blocks.flat_map(block => block.jobs) { total = total.plus(job.load) }

  merits = town.trucks.map(truck => {
    fillings = Waste.all.map(waste => F64(total.of(waste)) / F64(max(truck.capacity.of(waste), 1)))
    suited = blocks.count(block => block.suits(truck.capacity))
    (if is_thrifty { suited } else { -suited }, max(fillings[0], fillings[1]), fillings.sum())
  })

  ids = town.truck_ids().sorted_by(id => merits[Int(id)])
  Ranking { trucks: ids.map(id => town.trucks[id]), ids }
}

pub fn Ranking.id_of(self, rank: Rank) -> TruckId { @ids[Int(rank)] }

pub fn Ranking.rank_of(self, id: TruckId) -> Rank {
  Rank(@ids.find(id) else panic("every truck has a rank"))
}

pub fn Ranking.ranks(self) -> List<Rank> { List.filled_by(@trucks.size, at => Rank(at)) }

// How many of the first trucks have enough days in the week between them, or else all.
pub fn Ranking.trucks_for(self, route_count: Int, week: Week) -> Int {
  var room = 0
  for at, truck in @trucks {
    room += truck.days_on(week.days)
    if room >= route_count { return at + 1 }
  }

  @trucks.size
}

// The trucks that aren't off, in two groups. The first are wanted, and can go out without any of
// the others, as they aren't listed after an equal one.
pub fn Ranking.line_up(self, day: Positive, wanted: Set<Rank>) -> (List<Rank>, List<Rank>) {
  var ready = List<Rank>(), others = List<Rank>(), held_back = Set<Load>()
  for rank: Rank, truck in @trucks {
    if truck.is_off(day) { continue }
    if not wanted.has(rank) { held_back.add(truck.capacity) }
    if held_back.has(truck.capacity) { others.push(rank) } else { ready.push(rank) }
  }

  (ready, others)
}

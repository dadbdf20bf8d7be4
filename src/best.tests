// The best possible plan for a small town, by a search of every route in the model, and what the
// tests need to set the planner beside it.
import random
import ./model { Load, Model, Side, Truck, random_town }
import ./plan { Step }
import ./town { Town }

// Without a shift, NOTES.md counts pulling in at the depot partway as an hour.
const pull_in_cost = 3600

pub fn cost_of(town: Town, route: [Step]) -> Int {
  route.sum(step => if step == :depot { pull_in_cost } else { step.seconds(town) })
}

// The least cost of a route that collects each set of sides, if there is one.
fn best_routes(drawn: Model, room: Load, pull_in_seconds: Int) -> Map<Int, Int> {
  var best = Map<Int, Int>(), seen = Set<Truck>(), queue = Heap<(Int, Truck)>()
  queue.push((0, Truck { at: drawn.depot }), (a, b) => a.0 < b.0)
  while queue.pop((a, b) => a.0 < b.0) is some((cost, now)) {
    if not seen.add(now) { continue }
    if now.at == drawn.depot and now.load == Load {} and not best.has(now.collected) {
      best[now.collected] = cost
    }

    for move in drawn.moves(room, now) {
      extra = if move.action == :pull_in { pull_in_seconds } else { move.seconds }
      if not seen.has(move.after) { queue.push((cost + extra, move.after), (a, b) => a.0 < b.0) }
    }
  }

  best
}

// The least time in which any one truck can collect all of these sides, whatever the shift.
pub fn quickest_route(drawn: Model, sides: [Side]) -> Int? {
  alone = Model { ..drawn, sides: copy sides }
  drawn.trucks.filter_map(room => best_routes(alone, room, 0).get((1 << sides.size) - 1)).min()
}

// The least cost of the longest route, over every way to share all of the sides among the trucks.
pub fn earliest_finish(drawn: Model) -> Int {
  var finishes = Map.of_pairs([(0, 0)])
  for room in drawn.trucks {
    var next = Map<Int, Int>()
    for share, cost in best_routes(drawn, room, pull_in_cost) {
      for done, finish in finishes {
        if share & done != 0 { continue }
        edit least = next.get_or_insert(share | done, Int.max_value())
        least = min(least, max(finish, cost))
      }
    }

    finishes = next
  }

  finishes.get((1 << drawn.sides.size) - 1) else panic("every side can be collected")
}

// A random town with these trucks, and this many sides, all of which can be collected.
pub fn workable_town(edit rng: random.Rng, trucks: [Load], side_count: Size) -> Model {
  loop {
    drawn = Model { ..random_town(edit rng), trucks: copy trucks }
    sides = drawn.sides.filter(side => drawn.can_collect(side))
    if sides.size >= side_count {
      return Model { ..drawn, sides: rng.sample(sides, side_count) }
    }
  }
}

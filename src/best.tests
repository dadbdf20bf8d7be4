// The best possible plan for a small town, by a search of every route in the model, and what the
// tests need to set the planner beside it.
import random
import ./model { Load, Model, Side, Truck, random_town }
import ./plan { Step }
import ./town { Town }

// Without a shift, NOTES.md counts pulling in at the depot partway as an hour.
const pull_in_cost = 3600

pub fn cost_of(town: Town, route: [Step]) -> Int {
  route.sum(step => if step == :depot { pull_in_cost } else { step.seconds(town) })
}

// The least cost of a route that collects each set of sides, if there is one.
fn best_routes(drawn: Model, room: Load, pull_in_seconds: Int) -> Map<Int, Int> {
  var best = Map<Int, Int>(), seen = Set<Truck>(), queue = Heap<(Int, Truck)>()
  queue.push((0, Truck { at: drawn.depot }), (a, b) => a.0 < b.0)
  while queue.pop((a, b) => a.0 < b.0) is some((cost, now)) {
    if not seen.add(now) { continue }
    if now.at == drawn.depot and now.load == Load {} and not best.has(now.collected) {
      best[now.collected] = cost
    }

    for move in drawn.moves(room, now) {
      extra = if move.action == :pull_in { pull_in_seconds } else { move.seconds }
      if not seen.has(move.after) { queue.push((cost + extra, move.after), (a, b) => a.0 < b.0) }
    }
  }

  best
}

// The least time in which any one truck can collect all of these sides, whatever the shift.
pub fn quickest_route(drawn: Model, sides: [Side]) -> Int? {
  alone = Model { ..drawn, sides: copy sides }
  drawn.trucks.filter_map(room => best_routes(alone, room, 0).get((1 << sides.size) - 1)).min()
}

// The least cost of the longest route, over every way to share all of the sides among the trucks.
pub fn earliest_finish(drawn: Model) -> Int {
  var finishes = Map.of_pairs([(0, 0)])
  for room in drawn.trucks {
    var next = Map<Int, Int>()
    for share, cost in best_routes(drawn, room, pull_in_cost) {
      for done, finish in finishes {
        if share & done != 0 { continue }
        edit least = next.get_or_insert(share | done, Int.max_value())
        least = min(least, max(finish, cost))
      }
    }

    finishes = next
  }

  finishes.get((1 << drawn.sides.size) - 1) else panic("every side can be collected")
}

// A random town with these trucks, and this many sides, all of which can be collected.
pub fn workable_town(edit rng: random.Rng, trucks: [Load], side_count: Size) -> Model {
  loop {
    drawn = Model { ..random_town(edit rng), trucks: copy trucks }
    sides = drawn.sides.filter(side => drawn.can_collect(side))
    if sides.size >= side_count {
      return Model { ..drawn, sides: rng.sample(sides, side_count) }
    }
  }
}

// Whether one truck could collect both sides within the shift, or two could take one each.
pub fn could_share_a_day(drawn: Model, a: Side, b: Side) -> Bool {
  if fits_one_route(drawn, [a, b]) { return true }
  for first, one in drawn.trucks {
    for second, other in drawn.trucks {
      is_enough = first != second
        and fits_one_route(Model { ..drawn, trucks: [one] }, [a])
        and fits_one_route(Model { ..drawn, trucks: [other] }, [b])
      if is_enough { return true }
    }
  }

  false
}

pub fn fits_one_route(drawn: Model, sides: [Side]) -> Bool {
  week = drawn.week else panic("the town has a shift")
  quickest_route(drawn, sides) is some(seconds) and seconds <= week.shift_seconds
}

// Whether the truck could collect, on one route, all of the street's sides that any truck could.
pub fn could_take_alone(drawn: Model, truck: Int, street: Int) -> Bool {
  sides = drawn.sides.filter(side => side.street == street and fits_one_route(drawn, [side]))
  fits_one_route(Model { ..drawn, trucks: [drawn.trucks[truck]] }, sides)
}

// The set of sides whose streets the truck could take alone.
fn sides_alone(drawn: Model, truck: Int) -> Int {
  var sides = 0
  for number, side in drawn.sides {
    if could_take_alone(drawn, truck, side.street) { sides |= 1 << number }
  }

  sides
}

// Each set of sides that may make up a day, with each set of trucks that can collect it.
fn possible_days(drawn: Model, shift_seconds: Int) -> List<(Int, Int)> {
  var days = Set.of([(0, 0)])
  for truck, room in drawn.trucks {
    before = days.keys()
    for share, seconds in best_routes(drawn, room, 0) {
      if share == 0 or seconds > shift_seconds { continue }
      for (sides, crew) in before {
        if sides & share == 0 { days.add((sides | share, crew | (1 << truck))) }
      }
    }
  }

  for first, a in drawn.sides {
    for second, b in drawn.sides[..first] {
      if a.street == b.street and could_share_a_day(drawn, a, b) {
        days.retain(((sides, _)) => (sides >> first) & 1 == (sides >> second) & 1)
      }
    }
  }

  days.keys()
}

// No truck of the crew is off, and none goes out ahead of an equal one that's listed first and
// isn't.
fn may_go_out(drawn: Model, crew: Int, day: Int) -> Bool {
  if crew == 0 { return drawn.days_off.any(off => off.day == day) }
  for truck, room in drawn.trucks {
    if (crew >> truck) & 1 == 0 { continue }
    if drawn.is_off(truck, day) { return false }
    for earlier, other in drawn.trucks[..truck] {
      if other == room and (crew >> earlier) & 1 == 0 and not drawn.is_off(earlier, day) {
        return false
      }
    }
  }

  true
}

// Lower is better, and the first field matters most. This is kept apart from the planner's Score,
// so that a slip in that order isn't shared.
pub data Merits { days_over: Int, routes: Int, late_routes: Int, trucks: Int, last_day_worked: Int }
pub Merits is Ordered

// Every side has to fit a route.
pub fn best_week(drawn: Model) -> Merits {
  week = drawn.week else panic("the town has a shift")
  days = possible_days(drawn, week.shift_seconds)
  alone = List.filled_by(drawn.trucks.size, truck => sides_alone(drawn, truck))

  // Routes and late ones, by sides done, trucks used, and sides that mustn't be late, since a truck
  // that could take their street alone has stayed in.
  var fewest = Map<(Int, Int, Int), (Int, Int)>()
  fewest[(0, 0, 0)] = (0, 0)
  var finished = List<Merits>(), day = 0
  while finished.is_empty() or day < week.days {
    day += 1
    allowed = days.filter(((_, crew)) => may_go_out(drawn, crew, day))
    var next = Map<(Int, Int, Int), (Int, Int)>()
    for (done, used, due), (routes, late) in fewest {
      for (sides, crew) in allowed {
        if sides & done != 0 or (day > week.days and sides & due != 0) { continue }
        var now_due = due
        for truck, own in alone {
          if (crew >> truck) & 1 == 0 and not drawn.is_off(truck, day) { now_due |= own }
        }

        counts: (Int, Int) =
          (routes + bit_count(crew), late + if day > week.days { bit_count(crew) } else { 0 })
        edit least = next.get_or_insert((done | sides, used | crew, now_due), counts)
        if counts < least { least = counts }
      }
    }

    for (done, used, _), (routes, late) in next {
      if bit_count(done) < drawn.sides.size { continue }
      finished.push(Merits {
        days_over: max(day - week.days, 0),
        routes,
        late_routes: late,
        trucks: bit_count(used),
        last_day_worked: day,
      })
    }

    fewest = next
  }

  finished.min() else panic("the loop ends with a week")
}

fn bit_count(bits: Int) -> Int { u64(bits).count_ones() }

import graph
import random
import ./samples { Sketch, random_sketch }
import ./town { JunctionId, Load, StreetId, Turn }

fn reasons(sketch: Sketch) -> List<List<Reason>> {
  built = sketch.build()
  find_obstacles(built, Roads.new(built)).values()
}

const spur = "ab,A,B,no,1; bc,B,C,no,1"

test "a side that can't be reached or left" {
  sides = "bc,right,0,0; bc,left,0,0"
  expect reasons(Sketch { streets: spur, sides }) == [[], []]
  expect reasons(Sketch { streets: spur, sides, banned_turns: "ab,B,bc" })
    == [[:no_way_there], [:no_way_there]]
  expect reasons(Sketch { streets: spur, sides, banned_turns: "bc,C,bc" })
    == [[:no_way_back], [:no_way_there]]
  expect reasons(Sketch { streets: "ab,A,B,no,1; bc,B,C,yes,1", sides })
    == [[:no_way_back], [:no_way_back]]
}

test "both wastes have to fit in the same truck" {
  sides = "ab,left,9,1; ab,right,1,9; bc,left,2,2"
  expect reasons(Sketch { sides, trucks: "T,9,1; U,1,9" }) == [[], [], [:no_truck]]
  expect reasons(Sketch { sides: "ab,left,0,0", trucks: "" }) == [[:no_truck]]
}

test "a waste needs a site that a truck can reach and leave" {
  sides = "ab,left,1,0; ab,right,0,1"
  expect reasons(Sketch { sides, sites: "dump,C,yes,no" }) == [[], [:no_recycling_site]]
  expect reasons(Sketch { sides, streets: spur, banned_turns: "bc,C,bc" })
    == [[:no_trash_site], [:no_recycling_site]]
}

// All that matters about a truck that sets out to collect one side.
data Errand { at: JunctionId, came_by: StreetId?, has_collected: Bool, load: Load }

// Everything that the truck may do next, from the spec's words.
fn next_errands(town: Town, side: Side, load: Load, now: Errand) -> List<Errand> {
  var next = List<Errand>()
  for id: StreetId, street in town.map.streets {
    if now.came_by is some(from) and town.banned.has(Turn { from, at: now.at, onto: id }) {
      continue
    }

    for is_forward in [true, false] {
      (start, end) = if is_forward { (street.from, street.to) } else { (street.to, street.from) }
      if start != now.at or (street.is_one_way and not is_forward) { continue }
      moved = Errand { ..now, at: end, came_by: id }
      next.push(moved)
      is_at_curb = street.is_one_way or is_forward == (side.hand == town.drives_on)
      if id == side.street and is_at_curb and not now.has_collected {
        next.push(Errand { ..moved, has_collected: true, load })
      }
    }
  }

  for site in town.sites {
    trash = if site.accepts_trash { 0 } else { now.load.trash }
    recycling = if site.accepts_recycling { 0 } else { now.load.recycling }
    if site.junction == now.at { next.push(Errand { ..now, load: Load { trash, recycling } }) }
  }

  if now.at == town.depot { next.push(Errand { ..now, came_by: none }) }
  next
}

fn can_be_collected(town: Town, side: Side, load: Load) -> Bool {
  start = Errand { at: town.depot, came_by: none, has_collected: false, load: Load {} }
  town.trucks.any(truck => {
    truck.capacity.trash >= load.trash and truck.capacity.recycling >= load.recycling
  })
    and graph
      .reachable([start], now => next_errands(town, side, load, now))
      .has(Errand { ..start, has_collected: true })
}

test "a side has an obstacle exactly when a search of every route can't collect it" (seed: Int) {
  var rng = random.new(seed)
  for _ in 0..5 {
    built = random_sketch(edit rng).build()
    obstacles = find_obstacles(built, Roads.new(built))
    for side, pickup in built.required {
      expect (obstacles.get(side) == []) == can_be_collected(built, side, pickup.load)
    }
  }
}

import random
import ./best
import ./model { Load, Model, Truck, random_town, random_town_with_week }
import ./samples { Sketch }

fn reasons(sketch: Sketch) -> List<List<Reason>> { find_obstacles(sketch.build()).values() }

const spur = "ab,A,B,no,1; bc,B,C,no,1"

test "a side that can't be reached or left" {
  sides = "bc,right,0,0; bc,left,0,0"
  expect reasons(Sketch { streets: spur, sides }) == [[], []]
  expect reasons(Sketch { streets: spur, sides, banned_turns: "ab,B,bc" })
    == [[:no_way_there], [:no_way_there]]
  expect reasons(Sketch { streets: spur, sides, banned_turns: "bc,C,bc" })
    == [[:no_way_back], [:no_way_there]]
  expect reasons(Sketch { streets: "ab,A,B,no,1; bc,B,C,yes,1", sides })
    == [[:no_way_back], [:no_way_back]]
}

test "both wastes have to fit in the same truck" {
  sides = "ab,left,9,1; ab,right,1,9; bc,left,2,2"
  expect reasons(Sketch { sides, trucks: "T,9,1; U,1,9" }) == [[], [], [:no_truck]]
  expect reasons(Sketch { sides: "ab,left,0,0", trucks: "" }) == [[:no_truck]]
}

test "a waste needs a site that a truck can reach and leave" {
  sides = "ab,left,1,0; ab,right,0,1"
  expect reasons(Sketch { sides, sites: "dump,C,yes,no" }) == [[], [:no_recycling_site]]
  expect reasons(Sketch { sides, streets: spur, banned_turns: "bc,C,bc" })
    == [[:no_trash_site], [:no_recycling_site]]
}

test "a site at the depot can be used, even if no street leads back to it" {
  no_return = Sketch { streets: "ab,A,B,yes,1", sides: "ab,left,1,1", sites: "dump,A,yes,no" }
  expect reasons(no_return) == [[:no_way_back, :no_recycling_site]]
}

test "a side has an obstacle exactly when a search of every route can't collect it" (seed: Int) {
  var rng = random.new(seed)
  for _ in 0..5 {
    drawn = random_town(edit rng)
    expect find_obstacles(drawn.build()).values().map(found => found.is_empty())
      == drawn.sides.map(side => drawn.can_collect(side))
  }
}

// Each reason that's true of the side, in README.md's order.
fn true_reasons(drawn: Model, side: model.Side) -> List<Reason> {
  bare = Model { ..drawn, sides: [] }
  reached = bare.states_from(Load {}, Truck { at: drawn.depot })
  sites = drawn.sites.filter(site => reached.any(now => now.at == site.at and gets_home(bare, now)))
  street = drawn.streets[side.street]
  end = if drawn.passes(side, street.from) { street.to } else { street.from }
  past_it = Truck { at: end, came_by: side.street }

  var found = List<Reason>()
  if not reached.has(past_it) { found.push(:no_way_there) }
  if not gets_home(bare, past_it) { found.push(:no_way_back) }
  if not drawn.trucks.any(room => side.load.fits_in(room)) { found.push(:no_truck) }
  if side.load.trash > 0 and not sites.any(site => site.accepts_trash) {
    found.push(:no_trash_site)
  }

  if side.load.recycling > 0 and not sites.any(site => site.accepts_recycling) {
    found.push(:no_recycling_site)
  }

  if found.is_empty() and drawn.week is some(week) {
    seconds = best.quickest_route(drawn, [side]) else panic("nothing else is in the way")
    if seconds > week.shift_seconds { found.push(:no_time) }
  }

  found
}

fn gets_home(drawn: Model, from: Truck) -> Bool {
  drawn.states_from(Load {}, from).any(now => now.at == drawn.depot)
}

test "a side's obstacles are exactly the reasons that are true of it" (seed: Int) {
  var rng = random.new(seed)
  for _ in 0..5 {
    for drawn in [random_town(edit rng), random_town_with_week(edit rng)] {
      expect find_obstacles(drawn.build()).values()
        == drawn.sides.map(side => true_reasons(drawn, side))
    }
  }
}

test "a side lacks time only if its quickest route is over the shift, and nothing else is wrong" {
  sides = "ab,right,0,0; ab,left,1,0; bc,right,11,0"
  expect reasons(Sketch { sides, week: "40,1" }) == [[], [], [:no_truck]]
  expect reasons(Sketch { sides, week: "39,1" }) == [[], [:no_time], [:no_truck]]
  expect reasons(Sketch { sides, week: "19,1" }) == [[:no_time], [:no_time], [:no_truck]]
}

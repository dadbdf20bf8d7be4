import random
import ./best
import ./plan_file
import ./model { random_town, random_town_with_week }
import ./samples { Sketch, millbrook, rows, star }

test "any town gets a plan that keeps the rules, and that reads back from its file" (seed: Int) {
  var rng = random.new(seed)
  for _ in 0..5 {
    for drawn in [random_town(edit rng), random_town_with_week(edit rng)] {
      built = drawn.build()
      proposed = propose(built)
      expect check.find_problems(built, proposed) == []
      text = plan_file.write_plan(built, proposed)
      expect plan_file.read_plan(built, "plan.csv", text).plan == proposed
    }
  }
}

test "a side is reported for the first of its true reasons" {
  hopeless = Sketch {
    streets: "ab,A,B,yes,1; cb,C,B,yes,1",
    sides: "ab,left,11,1; cb,left,11,1",
    sites: "",
  }

  expect make_plan(hopeless.build()).skips.map(skip => skip.reason) == [:no_way_back, :no_way_there]
  no_sites = Sketch { sides: "ab,left,11,1; bc,left,1,1; ca,left,0,1", sites: "" }
  expect make_plan(no_sites.build()).skips.map(skip => skip.reason)
    == [:no_truck, :no_trash_site, :no_recycling_site]
}

test "the example town has two sides that can't be collected" {
  example = millbrook()
  expect make_plan(example).skips.map(skip => "{example.name_of(skip.side)}: {skip.reason.name}")
    == ["the right side of oak-2: no_truck", "the right side of ramp: no_way_back"]
}

// For each truck, the streets that it collects on, sorted.
fn shares(sketch: Sketch) -> List<Text> {
  built = sketch.build()
  routes = make_plan(built).routes
  built.truck_ids().map(truck => {
    routes
      .filter(route => route.truck == truck)
      .flat_map(route => route.steps)
      .filter_map(step => step.side())
      .map(side => "{built.map.streets[side.street].id}")
      .sorted()
      .join(" ")
  })
}

const four_arms = Sketch {
  ..star("n,10; e,10; s,10; w,10"),
  sides: "n,right,1,0; e,right,1,0; s,right,0,1; w,right,0,1",
}

test "equal trucks get equal work, and a spare one stays at home" {
  expect shares(Sketch { ..four_arms, trucks: "T,9,9; U,9,9" }).map(share => share.words().count())
    == [2, 2]
  expect shares(Sketch { ..four_arms, trucks: "T,9,9; U,9,9; V,9,9; W,9,9; X,9,9" }).sorted()
    == ["", "e", "n", "s", "w"]
}

test "trucks of different sizes still share the work evenly" {
  expect shares(Sketch { ..four_arms, trucks: "T,9,0; U,0,9" }) == ["e n", "s w"]
  expect shares(Sketch { ..four_arms, trucks: "Big,9,9; Small,9,0" }) == ["s w", "e n"]
  sides = "n,right,0,0; e,right,1,0; s,right,1,0; w,right,0,1"
  expect shares(Sketch { ..four_arms, sides, trucks: "T,9,0; U,0,9" }) == ["e s", "n w"]
}

// A star with a dead end for each load, and a spare one so that there's always a depot. Returns the
// most sides that any one truck collects.
fn largest_share(loads: [Text], trucks: [Text]) -> Int {
  sketch = Sketch {
    ..star(rows(loads.size + 1, id => "s{id},10")),
    sides: rows(loads.size, id => "s{id},right,{loads[id]}"),
    trucks: rows(trucks.size, id => "T{id},{trucks[id]}"),
  }

  shares(sketch).map(share => share.words().count()).max() else panic("there's a truck")
}

test "sides that need one kind of truck aren't all left to the last of that kind" {
  loads: List<Text> = ["1,1", "1,1", "9,1", "9,1", "9,1", "1,9", "1,9", "1,9"]
  expect largest_share(loads, ["9,1", "9,1", "1,9", "1,9"]) == 2
}

// Each side takes the same time here, so the best possible share is known for a town of any size.
test "two kinds of truck share a star's sides as evenly as they can" (seed: Int) {
  var rng = random.new(seed)
  kinds = List.filled_by(2, _ => model.Load { trash: rng.below(4), recycling: rng.below(4) })
  counts = List.filled_by(2, _ => rng.between(1, 4))
  var trucks = List.filled(counts[0], kinds[0]) + List.filled(counts[1], kinds[1])
  rng.shuffle(edit trucks)
  loads = List
    .filled_by(40, _ => model.Load { trash: rng.below(4), recycling: rng.below(4) })
    .filter(load => kinds.any(kind => load.fits_in(kind)))

  // The whole fleet has to take every side, and each kind those that the other can't.
  var least = loads.size.ceil_div(trucks.size)
  for kind in 0..2 {
    own_count = loads.count(load => not load.fits_in(kinds[1 - kind]))
    least = max(least, own_count.ceil_div(counts[kind]))
  }

  expect largest_share(loads.map(cells_of), trucks.map(cells_of)) == least
}

fn cells_of(load: model.Load) -> Text { "{load.trash},{load.recycling}" }

test "sides that meet only at the depot, where turns are banned, are all collected" {
  banned_turns = "n,A,e; e,A,n"
  sketch = Sketch { ..star("n,1; e,1"), sides: "n,left,1,1; e,left,1,1", banned_turns }
  expect shares(sketch) == ["e n"]
}

test "a town with no trucks, or with nothing to collect" {
  expect make_plan(Sketch { ..four_arms, trucks: "" }.build()).skips.size == 4
  expect make_plan(Sketch {}.build()) == Plan { routes: [], skips: [] }
}

test "the largest times and loads" {
  most = "4294967295"
  sketch = Sketch {
    streets: "ab,A,B,no,{most}; bc,B,C,no,{most}",
    sides: "ab,left,{most},{most}; bc,left,{most},{most}",
    trucks: "T,{most},{most}",
  }

  expect shares(sketch) == ["ab bc"]
}

type Fleet = one_truck | equal_trucks | mixed_trucks

fn draw_trucks(edit rng: random.Rng, kind: Fleet) -> List<model.Load> {
  usual = model.Load { trash: 6, recycling: 5 }
  match kind {
    :one_truck => [usual]
    :equal_trucks => List.filled(rng.between(2, 3), usual)
    :mixed_trucks => List.filled_by(rng.between(2, 3), _ => model.Load {
      trash: rng.below(10),
      recycling: rng.below(8),
    })
  }
}

// The search promises nothing for any one town, so this measures a fixed sample of them.
test "small towns finish nearly as early as the best possible plan" {
  set_time_limit(120s)
  kind = each(Fleet.all)
  var rng = random.new(1), lateness = List<Int>()  // In thousandths of the earliest finish.
  for _ in 0..200 {
    drawn = best.workable_town(edit rng, draw_trucks(edit rng, kind), 5)
    built = drawn.build()
    finish = make_plan(built).routes.map(route => best.cost_of(built, route.steps)).max()
      else panic("there's a truck")
    earliest = best.earliest_finish(drawn)
    expect finish >= earliest
    lateness.push(if finish == earliest { 0 } else { 1000 * (finish - earliest) / earliest })
  }

  // When this was written, just over half were the best, the mean was 6 to 9% late, and the worst
  // took twice as long. The limits leave a little room for ties to fall another way.
  expect lateness.count(late => late == 0) >= 95
  expect lateness.sum() / lateness.size < 100
  expect lateness.all(late => late < 1200)
}

import random
import ./best { Merits }
import ./model { Model, random_town_with_week, with_days_off }
import ./plan { Route }
import ./planner { make_plan }
import ./samples { Sketch, rows, star }

// Each route's day and truck, in a star. A street takes the seconds that are given for it each way,
// and has the same load on both sides.
fn star_week(week: Str, trucks: Str, streets: [(Int, Str)], has_days_off: Bool = false) -> Text {
  built = Sketch {
    ..star(rows(streets.size, id => "s{id},{streets[id].0}")),
    sides: rows(streets.size, id => "s{id},left,{streets[id].1}; s{id},right,{streets[id].1}"),
    week,
    trucks,
    has_days_off,
  }.build()

  make_plan(built).routes.map(route => "{route.day}{built.trucks[route.truck].id}").join(" ")
}

test "the week uses as few trucks as it can, and runs over only when they're all out" {
  five = List.filled(5, (10, "1,1"))
  trucks = "T,9,9; U,9,9; V,9,9"
  expect star_week("20,4294967295", trucks, five) == "1T 2T 3T 4T 5T"
  expect star_week("20,5", trucks, five) == "1T 2T 3T 4T 5T"
  expect star_week("20,4", trucks, five) == "1T 1U 2T 2U 3T"
  expect star_week("20,2", trucks, five) == "1T 1U 1V 2T 2U"
  expect star_week("20,1", trucks, five) == "1T 1U 1V 2T 2U"
  expect star_week("60,5", trucks, five) == "1T 2T"
}

// A star as a Model, for the tests that draw its days off or search for its best week. Each street
// has one side, with this load and its own seconds for collecting. There are no trucks yet.
fn model_star(street_seconds: Int, load: model.Load, side_seconds: [Int]) -> Model {
  Model {
    depot: 0,
    drives_on_right: true,
    allows_any_u_turn: true,
    streets: List.filled_by(side_seconds.size, id => model.Street {
      name: none,
      from: 0,
      to: id + 1,
      is_one_way: false,
      seconds: street_seconds,
      seconds_back: none,
    }),
    bans: [],
    sides: List.filled_by(side_seconds.size, street => model.Side {
      street,
      is_right: true,
      load,
      seconds: side_seconds[street],
    }),
    sites: [model.Site { at: 0, accepts_trash: true, accepts_recycling: true, seconds: none }],
    trucks: [],
  }
}

// Ten equal trucks with shifts of eight hours, for sides that take these seconds.
fn ten_truck_star(seconds: [Int], days: Int = 5) -> Model {
  Model {
    ..model_star(600, model.Load { trash: 1 }, seconds),
    trucks: List.filled(10, model.Load { trash: 100, recycling: 100 }),
    week: model.Week { shift_seconds: 28800, days },
  }
}

test "routes that only just fit their shifts are still spread over the week" {
  first: List<Int> = [6000, 24000, 13200, 13200, 2400, 20400, 9600, 16800]
  sixteen = first + [13200, 9600, 16800, 20400, 16800, 13200, 2400, 6000]
  expect merits_of(ten_truck_star(sixteen))
    is Merits { days_over: 0, routes: 8, late_routes: 0, trucks: 2, .. }
  expect merits_of(ten_truck_star([13200, 9600, 13200, 7800, 7800]))
    == Merits { days_over: 0, routes: 2, late_routes: 0, trucks: 1, last_day_worked: 2 }
}

// Sides that fill whole shifts in threes, which the search by districts often misses.
fn snug_town(edit rng: random.Rng) -> Model {
  var seconds = List<Int>()
  for _ in 0..rng.between(2, 4) {
    cuts = List.filled_by(2, _ => 600 * rng.between(0, 42)).sorted()
    seconds.extend([cuts[0], cuts[1] - cuts[0], 25200 - cuts[1]])
  }

  rng.shuffle(edit seconds)
  ten_truck_star(seconds, rng.between(1, 6))
}

test "if no street is shared, equal trucks need one for each week's worth of routes" (seed: Int) {
  var rng = random.new(seed)
  for round in 0..12 {
    var drawn = if round < 6 { snug_town(edit rng) } else { random_town_with_week(edit rng) }
    drawn.trucks = drawn.trucks.map(_ => drawn.trucks[0])
    routes = make_plan(drawn.build()).routes
    streets = routes.flat_map(route => {
      Set.of(route.steps.filter_map(step => step.side()?.street)).keys()
    })

    if Set.of(streets).size < streets.size { continue }
    days = drawn.week?.days else panic("the town has a shift")
    expect Set.of(routes.map(route => route.truck)).size <= routes.size.ceil_div(days)
  }
}

test "trucks that differ, or share a holiday, are spread over the week too" (seed: Int) {
  var rng = random.new(seed)
  for _ in 0..6 {
    var drawn = Model { ..snug_town(edit rng), week: model.Week { shift_seconds: 28800, days: 5 } }
    for edit room in drawn.trucks { room.trash += rng.below(3) }

    day = rng.between(1, 9)
    drawn.days_off = List.filled_by(drawn.trucks.size, truck => model.DayOff { truck, day })
    merits = merits_of(drawn)
    expect merits.trucks == merits.routes.ceil_div(if day <= 5 { 4 } else { 5 })
  }
}

// A star's week for trucks with days off, and streets that each take a whole shift.
fn week_with_days_off(days: Int, trucks: Str, route_count: Size) -> Text {
  star_week("20,{days}", trucks, List.filled(route_count, (10, "1,1"[..])), has_days_off: true)
}

test "days keep their numbers, within the week and past it" {
  expect week_with_days_off(5, "T,9,9,2; U,9,9,2", 3) == "1T 3T 4T"
  expect week_with_days_off(1, "T,9,9,2 3; U,9,9,2", 4) == "1T 1U 3U 4T"
  expect week_with_days_off(2, "T,9,9,1", 4) == "2T 3T 4T 5T"
  expect week_with_days_off(4294967295, "T,9,9,4294967295 2", 2) == "1T 3T"
}

test "a spare covers a day off, unless waiting saves a truck" {
  expect week_with_days_off(5, "T,9,9,1; U,9,9,", 1) == "1U"
  expect week_with_days_off(5, "T,9,9,1; U,9,9,", 2) == "2T 3T"
  expect week_with_days_off(3, "T,9,9,1; U,9,9,", 3) == "1U 2T 2U"
}

test "a truck that's off for most of the week is left out, if the rest can do without it" {
  expect week_with_days_off(5, "T,9,9,1 2 3 4; U,9,9,", 4) == "1U 2U 3U 4U"
  expect week_with_days_off(5, "T,9,9,1 2 3 5; U,9,9,1 2 3 4; V,9,9,", 2) == "1V 2V"
  expect week_with_days_off(3, "Big,9,9,2; Small,8,8,", 3) == "1Small 2Small 3Small"

  // U can't go out ahead of T on day 1, and that day can't be left as a gap.
  expect week_with_days_off(5, "T,9,9,2 3 4 5; U,9,9,", 3) == "1T 1U 2U"
}

test "a large fleet that differs sends the truck that's never off" {
  often_off = rows(30, id => "T{id},{40 - id},9,{1 + id % 3}")
  expect week_with_days_off(3, "{often_off}; Last,2,2,", 3) == "1Last 2Last 3Last"
}

// Each side takes a whole shift, so only the choice of days and trucks is measured. It's a fixed
// sample, since that choice is a search too.
test "equal trucks share whole shifts as well as their days off allow" {
  var rng = random.new(1)
  for _ in 0..300 {
    count = rng.between(1, 6)
    drawn = with_days_off(edit rng, Model {
      ..model_star(10, model.Load {}, List.filled(count, 0)),
      sites: [],
      trucks: List.filled(rng.between(2, 4), model.Load {}),
      week: model.Week { shift_seconds: 20, days: rng.between(1, 5) },
    })

    expect merits_of(drawn) == best.best_week(drawn)
  }
}

test "a street waits for the only truck that suits it" {
  expect week_with_days_off(2, "Small,0,1,; Big,9,9,1 2 3", 1) == "4Big"
}

test "a town doesn't wait a month for the truck that one street needs" {
  month = List.filled_by(30, at => "{at + 1}").join(" ")
  built = Sketch {
    ..star(rows(55, id => "s{id},10")),
    sides: rows(55, id => "s{id},left,1,1; s{id},right,{if id == 7 { 50 } else { 1 }},1"),
    trucks: "Big,99,99,{month}; T,9,9,; U,9,9,",
    has_days_off: true,
    week: "1100,5",
  }.build()

  routes = make_plan(built).routes
  expect routes.map(route => (route.day, route.steps.count(step => step is :collect(_, _))))
    == [(1, 108), (31, 2)]
}

// Only Big suits the far street. Medium has time for three light ones, and Small for just one.
test "a truck that's in takes what it can, though waiting past the week would save routes" {
  late = Sketch {
    streets: "tip,A,T,no,10; far,A,F,no,15; b,A,B,no,5; c,A,C,no,5; d,A,D,no,5; e,A,E,no,5",
    sides: "far,right,9,0; b,right,1,0; c,right,1,0; d,right,1,0; e,right,1,0",
    sites: "dump,T,yes,yes",
    trucks: "Small,1,0,; Medium,8,0,1 2 3 4; Big,9,0,1 2 3 4 5",
    has_days_off: true,
    week: "50,4",
  }

  expect make_plan(late.build()).routes.map(route => route.day) == [1, 2, 3, 4, 6]
}

// Medium has time for both light streets, or for mid. The small trucks could take a light one each,
// and then only far would be late.
test "if the week overruns anyway, fewer routes come before fewer late ones" {
  late = Sketch {
    streets: "tip,A,T,no,10; far,A,F,no,15; mid,A,M,no,15; b,A,B,no,5; c,A,C,no,5",
    sides: "far,right,9,0; mid,right,8,0; b,right,1,0; c,right,1,0",
    sites: "dump,T,yes,yes",
    trucks: "Small,1,0,; Twin,1,0,; Medium,8,0,; Big,9,0,1",
    has_days_off: true,
    week: "50,1",
  }

  expect make_plan(late.build()).routes.map(route => route.day) == [1, 2, 2]
}

test "a street that needs two trucks waits for a day when both are in" {
  apart = Sketch {
    sides: "ab,left,1,0; ab,right,0,1",
    trucks: "Trash,9,0,1 3; Cans,0,9,2",
    has_days_off: true,
    week: "99,2",
  }

  expect make_plan(apart.build()).routes.map(route => (route.day, Int(route.truck)))
    == [(4, 0), (4, 1)]
}

test "a larger truck goes out before a smaller one that's listed first" {
  three = List.filled(3, (10, "1,1"))
  expect star_week("60,5", "Small,0,1; Big,9,9", three) == "1Big"
  expect star_week("20,5", "Small,1,1; Big,9,9; Twin,9,9", three) == "1Big 2Big 3Big"
}

// Each of 24 spurs is a heavy street, and then a light one. A shift is enough for two whole spurs,
// or for three heavy streets.
test "the only truck for heavy streets leaves light ones to others, if that saves days" {
  (days, route_count) = each((12, 12), (8, 20))
  spurs = Sketch {
    streets: rows(24, n => "h{n},A,J{n},no,10; l{n},J{n},K{n},no,5"),
    sides: rows(24, n => "h{n},left,9,9; h{n},right,9,9; l{n},left,1,1; l{n},right,1,1"),
    sites: "dump,A,yes,yes",
    trucks: "Small,8,8; Twin,8,8; Big,99,99",
    week: "60,{days}",
  }

  routes = make_plan(spurs.build()).routes
  expect routes.size == route_count and routes[route_count - 1].day == days
}

test "a truck for both wastes helps where it's needed, and not where it isn't" {
  streets = List.filled_by(36, id => (10, if id % 3 == 0 { "0,1"[..] } else { "1,0" }))
  routes = star_week("80,3", "Both,9,9; Trash,9,0; Cans,0,9", streets)
  expect routes == "1Both 1Trash 1Cans 2Both 2Trash 2Cans 3Both 3Trash 3Cans"
}

// A shift is just enough for one arm, so a route that starts on a second leaves a part behind.
test "a town of long dead ends is collected an arm at a time" {
  (arm_count, length) = each((4, 5), (8, 15))
  ids = List.filled_by(arm_count * length, id => id)
  streets =
    ids.map(id => "s{id},{if id % length == 0 { "A"[..] } else { "J{id - 1}" }},J{id},no,10")
  arms = Sketch {
    streets: streets.join("; "),
    sides: ids.map(id => "s{id},left,0,0; s{id},right,0,0").join("; "),
    sites: "dump,A,yes,yes",
    week: "{length * 20},9",
  }

  expect make_plan(arms.build()).routes.size == arm_count
}

test "the largest times and loads" {
  most = "4294967295"
  streets = List.filled(2, (2147483647, "{most},{most}"[..]))
  expect star_week("{most},{most}", "T,{most},{most}", streets) == "1T 2T 3T 4T"
  expect star_week("{most},{most}", "T,{most},{most}; U,{most},{most}", streets) == "1T 1U 2T 2U"
}

fn days_on(routes: [Route], street: Int) -> Set<Int> {
  collecting = routes.filter(route => {
    route.steps.any(step => step.side() is some(side) and Int(side.street) == street)
  })

  Set.of(collecting.map(route => Int(route.day)))
}

// Half of the towns have equal trucks, which would otherwise be rare.
fn draw(edit rng: random.Rng, has_days_off: Bool) -> Model {
  var drawn = random_town_with_week(edit rng)
  if has_days_off { drawn = with_days_off(edit rng, drawn) }
  if rng.chance(0.5) { drawn.trucks = drawn.trucks.map(_ => drawn.trucks[0]) }
  drawn
}

test "a street gets two days only if the fleet couldn't collect it in one" (seed: Int) {
  var rng = random.new(seed)
  for round in 0..40 {
    drawn = draw(edit rng, round >= 20)
    routes = make_plan(drawn.build()).routes
    for street, sides in drawn.sides.group_by(side => side.street) {
      if days_on(routes, street).size > 1 {
        expect not best.could_share_a_day(drawn, sides[0], sides[1])
      }
    }
  }
}

test "no street is late if a truck that could take it alone stays in on an earlier day" (
  seed: Int,
) {
  var rng = random.new(seed)
  for round in 0..40 {
    drawn = draw(edit rng, round >= 10)
    routes = make_plan(drawn.build()).routes
    days = drawn.week?.days else panic("the town has a shift")
    for street in 0..drawn.streets.size {
      last_day = days_on(routes, street).keys().max() else continue
      if last_day <= days { continue }
      for truck in 0..drawn.trucks.size {
        if not best.could_take_alone(drawn, truck, street) { continue }
        for day in 1..last_day {
          is_out = routes.any(route => route.day == day and Int(route.truck) == truck)
          expect is_out or drawn.is_off(truck, day)
        }
      }
    }
  }
}

test "only a day off leaves a gap, and of equal trucks the first listed that aren't off go out" (
  seed: Int,
) {
  var rng = random.new(seed)
  for round in 0..40 {
    drawn = draw(edit rng, round >= 20)
    routes = make_plan(drawn.build()).routes
    for route in routes {
      truck = Int(route.truck)
      expect route.steps.any(step => step is :collect(_, _))
      expect not drawn.is_off(truck, route.day)
      for day in 1..route.day {
        expect routes.any(other => other.day == day) or drawn.days_off.any(off => off.day == day)
      }

      for earlier in 0..truck {
        if drawn.trucks[earlier] != drawn.trucks[truck] { continue }
        if drawn.is_off(earlier, route.day) { continue }
        expect routes.any(other => other.day == route.day and Int(other.truck) == earlier)
      }
    }
  }
}

test "if the fleet's plan without a shift fits the shift, it takes a route each at most" (
  seed: Int,
) {
  var rng = random.new(seed)
  trucks = List.filled(rng.between(1, 4), model.Load { trash: 6, recycling: 5 })
  drawn = best.workable_town(edit rng, trucks, 9)
  built = drawn.build()
  today = make_plan(built).routes
  longest = today.map(route => route.steps.sum(step => step.seconds(built))).max() else 0
  timed = Model { ..drawn, week: model.Week { shift_seconds: max(longest, 1), days: 1 } }
  expect make_plan(timed.build()).routes.size <= trucks.size

  // The same holds after a holiday, with a spare in place of the first truck.
  holiday = List.filled_by(trucks.size + 1, truck => model.DayOff { truck, day: 1 })
  days_off = holiday + [model.DayOff { truck: 0, day: 2 }]
  routes = make_plan(Model { ..timed, trucks: trucks + [trucks[0]], days_off }.build()).routes
  expect routes.size <= trucks.size and routes.all(route => route.day == 2 and Int(route.truck) > 0)
}

test "a day off that's after the week and after the work changes nothing" (seed: Int) {
  var rng = random.new(seed)
  for _ in 0..10 {
    drawn = draw(edit rng, false)
    days_off = List.filled_by(drawn.trucks.size, truck => model.DayOff { truck, day: 99 + truck })
    expect make_plan(Model { ..drawn, days_off }.build()) == make_plan(drawn.build())
  }
}

test "two trucks share a street if that saves a route" {
  streets = "a,A,B,yes,1; b,B,C,yes,1; c,C,D,yes,1; d,D,A,yes,1"
  sides = "a,left,2,0; a,right,2,0; b,left,2,0; b,right,2,0; c,left,2,0; c,right,2,0"
  ring = Sketch {
    streets,
    sides,
    sites: "dump,A,yes,yes",
    week: "4,5",
    trucks: "T,6,0; U,6,0; V,6,0",
  }

  expect make_plan(ring.build()).routes.map(route => (route.day, Int(route.truck)))
    == [(1, 0), (1, 1)]
}

test "more patience finds the street that fits, beyond several that don't" {
  streets: List<(Int, Str)> = [35, 20, 20, 20, 20, 20, 15].map(seconds => (seconds, "0,0"[..]))
  expect star_week("100,9", "T,1,1", streets + [(30, "0,0")]) == "1T 2T 3T 4T"
}

test "a fleet that's larger than a crew still fills each day" {
  trucks = rows(20, id => "T{id},1,1")
  routes = star_week("20,2", trucks, List.filled(29, (10, "0,0"[..]))).words().list()
  expect routes.size == 29 and routes[14] == "1T14" and routes[28] == "2T13"
}

// A town of six sides that can all be collected, with a shift that's just enough or a bit more.
fn workable_week(edit rng: random.Rng, trucks: [model.Load]) -> Model {
  drawn = best.workable_town(edit rng, trucks, 6)
  longest = drawn.sides.filter_map(side => best.quickest_route(drawn, [side])).max()
    else panic("there are sides")
  shift_seconds = max(1, longest + rng.below(longest + 1))
  Model { ..drawn, week: model.Week { shift_seconds, days: rng.between(1, 3) } }
}

// Of the week that's planned for the town.
fn merits_of(drawn: Model) -> Merits {
  routes = make_plan(drawn.build()).routes
  days = drawn.week?.days else panic("the town has a shift")
  last_day_worked = routes[routes.size - 1].day
  Merits {
    days_over: max(last_day_worked - days, 0),
    routes: routes.size,
    late_routes: routes.count(route => route.day > days),
    trucks: Set.of(routes.map(route => route.truck)).size,
    last_day_worked,
  }
}

// How many towns miss the best week, by the first merit in which they fall short.
data Misses {
  days_over: Int = 0,
  routes: Int = 0,
  late_routes: Int = 0,
  trucks: Int = 0,
  last_day_worked: Int = 0,
}

// Of 200 towns.
fn count_misses(is_mixed: Bool, has_days_off: Bool) -> Misses {
  var rng = random.new(1), misses = Misses {}
  for _ in 0..200 {
    trucks = List.filled_by(rng.between(1 + Int(is_mixed), 3), _ => {
      if not is_mixed { return model.Load { trash: 6, recycling: 5 } }
      model.Load { trash: rng.below(10), recycling: rng.below(8) }
    })

    var drawn = workable_week(edit rng, trucks)
    if has_days_off { drawn = with_days_off(edit rng, drawn) }
    found = merits_of(drawn)
    least = best.best_week(drawn)
    expect found >= least
    if found.days_over != least.days_over {
      misses.days_over += 1
    } else if found.routes != least.routes {
      misses.routes += 1
    } else if found.late_routes != least.late_routes {
      misses.late_routes += 1
    } else if found.trucks != least.trucks {
      misses.trucks += 1
    } else if found.last_day_worked != least.last_day_worked {
      misses.last_day_worked += 1
    }
  }

  misses
}

// The search promises nothing for any one town, so this measures a fixed sample of them.
test "small towns mostly get the best possible week" {
  set_time_limit(120s)
  (is_mixed, has_days_off, most) = each(
    (false, false, Misses { days_over: 1, routes: 1, trucks: 4 }),
    (true, false, Misses { routes: 2, trucks: 2 }),
    (false, true, Misses { routes: 7, trucks: 2 }),
    (true, true, Misses { days_over: 1, routes: 6 }),
  )

  misses = count_misses(is_mixed, has_days_off)
  expect misses.days_over <= most.days_over
  expect misses.routes <= most.routes
  expect misses.late_routes <= most.late_routes
  expect misses.trucks <= most.trucks
  expect misses.last_day_worked <= most.last_day_worked
}

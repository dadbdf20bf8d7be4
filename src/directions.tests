import random
import ./check
import ./model { Model, Move, hand_name, random_town, random_town_with_week }
import ./plan_file
import ./planner { make_plan }
import ./samples { Sketch, millbrook }

// These steps are only a sample of each kind, and not a whole route.
test "directions say where to turn, collect and unload" {
  example = millbrook()
  text = """
    truck,action,street,from,to,side,site,reason
    T1,drive,yard,Yard,Mill/First,,,
    T1,collect,mill-1,Mill/First,Mill/Second,right,,
    T1,drive,mill-2,Mill/Second,Mill/Third,,,
    T1,drive,quarry,Mill/Third,Quarry,,,
    T1,unload,,,,,Landfill,
    T1,drive,quarry,Quarry,Mill/Third,,,
    T1,collect,mill-2,Mill/Third,Mill/Second,left,,
    T1,depot,,,,,,
    T1,collect,second,Oak/Second,Mill/Second,left,,
    ,skip,ramp,,,right,,no_way_back
    """
  lines = directions(example, plan_file.read_plan(example, "plan.csv", text).plan)
  expect lines == [
    "Truck T1: 3 sides and 1 unload in 0:42:40",
    "  0:00:00  Leave the depot at Yard.",
    "  0:00:00  Take Yard Lane (yard) to Mill/First.",
    "  0:00:40  Turn onto Mill Street (mill-1) to Mill/Second. COLLECT on your right. Aboard: 280 trash and 90 recycling.",
    "  0:07:40  Continue on Mill Street (mill-2) to Mill/Third.",
    "  0:08:40  Turn onto Quarry Road (quarry) to Quarry.",
    "  0:13:40  UNLOAD 280 trash at Landfill. Aboard: 0 trash and 90 recycling.",
    "  0:23:40  Make a U-turn on Quarry Road (quarry) to Mill/Third.",
    "  0:28:40  Turn onto Mill Street (mill-2) to Mill/Second. COLLECT on your right. Aboard: 350 trash and 210 recycling.",
    "  0:37:55  Pull in at the depot, and set out again.",
    "  0:37:55  Take Second Avenue (second) to Mill/Second. COLLECT on your left. Aboard: 530 trash and 270 recycling.",
    "  0:42:40  Park at the depot.",
    "",
    "Truck T2 stays at the depot.",
    "",
    "Collected: 10 of 11 sides.",
    "Not collected: the right side of ramp, as no legal route leads from it back to the depot.",
  ]
}

test "a week with no routes needs no trucks" {
  expect directions(Sketch { week: "60,5" }.build(), Plan { routes: [], skips: [] })
    == ["Needed: 0 of 1 truck.", "Collected: 0 of 0 sides."]
}

// The summary of a week whose steps are only a sample, and not whole routes.
fn summary(week: Str) -> List<Text> {
  sides = "ca,left,0,0; ca,right,0,0; bc,left,0,0; bc,right,0,0; ab,left,0,0; ab,right,0,0"
  built = Sketch { week, sides, trucks: "T,1,1; U,1,1" }.build()
  text = """
    day,truck,action,street,from,to,side,site,reason
    10,U,collect,ca,C,A,right,,
    2,U,collect,ca,A,C,left,,
    9,U,collect,ab,A,B,right,,
    9,U,collect,bc,B,C,right,,
    9,T,collect,bc,C,B,left,,
    10,U,collect,ab,B,A,left,,
    """
  lines = directions(built, plan_file.read_plan(built, "plan.csv", text).plan)
  copy lines.split_where(line => line.is_empty())[4]
}

test "split streets are listed in the town's order, and the week's last day isn't over" {
  expect summary("60,10") == [
    "Day 2: 1 route and 1 side in 0:00:10",
    "Day 9: 2 routes and 3 sides in 0:00:30",
    "Day 10: 1 route and 2 sides in 0:00:20",
    "Needed: 2 of 2 trucks.",
    "Split: ab, on days 9 and 10.",
    "Split: ca, on days 2 and 10.",
    "Collected: 6 of 6 sides.",
  ]
  expect summary("60,9")[6] == "Over: the work runs to day 10, and the week ends on day 9."
}

test clock {
  59    => "0:00:59"
  3600  => "1:00:00"
  90061 => "25:01:01"
}

// A driver who has the printed lines, and knows the drawn town but not the plan.

fn time_of(seconds: Int) -> Text {
  minutes = seconds % 3600 / 60
  "{seconds / 3600}:{minutes.zero_pad(2)}:{(seconds % 60).zero_pad(2)}"
}

fn street_words(drawn: Model, now: model.Truck, id: Int, to: Int) -> Text {
  name = drawn.streets[id].name
  verb = match now.came_by {
    none => "Take"
    some(last) if last == id => "Make a U-turn on"
    some(last) if name is not none and drawn.streets[last].name == name => "Continue on"
    some(_) => "Turn onto"
  }

  if name is some(words) { "{verb} {words} (s{id}) to j{to}." } else { "{verb} s{id} to j{to}." }
}

// What a driver is told, to make this move.
fn words_for(drawn: Model, now: model.Truck, move: Move) -> Text {
  left = move.after.load
  load_words = "Aboard: {left.trash} trash and {left.recycling} recycling."
  match move.action {
    :drive(id) => street_words(drawn, now, id, move.after.at)
    :collect(id, side) => {
      curb = hand_name(drawn.is_on_the_right(drawn.sides[side], now.at))
      "{street_words(drawn, now, id, move.after.at)} COLLECT on your {curb}. {load_words}"
    }
    :unload(id) => {
      var parts = List<Text>()
      if drawn.sites[id].accepts_trash { parts.push("{now.load.trash} trash") }
      if drawn.sites[id].accepts_recycling { parts.push("{now.load.recycling} recycling") }
      if parts.is_empty() { parts.push("nothing") }
      "UNLOAD {parts.join(" and ")} at d{id}. {load_words}"
    }
    :pull_in => "Pull in at the depot, and set out again."
  }
}

// The move as a row of a saved plan.
fn row_for(drawn: Model, truck: Int, now: model.Truck, move: Move) -> Text {
  junctions = "j{now.at},j{move.after.at}"
  match move.action {
    :drive(id) => "t{truck},drive,s{id},{junctions},,,"
    :collect(id, side) =>
      "t{truck},collect,s{id},{junctions},{hand_name(drawn.sides[side].is_right)},,"
    :unload(id) => "t{truck},unload,,,,,d{id},"
    :pull_in => "t{truck},depot,,,,,,"
  }
}

// Drives one route's part of the directions, in which each line has to describe exactly one legal
// move. Returns those moves as rows, and the seconds that they take.
fn follow(drawn: Model, truck: Int, title: Str, lines: [Text]) -> (List<Text>, Int) {
  var now = model.Truck { at: drawn.depot }, seconds = 0, rows = List<Text>()
  expect lines[1] == "  0:00:00  Leave the depot at j{drawn.depot}."
  for line in lines[2..lines.size - 1] {
    moves = drawn.moves(drawn.trucks[truck], now)
    choices = moves.map(move => "  {time_of(seconds)}  {words_for(drawn, now, move)}")
    expect choices.filter(choice => choice == line) == [line]
    move = moves[choices.find(line) else panic("it's one of the choices")]
    rows.push(row_for(drawn, truck, now, move))
    seconds += move.seconds
    now = move.after
  }

  expect now.at == drawn.depot and now.load == model.Load {}
  expect lines[lines.size - 1] == "  {time_of(seconds)}  Park at the depot."
  sides = rows.count(row => row.contains(",collect,")).with_noun("side", "sides")
  unloads = rows.count(row => row.contains(",unload,")).with_noun("unload", "unloads")
  expect lines[0] == "{title}: {sides} and {unloads} in {time_of(seconds)}"
  (rows, seconds)
}

table words_of(reason: Str) -> Str {
  "no_way_there"      => "no legal route leads to it from the depot"
  "no_way_back"       => "no legal route leads from it back to the depot"
  "no_truck"          => "no truck has room for its load, even when empty"
  "no_trash_site"     => "no site that a truck can reach and leave accepts its trash"
  "no_recycling_site" => "no site that a truck can reach and leave accepts its recycling"
  "no_time"           => "no truck can collect it, unload and be home within the shift"
  else                => "there's no such reason"
}

fn expect_directions_to_match(drawn: Model, built: Town, plan: Plan) {
  parts = directions(built, plan).split_where(line => line.is_empty())
  expect parts.size == drawn.trucks.size + 1
  var driven = List<Text>()
  for truck in 0..drawn.trucks.size {
    if parts[truck] == ["Truck t{truck} stays at the depot."] { continue }
    driven.append(follow(drawn, truck, "Truck t{truck}", parts[truck]).0)
  }

  saved = plan_file.write_plan(built, plan).lines()[1..].map(row => "{row}")
  expect driven == saved.filter(row => not row.starts_with(",skip,"))
  expect parts[drawn.trucks.size] == last_lines(drawn, saved)
}

// The lines that say what's collected, for these rows of a saved plan.
fn last_lines(drawn: Model, saved: [Text]) -> List<Text> {
  collected = saved.count(row => row.contains(",collect,"))
  var summary: List<Text> = [
    "Collected: {collected} of {drawn.sides.size.with_noun("side", "sides")}.",
  ]
  for row in saved {
    [.., "skip", street, _, _, hand, _, reason] = row.split(',').list() else continue
    summary.push("Not collected: the {hand} side of {street}, as {words_of(reason)}.")
  }

  summary
}

test "a driver who follows the directions drives the saved plan" (seed: Int) {
  var rng = random.new(seed)
  for _ in 0..5 {
    drawn = random_town(edit rng)
    built = drawn.build()
    expect_directions_to_match(drawn, built, make_plan(built))
  }
}

// A route, as its driver found it to be.
data Driven { day: Int, truck: Int, rows: List<Text>, seconds: Int }

fn week_lines(drawn: Model, routes: [Driven]) -> List<Text> {
  var lines = List<Text>()
  last_day = routes.map(route => route.day).max() else 0
  for day in 1..=last_day {
    today = routes.filter(route => route.day == day)
    sides = today.flat_map(route => route.rows).count(row => row.contains(",collect,"))
    counts = "{today.size.with_noun("route")} and {sides.with_noun("side")}"
    lines.push("Day {day}: {counts} in {time_of(today.sum(route => route.seconds))}")
  }

  needed = routes.group_by(route => route.truck).size
  lines.push("Needed: {needed} of {drawn.trucks.size.with_noun("truck")}.")
  for street in 0..drawn.streets.size {
    visits = routes.filter(route => route.rows.any(row => row.contains(",collect,s{street},")))
    if visits is [first, second] and first.day != second.day {
      lines.push("Split: s{street}, on days {first.day} and {second.day}.")
    }
  }

  if drawn.week is some(week) and last_day > week.days {
    lines.push("Over: the work runs to day {last_day}, and the week ends on day {week.days}.")
  }

  lines
}

test "drivers who follow a week's directions drive the saved plan, in time" (seed: Int) {
  var rng = random.new(seed)
  for _ in 0..10 {
    drawn = random_town_with_week(edit rng)
    built = drawn.build()
    planned = make_plan(built)
    parts = directions(built, planned).split_where(line => line.is_empty())
    var routes = List<Driven>()
    for day in 1..=drawn.sides.size {
      for truck in 0..drawn.trucks.size {
        title = "Day {day}, truck t{truck}"
        if not parts[routes.size][0].starts_with(title) { continue }
        (rows, seconds) = follow(drawn, truck, title, parts[routes.size])
        expect drawn.week is some(week) and seconds <= week.shift_seconds
        routes.push(Driven { day, truck, rows: rows.map(row => "{day},{row}"), seconds })
      }
    }

    saved = plan_file.write_plan(built, planned).lines()[1..].map(row => "{row}")
    expect routes.flat_map(route => route.rows)
      == saved.filter(row => not row.starts_with(",,skip,"))
    expect parts.size == routes.size + 1
    expect parts[routes.size] == week_lines(drawn, routes) + last_lines(drawn, saved)
  }
}

// The planner seldom pulls in, and never unloads for nothing, but a plan that's edited by hand may.
test "the same holds for routes that wander" (seed: Int) {
  var rng = random.new(seed)
  for _ in 0..5 {
    town = random_town(edit rng)
    var slow = Model { ..town, trucks: [model.Load { trash: 9, recycling: 7 }] }
    for edit street in slow.streets { street.seconds *= 211 }  // Long enough to show hours.

    // Keep the part of a random walk that ends the last time that the truck is home and empty.
    var now = model.Truck { at: slow.depot }, rows = List<Text>(), size = 0, collected = 0
    for _ in 0..60 {
      move = rng.choice(slow.moves(slow.trucks[0], now)) else break
      rows.push(row_for(slow, 0, now, move))
      now = move.after
      if now.at == slow.depot and now.load == model.Load {} {
        size = rows.size
        collected = now.collected
      }
    }

    var sides = List<model.Side>()
    for number, side in slow.sides {
      if collected & (1 << number) != 0 { sides.push(side) }
    }

    drawn = Model { ..slow, sides }
    built = drawn.build()
    text = "truck,action,street,from,to,side,site,reason\n{rows[..size].join("\n")}"
    edited = plan_file.read_plan(built, "plan.csv", text).plan
    expect check.find_problems(built, edited) == []
    expect_directions_to_match(drawn, built, edited)
    expect plan_file.write_plan(built, edited).lines() == text.lines()
  }
}

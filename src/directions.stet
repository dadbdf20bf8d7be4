// Turn-by-turn directions for a plan that keeps the rules.
import ./plan { Plan, Progress, Route, Step }
import ./rules
import ./town { Hand, Leg, Load, Site, StreetId, Town, TruckId, Week }

pub fn directions(town: Town, plan: Plan) -> List<Text> {
  var lines = match town.week {
    some(week) => lines_by_day(town, plan.routes) + week_summary(town, week, plan.routes)
    none => lines_by_truck(town, plan.routes)
  }

  collected = (town.required.size - plan.skips.size).with_commas()
  lines.push("Collected: {collected} of {town.required.size.with_noun("side", "sides")}.")
  for skip in plan.skips {
    lines.push("Not collected: {town.name_of(skip.side)}, as {skip.reason.explanation}.")
  }

  lines
}

fn lines_by_truck(town: Town, routes: [Route]) -> List<Text> {
  var lines = List<Text>()
  for id: TruckId, truck in town.trucks {
    match routes.first_where(route => route.truck == id) {
      some(route) => lines.append(route_lines(town, "Truck {truck.id}", route.steps))
      none => lines.push("Truck {truck.id} stays at the depot.")
    }

    lines.push("")
  }

  lines
}

fn lines_by_day(town: Town, routes: [Route]) -> List<Text> {
  var lines = List<Text>()
  for route in routes {
    title = "Day {route.day}, truck {town.trucks[route.truck].id}"
    lines.append(route_lines(town, title, route.steps))
    lines.push("")
  }

  lines
}

fn week_summary(town: Town, week: Week, routes: [Route]) -> List<Text> {
  var lines = routes.chunks_by(route => route.day).map(same_day => day_line(town, same_day))
  needed = Set.of(routes.map(route => route.truck)).size.with_commas()
  lines.push("Needed: {needed} of {town.trucks.size.with_noun("truck", "trucks")}.")
  lines.append(split_lines(town, routes))
  if routes.last() is some(last) and last.day > week.days {
    lines.push("Over: the work runs to day {last.day}, and the week ends on day {week.days}.")
  }

  lines
}

fn day_line(town: Town, routes: [Route]) -> Text {
  count = routes.size.with_noun("route", "routes")
  sides = routes.sum(route => side_count(route.steps)).with_noun("side", "sides")
  seconds = routes.sum(route => timeline(town, route.steps)[route.steps.size].seconds)
  "Day {routes[0].day}: {count} and {sides} in {clock(seconds)}"
}

fn split_lines(town: Town, routes: [Route]) -> List<Text> {
  var days = SideTable<StreetId, List<Int>>.filled(town.map.streets, [])
  for route in routes {
    for side in route.steps.filter_map(step => step.side()) {
      days[side.street].push_unique(route.day)
    }
  }

  var lines = List<Text>()
  for id: StreetId, street in town.map.streets {
    if days[id] is [first, second] {
      lines.push("Split: {street.id}, on days {first} and {second}.")
    }
  }

  lines
}

fn side_count(route: [Step]) -> Int { route.count(step => step is :collect(_, _)) }

fn route_lines(town: Town, title: Str, route: [Step]) -> List<Text> {
  sides = side_count(route).with_noun("side", "sides")
  unloads = route.count(step => step is :unload(_)).with_noun("unload", "unloads")
  marks = timeline(town, route)
  total = marks[route.size].seconds
  var lines: List<Text> = [
    "{title}: {sides} and {unloads} in {clock(total)}",
    "  {clock(0)}  Leave the depot at {town.map.junctions[town.depot]}.",
  ]

  for at, step in route {
    words = instruction(town, step, marks[at].progress, marks[at + 1].progress.load)
    lines.push("  {clock(marks[at].seconds)}  {words}")
  }

  lines.push("  {clock(total)}  Park at the depot.")
  lines
}

// A truck between two steps, and the time since it set out.
data Mark { seconds: Int, progress: Progress }

spec fn Mark.comes_after(self, town: Town, steps: [Step]) -> Bool {
  @seconds == rules.time_after(town, steps)
    and @progress.arrived_by == rules.heading(steps)
    and @progress.load.trash == rules.aboard(town, steps, :trash)
    and @progress.load.recycling == rules.aboard(town, steps, :recycling)
}

// A mark before each step, and one after the last.
fn timeline(town: Town, route: [Step]) -> List<Mark> {
  claim result.size == route.size + 1
  claim every at, mark in result { mark.comes_after(town, route[..at]) }

  var now = Mark { seconds: 0, progress: Progress.new(town) }
  var marks: List<Mark> = [now]
  for done, step in route {
    invariant marks.size == done + 1 and now.comes_after(town, route[..done])
    invariant every at, mark in marks { mark.comes_after(town, route[..at]) }

    now.seconds += step.seconds(town)
    now.progress.advance(town, step)
    marks.push(now)
  }

  marks
}

fn instruction(town: Town, step: Step, before: Progress, load_after: Load) -> Text {
  match step {
    :drive(leg) => "{driving(town, before.arrived_by, leg)}."
    :collect(leg, hand) => "{driving(town, before.arrived_by, leg)}. COLLECT on your {curb(leg, hand).name}. {aboard(load_after)}"
    :unload(site) => "UNLOAD {unloaded(town.sites[site], before.load)} at {town.sites[site].id}. {aboard(load_after)}"
    :depot => "Pull in at the depot, and set out again."
  }
}

// Which of the driver's hands a side is on.
fn curb(leg: Leg, hand: Hand) -> Hand {
  if (hand == :right) == leg.is_forward { :right } else { :left }
}

// No crew is sent across oncoming traffic, or to the other side of a one-way street.
pub proof fn names_the_right_curb(town: Town, leg: Leg, hand: Hand) {
  require rules.moves_with_traffic(town, leg, hand)
  claim curb(leg, hand)
    == if town.map.streets[leg.street].is_one_way { hand } else { town.drives_on }
}

fn driving(town: Town, arrived_by: Leg?, leg: Leg) -> Text {
  street = town.map.streets[leg.street]
  verb = match arrived_by {
    none => "Take"
    some(last) if last.street == leg.street => "Make a U-turn on"
    some(last) if town.map.streets[last.street].name == street.name => "Continue on"
    some(_) => "Turn onto"
  }

  // Two blocks can share a name and both ends, as a crescent's do, so the id is given too.
  label = if street.name == street.id { "{street.id}" } else { "{street.name} ({street.id})" }
  "{verb} {label} to {town.map.junctions[town.end_of(leg)]}"
}

fn unloaded(site: Site, load: Load) -> Text {
  match (site.accepts_trash, site.accepts_recycling) {
    (true, true) => amounts(load)
    (true, false) => "{load.trash} trash"
    (false, true) => "{load.recycling} recycling"
    (false, false) => "nothing"
  }
}

fn amounts(load: Load) -> Text { "{load.trash} trash and {load.recycling} recycling" }
fn aboard(load: Load) -> Text { "Aboard: {amounts(load)}." }

pub fn clock(seconds: Int) -> Text {
  "{seconds / 3600}:{(seconds / 60 % 60).zero_pad(2)}:{(seconds % 60).zero_pad(2)}"
}

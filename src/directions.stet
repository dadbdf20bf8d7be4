// Turn-by-turn directions for a plan that keeps the rules.
import ./plan { Plan, Progress, Step }
import ./town { Leg, Load, Site, Town, Truck }

pub fn directions(town: Town, plan: Plan) -> List<Text> {
  var lines = List<Text>()
  for truck, route in plan.routes {
    lines.append(route_lines(town, town.trucks[truck], route))
    lines.push("")
  }

  collected = (town.required.size - plan.skips.size).with_commas()
  lines.push("Collected: {collected} of {town.required.size.with_noun("side", "sides")}.")
  for skip in plan.skips {
    lines.push("Not collected: {town.name_of(skip.side)}, as {skip.reason.explanation}.")
  }

  lines
}

fn route_lines(town: Town, truck: Truck, route: [Step]) -> List<Text> {
  if route.is_empty() { return ["Truck {truck.id} stays at the depot."] }
  sides = route.count(step => step is :collect(_, _)).with_noun("side", "sides")
  unloads = route.count(step => step is :unload(_)).with_noun("unload", "unloads")
  total = route.sum(step => step.seconds(town))
  var lines: List<Text> = [
    "Truck {truck.id}: {sides} and {unloads} in {clock(total)}",
    "  {clock(0)}  Leave the depot at {town.map.junctions[town.depot]}.",
  ]

  var progress = Progress.new(town), elapsed = 0
  for step in route {
    before = progress
    progress.advance(town, step)
    lines.push("  {clock(elapsed)}  {instruction(town, step, before, progress.load)}")
    elapsed += step.seconds(town)
  }

  lines.push("  {clock(total)}  Park at the depot.")
  lines
}

fn instruction(town: Town, step: Step, before: Progress, load_after: Load) -> Text {
  match step {
    :drive(leg) => "{driving(town, before.arrived_by, leg)}."
    :collect(leg, hand) => {
      curb = if (hand == :right) == leg.is_forward { "right" } else { "left" }
      "{driving(town, before.arrived_by, leg)}. COLLECT on your {curb}. {aboard(load_after)}"
    }
    :unload(site) => "UNLOAD {unloaded(town.sites[site], before.load)} at {town.sites[site].id}. {aboard(load_after)}"
    :depot => "Pull in at the depot, and set out again."
  }
}

fn driving(town: Town, arrived_by: Leg?, leg: Leg) -> Text {
  street = town.map.streets[leg.street]
  verb = match arrived_by {
    none => "Take"
    some(last) if last.street == leg.street => "Make a U-turn on"
    some(last) if town.map.streets[last.street].name == street.name => "Continue on"
    some(_) => "Turn onto"
  }

  // Two blocks can share a name and both ends, as a crescent's do, so the id is given too.
  label = if street.name == street.id { "{street.id}" } else { "{street.name} ({street.id})" }
  "{verb} {label} to {town.map.junctions[town.end_of(leg)]}"
}

fn unloaded(site: Site, load: Load) -> Text {
  match (site.accepts_trash, site.accepts_recycling) {
    (true, true) => amounts(load)
    (true, false) => "{load.trash} trash"
    (false, true) => "{load.recycling} recycling"
    (false, false) => "nothing"
  }
}

fn amounts(load: Load) -> Text { "{load.trash} trash and {load.recycling} recycling" }
fn aboard(load: Load) -> Text { "Aboard: {amounts(load)}." }

fn clock(seconds: Int) -> Text {
  "{seconds / 3600}:{(seconds / 60 % 60).zero_pad(2)}:{(seconds % 60).zero_pad(2)}"
}

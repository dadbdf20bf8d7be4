// Finds how long the quickest route that collects a side takes. Such a route collects nothing else,
// so it's a trip out to the side, and a trip home by way of whichever sites its wastes need.
import ./plan { Step }
import ./reach { Exits }
import ./town { Bearing, Leg, Pickup, SiteId, StreetId, Town }

// All that decides how a truck can go on, if it has nothing more to collect. With no `came_by`,
// it's in the depot's yard.
data State { came_by: Leg? = none, has_trash: Bool = false, has_recycling: Bool = false }

const parked = State {}

// A legal step that collects nothing.
data Move { from: State, step: Step, to: State }

// A move's two ends, as a search from the depot meets them.
fn Move.near(self, bearing: Bearing) -> State {
  if bearing == :out { @from } else { @to }
}

fn Move.far(self, bearing: Bearing) -> State {
  if bearing == :out { @to } else { @from }
}

// The least seconds from being parked to each state, and from each state to being parked.
pub type Trips { out: Map<State, Int>, home: Map<State, Int> }

pub fn Trips.new(town: Town) -> Trips {
  moves = all_moves(town)
  Trips { out: least_times(town, :out, moves), home: least_times(town, :home, moves) }
}

// For a truck that has room for the pickup, which is along the leg. Returns none if there's no
// such route.
pub fn Trips.seconds_to_fetch(self, leg: Leg, pickup: Pickup) -> Int? {
  out = try @out.get(State { came_by: leg })
  home = try @home.get(after_collecting(leg, pickup))
  out + pickup.seconds + home
}

fn after_collecting(leg: Leg, pickup: Pickup) -> State {
  State { came_by: leg, has_trash: pickup.load.trash > 0, has_recycling: pickup.load.recycling > 0 }
}

fn all_moves(town: Town) -> List<Move> {
  exits = Exits.new(town, :out)
  var moves = moves_after(town, exits, none)
  for street: StreetId, _ in town.map.streets {
    moves.append(moves_after(town, exits, Leg { street, is_forward: true }))
    moves.append(moves_after(town, exits, Leg { street, is_forward: false }))
  }

  moves
}

fn moves_after(town: Town, exits: Exits, came_by: Leg?) -> List<Move> {
  var moves = List<Move>()
  for step in steps_after(town, exits, came_by) {
    moves.push(move_by(town, step, State { came_by }))
    moves.push(move_by(town, step, State { came_by, has_trash: true }))
    moves.push(move_by(town, step, State { came_by, has_recycling: true }))
    moves.push(move_by(town, step, State { came_by, has_trash: true, has_recycling: true }))
  }

  moves
}

fn steps_after(town: Town, exits: Exits, came_by: Leg?) -> List<Step> {
  at = if came_by is some(leg) { town.end_of(leg) } else { town.depot }
  var steps = List<Step>()
  for onto in exits.at(at) {
    if not (came_by is some(leg) and town.is_banned(leg, onto)) { steps.push(:drive(onto)) }
  }

  for id: SiteId, site in town.sites {
    if site.junction == at { steps.push(:unload(id)) }
  }

  if at == town.depot { steps.push(:depot) }
  steps
}

fn move_by(town: Town, step: Step, from: State) -> Move {
  to = match step {
    :drive(leg) | :collect(leg, _) => State { ..from, came_by: leg }
    :unload(site) => State {
      ..from,
      has_trash: from.has_trash and not town.sites[site].accepts_trash,
      has_recycling: from.has_recycling and not town.sites[site].accepts_recycling,
    }
    :depot => State { ..from, came_by: none }
  }

  Move { from, step, to }
}

// Dijkstra's search.
fn least_times(town: Town, bearing: Bearing, moves: [Move]) -> Map<State, Int> {
  onward = moves.group_by(move => move.near(bearing))
  var times = Map<State, Int>(), pending = Heap<(Int, State)>()
  times[parked] = 0
  pending.push((0, parked), is_sooner)
  while pending.pop(is_sooner) is some((seconds, near)) {
    if times.get(near) != seconds { continue }
    for move in onward.get(near) else [] {
      far = move.far(bearing)
      arrival = seconds + move.step.seconds(town)
      if times.get(far) is some(known) and known <= arrival { continue }
      times[far] = arrival
      pending.push((arrival, far), is_sooner)
    }
  }

  times
}

fn is_sooner(a: (Int, State), b: (Int, State)) -> Bool { a.0 < b.0 }

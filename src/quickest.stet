// Finds how long the quickest route that collects a side takes. Such a route collects nothing else,
// so it's a trip out to the side, and a trip home by way of whichever sites its wastes need.
import ./plan { Step }
import ./reach { Exits, is_exit, lists_exits }
import ./rules
import ./town { Bearing, JunctionId, Leg, Pickup, SiteId, StreetId, Town }

// All that decides how a truck can go on, if it has nothing more to collect. With no `came_by`,
// it's in the depot's yard.
pub data State { came_by: Leg? = none, has_trash: Bool = false, has_recycling: Bool = false }

pub const parked = State {}

// A step that collects nothing.
pub data Move { from: State, step: Step, to: State }

// A move's two ends, as a search from the depot meets them.
pub fn Move.near(self, bearing: Bearing) -> State {
  if bearing == :out { @from } else { @to }
}

pub fn Move.far(self, bearing: Bearing) -> State {
  if bearing == :out { @to } else { @from }
}

// The least seconds from being parked to each state, and from each state to being parked.
pub data Trips { out: Map<State, Int>, home: Map<State, Int> }

pub spec fn Trips.describes(self, town: Town) -> Bool {
  are_least(town, :out, @out) and are_least(town, :home, @home)
}

pub fn Trips.new(town: Town) -> Trips {
  claim result.describes(town)

  moves = all_moves(town)
  Trips { out: least_times(town, :out, moves), home: least_times(town, :home, moves) }
}

// For a truck that has room for the pickup, which is along the leg. Returns none if there's no
// such route.
pub fn Trips.seconds_to_fetch(self, leg: Leg, pickup: Pickup) -> Int? {
  out = try @out.get(State { came_by: leg })
  home = try @home.get(after_collecting(leg, pickup))
  out + pickup.seconds + home
}

pub fn after_collecting(leg: Leg, pickup: Pickup) -> State {
  State { came_by: leg, has_trash: pickup.load.trash > 0, has_recycling: pickup.load.recycling > 0 }
}

// The moves

pub spec fn junction_after(town: Town, came_by: Leg?) -> JunctionId? {
  leg = came_by else return town.depot
  (try rules.ends(town, leg)).1
}

pub spec fn may_follow(town: Town, came_by: Leg?, step: Step) -> Bool {
  at = junction_after(town, came_by) else return false
  match step {
    :drive(onto) => is_exit(town, :out, at, onto)
      and if came_by is some(leg) { rules.may_turn(town, leg, onto) }
    :collect(_, _) => false
    :unload(id) => town.sites.get(Int(id)) is some(site) and site.junction == at
    :depot => at == town.depot
  }
}

pub spec fn state_after(town: Town, from: State, step: Step) -> State {
  State {
    came_by: match step {
      :drive(leg) | :collect(leg, _) => leg
      :unload(_) => from.came_by
      :depot => none
    },
    has_trash: from.has_trash and not rules.empties(town, step, :trash),
    has_recycling: from.has_recycling and not rules.empties(town, step, :recycling),
  }
}

pub spec fn is_legal(town: Town, move: Move) -> Bool {
  may_follow(town, move.from.came_by, move.step)
    and move.to == state_after(town, move.from, move.step)
}

fn all_moves(town: Town) -> List<Move> {
  claim every move: Move { result.has(move) == is_legal(town, move) }

  exits = Exits.new(town, :out)
  var moves = moves_after(town, exits, none)
  for street: StreetId, _ in town.map.streets {
    invariant every move: Move {
      moves.has(move)
        == (is_legal(town, move) and if move.from.came_by is some(leg) { Int(leg.street) < street })
    }

    moves.append(moves_after(town, exits, Leg { street, is_forward: true }))
    moves.append(moves_after(town, exits, Leg { street, is_forward: false }))
  }

  moves
}

fn moves_after(town: Town, exits: Exits, came_by: Leg?) -> List<Move> {
  proved require lists_exits(town, :out, exits)
  claim every move: Move {
    result.has(move) == (is_legal(town, move) and move.from.came_by == came_by)
  }

  var moves = List<Move>()
  steps = steps_after(town, exits, came_by)
  for done, step in steps {
    invariant every move: Move {
      moves.has(move)
        == (is_legal(town, move) and move.from.came_by == came_by and steps[..done].has(move.step))
    }

    moves.push(move_by(town, step, State { came_by }))
    moves.push(move_by(town, step, State { came_by, has_trash: true }))
    moves.push(move_by(town, step, State { came_by, has_recycling: true }))
    moves.push(move_by(town, step, State { came_by, has_trash: true, has_recycling: true }))
  }

  moves
}

fn steps_after(town: Town, exits: Exits, came_by: Leg?) -> List<Step> {
  proved require lists_exits(town, :out, exits)
  claim every step: Step { result.has(step) == may_follow(town, came_by, step) }

  at = if came_by is some(leg) { town.end_of(leg) } else { town.depot }
  var steps = List<Step>()
  legs = exits.at(at)
  for done, onto in legs {
    invariant every step: Step {
      steps.has(step)
        == (step is :drive(leg) and legs[..done].has(leg) and may_follow(town, came_by, step))
    }

    if not (came_by is some(leg) and town.is_banned(leg, onto)) { steps.push(:drive(onto)) }
  }

  for id: SiteId, site in town.sites {
    invariant every step: Step {
      steps.has(step)
        == (may_follow(town, came_by, step)
          and (step is :drive(_) or (step is :unload(other) and Int(other) < id)))
    }

    if site.junction == at { steps.push(:unload(id)) }
  }

  if at == town.depot { steps.push(:depot) }
  steps
}

fn move_by(town: Town, step: Step, from: State) -> Move {
  claim result == Move { from, step, to: state_after(town, from, step) }

  to = match step {
    :drive(leg) | :collect(leg, _) => State { ..from, came_by: leg }
    :unload(site) => State {
      ..from,
      has_trash: from.has_trash and not town.sites[site].accepts_trash,
      has_recycling: from.has_recycling and not town.sites[site].accepts_recycling,
    }
    :depot => State { ..from, came_by: none }
  }

  Move { from, step, to }
}

// The search

// A trip's moves, listed from the depot, so a trip home is listed backward.
pub spec data Trip { moves: List<Move> }

pub spec fn is_trip(town: Town, bearing: Bearing, moves: [Move], to: State, seconds: Int) -> Bool {
  last = moves.last() else return to == parked and seconds == 0
  sooner = seconds - rules.duration(town, last.step)
  is_legal(town, last)
    and last.far(bearing) == to
    and is_trip(town, bearing, moves[..moves.size - 1], last.near(bearing), sooner)
}

pub spec fn has_trip(town: Town, bearing: Bearing, to: State, seconds: Int) -> Bool {
  any trip: Trip { is_trip(town, bearing, trip.moves, to, seconds) }
}

pub spec fn is_within(times: Map<State, Int>, state: State, seconds: Int) -> Bool {
  times.get(state) is some(known) and known <= seconds
}

// No move is a quicker way to its far end, unless its near end is still pending.
pub spec fn has_no_shortcut(
  town: Town,
  bearing: Bearing,
  times: Map<State, Int>,
  pending: [(Int, State)],
) -> Bool {
  is_within(times, parked, 0) and every move: Move {
    if is_legal(town, move) and times.get(move.near(bearing)) is some(seconds) {
      is_within(times, move.far(bearing), seconds + rules.duration(town, move.step))
        or pending.has((seconds, move.near(bearing)))
    }
  }
}

pub spec fn are_real(town: Town, bearing: Bearing, times: Map<State, Int>) -> Bool {
  every state: State {
    if times.get(state) is some(seconds) { has_trip(town, bearing, state, seconds) }
  }
}

spec fn are_least(town: Town, bearing: Bearing, times: Map<State, Int>) -> Bool {
  are_real(town, bearing, times) and has_no_shortcut(town, bearing, times, [])
}

// Dijkstra's search.
fn least_times(town: Town, bearing: Bearing, moves: [Move]) -> Map<State, Int> {
  proved require every move: Move { moves.has(move) == is_legal(town, move) }
  claim are_least(town, bearing, result)

  onward = moves.group_by(move => move.near(bearing))
  var times = Map<State, Int>(), pending = Heap<(Int, State)>()
  times[parked] = 0
  pending.push((0, parked), is_sooner)
  proof shows_a_trip(town, bearing, Trip { moves: [] }, parked, 0)
  while pending.pop(is_sooner) is some((seconds, near)) {
    invariant are_real(town, bearing, times)
    invariant has_no_shortcut(town, bearing, times, pending.items())

    if times.get(near) != seconds { continue }
    next = onward.get(near) else []
    prove every move: Move {
      next.has(move) == (is_legal(town, move) and move.near(bearing) == near)
    }

    for done, move in next {
      invariant are_real(town, bearing, times) and times.get(near) == seconds
      invariant has_no_shortcut(town, bearing, times, pending.items() + [(seconds, near)])
      invariant every tried in next[..done] {
        is_within(times, tried.far(bearing), seconds + rules.duration(town, tried.step))
      }

      far = move.far(bearing)
      arrival = seconds + move.step.seconds(town)
      if times.get(far) is some(known) and known <= arrival { continue }
      proof trip_goes_on(town, bearing, seconds, move)
      times[far] = arrival
      pending.push((arrival, far), is_sooner)
    }
  }

  times
}

fn is_sooner(a: (Int, State), b: (Int, State)) -> Bool { a.0 < b.0 }

proof fn trip_goes_on(town: Town, bearing: Bearing, seconds: Int, move: Move) {
  require has_trip(town, bearing, move.near(bearing), seconds), is_legal(town, move)
  claim has_trip(town, bearing, move.far(bearing), seconds + rules.duration(town, move.step))

  arrival = seconds + rules.duration(town, move.step)
  prove every trip: Trip {
    if is_trip(town, bearing, trip.moves, move.near(bearing), seconds) {
      has_trip(town, bearing, move.far(bearing), arrival)
    }
  } by {
    shows_a_trip(town, bearing, Trip { moves: trip.moves + [move] }, move.far(bearing), arrival)
  }
}

proof fn shows_a_trip(town: Town, bearing: Bearing, trip: Trip, to: State, seconds: Int) {
  require is_trip(town, bearing, trip.moves, to, seconds)
  claim has_trip(town, bearing, to, seconds)
}

// Proves that the trips of quickest.stet tell exactly whether any route can collect a side in time.
import ./plan { Step }
import ./quickest {
  Move, State, Trip, Trips, after_collecting, has_no_shortcut, is_legal, is_trip, is_within,
  junction_after, parked, state_after,
}
import ./rules {
  Errand, aboard, has_time_for, heading, is_legal_route, is_legal_so_far, position, time_after,
  times_collected,
}
import ./town { Leg, Load, Pickup, Side, Town, Truck, Week }

pub proof fn trips_settle_it(
  town: Town,
  trips: Trips,
  week: Week,
  side: Side,
  leg: Leg,
  pickup: Pickup,
) {
  require trips.describes(town), town.week == week, town.required.get(side) == pickup
  require rules.passes(town, leg, side), not rules.rules_out(town, side, pickup.load, :no_truck)
  claim has_time_for(town, side) == are_quick(trips, leg, pickup, week.shift_seconds)

  prove every errand: Errand {
    if rules.collects_in_time(town, side, errand.steps) {
      are_quick(trips, leg, pickup, week.shift_seconds)
    }
  } by {
    prove every truck in town.trucks {
      if is_legal_route(town, truck.capacity, errand.steps) {
        are_quick(trips, leg, pickup, time_after(town, errand.steps))
      }
    } by {
      no_route_is_quicker(town, trips, truck.capacity, errand.steps, side, leg, pickup)
    }
  }

  if trips.out.get(State { came_by: leg }) is some(out)
      and trips.home.get(after_collecting(leg, pickup)) is some(home)
      and out + pickup.seconds + home <= week.shift_seconds {
    prove every truck in town.trucks {
      every there: Trip {
        every back: Trip {
          if pickup.load.fits_in(truck.capacity)
              and is_trip(town, :out, there.moves, State { came_by: leg }, out)
              and is_trip(town, :home, back.moves, after_collecting(leg, pickup), home) {
            has_time_for(town, side)
          }
        }
      }
    } by {
      joins_up(town, week, truck, side, leg, pickup, there.moves, out, back.moves, home)
    }
  }
}

spec fn are_quick(trips: Trips, leg: Leg, pickup: Pickup, seconds: Int) -> Bool {
  out = trips.out.get(State { came_by: leg }) else return false
  is_within(trips.home, after_collecting(leg, pickup), seconds - out - pickup.seconds)
}

// No route is quicker than the trips

proof fn no_route_is_quicker(
  town: Town,
  trips: Trips,
  capacity: Load,
  route: [Step],
  side: Side,
  leg: Leg,
  pickup: Pickup,
) {
  require trips.describes(town), town.required.get(side) == pickup, rules.passes(town, leg, side)
  require is_legal_route(town, capacity, route), times_collected(route, side) > 0
  claim are_quick(trips, leg, pickup, time_after(town, route))

  prove every at, step in route {
    if step is :collect(driven, hand) and driven.street == side.street and hand == side.hand {
      are_quick(trips, leg, pickup, time_after(town, route))
    }
  } by {
    starts_legally(town, capacity, route, at + 1)
    prove step == :collect(leg, side.hand)
    out_is_least(town, trips.out, capacity, route[..at])
    has_a_move(town, capacity, route[..at], step, State { came_by: heading(route[..at]) })
    home_is_least(town, trips.home, capacity, route, at + 1, after_collecting(leg, pickup))
  }
}

pub proof fn starts_legally(town: Town, capacity: Load, steps: [Step], size: Int) {
  require is_legal_so_far(town, capacity, steps), 0 <= size <= steps.size
  claim is_legal_so_far(town, capacity, steps[..size])

  if size < steps.size {
    starts_legally(town, capacity, steps[..steps.size - 1], size)
  }
}

// The same step, but without collecting.
spec fn as_move(town: Town, from: State, step: Step) -> Move {
  passing: Step = if step is :collect(leg, _) { :drive(leg) } else { step }
  Move { from, step: passing, to: state_after(town, from, step) }
}

proof fn has_a_move(town: Town, capacity: Load, before: [Step], step: Step, from: State) {
  require is_legal_so_far(town, capacity, before), rules.may_take(town, capacity, before, step)
  require from.came_by == heading(before)
  claim is_legal(town, as_move(town, from, step))

  is_at_its_heading(town, capacity, before)
}

proof fn is_at_its_heading(town: Town, capacity: Load, steps: [Step]) {
  require is_legal_so_far(town, capacity, steps)
  claim position(town, steps) is some(at) and junction_after(town, heading(steps)) == at

  if steps.size > 0 { is_at_its_heading(town, capacity, steps[..steps.size - 1]) }
}

proof fn out_is_least(town: Town, times: Map<State, Int>, capacity: Load, steps: [Step]) {
  require has_no_shortcut(town, :out, times, []), is_legal_so_far(town, capacity, steps)
  claim is_within(times, State { came_by: heading(steps) }, time_after(town, steps))

  if steps.last() is some(last) {
    before = steps[..steps.size - 1]
    out_is_least(town, times, capacity, before)
    has_a_move(town, capacity, before, last, State { came_by: heading(before) })
  }
}

// The truck may have more aboard than `from` says, as it may collect other sides too.
proof fn home_is_least(
  town: Town,
  times: Map<State, Int>,
  capacity: Load,
  route: [Step],
  size: Int,
  from: State,
) {
  require has_no_shortcut(town, :home, times, []), is_legal_route(town, capacity, route)
  require 0 <= size <= route.size, from.came_by == heading(route[..size])
  require if from.has_trash { aboard(town, route[..size], :trash) > 0 }
  require if from.has_recycling { aboard(town, route[..size], :recycling) > 0 }
  decreases route.size - size
  claim is_within(times, from, time_after(town, route) - time_after(town, route[..size]))

  if size == route.size {
    has_a_move(town, capacity, route, :depot, from)
  } else {
    starts_legally(town, capacity, route, size + 1)
    has_a_move(town, capacity, route[..size], route[size], from)
    home_is_least(town, times, capacity, route, size + 1, state_after(town, from, route[size]))
  }
}

// The trips make a route

// These steps are legal, and leave the truck in this state.
spec fn lead_to(town: Town, capacity: Load, steps: [Step], state: State) -> Bool {
  is_legal_so_far(town, capacity, steps)
    and state.came_by == heading(steps)
    and state.has_trash == (aboard(town, steps, :trash) > 0)
    and state.has_recycling == (aboard(town, steps, :recycling) > 0)
}

proof fn takes_the_move(town: Town, capacity: Load, before: [Step], move: Move) {
  require lead_to(town, capacity, before, move.from), is_legal(town, move)
  claim lead_to(town, capacity, before + [move.step], move.to)

  is_at_its_heading(town, capacity, before)
}

spec fn steps_of(moves: [Move]) -> [Step] {
  last = moves.last() else return []
  steps_of(moves[..moves.size - 1]) + [last.step]
}

proof fn goes_out(town: Town, capacity: Load, moves: [Move], to: State, seconds: Int) {
  require is_trip(town, :out, moves, to, seconds)
  claim lead_to(town, capacity, steps_of(moves), to), not to.has_trash, not to.has_recycling
  claim time_after(town, steps_of(moves)) == seconds

  if moves.last() is some(last) {
    before = moves[..moves.size - 1]
    goes_out(town, capacity, before, last.from, seconds - rules.duration(town, last.step))
    takes_the_move(town, capacity, steps_of(before), last)
  }
}

// The side is collected when the trip out last drives along it.
proof fn joins_up(
  town: Town,
  week: Week,
  truck: Truck,
  side: Side,
  leg: Leg,
  pickup: Pickup,
  there: [Move],
  out: Int,
  back: [Move],
  home: Int,
) {
  require town.week == week, town.required.get(side) == pickup, rules.passes(town, leg, side)
  require town.trucks.has(truck), pickup.load.fits_in(truck.capacity)
  require is_trip(town, :out, there, State { came_by: leg }, out)
  require is_trip(town, :home, back, after_collecting(leg, pickup), home)
  require out + pickup.seconds + home <= week.shift_seconds
  claim has_time_for(town, side)

  last = there[there.size - 1]
  before = there[..there.size - 1]
  sooner = out - rules.duration(town, last.step)
  goes_out(town, truck.capacity, before, last.from, sooner)
  if last.step is :drive(_) {
    steps = steps_of(before) + [Step.collect(leg, side.hand)]
    comes_home(town, week, truck, side, steps, back, after_collecting(leg, pickup), home)
  } else {
    joins_up(town, week, truck, side, leg, pickup, before, sooner, back, home)
  }
}

proof fn comes_home(
  town: Town,
  week: Week,
  truck: Truck,
  side: Side,
  steps: [Step],
  moves: [Move],
  from: State,
  seconds: Int,
) {
  require town.week == week, town.trucks.has(truck), times_collected(steps, side) > 0
  require lead_to(town, truck.capacity, steps, from), is_trip(town, :home, moves, from, seconds)
  require time_after(town, steps) + seconds <= week.shift_seconds
  decreases moves.size
  claim has_time_for(town, side)

  if moves.last() is some(next) {
    takes_the_move(town, truck.capacity, steps, next)  // So the longer route is legal too.
    left = seconds - rules.duration(town, next.step)
    comes_home(town, week, truck, side, steps + [next.step], moves[..moves.size - 1], next.to, left)
  } else {
    is_at_its_heading(town, truck.capacity, steps)
  }
}

// Says what's wrong with a plan, in the planner's own names.
import ./check { Fault, Problem }
import ./directions { clock }
import ./plan_file { PlanFile }
import ./town { Town }

pub fn describe(town: Town, file: PlanFile, problem: Problem) -> Text {
  fault = describe_fault(town, problem.fault)
  match problem.place {
    :step(route, at) => "line {file.step_lines[route][at]}: {truck_on(town, file, route)} {fault}"
    :route_end(route) => {
      line = file.step_lines[route].last() else panic("a route that was read has a step")
      "line {line}: {truck_on(town, file, route)} {fault}"
    }
    :skip(at) => "line {file.skip_lines[at]}: the plan {fault}"
    :whole_plan => "the plan {fault}"
  }
}

fn truck_on(town: Town, file: PlanFile, route: Int) -> Text {
  "truck {town.trucks[file.plan.routes[route].truck].id}"
}

fn describe_fault(town: Town, fault: Fault) -> Text {
  match fault {
    :elsewhere(at, needed) =>
      "is at {town.map.junctions[at]}, but this step starts at {town.map.junctions[needed]}"
    :wrong_way(leg) => "goes the wrong way on {town.map.streets[leg.street].id}"
    :banned_turn(from, onto) => {
      streets = "from {town.map.streets[from.street].id} onto {town.map.streets[onto.street].id}"
      "makes a banned turn {streets} at {town.map.junctions[town.end_of(from)]}"
    }
    :against_traffic(side) => "collects {town.name_of(side)} against that side's traffic"
    :not_required(side) => "lists {town.name_of(side)}, which isn't required"
    :overflow(waste, load, capacity) =>
      "overfills its {waste.name} compartment: {load}, with room for {capacity}"
    :ends_away(at) => "ends at {town.map.junctions[at]}, and not at the depot"
    :ends_loaded(waste, load) => "ends with {load} of {waste.name} still aboard"
    :day_off(day) => "is off on day {day}"
    :overlong(day, seconds, shift_seconds) =>
      "works {clock(seconds)} on day {day}, but the shift is {clock(shift_seconds)}"
    :false_reason(skip, none) => "skips {town.name_of(skip.side)}, which can be collected"
    :false_reason(skip, some(reason)) =>
      "skips {town.name_of(skip.side)} for {skip.reason.name}, but the reason is {reason.name}"
    :missed(side) => "neither collects nor skips {town.name_of(side)}"
    :repeated(side, times) => "lists {town.name_of(side)} {times} times"
  }
}

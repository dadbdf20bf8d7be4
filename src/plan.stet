// A plan: what each truck does, and which sides are left out. One that was edited by hand may
// break any of the rules.
import ./town { Hand, JunctionId, Leg, Load, Positive, Side, SiteId, Town, TruckId }

pub type Step =
  | drive(Leg)
  | collect(Leg, Hand)  // Drive the street, and collect one of its sides.
  | unload(SiteId)
  | depot  // Pull in at the depot, and set out again by any street.

pub fn Step.leg(self) -> Leg? {
  match self {
    :drive(leg) | :collect(leg, _) => leg
    :unload(_) | :depot => none
  }
}

pub fn Step.side(self) -> Side? {
  if self is :collect(leg, hand) { Side { street: leg.street, hand } } else { none }
}

pub fn Step.seconds(self, town: Town) -> Int {
  match self {
    :drive(leg) => town.seconds_to_drive(leg)
    :collect(leg, hand) => {
      side = Side { street: leg.street, hand }
      driving = Int(town.seconds_to_drive(leg))

      // A plan that's edited by hand may collect a side that isn't required.
      if town.required.get(side) is some(pickup) { driving + pickup.seconds } else { driving }
    }
    :unload(site) => town.sites[site].seconds
    :depot => 0
  }
}

// Why a side can't be collected.
pub table Reason    | explanation: Str {
  no_way_there      | "no legal route leads to it from the depot"
  no_way_back       | "no legal route leads from it back to the depot"
  no_truck          | "no truck has room for its load, even when empty"
  no_trash_site     | "no site that a truck can reach and leave accepts its trash"
  no_recycling_site | "no site that a truck can reach and leave accepts its recycling"
  no_time           | "no truck can collect it, unload and be home within the shift"
}

pub data Skip { side: Side, reason: Reason }

// What one truck does on one day.
pub data Route { day: Positive = 1, truck: TruckId, steps: List<Step> }

// The routes go by day, and then by truck. An idle truck has none.
pub data Plan { routes: List<Route>, skips: List<Skip> }

// Reading and planning both give such a plan, whatever else may be wrong with it.
pub fn Plan.is_timetable_for(self, town: Town) -> Bool {
  @routes.all(route => Int(route.truck) < town.trucks.size)
    and (town.week is not none or @routes.all(route => route.day == 1))
    and every at in 1..@routes.size { @routes[at - 1].comes_before(@routes[at]) }
}

fn Route.comes_before(self, other: Route) -> Bool {
  @day < other.day or (@day == other.day and @truck < other.truck)
}

// A truck, partway along its route.
pub data Progress { at: JunctionId, arrived_by: Leg? = none, load: Load = Load {} }

pub fn Progress.new(town: Town) -> Progress { Progress { at: town.depot } }

// Takes the step, whether or not it's legal.
pub fn Progress.advance(edit self, town: Town, step: Step) {
  if step.leg() is some(leg) {
    @at = town.end_of(leg)
    @arrived_by = leg
  }

  if step.side() is some(side) and town.required.get(side) is some(pickup) {
    @load = @load.plus(pickup.load)
  }

  if step is :unload(site) {
    if town.sites[site].accepts_trash { @load.trash = 0 }
    if town.sites[site].accepts_recycling { @load.recycling = 0 }
  }

  if step is :depot { @arrived_by = none }
}

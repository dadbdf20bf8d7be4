// A plan: what each truck does, and which sides are left out. One that was edited by hand may
// break any of the rules.
import ./town { Hand, Leg, Side, SiteId }

pub type Step =
  | drive(Leg)
  | collect(Leg, Hand)  // Drive the street, and collect one of its sides.
  | unload(SiteId)
  | depot  // Pull in at the depot, and set out again by any street.

pub fn Step.leg(self) -> Leg? {
  match self {
    :drive(leg) | :collect(leg, _) => leg
    :unload(_) | :depot => none
  }
}

pub fn Step.side(self) -> Side? {
  if self is :collect(leg, hand) { Side { street: leg.street, hand } } else { none }
}

// Why a side can't be collected.
pub table Reason    | explanation: Str {
  no_way_there      | "no legal route leads to it from the depot"
  no_way_back       | "no legal route leads from it back to the depot"
  no_truck          | "no truck has room for its load, even when empty"
  no_trash_site     | "no site that a truck can reach and leave accepts its trash"
  no_recycling_site | "no site that a truck can reach and leave accepts its recycling"
}

pub data Skip { side: Side, reason: Reason }

// There's a route for each of the town's trucks, in their order. An idle truck's has no steps.
pub data Plan { routes: List<List<Step>>, skips: List<Skip> }

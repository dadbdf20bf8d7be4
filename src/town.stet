// A town, as its planner describes it.

pub type JunctionId = index of StreetMap.junctions
pub type StreetId = index of StreetMap.streets
pub type SiteId = index of Town.sites
pub type TruckId = index of Town.trucks  // A truck's place in trucks.csv.

pub type Waste = trash | recycling
pub type Hand = left | right

// In whatever unit the planner uses.
pub type Amount = Int where it >= 0

pub data Load { trash: Amount = 0, recycling: Amount = 0 }

pub fn Load.of(self, waste: Waste) -> Int {
  match waste {
    :trash => @trash
    :recycling => @recycling
  }
}

pub fn Load.plus(self, other: Load) -> Load {
  Load { trash: @trash + other.trash, recycling: @recycling + other.recycling }
}

pub fn Load.fits_in(self, capacity: Load) -> Bool {
  @trash <= capacity.trash and @recycling <= capacity.recycling
}

// One block, between two different junctions. A one-way street runs from `from` to `to`.
pub data Street {
  id: Text,
  name: Text,
  from: JunctionId,
  to: JunctionId,
  is_one_way: Bool,
  seconds: u32,
  seconds_back: u32,
} where from != to

// A street, driven in one direction. Forward is from its `from` to its `to`.
pub data Leg { street: StreetId, is_forward: Bool }

// Whether a trip is from the depot, or back to it.
pub type Bearing = out | home

// The hand is as seen from the street's `from`, whichever way a truck is moving.
pub data Side { street: StreetId, hand: Hand }

// What waits on a required side, and how long it takes to collect, on top of the driving.
pub data Pickup { load: Load, seconds: u32 }

// A turn from a street onto the same street is a U-turn.
pub data Turn { from: StreetId, at: JunctionId, onto: StreetId }

pub type UTurns = anywhere | dead_ends

pub data Site {
  id: Text,
  junction: JunctionId,
  accepts_trash: Bool,
  accepts_recycling: Bool,
  seconds: u32,
}

pub data Truck { id: Text, capacity: Load, days_off: Set<Positive> = Set() }

pub fn Truck.is_off(self, day: Positive) -> Bool { @days_off.has(day) }

// How many days it isn't off, from day 1 to this one.
pub fn Truck.days_on(self, last_day: Int) -> Int {
  last_day - @days_off.count(day => day <= last_day)
}

// A day's number, a count of days or a shift's seconds.
pub type Positive = Int where 1 <= it <= 4_294_967_295

// No route may be longer than the shift. Work that doesn't fit the days goes on into further ones.
pub data Week { shift_seconds: Positive, days: Positive }

pub data StreetMap { junctions: List<Text> = [], streets: List<Street> = [] }

pub data Town {
  map: StreetMap,
  required: Map<Side, Pickup>,
  banned: Set<Turn>,
  sites: List<Site>,
  trucks: List<Truck>,
  depot: JunctionId,
  drives_on: Hand,
  week: Week?,  // Without one, each truck has one route, of any length.
}

pub fn Town.truck_ids(self) -> List<TruckId> { List.filled_by(@trucks.size, at => TruckId(at)) }

pub fn Town.on_duty(self, day: Positive) -> List<TruckId> {
  @truck_ids().filter(id => not @trucks[id].is_off(day))
}

pub fn Town.start_of(self, leg: Leg) -> JunctionId {
  street = @map.streets[leg.street]
  if leg.is_forward { street.from } else { street.to }
}

pub fn Town.end_of(self, leg: Leg) -> JunctionId {
  street = @map.streets[leg.street]
  if leg.is_forward { street.to } else { street.from }
}

pub fn Town.seconds_to_drive(self, leg: Leg) -> u32 {
  street = @map.streets[leg.street]
  if leg.is_forward { street.seconds } else { street.seconds_back }
}

pub fn Town.is_wrong_way(self, leg: Leg) -> Bool {
  @map.streets[leg.street].is_one_way and not leg.is_forward
}

pub fn Town.is_banned(self, from: Leg, onto: Leg) -> Bool {
  @banned.has(Turn { from: from.street, at: @end_of(from), onto: onto.street })
}

// The leg that moves with a side's traffic.
pub fn Town.leg_along(self, side: Side) -> Leg {
  is_forward = @map.streets[side.street].is_one_way or side.hand == @drives_on
  Leg { street: side.street, is_forward }
}

pub fn Town.name_of(self, side: Side) -> Text {
  "the {side.hand.name} side of {@map.streets[side.street].id}"
}

// Random towns, and all that a truck may do in one, from the words of SPEC.md and README.md. Only
// `build` calls the program. Keep it that way, so that a slip in reading a town isn't shared.
import graph
import random
import ./town { Town }
import ./town_files { TownFiles, read_town }

// Things are known by their numbers. The files call junction 3 j3, and so on with s for a street,
// d for a site and t for a truck.
pub data Street {
  name: Text?,
  from: Int,
  to: Int,
  is_one_way: Bool,
  seconds: Int,
  seconds_back: Int?,
}

pub data Ban { from: Int, at: Int, onto: Int }
pub data Load { trash: Int = 0, recycling: Int = 0 }
pub data Side { street: Int, is_right: Bool, load: Load, seconds: Int? }
pub data Site { at: Int, accepts_trash: Bool, accepts_recycling: Bool, seconds: Int? }

pub data Week { shift_seconds: Int, days: Int }
pub data DayOff { truck: Int, day: Int }

pub data Model {
  depot: Int,
  drives_on_right: Bool,
  allows_any_u_turn: Bool,
  streets: List<Street>,
  bans: List<Ban>,
  sides: List<Side>,
  sites: List<Site>,
  trucks: List<Load>,
  week: Week? = none,
  days_off: List<DayOff> = [],
}

pub fn Model.is_off(self, truck: Int, day: Int) -> Bool { @days_off.has(DayOff { truck, day }) }

pub fn Load.fits_in(self, room: Load) -> Bool {
  @trash <= room.trash and @recycling <= room.recycling
}

// Drawing a town

fn seconds_or_blank(edit rng: random.Rng) -> Int? {
  if rng.chance(0.5) { rng.below(9) } else { none }
}

// A small, awkward town: it has parallel streets, many bans, streets that take no time, sites
// that accept one waste or none, and trucks that don't fit every side.
pub fn random_town(edit rng: random.Rng) -> Model {
  junction_count = rng.between(2, 7)
  var streets = List<Street>(), sides = List<Side>()
  for street in 0..rng.between(1, 2 * junction_count + 2) {
    from = rng.below(junction_count)
    streets.push(Street {
      name: if rng.chance(0.5) { "Road {rng.below(2)}" } else { none },
      from,
      to: (from + rng.between(1, junction_count - 1)) % junction_count,
      is_one_way: rng.chance(0.3),
      seconds: rng.below(9),
      seconds_back: seconds_or_blank(edit rng),
    })

    for is_right in [false, true] {
      load = Load { trash: rng.below(5), recycling: rng.below(4) }
      if rng.chance(0.7) {
        sides.push(Side { street, is_right, load, seconds: seconds_or_blank(edit rng) })
      }
    }
  }

  ban_rate = rng.float() * 0.6
  var bans = List<Ban>()
  for from, first in streets {
    for onto, second in streets {
      for at in [first.from, first.to] {
        if (at == second.from or at == second.to) and rng.chance(ban_rate) {
          bans.push(Ban { from, at, onto })
        }
      }
    }
  }

  sites = List.filled_by(rng.below(5), _ => {
    street = streets[rng.below(streets.size)]
    Site {
      at: if rng.chance(0.8) { street.to } else { street.from },
      accepts_trash: rng.chance(0.6),
      accepts_recycling: rng.chance(0.6),
      seconds: seconds_or_blank(edit rng),
    }
  })

  Model {
    depot: streets[0].from,
    drives_on_right: rng.chance(0.5),
    allows_any_u_turn: rng.chance(0.5),
    streets,
    bans,
    sides,
    sites,
    trucks: List.filled_by(rng.below(5), _ => Load {
      trash: rng.below(10),
      recycling: rng.below(8),
    }),
  }
}

// The same, with a shift that's too short for some sides, and a week that's often overrun.
pub fn random_town_with_week(edit rng: random.Rng) -> Model {
  week = Week { shift_seconds: rng.between(1, 60), days: rng.between(1, 4) }
  Model { ..random_town(edit rng), week }
}

// The town's trucks get few days off or many, in any order, within the week and a little past it.
pub fn with_days_off(edit rng: random.Rng, drawn: Model) -> Model {
  week = drawn.week else panic("the town has a shift")
  rate = rng.float() * 0.7
  var days_off = List<DayOff>()
  for truck in 0..drawn.trucks.size {
    for day in 1..=week.days + 2 {
      if rng.chance(rate) { days_off.push(DayOff { truck, day }) }
    }
  }

  rng.shuffle(edit days_off)
  Model { ..drawn, days_off }
}

// Its files

pub fn hand_name(is_right: Bool) -> Str {
  if is_right { "right" } else { "left" }
}

fn cell(seconds: Int?) -> Text {
  if seconds is some(number) { "{number}" } else { "" }
}

fn sheet_of<T>(header: Str, items: [T], row: fn(Int, T) -> Text) -> Text {
  var text = "{header}\n"
  for id, item in items { text.add("{row(id, item)}\n") }
  text
}

pub fn Model.build(self) -> Town {
  u_turns = if @allows_any_u_turn { "anywhere" } else { "dead_ends" }
  settings = "j{@depot},{hand_name(@drives_on_right)},{u_turns}"
  week = "{cell(@week?.shift_seconds)},{cell(@week?.days)}"
  read_town(TownFiles {
    town: "depot,drives_on,u_turns,shift_seconds,days\n{settings},{week}",
    streets: sheet_of("id,name,from,to,one_way,seconds,seconds_back", @streets, (id, street) => {
      times = "{street.seconds},{cell(street.seconds_back)}"
      "s{id},{street.name else ""},j{street.from},j{street.to},{street.is_one_way},{times}"
    }),
    banned_turns: sheet_of("from_street,at,onto_street", @bans, (_, ban) => {
      "s{ban.from},j{ban.at},s{ban.onto}"
    }),
    sides: sheet_of("street,side,trash,recycling,seconds", @sides, (_, side) => {
      load = "{side.load.trash},{side.load.recycling}"
      "s{side.street},{hand_name(side.is_right)},{load},{cell(side.seconds)}"
    }),
    sites: sheet_of("id,junction,accepts_trash,accepts_recycling,seconds", @sites, (id, site) => {
      "d{id},j{site.at},{site.accepts_trash},{site.accepts_recycling},{cell(site.seconds)}"
    }),
    trucks: sheet_of("id,trash,recycling,days_off", @trucks, (id, room) => {
      days = @days_off.filter(off => off.truck == id).map(off => "{off.day}")
      "t{id},{room.trash},{room.recycling},{days.join(" ")}"
    }),
  })
}

// What a truck may do

// `collected` has a bit for each side that this truck has collected.
pub data Truck { at: Int, came_by: Int? = none, load: Load = Load {}, collected: Int = 0 }

pub type Action = drive(street: Int) | collect(street: Int, side: Int) | unload(site: Int) | pull_in
pub data Move { action: Action, seconds: Int, after: Truck }

pub fn Street.leads_away_from(self, at: Int) -> Bool {
  @from == at or (@to == at and not @is_one_way)
}

pub fn Model.may_turn(self, from: Int, at: Int, onto: Int) -> Bool {
  is_dead_end = @streets.count(street => street.leads_away_from(at)) == 1
  not @bans.has(Ban { from, at, onto }) and (from != onto or @allows_any_u_turn or is_dead_end)
}

// Whether a truck that leaves `start` by the side's street moves with that side's traffic.
pub fn Model.passes(self, side: Side, start: Int) -> Bool {
  street = @streets[side.street]
  if street.is_one_way {
    start == street.from
  } else {
    @is_on_the_right(side, start) == @drives_on_right
  }
}

// A curb is on the driver's right, or else the left.
pub fn Model.is_on_the_right(self, side: Side, start: Int) -> Bool {
  side.is_right == (start == @streets[side.street].from)
}

// Everything that a truck with this much room may do next.
pub fn Model.moves(self, room: Load, now: Truck) -> List<Move> {
  var moves = List<Move>()
  for id, street in @streets {
    if not street.leads_away_from(now.at) { continue }
    if now.came_by is some(from) and not @may_turn(from, now.at, id) { continue }
    (at, seconds) = if now.at == street.from {
      (street.to, street.seconds)
    } else {
      (street.from, street.seconds_back else street.seconds)
    }

    moved = Truck { ..now, at, came_by: id }
    moves.push(Move { action: :drive(id), seconds, after: moved })
    for number, side in @sides {
      if side.street != id or not @passes(side, now.at) { continue }
      load = Load {
        trash: now.load.trash + side.load.trash,
        recycling: now.load.recycling + side.load.recycling,
      }

      after = Truck { ..moved, load, collected: now.collected | (1 << number) }
      if load.fits_in(room) and after.collected != now.collected {
        moves.push(Move {
          action: :collect(id, number),
          seconds: seconds + (side.seconds else 0),
          after,
        })
      }
    }
  }

  for id, site in @sites {
    if site.at != now.at { continue }
    trash = if site.accepts_trash { 0 } else { now.load.trash }
    recycling = if site.accepts_recycling { 0 } else { now.load.recycling }
    after = Truck { ..now, load: Load { trash, recycling } }
    moves.push(Move { action: :unload(id), seconds: site.seconds else 0, after })
  }

  if now.at == @depot {
    moves.push(Move { action: :pull_in, seconds: 0, after: Truck { ..now, came_by: none } })
  }

  moves
}

// Every state that a truck with this much room can get into.
pub fn Model.states_from(self, room: Load, start: Truck) -> Set<Truck> {
  graph.reachable([start], now => @moves(room, now).map(move => move.after))
}

// Whatever the shift.
pub fn Model.can_collect(self, side: Side) -> Bool {
  alone = Model { ..self, sides: [side] }
  @trucks.any(room => {
    alone.states_from(room, Truck { at: @depot }).has(Truck { at: @depot, collected: 1 })
  })
}

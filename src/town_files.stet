// Reads a town from the CSV files in its folder.
import csv
import ./rules
import ./sheet { BadRow, Id, Ids, Mistake, Name }
import ./town {
  Hand, JunctionId, Load, Pickup, Positive, Side, Site, Street, StreetId, StreetMap, Town, Truck,
  Turn, UTurns, Week,
}

pub const names: List<Text> = [
  "town.csv", "streets.csv", "banned_turns.csv", "sides.csv", "sites.csv", "trucks.csv",
]

// The text of each file.
pub data TownFiles {
  town: Text,
  streets: Text,
  banned_turns: Text,
  sides: Text,
  sites: Text,
  trucks: Text,
}

data TownRow {
  depot: Id,
  drives_on: Hand,
  u_turns: UTurns,
  shift_seconds: Positive?,
  days: Positive?,
}

data StreetRow {
  id: Id,
  name: Name?,
  from: Id,
  to: Id,
  one_way: Bool,
  seconds: u32,
  seconds_back: u32?,
}

data TurnRow { from_street: Id, at: Id, onto_street: Id }
data SideRow { street: Id, side: Hand, trash: u32, recycling: u32, seconds: u32? }

data SiteRow { id: Id, junction: Id, accepts_trash: Bool, accepts_recycling: Bool, seconds: u32? }

data TruckRow { id: Id, trash: u32, recycling: u32, days_off: Text? }

TownRow is csv.Csv
StreetRow is csv.Csv
TurnRow is csv.Csv
SideRow is csv.Csv
SiteRow is csv.Csv
TruckRow is csv.Csv

// The street map, with the ids by which the other files refer to it.
type NamedMap {
  map: StreetMap = StreetMap {},
  junction_ids: Ids<JunctionId> = Ids.new("junction"),
  street_ids: Ids<StreetId> = Ids.new("street"),
}

pub fn read_town(files: TownFiles) -> Town {
  claim if succeeds {
    read_streets(files.streets) returns named
      and read_settings(files.town, named) returns (_, settings)
      and read_banned_turns(files.banned_turns, named) returns listed
      and rules.has_bans(result, listed, settings.u_turns)
  }

  named = read_streets(files.streets)
  (depot, settings) = read_settings(files.town, named)
  var banned = read_banned_turns(files.banned_turns, named)
  if settings.u_turns == :dead_ends { banned.extend(avoidable_u_turns(named.map)) }

  Town {
    map: named.map,
    required: read_sides(files.sides, named),
    banned,
    sites: read_sites(files.sites, named),
    trucks: read_trucks(files.trucks, settings.week()),
    depot,
    drives_on: settings.drives_on,
    week: settings.week(),
  }
}

fn read_streets(text: Str) -> NamedMap {
  var named = NamedMap {}
  sheet.each_row<StreetRow>("streets.csv", text, ["name", "seconds_back"], (row, _) => {
    // A turn or a direction is given by junctions, which wouldn't tell a loop's two ends apart.
    if row.from == row.to {
      fail BadRow { message: "a street can't end where it starts, so split it in two" }
    }

    from = named.junction_named(row.from)
    to = named.junction_named(row.to)
    named.map.streets.push(Street {
      id: row.id,
      name: row.name else row.id,
      from,
      to,
      is_one_way: row.one_way,
      seconds: row.seconds,
      seconds_back: row.seconds_back else row.seconds,
    })

    named.street_ids.add(row.id, StreetId.at(named.map.streets, named.map.streets.size - 1))
  })

  named
}

// Adds the junction if it's new.
fn NamedMap.junction_named(edit self, name: Str) -> JunctionId {
  if not @junction_ids.has(name) {
    @map.junctions.push(name)
    @junction_ids.add(name, JunctionId.at(@map.junctions, @map.junctions.size - 1))
  }

  @junction_ids.find(name)
}

fn read_settings(text: Str, named: NamedMap) -> (JunctionId, TownRow) {
  var settings: (JunctionId, TownRow)? = none
  sheet.each_row<TownRow>("town.csv", text, ["shift_seconds", "days"], (row, _) => {
    if settings is not none { fail BadRow { message: "there can be only one depot" } }
    if (row.shift_seconds is none) != (row.days is none) {
      fail BadRow { message: "give both shift_seconds and days, or neither" }
    }

    settings = (named.junction_ids.find(row.depot), row)
  })

  settings else fail Mistake { file: "town.csv", line: none, message: "there's no depot" }
}

fn TownRow.week(self) -> Week? { Week { shift_seconds: try @shift_seconds, days: try @days } }

fn read_banned_turns(text: Str, named: NamedMap) -> Set<Turn> {
  var banned = Set<Turn>()
  sheet.each_row<TurnRow>("banned_turns.csv", text, [], (row, _) => {
    turn = Turn {
      from: named.street_ids.find(row.from_street),
      at: named.junction_ids.find(row.at),
      onto: named.street_ids.find(row.onto_street),
    }

    // A ban that names the wrong junction would ban nothing, and nobody would notice.
    for street in [named.map.streets[turn.from], named.map.streets[turn.onto]] {
      if street.from != turn.at and street.to != turn.at {
        fail BadRow { message: "street {street.id} doesn't touch junction {row.at}" }
      }
    }

    banned.add(turn)
  })

  banned
}

// The U-turns at junctions where some other street leads away.
fn avoidable_u_turns(map: StreetMap) -> List<Turn> {
  claim every turn: Turn { result.has(turn) == rules.is_avoidable_u_turn(map, turn) }

  var exits = SideTable<JunctionId, Int>.filled(map.junctions, 0)
  for number, street in map.streets {
    invariant every at: JunctionId {
      if Int(at) < map.junctions.size { exits[at] == exit_count(map.streets[..number], at) }
    }

    exits[street.from] += 1
    if not street.is_one_way { exits[street.to] += 1 }
  }

  var turns = List<Turn>()
  for id: StreetId, street in map.streets {
    invariant every turn: Turn {
      turns.has(turn) == (Int(turn.from) < id and rules.is_avoidable_u_turn(map, turn))
    }

    if street.is_one_way { continue }
    for at in [street.from, street.to] {
      if exits[at] > 1 { turns.push(Turn { from: id, at, onto: id }) }
    }
  }

  turns
}

spec fn exit_count(streets: [Street], at: JunctionId) -> Int {
  streets.count(street => rules.leads_away(street, at))
}

fn read_sides(text: Str, named: NamedMap) -> Map<Side, Pickup> {
  var required = Map<Side, Pickup>()
  sheet.each_row<SideRow>("sides.csv", text, ["seconds"], (row, _) => {
    side = Side { street: named.street_ids.find(row.street), hand: row.side }
    if required.has(side) {
      fail BadRow { message: "the {row.side.name} side of {row.street} is listed twice" }
    }

    load = Load { trash: row.trash, recycling: row.recycling }
    required[side] = Pickup { load, seconds: row.seconds else 0 }
  })

  required
}

fn read_sites(text: Str, named: NamedMap) -> List<Site> {
  var sites = List<Site>(), ids = Ids<Int>.new("site")
  sheet.each_row<SiteRow>("sites.csv", text, ["seconds"], (row, _) => {
    ids.add(row.id, sites.size)
    sites.push(Site {
      id: row.id,
      junction: named.junction_ids.find(row.junction),
      accepts_trash: row.accepts_trash,
      accepts_recycling: row.accepts_recycling,
      seconds: row.seconds else 0,
    })
  })

  sites
}

fn read_trucks(text: Str, week: Week?) -> List<Truck> {
  var trucks = List<Truck>(), ids = Ids<Int>.new("truck")
  sheet.each_row<TruckRow>("trucks.csv", text, ["days_off"], (row, _) => {
    ids.add(row.id, trucks.size)
    days_off = read_days_off(row.days_off else "")
    if week is none and not days_off.is_empty() {
      fail BadRow { message: "days_off: must be blank, since the town has no shift" }
    }

    capacity = Load { trash: row.trash, recycling: row.recycling }
    trucks.push(Truck { id: row.id, capacity, days_off })
  })

  trucks
}

fn read_days_off(cell: Str) -> Set<Positive> {
  var days = Set<Positive>()
  for word in cell.split(' ') {
    if word.is_empty() { continue }
    day = parse_unsigned_day(word) else fail BadRow {
      message: "days_off: must be days from 1 to 4294967295, with spaces between",
    }

    days.add(day)
  }

  days
}

// Digits alone. Unlike a plan's day, a day off can't be written as +2.
fn parse_unsigned_day(word: Str) -> Positive? { Positive.of(try word.parse_digits(10)) }

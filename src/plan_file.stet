// A plan as a CSV file, with a row for each step and for each side that's left out.
import csv
import ./plan { Plan, Reason, Route, Skip, Step }
import ./sheet { BadRow, Id, Ids }
import ./town { Hand, Leg, Positive, Side, SiteId, StreetId, Town, TruckId }

type Action = drive | collect | unload | depot | skip

data Row {
  day: Text? = none,  // It's read as a number only for a step, since a skip's is ignored.
  truck: Id? = none,
  action: Action,
  street: Id? = none,
  from: Id? = none,
  to: Id? = none,
  side: Hand? = none,
  site: Id? = none,
  reason: Reason? = none,
}

Row is csv.Csv

pub fn write_plan(town: Town, plan: Plan) -> Text {
  var out = csv.Writer.for_people(',', line_ending: :lf)
  columns = csv.column_names<Row>().filter(name => name != "day" or town.week is not none)
  out.write_row(columns)
  out.use_header(columns)
  for route in plan.routes {
    day: Text? = if town.week is none { none } else { "{route.day}" }
    for step in route.steps {
      add_row(edit out, Row { ..step_row(town, town.trucks[route.truck].id, step), day })
    }
  }

  for skip in plan.skips {
    street = town.map.streets[skip.side.street].id
    add_row(edit out, Row { action: :skip, street, side: skip.side.hand, reason: skip.reason })
  }

  out.take_text()
}

fn add_row(edit out: csv.Writer, row: Row) {
  out.write_record(row) catch _ { panic("each field of a Row fits in a cell") }
}

fn step_row(town: Town, truck: Str, step: Step) -> Row {
  match step {
    :drive(leg) => leg_row(town, truck, leg)
    :collect(leg, hand) => Row { ..leg_row(town, truck, leg), action: :collect, side: hand }
    :unload(site) => Row { truck, action: :unload, site: town.sites[site].id }
    :depot => Row { truck, action: :depot }
  }
}

fn leg_row(town: Town, truck: Str, leg: Leg) -> Row {
  Row {
    truck,
    action: :drive,
    street: town.map.streets[leg.street].id,
    from: town.map.junctions[town.start_of(leg)],
    to: town.map.junctions[town.end_of(leg)],
  }
}

// A plan, with the line that each of its steps and skips came from.
pub data PlanFile { plan: Plan, step_lines: List<List<Int>>, skip_lines: List<Int> }

// Fails if a row makes no sense in this town. Whether the plan keeps the rules is left to check.
pub fn read_plan(town: Town, name: Str, text: Str) -> PlanFile {
  ids = TownIds.new(town)
  var file = PlanFile { plan: Plan { routes: [], skips: [] }, step_lines: [], skip_lines: [] }
  var steps = Map<(Positive, TruckId), List<(Step, Int)>>()  // With their lines, by day and truck.
  sheet.each_row<Row>(name, text, ["day"], (row, line) => {
    step: Step = match row.action {
      :drive => :drive(read_leg(town, ids, row))
      :collect => :collect(read_leg(town, ids, row), row.side else fail row.lacks("side"))
      :unload => :unload(ids.sites.find(row.site else fail row.lacks("site")))
      :depot => :depot
      :skip => {
        file.plan.skips.push(read_skip(ids, row))
        file.skip_lines.push(line)
        return
      }
    }

    truck = ids.trucks.find(row.truck else fail row.lacks("truck"))
    steps.get_or_insert((read_day(town, row), truck), []).push((step, line))
  })

  for entry in steps.entry_list().sorted_by(entry => entry.key) {
    (day, truck) = entry.key
    file.plan.routes.push(Route { day, truck, steps: entry.value.map(((step, _)) => step) })
    file.step_lines.push(entry.value.map(((_, line)) => line))
  }

  file
}

type TownIds { streets: Ids<StreetId>, sites: Ids<SiteId>, trucks: Ids<TruckId> }

fn TownIds.new(town: Town) -> TownIds {
  var ids = TownIds { streets: Ids.new("street"), sites: Ids.new("site"), trucks: Ids.new("truck") }
  {
    for id: StreetId, street in town.map.streets { ids.streets.add(street.id, id) }
    for id: SiteId, site in town.sites { ids.sites.add(site.id, id) }
    for id: TruckId, truck in town.trucks { ids.trucks.add(truck.id, id) }
  } catch _ {
    panic("a town's ids are unique")
  }

  ids
}

fn Row.lacks(self, column: Str) -> BadRow {
  BadRow { message: "{column}: can't be blank when the action is {@action.name}" }
}

fn read_day(town: Town, row: Row) -> Positive {
  cell = row.day else return 1
  day = parse_signed_day(cell) else fail BadRow { message: "day: must be 1 to 4294967295" }
  if town.week is none and day != 1 {
    fail BadRow { message: "day: must be 1, since the town has no shift" }
  }

  day
}

// Unlike a day off in trucks.csv, a plan's day may be written as +2.
fn parse_signed_day(cell: Str) -> Positive? { Positive.of(try cell.to_int()) }

fn read_leg(town: Town, ids: TownIds, row: Row) -> Leg {
  id = ids.streets.find(row.street else fail row.lacks("street"))
  from = row.from else fail row.lacks("from")
  to = row.to else fail row.lacks("to")
  street = town.map.streets[id]
  first = town.map.junctions[street.from]
  last = town.map.junctions[street.to]
  if from == first and to == last { return Leg { street: id, is_forward: true } }
  if from == last and to == first { return Leg { street: id, is_forward: false } }

  fail BadRow { message: "street {street.id} joins {first} and {last}, not {from} and {to}" }
}

fn read_skip(ids: TownIds, row: Row) -> Skip {
  street = ids.streets.find(row.street else fail row.lacks("street"))
  hand = row.side else fail row.lacks("side")
  Skip { side: Side { street, hand }, reason: row.reason else fail row.lacks("reason") }
}

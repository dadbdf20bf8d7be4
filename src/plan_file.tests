import random
import ./planner { make_plan }
import ./samples { Sketch }
import ./town_files { TownFiles, read_town }

const header = "truck,action,street,from,to,side,site,reason\n"

test "every kind of row is written as it was read" {
  triangle = Sketch { trucks: "T,1,1; Idle,1,1; U,1,1" }.build()
  text = """
    {header}T,collect,ab,A,B,right,,
    T,drive,bc,B,C,,,
    T,unload,,,,,dump,
    U,drive,ab,B,A,,,
    U,depot,,,,,,
    ,skip,ca,,,left,,no_truck

    """
  file = read_plan(triangle, "plan.csv", text)
  expect write_plan(triangle, file.plan) == text
  expect file.step_lines == [[2, 3, 4], [5, 6]] and file.skip_lines == [7]
}

test "ids that a spreadsheet would run or split are protected, and read back" {
  odd = Sketch { streets: `=1+1,A,"C, north",no,1; 'tis,A,C,no,1`, trucks: "@T,1,1" }.build()
  steps = [0, 1].map(at => {
    Step.drive(Leg { street: StreetId.at(odd.map.streets, at), is_forward: true })
  })

  original = Plan { routes: [Route { truck: TruckId(0), steps }], skips: [] }
  text = write_plan(odd, original)
  expect text.contains(`"'@T","drive","'=1+1","A","C, north"`)
  expect read_plan(odd, "plan.csv", text).plan == original
}

fn mistake_in(row: Str) -> Text {
  _ = read_plan(Sketch {}.build(), "plan.csv", "{header}{row}") catch e { return e.message }
  ""
}

test mistake_in {
  "X,drive,ab,A,B,,,"   => "there's no truck X"
  "T,drive,zz,A,B,,,"   => "there's no street zz"
  "T,unload,,,,,sea,"   => "there's no site sea"
  "T,drive,ab,A,C,,,"   => "street ab joins A and B, not A and C"
  ",drive,ab,A,B,,,"    => "truck: can't be blank when the action is drive"
  "T,collect,ab,A,B,,," => "side: can't be blank when the action is collect"
  ",skip,ab,,,left,,"   => "reason: can't be blank when the action is skip"
  "T,fly,ab,A,B,,,"     => "action: must be one of the allowed values (drive, collect, unload, depot, skip)"
}

test "rows of different days and trucks may be interleaved, and are saved in order" {
  triangle = Sketch { week: "60,2", trucks: "T,1,1; U,1,1" }.build()
  text = """
    day,{header}4294967295,T,depot,,,,,,
    1,U,drive,ab,A,B,,,
    someday,,skip,ca,,,left,,no_truck
    ,T,drive,ca,A,C,,,
    10,T,depot,,,,,,
    ,U,drive,ab,B,A,,,
    9,U,depot,,,,,,
    """
  file = read_plan(triangle, "plan.csv", text)
  expect file.step_lines == [[5], [3, 7], [8], [6], [2]] and file.skip_lines == [4]
  expect write_plan(triangle, file.plan) == """
    day,{header}1,T,drive,ca,A,C,,,
    1,U,drive,ab,A,B,,,
    1,U,drive,ab,B,A,,,
    9,U,depot,,,,,,
    10,T,depot,,,,,,
    4294967295,T,depot,,,,,,
    ,,skip,ca,,,left,,no_truck

    """
}

test "a plan with no column of days is all on day 1" {
  file = read_plan(Sketch { week: "60,2" }.build(), "plan.csv", "{header}T,depot,,,,,,")
  expect file.plan.routes == [Route { day: 1, truck: TruckId(0), steps: [:depot] }]
}

fn day_in(week: Str, cell: Str) -> Text {
  text = "day,{header}{cell},T,depot,,,,,,"
  file = read_plan(Sketch { week }.build(), "plan.csv", text) catch e { return e.message }
  "{file.plan.routes[0].day}"
}

test day_in {
  "60,2", " 3 "        => "3"
  "60,2", "+2"         => "2"
  "60,2", " "          => "1"
  "60,2", "0"          => "day: must be 1 to 4294967295"
  "60,2", "-1"         => "day: must be 1 to 4294967295"
  "60,2", "4294967296" => "day: must be 1 to 4294967295"
  "60,2", "1.5"        => "day: must be 1 to 4294967295"
  "60,2", "Monday"     => "day: must be 1 to 4294967295"
  ",", ""              => "1"
  ",", "1"             => "1"
  ",", "2"             => "day: must be 1, since the town has no shift"
}

const spaces: List<Text> = [" ", "\t", "\u{a0}", "\u{2009}", "\u{200b}", "\u{3000}", "\u{feff}"]
const marks: List<Text> = ["'", "=", "-", "@", ",", ";", `"`, "/", "0", "1", "é", "TRUE"]

fn quoted(cell: Str) -> Text { "\"{cell.replace(`"`, `""`)}\"" }

test "an id that's accepted has no space around it, and reads back from a plan" (seed: Int) {
  var rng = random.new(seed)
  pieces = spaces + marks
  for _ in 0..20 {
    parts = List.filled_by(rng.between(1, 4), _ => "{pieces[rng.below(pieces.size)]}")
    var ids: List<Text> = ["ab", "B", "dump", "T"]
    ids[rng.below(ids.size)] = quoted(parts.join(""))
    built = read_town(TownFiles {
      ..Sketch {}.files(),
      streets: "id,from,to,one_way,seconds\n{ids[0]},A,{ids[1]},no,1",
      sides: "street,side,trash,recycling\n{ids[0]},left,1,1\n{ids[0]},right,99,99",
      sites: "id,junction,accepts_trash,accepts_recycling\n{ids[2]},{ids[1]},yes,yes",
      trucks: "id,trash,recycling\n{ids[3]},1,1",
    }) catch _ {
      expect parts.any(part => spaces.has(part))
      continue
    }

    for id in [
      built.map.streets[0].id,
      built.map.junctions[1],
      built.sites[0].id,
      built.trucks[0].id,
    ] {
      expect not spaces.any(space => id.starts_with(space) or id.ends_with(space))
    }

    planned = make_plan(built)
    expect read_plan(built, "plan.csv", write_plan(built, planned)).plan == planned
  }
}

// These tests run the real main on a simulated machine.
import server/scenarios {
  CommandResult, check_all_or_nothing, check_concurrent, read_file, run_command, start_command,
  write_file,
}
import ./samples { Sketch, millbrook_sheets }
import ./town_files { TownFiles }

const header = "truck,action,street,from,to,side,site,reason\n"

// A sound plan for the town below.
const sound_plan = """
  {header}T,collect,ab,A,B,right,,
  T,drive,bc,B,C,,,
  T,unload,,,,,dump,
  T,drive,ca,C,A,,,
  ,skip,bc,,,left,,no_way_there

  """

// Runs a test's commands on a machine that has the folder town and the file plan.csv.
fn with_town(scene: fn()) {
  files = Sketch {
    streets: "ab,A,B,no,60; bc,B,C,no,60; ca,C,A,yes,60",
    banned_turns: "bc,C,bc",
    sides: "ab,right,4,3; bc,left,11,0",
  }.files()

  with_files(files, scene)
}

fn with_files(files: TownFiles, scene: fn()) {
  scenarios.run(
    main,
    autostart: false,
    files: [
      ("town/town.csv", files.town),
      ("town/streets.csv", files.streets),
      ("town/banned_turns.csv", files.banned_turns),
      ("town/sides.csv", files.sides),
      ("town/sites.csv", files.sites),
      ("town/trucks.csv", files.trucks),
      ("plan.csv", sound_plan),
    ],
    scene,
  )
}

fn refusal(message: Str) -> CommandResult {
  CommandResult { exit_code: 2, stderr: "router: {message}\n" }
}

fn expect_refusal(files: TownFiles, message: Str) {
  with_files(files, () => { expect run_command("plan town") == refusal(message) })
}

// The town gets these directions, and so does the plan that's saved for it.
fn expect_plan(files: TownFiles, stdout: Str) {
  with_files(files, () => {
    expect run_command("plan town") == CommandResult { stdout }
    expect run_command("plan town -o plan.csv") == CommandResult { stdout }
    expect run_command("show town plan.csv") == CommandResult { stdout }
  })
}

fn expect_shown(files: TownFiles, plan: Str, stdout: Str) {
  with_files(files, () => {
    write_file("plan.csv", plan)
    expect run_command("show town plan.csv") == CommandResult { stdout }
  })
}

// Both `check` and `show` list these problems. The count is in words, such as "2 problems".
fn expect_problems(files: TownFiles, plan: Str, stdout: Str, count: Str) {
  with_files(files, () => {
    write_file("plan.csv", plan)
    listed = CommandResult { exit_code: 1, stdout, stderr: "router: the plan has {count}\n" }
    expect run_command("check town plan.csv") == listed
    expect run_command("show town plan.csv") == listed
  })
}

test "check passes a sound plan" with scenarios {
  with_town(() => {
    expect run_command("check town plan.csv")
      == CommandResult { stdout: "The plan keeps every rule.\n" }
  })
}

test "check lists every problem, and exits with 1" with scenarios {
  with_town(() => {
    write_file("plan.csv", sound_plan.replace("ca,C,A", "bc,C,B"))
    expect run_command("check town plan.csv") == CommandResult {
      exit_code: 1,
      stdout: """
        line 5: truck T makes a banned turn from bc onto bc at C
        line 5: truck T ends at B, and not at the depot

        """,
      stderr: "router: the plan has 2 problems\n",
    }
  })
}

const sound_directions = """
  Truck T: 1 side and 1 unload in 0:03:00
    0:00:00  Leave the depot at A.
    0:00:00  Take ab to B. COLLECT on your right. Aboard: 4 trash and 3 recycling.
    0:01:00  Turn onto bc to C.
    0:02:00  UNLOAD 4 trash and 3 recycling at dump. Aboard: 0 trash and 0 recycling.
    0:02:00  Turn onto ca to A.
    0:03:00  Park at the depot.

  Collected: 1 of 2 sides.
  Not collected: the left side of bc, as no legal route leads to it from the depot.

  """

test "plan prints directions, and saves a plan if it's asked to" with scenarios {
  with_town(() => {
    expect run_command("plan town") == CommandResult { stdout: sound_directions }
    expect run_command("plan town -o new.csv") == CommandResult { stdout: sound_directions }
    expect read_file("new.csv") == sound_plan
  })
}

test "show prints directions only for a sound plan" with scenarios {
  with_town(() => {
    expect run_command("show town plan.csv") == CommandResult { stdout: sound_directions }
    write_file("plan.csv", sound_plan.replace("T,unload,,,,,dump,\n", ""))
    shown = run_command("show town plan.csv")
    expect shown.exit_code == 1 and shown == run_command("check town plan.csv")
  })
}

test "a plan that can't be saved exits with 3" with scenarios {
  with_town(() => {
    expect run_command("plan town -o nowhere/new.csv") == CommandResult {
      exit_code: 3,
      stderr: "router: the plan wasn't saved: \"nowhere/new.csv\": no such file or folder\n",
    }
  })
}

const sheets: List<Text> = ["town", "streets", "banned_turns", "sides", "sites", "trucks"]

test "plan won't overwrite the town's own files" with scenarios {
  name = each(sheets)
  with_town(() => {
    expect run_command("plan town -o ./town/{name}.csv")
      == refusal("--out would overwrite the town's {name}.csv")
  })
}

test "a town's file that can't be read isn't taken as empty" with scenarios {
  name = each(sheets)
  with_town(() => {
    write_file("town/{name}.csv", [0xff])
    expect run_command("plan town") == refusal("\"town/{name}.csv\": it isn't UTF-8 text")
  })
}

test "whatever fails, the saved plan is the old one or the new one" with scenarios {
  with_town(() => {
    write_file("plan.csv", header)
    check_all_or_nothing("plan town -o plan.csv", reads: ["check town plan.csv"])
  })
}

test "a check during a save sees a whole plan" with scenarios {
  with_town(() => {
    write_file("plan.csv", header)
    check_concurrent("plan town -o plan.csv", "check town plan.csv")
  })
}

test "input that can't be read exits with 2" with scenarios {
  with_town(() => {
    expect run_command("check city plan.csv") == refusal(`"city/town.csv": no such file or folder`)
    expect run_command("check town x.csv") == refusal(`"x.csv": no such file or folder`)
    write_file("plan.csv", sound_plan.replace("dump", "sea"))
    expect run_command("check town plan.csv") == refusal("plan.csv, line 4: there's no site sea")
    write_file("town/trucks.csv", "id,trash\n")
    expect run_command("check town plan.csv")
      == refusal("trucks.csv: there's no column named recycling")
    expect run_command("check town").exit_code == 2
  })
}

test "a reader that goes away ends the tool with 141" with scenarios {
  with_town(() => {
    process = start_command("check town plan.csv")
    process.close_output()
    expect process.wait_for_exit(1m) == 141
  })
}

test "ditto marks in a column of notes don't hide a banned turn" with scenarios {
  with_town(() => {
    write_file(
      "town/banned_turns.csv",
      """
        from_street,at,onto_street,note
        ab,B,ab,school zone
        bc,C,bc,"
        ab,B,bc,"
        """,
    )
    expect run_command("check town plan.csv")
      == refusal("banned_turns.csv, line 3: a quote runs on over what looks like another row")
  })
}

// Towns without a shift

// Elm Street leads to a site for trash, and then the way home passes one for recycling.
const two_sites = TownFiles {
  town: "depot,drives_on,u_turns\nYard,right,anywhere",
  streets: """
    id,name,from,to,one_way,seconds,seconds_back
    elm-1,Elm Street,Yard,Park,yes,60,
    elm-2,Elm Street,Park,Dump,yes,120,
    mill,,Dump,Mill,yes,90,
    back,,Mill,Yard,yes,180,
    """,
  banned_turns: "from_street,at,onto_street",
  sides: "street,side,trash,recycling,seconds\nelm-1,right,100,20,240\nelm-2,left,150,30,300",
  sites: """
    id,junction,accepts_trash,accepts_recycling,seconds
    Tip,Dump,yes,no,300
    Sorting,Mill,no,yes,120
    """,
  trucks: "id,trash,recycling\nTiny,10,10\nT1,250,50",
}

test "each waste goes to its own site, and a truck that's too small stays in" with scenarios {
  stdout = """
    Truck Tiny stays at the depot.

    Truck T1: 2 sides and 2 unloads in 0:23:30
      0:00:00  Leave the depot at Yard.
      0:00:00  Take Elm Street (elm-1) to Park. COLLECT on your right. Aboard: 100 trash and 20 recycling.
      0:05:00  Continue on Elm Street (elm-2) to Dump. COLLECT on your left. Aboard: 250 trash and 50 recycling.
      0:12:00  UNLOAD 250 trash at Tip. Aboard: 0 trash and 50 recycling.
      0:17:00  Turn onto mill to Mill.
      0:18:30  UNLOAD 50 recycling at Sorting. Aboard: 0 trash and 0 recycling.
      0:20:30  Turn onto back to Yard.
      0:23:30  Park at the depot.

    Collected: 2 of 2 sides.

    """
  expect_plan(two_sites, stdout)
}

test "a heading in the wrong case exits with 2" with scenarios {
  files = TownFiles { ..two_sites, sides: two_sites.sides.replace("seconds", "Seconds") }
  expect_refusal(files, "sides.csv: the column Seconds has to be named seconds")
}

test "a town's file that --out names is left as it was" with scenarios {
  with_files(two_sites, () => {
    expect run_command("plan town --out town/sides.csv")
      == refusal("--out would overwrite the town's sides.csv")
    expect read_file("town/sides.csv") == two_sites.sides
  })
}

test "where traffic keeps left, a truck unloads between the sides of a dead end" with scenarios {
  files = TownFiles {
    ..Sketch { town: "Yard,left,dead_ends", trucks: "T1,10,10" }.files(),
    streets: "id,name,from,to,one_way,seconds,seconds_back\nlane,,Yard,End,no,60,90",
    sides: "street,side,trash,recycling,seconds\nlane,left,8,1,30\nlane,right,7,2,45",
    sites: "id,junction,accepts_trash,accepts_recycling,seconds\nTip,End,yes,yes,120",
  }

  stdout = """
    Truck T1: 2 sides and 2 unloads in 0:10:15
      0:00:00  Leave the depot at Yard.
      0:00:00  Take lane to End. COLLECT on your left. Aboard: 8 trash and 1 recycling.
      0:01:30  UNLOAD 8 trash and 1 recycling at Tip. Aboard: 0 trash and 0 recycling.
      0:03:30  Make a U-turn on lane to Yard. COLLECT on your left. Aboard: 7 trash and 2 recycling.
      0:05:45  Make a U-turn on lane to End.
      0:06:45  UNLOAD 7 trash and 2 recycling at Tip. Aboard: 0 trash and 0 recycling.
      0:08:45  Make a U-turn on lane to Yard.
      0:10:15  Park at the depot.

    Collected: 2 of 2 sides.

    """
  expect_plan(files, stdout)
}

test "with no site, only a side with no load is collected" with scenarios {
  sketch = Sketch {
    town: "Yard,right,anywhere",
    streets: "elm,Yard,Park,no,60; oak,Park,Pond,no,60; ramp,Park,Highway,yes,30; slip,Exit,Park,yes,30",
    sites: "",
    trucks: "T1,10,10",
  }

  sides = """
    street,side,trash,recycling,seconds
    elm,right,0,0,30
    slip,right,5,5,30
    ramp,right,5,5,30
    elm,left,5,5,30
    oak,right,0,5,30
    """
  stdout = """
    Truck T1: 1 side and 0 unloads in 0:02:30
      0:00:00  Leave the depot at Yard.
      0:00:00  Take elm to Park. COLLECT on your right. Aboard: 0 trash and 0 recycling.
      0:01:30  Make a U-turn on elm to Yard.
      0:02:30  Park at the depot.

    Collected: 1 of 5 sides.
    Not collected: the right side of slip, as no legal route leads to it from the depot.
    Not collected: the right side of ramp, as no legal route leads from it back to the depot.
    Not collected: the left side of elm, as no site that a truck can reach and leave accepts its trash.
    Not collected: the right side of oak, as no site that a truck can reach and leave accepts its recycling.

    """
  expect_plan(TownFiles { ..sketch.files(), sides }, stdout)
}

test "problems are listed by line, and then those of the whole plan" with scenarios {
  sketch = Sketch {
    town: "Yard,right,anywhere",
    streets: "elm,Yard,Park,no,60; oak,Park,Dump,no,60; out,Yard,Dump,yes,60",
    banned_turns: "oak,Dump,out",
    sides: "elm,right,6,1; oak,right,5,2; elm,left,1,1",
    sites: "Tip,Dump,yes,no",
    trucks: "T1,10,10",
  }

  plan = """
    truck,action,street,from,to,side,site,reason
    T1,collect,elm,Yard,Park,right,,
    T1,collect,oak,Park,Dump,right,,
    T1,unload,,,,,Tip,
    T1,drive,out,Dump,Yard,,,
    """
  stdout = """
    line 3: truck T1 overfills its trash compartment: 11, with room for 10
    line 5: truck T1 goes the wrong way on out
    line 5: truck T1 makes a banned turn from oak onto out at Dump
    line 5: truck T1 ends with 3 of recycling still aboard
    the plan neither collects nor skips the left side of elm

    """
  expect_problems(sketch.files(), plan, stdout, "5 problems")
}

// Towns with a shift

// A one-way loop, in a town that has a shift. The rows have ; between them.
fn loop_town(week: Str, sides: Str, trucks: Str = "T1,1000,500; T2,1000,500") -> TownFiles {
  streets = "elm,Yard,Park,yes,60; oak,Park,Dump,yes,120; back,Dump,Yard,yes,180"
  TownFiles {
    ..Sketch { town: "Yard,right,anywhere", week, streets, trucks }.files(),
    sides: "street,side,trash,recycling,seconds\n{sides.replace("; ", "\n")}",
    sites: "id,junction,accepts_trash,accepts_recycling,seconds\nTip,Dump,yes,yes,300",
  }
}

const elm_and_oak = "elm,right,100,20,240; oak,right,150,30,300"

test "a shift without days, or days without a shift, exits with 2" with scenarios {
  expect_refusal(
    loop_town(each(",5", "1200,"), elm_and_oak),
    "town.csv, line 2: give both shift_seconds and days, or neither",
  )
}

test "show accepts a gap, a day past the week and a split street, and says so" with scenarios {
  trucks = "T1,1000,500; T2,1000,500; T3,1000,500"
  plan = """
    day,truck,action,street,from,to,side,site,reason
    3,T1,collect,elm,Yard,Park,left,,
    1,T3,drive,elm,Yard,Park,,,
    ,T1,collect,elm,Yard,Park,right,,
    3,T1,drive,oak,Park,Dump,,,
    1,T3,collect,oak,Park,Dump,right,,
    ,T1,drive,oak,Park,Dump,,,
    3,T1,unload,,,,,Tip,
    1,T3,unload,,,,,Tip,
    ,T1,unload,,,,,Tip,
    3,T1,drive,back,Dump,Yard,,,
    1,T3,drive,back,Dump,Yard,,,
    ,T1,drive,back,Dump,Yard,,,
    """
  stdout = """
    Day 1, truck T1: 1 side and 1 unload in 0:15:00
      0:00:00  Leave the depot at Yard.
      0:00:00  Take elm to Park. COLLECT on your right. Aboard: 100 trash and 20 recycling.
      0:05:00  Turn onto oak to Dump.
      0:07:00  UNLOAD 100 trash and 20 recycling at Tip. Aboard: 0 trash and 0 recycling.
      0:12:00  Turn onto back to Yard.
      0:15:00  Park at the depot.

    Day 1, truck T3: 1 side and 1 unload in 0:16:00
      0:00:00  Leave the depot at Yard.
      0:00:00  Take elm to Park.
      0:01:00  Turn onto oak to Dump. COLLECT on your right. Aboard: 150 trash and 30 recycling.
      0:08:00  UNLOAD 150 trash and 30 recycling at Tip. Aboard: 0 trash and 0 recycling.
      0:13:00  Turn onto back to Yard.
      0:16:00  Park at the depot.

    Day 3, truck T1: 1 side and 1 unload in 0:14:00
      0:00:00  Leave the depot at Yard.
      0:00:00  Take elm to Park. COLLECT on your left. Aboard: 80 trash and 10 recycling.
      0:04:00  Turn onto oak to Dump.
      0:06:00  UNLOAD 80 trash and 10 recycling at Tip. Aboard: 0 trash and 0 recycling.
      0:11:00  Turn onto back to Yard.
      0:14:00  Park at the depot.

    Day 1: 2 routes and 2 sides in 0:31:00
    Day 3: 1 route and 1 side in 0:14:00
    Needed: 2 of 3 trucks.
    Split: elm, on days 1 and 3.
    Over: the work runs to day 3, and the week ends on day 2.
    Collected: 3 of 3 sides.

    """
  expect_shown(loop_town("960,2", "elm,left,80,10,180; {elm_and_oak}", trucks), plan, stdout)
}

test "a side that there's no time for is reported, unless it has another reason" with scenarios {
  stdout = """
    Day 1, truck T1: 1 side and 1 unload in 0:15:00
      0:00:00  Leave the depot at Yard.
      0:00:00  Take elm to Park. COLLECT on your right. Aboard: 100 trash and 20 recycling.
      0:05:00  Turn onto oak to Dump.
      0:07:00  UNLOAD 100 trash and 20 recycling at Tip. Aboard: 0 trash and 0 recycling.
      0:12:00  Turn onto back to Yard.
      0:15:00  Park at the depot.

    Day 1: 1 route and 1 side in 0:15:00
    Needed: 1 of 2 trucks.
    Collected: 1 of 3 sides.
    Not collected: the left side of elm, as no truck has room for its load, even when empty.
    Not collected: the right side of oak, as no truck can collect it, unload and be home within the shift.

    """
  expect_plan(loop_town("959,5", "elm,left,1001,0,5000; {elm_and_oak}"), stdout)
}

test "a load isn't carried over to the next day, and a route may take the whole shift"
    with scenarios {
  plan = """
    day,truck,action,street,from,to,side,site,reason
    1,T1,collect,elm,Yard,Park,right,,
    1,T1,drive,oak,Park,Dump,,,
    1,T1,drive,back,Dump,Yard,,,
    2,T1,drive,elm,Yard,Park,,,
    2,T1,drive,oak,Park,Dump,,,
    2,T1,unload,,,,,Tip,
    2,T1,drive,back,Dump,Yard,,,
    ,,skip,oak,,,right,,no_time
    """
  stdout = """
    line 4: truck T1 ends with 100 of trash still aboard
    line 9: the plan skips the right side of oak, which can be collected

    """
  files = loop_town("960,5", "elm,right,100,0,240; oak,right,150,30,300", "T1,1000,500")
  expect_problems(files, plan, stdout, "2 problems")
}

test "a route that takes the whole shift needs one truck" with scenarios {
  stdout = """
    Day 1, truck T1: 2 sides and 1 unload in 0:20:00
      0:00:00  Leave the depot at Yard.
      0:00:00  Take elm to Park. COLLECT on your right. Aboard: 100 trash and 20 recycling.
      0:05:00  Turn onto oak to Dump. COLLECT on your right. Aboard: 250 trash and 50 recycling.
      0:12:00  UNLOAD 250 trash and 50 recycling at Tip. Aboard: 0 trash and 0 recycling.
      0:17:00  Turn onto back to Yard.
      0:20:00  Park at the depot.

    Day 1: 1 route and 2 sides in 0:20:00
    Needed: 1 of 2 trucks.
    Collected: 2 of 2 sides.

    """
  expect_plan(loop_town("1200,5", elm_and_oak), stdout)
}

test "a truck pulls in at the depot if that's the only way to be home in time" with scenarios {
  files = TownFiles {
    ..loop_town("900,5", "elm,right,100,20,200"),
    streets: "id,from,to,one_way,seconds\nelm,Yard,Park,no,100\ntip,Yard,Dump,no,100\nlong,Park,Dump,yes,600",
    banned_turns: "from_street,at,onto_street\nelm,Yard,tip",
  }

  stdout = """
    Day 1, truck T1: 1 side and 1 unload in 0:15:00
      0:00:00  Leave the depot at Yard.
      0:00:00  Take elm to Park. COLLECT on your right. Aboard: 100 trash and 20 recycling.
      0:05:00  Make a U-turn on elm to Yard.
      0:06:40  Pull in at the depot, and set out again.
      0:06:40  Take tip to Dump.
      0:08:20  UNLOAD 100 trash and 20 recycling at Tip. Aboard: 0 trash and 0 recycling.
      0:13:20  Make a U-turn on tip to Yard.
      0:15:00  Park at the depot.

    Day 1: 1 route and 1 side in 0:15:00
    Needed: 1 of 2 trucks.
    Collected: 1 of 1 side.

    """
  expect_plan(files, stdout)
}

test "two trucks collect a street on the same day if neither can take both sides" with scenarios {
  stdout = """
    Day 1, truck T1: 1 side and 1 unload in 0:15:00
      0:00:00  Leave the depot at Yard.
      0:00:00  Take elm to Park. COLLECT on your left. Aboard: 100 trash and 0 recycling.
      0:05:00  Turn onto oak to Dump.
      0:07:00  UNLOAD 100 trash and 0 recycling at Tip. Aboard: 0 trash and 0 recycling.
      0:12:00  Turn onto back to Yard.
      0:15:00  Park at the depot.

    Day 1, truck T2: 1 side and 1 unload in 0:14:00
      0:00:00  Leave the depot at Yard.
      0:00:00  Take elm to Park. COLLECT on your right. Aboard: 0 trash and 80 recycling.
      0:04:00  Turn onto oak to Dump.
      0:06:00  UNLOAD 0 trash and 80 recycling at Tip. Aboard: 0 trash and 0 recycling.
      0:11:00  Turn onto back to Yard.
      0:14:00  Park at the depot.

    Day 1: 2 routes and 2 sides in 0:29:00
    Needed: 2 of 2 trucks.
    Collected: 2 of 2 sides.

    """
  sides = "elm,left,100,0,240; elm,right,0,80,180"
  expect_plan(loop_town("1000,5", sides, "T1,500,0; T2,0,500"), stdout)
}

test "a route that's a second too long is reported at its last line" with scenarios {
  plan = """
    day,truck,action,street,from,to,side,site,reason
    1,T1,collect,elm,Yard,Park,right,,
    1,T1,drive,oak,Park,Dump,,,
    1,T1,unload,,,,,Tip,
    1,T1,drive,back,Dump,Yard,,,
    2,T1,drive,elm,Yard,Park,,,
    2,T1,collect,oak,Park,Dump,right,,
    2,T1,unload,,,,,Tip,
    2,T1,drive,back,Dump,Yard,,,
    """
  stdout = "line 9: truck T1 works 0:16:00 on day 2, but the shift is 0:15:59\n"
  expect_problems(loop_town("959,5", elm_and_oak, "T1,1000,500"), plan, stdout, "1 problem")
}

// The same loop, where each truck has a cell for its days off.
fn loop_with_days_off(week: Str, sides: Str, trucks: Str) -> TownFiles {
  TownFiles {
    ..loop_town(week, sides),
    trucks: Sketch { trucks, has_days_off: true }.files().trucks,
  }
}

const elm = "elm,right,100,20,240"

test "a day off that isn't a number exits with 2" with scenarios {
  expect_refusal(
    loop_with_days_off("1200,5", elm, "T1,1000,500,2 Wed"),
    "trucks.csv, line 2: days_off: must be days from 1 to 4294967295, with spaces between",
  )
}

test "a day off in a town without a shift exits with 2" with scenarios {
  expect_refusal(
    loop_with_days_off(",", elm, "T1,1000,500,1"),
    "trucks.csv, line 2: days_off: must be blank, since the town has no shift",
  )
}

test "a spare covers for a truck that's off" with scenarios {
  stdout = """
    Day 1, truck T2: 2 sides and 1 unload in 0:20:00
      0:00:00  Leave the depot at Yard.
      0:00:00  Take elm to Park. COLLECT on your right. Aboard: 100 trash and 20 recycling.
      0:05:00  Turn onto oak to Dump. COLLECT on your right. Aboard: 250 trash and 50 recycling.
      0:12:00  UNLOAD 250 trash and 50 recycling at Tip. Aboard: 0 trash and 0 recycling.
      0:17:00  Turn onto back to Yard.
      0:20:00  Park at the depot.

    Day 1: 1 route and 2 sides in 0:20:00
    Needed: 1 of 3 trucks.
    Collected: 2 of 2 sides.

    """
  trucks = "T1,1000,500,1; T2,1000,500,2; T3,1000,500,"
  expect_plan(loop_with_days_off("1200,1", elm_and_oak, trucks), stdout)
}

test "the only truck goes out after its days off" with scenarios {
  stdout = """
    Day 3, truck T1: 2 sides and 1 unload in 0:20:00
      0:00:00  Leave the depot at Yard.
      0:00:00  Take elm to Park. COLLECT on your right. Aboard: 100 trash and 20 recycling.
      0:05:00  Turn onto oak to Dump. COLLECT on your right. Aboard: 250 trash and 50 recycling.
      0:12:00  UNLOAD 250 trash and 50 recycling at Tip. Aboard: 0 trash and 0 recycling.
      0:17:00  Turn onto back to Yard.
      0:20:00  Park at the depot.

    Day 3: 1 route and 2 sides in 0:20:00
    Needed: 1 of 1 truck.
    Collected: 2 of 2 sides.

    """
  expect_plan(loop_with_days_off("1200,5", elm_and_oak, "T1,1000,500,2 4294967295 1 2"), stdout)
}

test "a day off past the week counts like any other" with scenarios {
  stdout = """
    Day 2, truck T2: 1 side and 1 unload in 0:15:00
      0:00:00  Leave the depot at Yard.
      0:00:00  Take elm to Park. COLLECT on your right. Aboard: 100 trash and 20 recycling.
      0:05:00  Turn onto oak to Dump.
      0:07:00  UNLOAD 100 trash and 20 recycling at Tip. Aboard: 0 trash and 0 recycling.
      0:12:00  Turn onto back to Yard.
      0:15:00  Park at the depot.

    Day 2: 1 route and 1 side in 0:15:00
    Needed: 1 of 2 trucks.
    Over: the work runs to day 2, and the week ends on day 1.
    Collected: 1 of 1 side.

    """
  expect_plan(loop_with_days_off("1200,1", elm, "T1,1000,500,1 2; T2,1000,500,1"), stdout)
}

test "trucks that differ each get work on the day that they're in" with scenarios {
  stdout = """
    Day 1, truck T2: 1 side and 1 unload in 0:15:00
      0:00:00  Leave the depot at Yard.
      0:00:00  Take elm to Park. COLLECT on your right. Aboard: 100 trash and 20 recycling.
      0:05:00  Turn onto oak to Dump.
      0:07:00  UNLOAD 100 trash and 20 recycling at Tip. Aboard: 0 trash and 0 recycling.
      0:12:00  Turn onto back to Yard.
      0:15:00  Park at the depot.

    Day 2, truck T1: 1 side and 1 unload in 0:16:00
      0:00:00  Leave the depot at Yard.
      0:00:00  Take elm to Park.
      0:01:00  Turn onto oak to Dump. COLLECT on your right. Aboard: 150 trash and 30 recycling.
      0:08:00  UNLOAD 150 trash and 30 recycling at Tip. Aboard: 0 trash and 0 recycling.
      0:13:00  Turn onto back to Yard.
      0:16:00  Park at the depot.

    Day 1: 1 route and 1 side in 0:15:00
    Day 2: 1 route and 1 side in 0:16:00
    Needed: 2 of 2 trucks.
    Collected: 2 of 2 sides.

    """
  expect_plan(loop_with_days_off("960,2", elm_and_oak, "T1,1000,500,1; T2,120,50,2"), stdout)
}

test "a route on a day off is reported at its first line" with scenarios {
  plan = """
    day,truck,action,street,from,to,side,site,reason
    1,T1,collect,elm,Yard,Park,right,,
    1,T1,drive,oak,Park,Dump,,,
    1,T1,unload,,,,,Tip,
    1,T1,drive,back,Dump,Yard,,,
    2,T1,drive,elm,Yard,Park,,,
    2,T1,collect,oak,Park,Dump,right,,
    2,T1,unload,,,,,Tip,
    2,T1,drive,back,Dump,Yard,,,
    """
  stdout = "line 6: truck T1 is off on day 2\n"
  expect_problems(
    loop_with_days_off("960,5", elm_and_oak, "T1,1000,500,2 4; T2,1000,500,"),
    plan,
    stdout,
    "1 problem",
  )
}

test "show accepts a plan that works round the days off" with scenarios {
  plan = """
    day,truck,action,street,from,to,side,site,reason
    3,T1,collect,elm,Yard,Park,right,,
    3,T1,drive,oak,Park,Dump,,,
    3,T1,unload,,,,,Tip,
    3,T1,drive,back,Dump,Yard,,,
    2,T2,drive,elm,Yard,Park,,,
    2,T2,collect,oak,Park,Dump,right,,
    2,T2,unload,,,,,Tip,
    2,T2,drive,back,Dump,Yard,,,
    """
  stdout = """
    Day 2, truck T2: 1 side and 1 unload in 0:16:00
      0:00:00  Leave the depot at Yard.
      0:00:00  Take elm to Park.
      0:01:00  Turn onto oak to Dump. COLLECT on your right. Aboard: 150 trash and 30 recycling.
      0:08:00  UNLOAD 150 trash and 30 recycling at Tip. Aboard: 0 trash and 0 recycling.
      0:13:00  Turn onto back to Yard.
      0:16:00  Park at the depot.

    Day 3, truck T1: 1 side and 1 unload in 0:15:00
      0:00:00  Leave the depot at Yard.
      0:00:00  Take elm to Park. COLLECT on your right. Aboard: 100 trash and 20 recycling.
      0:05:00  Turn onto oak to Dump.
      0:07:00  UNLOAD 100 trash and 20 recycling at Tip. Aboard: 0 trash and 0 recycling.
      0:12:00  Turn onto back to Yard.
      0:15:00  Park at the depot.

    Day 2: 1 route and 1 side in 0:16:00
    Day 3: 1 route and 1 side in 0:15:00
    Needed: 2 of 2 trucks.
    Collected: 2 of 2 sides.

    """
  expect_shown(
    loop_with_days_off("960,5", elm_and_oak, "T1,1000,500,2 4; T2,1000,500,"),
    plan,
    stdout,
  )
}

// Only Big has room for the side of oak.
fn big_and_small(
  week: Str,
  big_days_off: Size,
  small_days_off: Str,
  sides: Str = elm_and_oak,
) -> TownFiles {
  days = List.filled_by(big_days_off, at => "{at + 1}").join(" ")
  loop_with_days_off(week, sides, "Big,1000,500,{days}; Small,120,50,{small_days_off}")
}

test "only the street that needs a truck waits past the week for it" with scenarios {
  (days, small_days_off, small, big) = each((1, "", 1, 31), (5, "1 2 4 5", 3, 6), (1, "1", 2, 4))
  stdout = """
    Day {small}, truck Small: 1 side and 1 unload in 0:15:00
      0:00:00  Leave the depot at Yard.
      0:00:00  Take elm to Park. COLLECT on your right. Aboard: 100 trash and 20 recycling.
      0:05:00  Turn onto oak to Dump.
      0:07:00  UNLOAD 100 trash and 20 recycling at Tip. Aboard: 0 trash and 0 recycling.
      0:12:00  Turn onto back to Yard.
      0:15:00  Park at the depot.

    Day {big}, truck Big: 1 side and 1 unload in 0:16:00
      0:00:00  Leave the depot at Yard.
      0:00:00  Take elm to Park.
      0:01:00  Turn onto oak to Dump. COLLECT on your right. Aboard: 150 trash and 30 recycling.
      0:08:00  UNLOAD 150 trash and 30 recycling at Tip. Aboard: 0 trash and 0 recycling.
      0:13:00  Turn onto back to Yard.
      0:16:00  Park at the depot.

    Day {small}: 1 route and 1 side in 0:15:00
    Day {big}: 1 route and 1 side in 0:16:00
    Needed: 2 of 2 trucks.
    Over: the work runs to day {big}, and the week ends on day {days}.
    Collected: 2 of 2 sides.

    """
  expect_plan(big_and_small("1200,{days}", big - 1, small_days_off), stdout)
}

test "inside the week, work waits to save a route" with scenarios {
  stdout = """
    Day 5, truck Big: 2 sides and 1 unload in 0:20:00
      0:00:00  Leave the depot at Yard.
      0:00:00  Take elm to Park. COLLECT on your right. Aboard: 100 trash and 20 recycling.
      0:05:00  Turn onto oak to Dump. COLLECT on your right. Aboard: 250 trash and 50 recycling.
      0:12:00  UNLOAD 250 trash and 50 recycling at Tip. Aboard: 0 trash and 0 recycling.
      0:17:00  Turn onto back to Yard.
      0:20:00  Park at the depot.

    Day 5: 1 route and 2 sides in 0:20:00
    Needed: 1 of 2 trucks.
    Collected: 2 of 2 sides.

    """
  expect_plan(big_and_small("1200,5", 4, ""), stdout)
}

test "work waits past the week if every truck is off" with scenarios {
  stdout = """
    Day 3, truck Big: 2 sides and 1 unload in 0:20:00
      0:00:00  Leave the depot at Yard.
      0:00:00  Take elm to Park. COLLECT on your right. Aboard: 100 trash and 20 recycling.
      0:05:00  Turn onto oak to Dump. COLLECT on your right. Aboard: 250 trash and 50 recycling.
      0:12:00  UNLOAD 250 trash and 50 recycling at Tip. Aboard: 0 trash and 0 recycling.
      0:17:00  Turn onto back to Yard.
      0:20:00  Park at the depot.

    Day 3: 1 route and 2 sides in 0:20:00
    Needed: 1 of 2 trucks.
    Over: the work runs to day 3, and the week ends on day 1.
    Collected: 2 of 2 sides.

    """
  expect_plan(big_and_small("1200,1", 2, "1 2"), stdout)
}

fn on_elm_alone(take files: TownFiles) -> TownFiles {
  TownFiles {
    ..files,
    streets: "id,from,to,one_way,seconds\nelm,Yard,Park,no,60",
    sites: "id,junction,accepts_trash,accepts_recycling,seconds\nTip,Yard,yes,yes,300",
  }
}

test "a street waits whole for the truck that one side needs" with scenarios {
  stdout = """
    Day 6, truck Big: 2 sides and 1 unload in 0:16:00
      0:00:00  Leave the depot at Yard.
      0:00:00  Take elm to Park. COLLECT on your right. Aboard: 150 trash and 30 recycling.
      0:06:00  Make a U-turn on elm to Yard. COLLECT on your right. Aboard: 250 trash and 50 recycling.
      0:11:00  UNLOAD 250 trash and 50 recycling at Tip. Aboard: 0 trash and 0 recycling.
      0:16:00  Park at the depot.

    Day 6: 1 route and 2 sides in 0:16:00
    Needed: 1 of 2 trucks.
    Over: the work runs to day 6, and the week ends on day 5.
    Collected: 2 of 2 sides.

    """
  files = big_and_small("1200,5", 5, "", "elm,right,150,30,300; elm,left,100,20,240")
  expect_plan(on_elm_alone(files), stdout)
}

test "a street that needs two trucks waits past the week for both" with scenarios {
  stdout = """
    Day 6, truck T1: 1 side and 1 unload in 0:11:00
      0:00:00  Leave the depot at Yard.
      0:00:00  Take elm to Park. COLLECT on your right. Aboard: 100 trash and 0 recycling.
      0:05:00  Make a U-turn on elm to Yard.
      0:06:00  UNLOAD 100 trash and 0 recycling at Tip. Aboard: 0 trash and 0 recycling.
      0:11:00  Park at the depot.

    Day 6, truck T2: 1 side and 1 unload in 0:10:00
      0:00:00  Leave the depot at Yard.
      0:00:00  Take elm to Park.
      0:01:00  Make a U-turn on elm to Yard. COLLECT on your right. Aboard: 0 trash and 20 recycling.
      0:05:00  UNLOAD 0 trash and 20 recycling at Tip. Aboard: 0 trash and 0 recycling.
      0:10:00  Park at the depot.

    Day 6: 2 routes and 2 sides in 0:21:00
    Needed: 2 of 2 trucks.
    Over: the work runs to day 6, and the week ends on day 5.
    Collected: 2 of 2 sides.

    """
  files = loop_with_days_off(
    "1200,5",
    "elm,right,100,0,240; elm,left,0,20,180",
    "T1,500,0,1 3 5; T2,0,500,2 4",
  )
  expect_plan(on_elm_alone(files), stdout)
}

test "show accepts a plan that's late while a truck stays in" with scenarios {
  plan = """
    day,truck,action,street,from,to,side,site,reason
    31,Big,collect,elm,Yard,Park,right,,
    31,Big,collect,oak,Park,Dump,right,,
    31,Big,unload,,,,,Tip,
    31,Big,drive,back,Dump,Yard,,,
    """
  stdout = """
    Day 31, truck Big: 2 sides and 1 unload in 0:20:00
      0:00:00  Leave the depot at Yard.
      0:00:00  Take elm to Park. COLLECT on your right. Aboard: 100 trash and 20 recycling.
      0:05:00  Turn onto oak to Dump. COLLECT on your right. Aboard: 250 trash and 50 recycling.
      0:12:00  UNLOAD 250 trash and 50 recycling at Tip. Aboard: 0 trash and 0 recycling.
      0:17:00  Turn onto back to Yard.
      0:20:00  Park at the depot.

    Day 31: 1 route and 2 sides in 0:20:00
    Needed: 1 of 2 trucks.
    Over: the work runs to day 31, and the week ends on day 1.
    Collected: 2 of 2 sides.

    """
  expect_shown(big_and_small("1200,1", 30, ""), plan, stdout)
}

// One street, whose id a spreadsheet would read as a date.
fn three_quarters(days_off: Str) -> TownFiles {
  Sketch {
    town: "Yard,right,anywhere",
    week: "600,5",
    streets: "3/4,Yard,Park,no,60",
    sides: "3/4,right,4,3",
    sites: "Tip,Yard,yes,yes",
    trucks: "T1,10,10,{days_off}",
    has_days_off: true,
  }.files()
}

test "a plan is read as a spreadsheet saves it, and its day may have a plus sign" with scenarios {
  rows: List<Text> = [
    "\u{feff}action,truck,day,note,street,from,to,side,site,reason",
    "collect,T1,+2,gate code,'3/4,Yard,Park,right,,",
    "drive,T1,2,,3/4,Park,Yard,,,",
    "unload,T1,2,,,,,,Tip,",
  ]

  with_files(three_quarters("1"), () => {
    write_file("plan.csv", "{rows.join("\r\n")}\r\n")
    expect run_command("check town plan.csv")
      == CommandResult { stdout: "The plan keeps every rule.\n" }
  })
}

test "a day off with a plus sign exits with 2" with scenarios {
  expect_refusal(
    three_quarters("+2"),
    "trucks.csv, line 2: days_off: must be days from 1 to 4294967295, with spaces between",
  )
}

// Both examples in README.md.
test "the example town gets the day and the week that are shown for it" with scenarios {
  with_files(millbrook_sheets(), () => {
    expect run_command("plan town").stdout.starts_with("Truck T1: 5 sides and 3 unloads in 1:41:40")
    write_file(
      "town/town.csv",
      "depot,drives_on,u_turns,shift_seconds,days\nYard,right,dead_ends,3600,5",
    )
    write_file("town/trucks.csv", "id,trash,recycling,days_off\nT1,1000,600,2\nT2,800,400,2")
    summary = """
      Day 1: 2 routes and 3 sides in 1:53:15
      Day 3: 2 routes and 4 sides in 1:56:15
      Day 4: 2 routes and 2 sides in 1:40:40
      Needed: 2 of 2 trucks.
      Collected: 9 of 11 sides.
      """
    expect run_command("plan town").stdout.contains(summary)
  })
}

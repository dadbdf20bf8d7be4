import ./complaints
import ./plan_file
import ./samples { Sketch }

// The rows are a plan's, with ; between them.
fn problems(sketch: Sketch, rows: Str) -> List<Text> {
  built = sketch.build()
  text = "truck,action,street,from,to,side,site,reason\n{rows.replace("; ", "\n")}"
  file = plan_file.read_plan(built, "plan.csv", text)
  find_problems(built, file.plan).map(problem => complaints.describe(built, file, problem))
}

const ab = "T,drive,ab,A,B,,,"
const ba = "T,drive,ab,B,A,,,"
const bc = "T,drive,bc,B,C,,,"
const ca = "T,drive,ca,C,A,,,"
const collect_ab = "T,collect,ab,A,B,right,,"
const collect_bc = "T,collect,bc,B,C,right,,"
const unload = "T,unload,,,,,dump,"
const pull_in = "T,depot,,,,,,"

test "a route is unbroken, from the depot to the depot" {
  expect problems(Sketch {}, "") == []
  expect problems(Sketch {}, "{ab}; {bc}; {ca}") == []
  expect problems(Sketch {}, "{bc}; {ca}") == ["line 2: truck T is at A, but this step starts at B"]
  expect problems(Sketch {}, "{ab}; {ca}") == ["line 3: truck T is at B, but this step starts at C"]
  expect problems(Sketch {}, ab) == ["line 2: truck T ends at B, and not at the depot"]
  expect problems(Sketch {}, unload) == ["line 2: truck T is at A, but this step starts at C"]
  expect problems(Sketch {}, "{ab}; {pull_in}; {ba}")
    == ["line 3: truck T is at B, but this step starts at A"]
}

test "a one-way street is driven one way" {
  one_way = Sketch { streets: "ab,A,B,yes,1", sites: "" }
  expect problems(one_way, "{ab}; {ba}") == ["line 3: truck T goes the wrong way on ab"]
}

test "a turn stays banned across an unload" {
  expect problems(Sketch { banned_turns: "bc,C,ca" }, "{ab}; {bc}; {unload}; {ca}")
    == ["line 5: truck T makes a banned turn from bc onto ca at C"]
  expect problems(Sketch { banned_turns: "ca,C,bc" }, "{ab}; {bc}; {unload}; {ca}") == []
}

test "a turn is banned at the depot's junction, unless the truck pulls in" {
  no_u_turn = Sketch { banned_turns: "ab,A,ab" }
  expect problems(no_u_turn, "{ab}; {ba}; {ab}; {ba}")
    == ["line 4: truck T makes a banned turn from ab onto ab at A"]
  expect problems(no_u_turn, "{ab}; {ba}; {pull_in}; {ab}; {ba}") == []
}

test "a side is collected with its own traffic" {
  left = Sketch { sides: "ab,left,0,0" }
  going_out = "T,collect,ab,A,B,left,,; {bc}; {ca}"
  expect problems(left, "{ab}; T,collect,ab,B,A,left,,") == []
  expect problems(left, going_out)
    == ["line 2: truck T collects the left side of ab against that side's traffic"]
  expect problems(Sketch { ..left, town: "A,left,anywhere" }, going_out) == []
  one_way = "ab,A,B,yes,1; bc,B,C,no,1; ca,C,A,no,1"
  expect problems(Sketch { ..left, streets: one_way }, going_out) == []
}

test "a compartment may be filled, but not overfilled" {
  route = "{collect_ab}; {collect_bc}; {unload}; {ca}"
  expect problems(Sketch { sides: "ab,right,4,9; bc,right,6,1" }, route) == []
  expect problems(Sketch { sides: "ab,right,5,0; bc,right,6,0" }, route)
    == ["line 3: truck T overfills its trash compartment: 11, with room for 10"]
  expect problems(Sketch { sides: "ab,right,0,11; bc,right,0,1" }, route)
    == ["line 2: truck T overfills its recycling compartment: 11, with room for 10"]
}

test "a site empties only what it accepts" {
  route = "{collect_ab}; {bc}; {unload}; {ca}"
  expect problems(Sketch { sides: "ab,right,4,3", sites: "dump,C,yes,no" }, route)
    == ["line 5: truck T ends with 3 of recycling still aboard"]
  expect problems(Sketch { sides: "ab,right,4,3", sites: "dump,C,no,yes" }, route)
    == ["line 5: truck T ends with 4 of trash still aboard"]
}

test "each required side is listed exactly once, and no other" {
  one_side = Sketch { sides: "ab,right,0,0", trucks: "T,1,1; U,1,1" }
  once = "{collect_ab}; {ba}"
  expect problems(one_side, once) == []
  expect problems(one_side, "") == ["the plan neither collects nor skips the right side of ab"]
  expect problems(one_side, "{once}; {once.replace("T,", "U,")}")
    == ["the plan lists the right side of ab 2 times"]
  expect problems(one_side, "{once}; ,skip,ab,,,right,,no_truck")
    .has("the plan lists the right side of ab 2 times")
  expect problems(Sketch {}, "{once}; ,skip,bc,,,left,,no_truck") == [
    "line 2: truck T lists the right side of ab, which isn't required",
    "line 4: the plan lists the left side of bc, which isn't required",
  ]
}

test "a side is skipped only for a reason that's true" {
  skip = ",skip,ab,,,right,,"
  hopeless = Sketch { sides: "ab,right,11,0", sites: "" }
  expect problems(hopeless, "{skip}no_truck") == []
  expect problems(hopeless, "{skip}no_trash_site") == []
  expect problems(hopeless, "{skip}no_way_back")
    == ["line 2: the plan skips the right side of ab for no_way_back, but the reason is no_truck"]
  expect problems(Sketch { sides: "ab,right,10,0" }, "{skip}no_truck")
    == ["line 2: the plan skips the right side of ab, which can be collected"]
}

test "no_time is true only of a side that has no other reason, and only with a shift" {
  skip = ",skip,ab,,,right,,"
  late = Sketch { sides: "ab,right,1,0", week: "29,1" }
  expect problems(late, "{skip}no_time") == []
  expect problems(late, "{skip}no_truck")
    == ["line 2: the plan skips the right side of ab for no_truck, but the reason is no_time"]
  expect problems(Sketch { ..late, trucks: "" }, "{skip}no_time")
    == ["line 2: the plan skips the right side of ab for no_time, but the reason is no_truck"]
  expect problems(Sketch { ..late, week: each("30,1", ",") }, "{skip}no_time")
    == ["line 2: the plan skips the right side of ab, which can be collected"]
}

test "a route may take the whole shift but no more, and pulling in takes no time" {
  route = "{ab}; {ba}; {pull_in}; {ab}; {ba}"
  expect problems(Sketch { week: "40,1" }, route) == []
  expect problems(Sketch { week: "39,1" }, route)
    == ["line 6: truck T works 0:00:40 on day 1, but the shift is 0:00:39"]
}

test "a route that breaks other rules is still timed" {
  expect problems(Sketch { week: "19,1" }, "{collect_ab}; {bc}") == [
    "line 2: truck T lists the right side of ab, which isn't required",
    "line 3: truck T ends at C, and not at the depot",
    "line 3: truck T works 0:00:20 on day 1, but the shift is 0:00:19",
  ]
}

test "a route on a day off is reported once, before its other problems" {
  with_days_off = Sketch { week: "30,1", trucks: "T,1,1,1; U,1,1,2", has_days_off: true }
  other = "{ab}; {ba}".replace("T,", "U,")
  expect problems(with_days_off, other) == []
  expect problems(with_days_off, "{other}; {ab}; {ba}") == ["line 4: truck T is off on day 1"]
  expect problems(with_days_off, pull_in) == ["line 2: truck T is off on day 1"]
  expect problems(with_days_off, "{bc}; {other}; {ca}; {ab}") == [
    "line 2: truck T is off on day 1",
    "line 2: truck T is at A, but this step starts at B",
    "line 6: truck T ends at B, and not at the depot",
  ]
}

test "a day off is no reason to skip a side" {
  away = Sketch { week: "30,1", trucks: "T,1,1,1", has_days_off: true, sides: "ab,right,1,0" }
  expect problems(away, ",skip,ab,,,right,,{each("no_truck", "no_time")}")
    == ["line 2: the plan skips the right side of ab, which can be collected"]
}

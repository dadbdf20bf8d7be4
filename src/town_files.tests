import random
import ./model { random_town }
import ./samples { Sketch, millbrook }

test "the example town is read in full" {
  example = millbrook()
  expect example.map.junctions[example.depot] == "Yard" and example.drives_on == :right
  expect example.map.streets[1..3].map(street => (street.seconds, street.seconds_back))
    == [(60, 60), (60, 75)]
  expect example.map.streets.filter(street => street.is_one_way).map(street => street.name)
    == ["Second Avenue", "Highway Ramp"]
  expect example.required.get(Side { street: StreetId.at(example.map.streets, 1), hand: :left })
    == Pickup { load: Load { trash: 320, recycling: 110 }, seconds: 420 }
  expect example.sites.map(site => (site.accepts_trash, site.accepts_recycling, site.seconds))
    == [(true, false, 600), (false, true, 480)]
  expect example.trucks[1] == Truck { id: "T2", capacity: Load { trash: 800, recycling: 400 } }
}

fn bans(sketch: Sketch) -> List<Text> {
  built = sketch.build()
  built.banned.map(turn => {
    "{built.map.streets[turn.from].id} {built.map.junctions[turn.at]} {built.map.streets[turn.onto].id}"
  })
}

test "dead_ends bans a U-turn wherever another street leads away" {
  streets = "ab,A,B,no,1; bc,B,C,no,1; dc,D,C,yes,1"
  expect bans(Sketch { streets, banned_turns: "ab,B,bc" }) == ["ab B bc"]
  expect bans(Sketch { streets, town: "A,right,dead_ends" }) == ["ab B ab", "bc B bc"]
}

test "a turn that a truck can come to is banned exactly when the files say so" (seed: Int) {
  var rng = random.new(seed)
  drawn = random_town(edit rng)
  built = drawn.build()
  for from: StreetId, first in built.map.streets {
    drawn_first = drawn.streets[Int(from)]
    for (at, corner) in [(first.to, drawn_first.to), (first.from, drawn_first.from)] {
      if at == first.from and drawn_first.is_one_way { continue }
      for onto: StreetId, _ in built.map.streets {
        if not drawn.streets[Int(onto)].leads_away_from(corner) { continue }
        expect built.banned.has(Turn { from, at, onto })
          != drawn.may_turn(Int(from), corner, Int(onto))
      }
    }
  }
}

fn mistake_in(sketch: Sketch) -> Text {
  _ = sketch.build() catch e { return e.describe() }
  ""
}

test mistake_in {
  Sketch {}                                      => ""
  Sketch { town: "" }                            => "town.csv: there's no depot"
  Sketch { town: "Z,right,anywhere" }            => "town.csv, line 2: there's no junction Z"
  Sketch { town: "A,left,anywhere; B,left,anywhere" } => "town.csv, line 3: there can be only one depot"
  Sketch { streets: "ab,A,B,no,1; ab,B,C,no,1" } => "streets.csv, line 3: street ab is listed twice"
  Sketch { streets: "aa,A,A,no,1" }              => "streets.csv, line 2: a street can't end where it starts, so split it in two"
  Sketch { banned_turns: "ab,A,bc" }             => "banned_turns.csv, line 2: street bc doesn't touch junction A"
  Sketch { banned_turns: "ab,B,zz" }             => "banned_turns.csv, line 2: there's no street zz"
  Sketch { sides: "ab,left,1,1; ab,left,2,2" }   => "sides.csv, line 3: the left side of ab is listed twice"
  Sketch { sides: "ab,left,-1,1" }               => "sides.csv, line 2: trash: must be from 0 to 4294967295"
  Sketch { sites: "s,A,yes,no; s,B,no,yes" }     => "sites.csv, line 3: site s is listed twice"
  Sketch { trucks: "T,1,1; T,2,2" }              => "trucks.csv, line 3: truck T is listed twice"
}

test "a week has a shift and a number of days, or neither" {
  expect Sketch {}.build().week is none and Sketch { week: "," }.build().week is none
  expect Sketch { week: "1,4294967295" }.build().week == Week { shift_seconds: 1, days: 4294967295 }
  expect Sketch { week: "4294967295,1" }.build().week == Week { shift_seconds: 4294967295, days: 1 }

  by_itself = "town.csv, line 2: give both shift_seconds and days, or neither"
  expect mistake_in(Sketch { week: each("60,", ",5") }) == by_itself
  town = "depot,drives_on,u_turns,{each("days", "shift_seconds")}\nA,right,anywhere,5"
  expect read_town(TownFiles { ..Sketch {}.files(), town }) fails Mistake { line: some(2), .. }
}

test "a shift and a number of days are from 1 to 4,294,967,295" {
  number = each("0", "-1", "4294967296")
  range = "must be 1 to 4294967295"
  expect mistake_in(Sketch { week: "{number},5" }) == "town.csv, line 2: shift_seconds: {range}"
  expect mistake_in(Sketch { week: "60,{number}" }) == "town.csv, line 2: days: {range}"
}

fn off_on(cell: Str) -> Sketch {
  Sketch { week: "60,5", trucks: "T,1,1,{cell}", has_days_off: true }
}

fn days_off_in(cell: Str) -> List<Int> {
  off_on(cell).build().trucks[0].days_off.map(day => Int(day)).sorted()
}

test days_off_in {
  ""                 => []
  "  "               => []
  "3"                => [3]
  " 4   02 "         => [2, 4]
  "2 4294967295 1 2" => [1, 2, 4294967295]
}

test "anything else in days_off is refused" {
  cell = each(
    "0",
    "-1",
    "+1",
    "4294967296",
    "18446744073709551617",
    "2 Wed",
    "2.0",
    "2-4",
    "2;4",
    "\"2,4\"",
    "2\t4",
    "\"2\n4\"",
    "2\u{a0}4",
    "\u{a0}",
  )
  expect mistake_in(off_on(cell))
    == "trucks.csv, line 2: days_off: must be days from 1 to 4294967295, with spaces between"
}

test "a town without a shift may have the column days_off, but no day in it" {
  expect Sketch { trucks: "T,10,10, ", has_days_off: true }.build() == Sketch {}.build()
  expect mistake_in(Sketch { trucks: "T,1,1,; U,1,1,9", has_days_off: true })
    == "trucks.csv, line 3: days_off: must be blank, since the town has no shift"
}

test "days under the heading Days off aren't dropped" {
  trucks = "id,trash,recycling,Days off\nT,1,1,2"
  expect read_town(TownFiles { ..off_on("").files(), trucks }) fails Mistake {
    message: "the column Days off has to be named days_off",
    ..,
  }
}

test "a misspelt optional heading is an unknown column" {
  trucks = "id,trash,recycling,{each("day_off", "days_of")}\nT,1,1,2"
  expect read_town(TownFiles { ..off_on("").files(), trucks }).trucks[0].days_off.is_empty()
}

test "a name with a right-to-left mark is refused" {
  streets = "id,name,from,to,one_way,seconds\nab,Elm\u{200f},A,B,no,1"
  expect read_town(TownFiles { ..Sketch {}.files(), streets }) fails Mistake {
    message: "name: can't hold a control character",
    ..,
  }
}

test "a space that's hard to see doesn't make another id" {
  expect mistake_in(Sketch { streets: "ab,A,B,yes,1; bc,B\u{a0},C,no,1; ca,C,A,no,1" })
    == "streets.csv, line 3: from: can't begin or end with a hidden space"
  expect mistake_in(Sketch { trucks: "'  =1,1,1" })
    == "trucks.csv, line 2: id: can't begin or end with a hidden space"
}

test "times under the heading Seconds aren't dropped" {
  sides = "street,side,trash,recycling,Seconds\nab,left,1,1,500"
  expect read_town(TownFiles { ..Sketch {}.files(), sides }) fails Mistake {
    message: "the column Seconds has to be named seconds",
    ..,
  }
}

// Every heading of the example, so this covers a new optional column once the example has it.
test "no other case or punctuation in a heading changes a town unnoticed" {
  files = samples.millbrook_sheets()
  var texts = [
    files.town,
    files.streets,
    files.banned_turns,
    files.sides,
    files.sites,
    files.trucks,
  ]
  edit text = texts[each(0..6)]
  (header, some(rows)) = text.cut('\n') else panic("each file has rows")
  var headings = header.split(',').map(heading => "{heading}")
  edit heading = headings[each(0..headings.size)]
  heading = each(
    heading.upper_ascii(),
    heading.replace("_", " "),
    heading.replace("_", ""),
    "[{heading}]",
    "{heading}\u{a0}",
  )
  text = "{headings.join(",")}\n{rows}"

  [town, streets, banned_turns, sides, sites, trucks] = texts
  changed = read_town(TownFiles { town, streets, banned_turns, sides, sites, trucks }) catch e {
    expect e.message.contains("column")
    return
  }

  expect changed == millbrook()
}

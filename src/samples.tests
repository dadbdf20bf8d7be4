// Towns for the tests.
import random
import ./obstacles { find_obstacles }
import ./roads { Roads }
import ./tour { Job }
import ./town { Town }
import ./town_files { TownFiles, read_town }

// The rows of each file, without its header, and with ; between them. By default it's a triangle
// of two-way streets, with the depot at A and a site for both wastes at C.
pub data Sketch {
  town: Text = "A,right,anywhere",
  streets: Text = "ab,A,B,no,10; bc,B,C,no,10; ca,C,A,no,10",
  banned_turns: Text = "",
  sides: Text = "",
  sites: Text = "dump,C,yes,yes",
  trucks: Text = "T,10,10",
}

fn sheet_of(header: Str, rows: Str) -> Text { "{header}\n{rows.replace("; ", "\n")}" }

pub fn Sketch.files(self) -> TownFiles {
  TownFiles {
    town: sheet_of("depot,drives_on,u_turns", @town),
    streets: sheet_of("id,from,to,one_way,seconds", @streets),
    banned_turns: sheet_of("from_street,at,onto_street", @banned_turns),
    sides: sheet_of("street,side,trash,recycling", @sides),
    sites: sheet_of("id,junction,accepts_trash,accepts_recycling", @sites),
    trucks: sheet_of("id,trash,recycling", @trucks),
  }
}

pub fn Sketch.build(self) -> Town { read_town(@files()) }

pub const millbrook_files = embed "../examples/millbrook/"

fn millbrook_file(name: Str) -> Text {
  (_, bytes) = millbrook_files.first_where(file => file.0 == name) else panic("no such example")
  bytes.utf8_lossy()
}

pub fn millbrook() -> Town {
  read_town(TownFiles {
    town: millbrook_file("town.csv"),
    streets: millbrook_file("streets.csv"),
    banned_turns: millbrook_file("banned_turns.csv"),
    sides: millbrook_file("sides.csv"),
    sites: millbrook_file("sites.csv"),
    trucks: millbrook_file("trucks.csv"),
  })
}

// A small, awkward town: it has parallel streets, many bans, streets that take no time, sites
// that accept one waste or none, and trucks that don't fit every side.
pub fn random_sketch(edit rng: random.Rng) -> Sketch {
  junction_count = rng.between(2, 7)
  var streets = List<Text>(), ends = List<(Int, Int)>(), sides = List<Text>()
  for id in 0..rng.between(1, 2 * junction_count + 2) {
    from = rng.below(junction_count)
    to = (from + rng.between(1, junction_count - 1)) % junction_count
    ends.push((from, to))
    streets.push("s{id},j{from},j{to},{rng.chance(0.3)},{rng.below(9)}")
    for hand in ["left", "right"] {
      if rng.chance(0.7) { sides.push("s{id},{hand},{rng.below(5)},{rng.below(4)}") }
    }
  }

  ban_rate = rng.float() * 0.6
  var bans = List<Text>()
  for from, (a, b) in ends {
    for onto, (c, d) in ends {
      for at in [a, b] {
        if (at == c or at == d) and rng.chance(ban_rate) { bans.push("s{from},j{at},s{onto}") }
      }
    }
  }

  sites = List.filled_by(rng.below(5), id => {
    "d{id},j{ends[rng.below(ends.size)].1},{rng.chance(0.6)},{rng.chance(0.6)}"
  })

  trucks = List.filled_by(rng.below(5), id => "t{id},{rng.below(10)},{rng.below(8)}")
  drives_on = if rng.chance(0.5) { "left" } else { "right" }
  u_turns = if rng.chance(0.5) { "anywhere" } else { "dead_ends" }
  Sketch {
    town: "j{ends[0].0},{drives_on},{u_turns}",
    streets: streets.join("; "),
    banned_turns: bans.join("; "),
    sides: sides.join("; "),
    sites: sites.join("; "),
    trucks: trucks.join("; "),
  }
}

pub fn possible_jobs(town: Town, roads: Roads) -> List<Job> {
  find_obstacles(town, roads).filter_map((side, reasons) => {
    if reasons.is_empty() { Job.new(town, roads, side) } else { none }
  })
}

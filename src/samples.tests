// Towns for the tests.
import ./town { Town }
import ./town_files { TownFiles, read_town }

// The rows of each file, without its header, and with ; between them. By default it's a triangle
// of two-way streets, with the depot at A and a site for both wastes at C.
pub data Sketch {
  town: Text = "A,right,anywhere",
  week: Text? = none,  // The cells for shift_seconds and days.
  streets: Text = "ab,A,B,no,10; bc,B,C,no,10; ca,C,A,no,10",
  banned_turns: Text = "",
  sides: Text = "",
  sites: Text = "dump,C,yes,yes",
  trucks: Text = "T,10,10",
  has_days_off: Bool = false,  // Whether each truck has a fourth cell, for days_off.
}

fn sheet_of(header: Str, rows: Str) -> Text { "{header}\n{rows.replace("; ", "\n")}" }

pub fn Sketch.files(self) -> TownFiles {
  TownFiles {
    town: match @week {
      some(week) => sheet_of("depot,drives_on,u_turns,shift_seconds,days", "{@town},{week}")
      none => sheet_of("depot,drives_on,u_turns", @town)
    },
    streets: sheet_of("id,from,to,one_way,seconds", @streets),
    banned_turns: sheet_of("from_street,at,onto_street", @banned_turns),
    sides: sheet_of("street,side,trash,recycling", @sides),
    sites: sheet_of("id,junction,accepts_trash,accepts_recycling", @sites),
    trucks: sheet_of("id,trash,recycling{if @has_days_off { ",days_off" } else { "" }}", @trucks),
  }
}

pub fn Sketch.build(self) -> Town { read_town(@files()) }

// A Sketch's rows, one for each number from 0.
pub fn rows(count: Size, row: fn(Int) -> Text) -> Text {
  List.filled_by(count, number => row(number)).join("; ")
}

// Two-way dead ends that meet at the depot, A, where the site is too. Each row has a street's id
// and its seconds.
pub fn star(dead_ends: Str) -> Sketch {
  streets = dead_ends.split_text("; ").map(row => {
    (id, some(seconds)) = row.cut(',') else panic("a dead end has its seconds")
    "{id},A,end of {id},no,{seconds}"
  })

  Sketch { streets: streets.join("; "), sites: "dump,A,yes,yes" }
}

pub const millbrook_files = embed "../examples/millbrook/"

fn millbrook_file(name: Str) -> Text {
  (_, bytes) = millbrook_files.first_where(file => file.0 == name) else panic("no such example")
  bytes.utf8_lossy()
}

pub fn millbrook_sheets() -> TownFiles {
  TownFiles {
    town: millbrook_file("town.csv"),
    streets: millbrook_file("streets.csv"),
    banned_turns: millbrook_file("banned_turns.csv"),
    sides: millbrook_file("sides.csv"),
    sites: millbrook_file("sites.csv"),
    trucks: millbrook_file("trucks.csv"),
  }
}

pub fn millbrook() -> Town { read_town(millbrook_sheets()) }

// Reads the CSV files that a planner keeps, and says where a mistake in one is.
import csv
import unicode

pub data Mistake { file: Text, line: Int?, message: Text }

pub fn Mistake.describe(self) -> Text {
  if @line is some(line) { "{@file}, line {line}: {@message}" } else { "{@file}: {@message}" }
}

// What's wrong with one row. `each_row` adds the file and the line.
pub data BadRow { message: Text }

// Names are printed as they are, so they can't hold control characters.
pub type Name = Text
  where not it.is_blank(), "can't be blank",
    not it.chars.any(c => c.is_unsafe_to_print()), "can't hold a control character"

// Plain spaces around a cell are dropped. Any other would make two ids that look the same.
pub type Id = Name where not has_space_at_an_end(it), "can't begin or end with a hidden space"

fn has_space_at_an_end(text: Str) -> Bool {
  chars = text.char_list()
  not chars.is_empty() and (is_any_space(chars[0]) or is_any_space(chars[chars.size - 1]))
}

// Unicode doesn't count its two zero-width spaces as white space.
fn is_any_space(c: Char) -> Bool { c.is_space() or c is '\u{200b}' | '\u{feff}' }

// Passes each row to `handle`, with its line number. The header may leave out the columns in
// `optional`.
pub fn each_row<T: csv.Csv + Owned>(
  file: Str,
  text: Str,
  optional: [Str],
  handle: fn(T, Int) fails BadRow,
) {
  options = csv.RecordOptions { allow_missing: optional, trim_cells: true, unescape_formulas: true }
  var reader = csv.named_reader(text, ',') catch e { fail malformed(file, e) }
  check_header(file, reader, csv.column_names<T>(), optional)
  while reader.next() catch e { fail malformed(file, e) } {
    if reader.row.all(cell => cell.is_blank()) { continue }
    refuse_hidden_rows(file, reader.line, reader.row)
    row = reader.decode<T>(options) catch e {
      hint = if e.hint.is_empty() { "" } else { " ({e.hint})" }
      fail Mistake { file, line: reader.line, message: "{e.column}: {e.message}{hint}" }
    }

    handle(row, reader.line) catch e {
      fail Mistake { file, line: reader.line, message: e.message }
    }
  }
}

fn check_header(file: Str, reader: csv.Reader, columns: [Text], optional: [Str]) {
  if spans_lines(reader.names) {
    fail Mistake { file, line: reader.line, message: "a quote runs on past the end of the header" }
  }

  for column in columns {
    if reader.names.any(name => name.trim() == column) { continue }

    // Otherwise an optional column would be ignored as unknown, and nobody would notice.
    if reader.names.first_where(name => bare(name) == bare(column)) is some(name) {
      fail Mistake {
        file,
        line: none,
        message: "the column {name.trim()} has to be named {column}",
      }
    }

    if not optional.has(column) {
      fail Mistake { file, line: none, message: "there's no column named {column}" }
    }
  }
}

// A heading without its case, spaces or punctuation.
fn bare(heading: Str) -> List<Char> {
  heading.lower_ascii().char_list().filter(c => unicode.is_letter(c) or c.is_digit())
}

// Two stray quotes, such as ditto marks, make one cell of all the lines between them. A note may
// have several lines too, but a row that's lost this way leaves all of its commas in the cells.
fn refuse_hidden_rows(file: Str, line: Int, cells: [Text]) {
  if spans_lines(cells) and cells.sum(cell => cell.count(",")) >= cells.size - 1 {
    fail Mistake { file, line, message: "a quote runs on over what looks like another row" }
  }
}

fn spans_lines(cells: [Text]) -> Bool { cells.any(cell => cell.has('\n')) }

fn malformed(file: Str, error: csv.ParseError) -> Mistake {
  Mistake { file, line: error.line, message: "{error.kind.message()}" }
}

// The ids of one kind of thing, such as streets, and what each stands for.
pub type Ids<T: Copy> { kind: Text, known: Map<Text, T> }

pub fn Ids.new<T: Copy>(kind: Str) -> Ids<T> { Ids { kind, known: Map() } }

pub fn Ids.has(self, id: Str) -> Bool { @known.has(id) }

pub fn Ids.add(edit self, id: Str, take value: T) {
  if @known.has(id) { fail BadRow { message: "{@kind} {id} is listed twice" } }
  @known[id] = value
}

pub fn Ids.find(self, id: Str) -> T {
  @known.get(id) else fail BadRow { message: "there's no {@kind} {id}" }
}

data Stock { item: Name, count: u32, note: Text? }
Stock is csv.Csv

fn stock_lines(text: Str) -> List<Text> {
  var lines = List<Text>()
  each_row<Stock>("stock.csv", text, ["note"], (row, line) => {
    if row.count == 13 { fail BadRow { message: "unlucky" } }
    lines.push("{line}:{row.item}={row.count}")
  }) catch e {
    return [e.describe()]
  }

  lines
}

test stock_lines {
  "\u{feff}count, item,other\r\n2, pen ,x\r\n,,\r\n\r\n3,ink,y" => ["2:pen=2", "5:ink=3"]
  "item,count\n"            => []
  "item\n"                  => ["stock.csv: there's no column named count"]
  ""                        => ["stock.csv: there's no column named item"]
  "item,count\npen,13"      => ["stock.csv, line 2: unlucky"]
  "item,count\npen,-1"      => ["stock.csv, line 2: count: must be from 0 to 4294967295"]
  "item,count\npen"         => ["stock.csv, line 2: a row has a different number of cells than the header"]
  "item,count\n,1"          => ["stock.csv, line 2: item: can't be blank"]
  "item,count\n\u{1b}[2J,1" => ["stock.csv, line 2: item: can't hold a control character"]
}

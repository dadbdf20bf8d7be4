import random

// What a person might type in a column that's ignored.
const sound_notes: List<Text> = ["", "fragile", `"red, or blue"`, `"6"" wide"`]
const stray_quotes: List<Text> = [`"`, `"as above`, `6"`]

test "whatever quotes are in its notes, a sheet is read in full or refused" (seed: Int) {
  var rng = random.new(seed)
  for _ in 0..20 {
    var rows: List<List<Text>> = [["a", "item", "b", "count", "c"]], expected = List<Text>()
    for line in 2..rng.between(3, 6) {
      notes = List.filled_by(3, _ => "{sound_notes[rng.below(sound_notes.size)]}")
      rows.push([notes[0], "pen", notes[1], "{line}", notes[2]])
      expected.push("{line}:pen={line}")
    }

    stray_count = rng.below(5)
    for _ in 0..stray_count {
      rows[rng.below(rows.size)][2 * rng.below(3)] = stray_quotes[rng.below(stray_quotes.size)]
    }

    lines = stock_lines(rows.map(row => row.join(",")).join("\n"))
    is_refused = lines is [only] and only.starts_with("stock.csv")
    if stray_count == 0 or not is_refused { expect lines == expected }
  }
}

test "a note may have several lines, but the header may not" {
  expect stock_lines("item,count,notes\npen,1,\"red,\nor blue\"\nink,2,") == ["2:pen=1", "4:ink=2"]
  expect stock_lines("a,item,count,\"\n\",pen,1,")
    == ["stock.csv, line 1: a quote runs on past the end of the header"]
}

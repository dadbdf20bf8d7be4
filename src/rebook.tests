import ./samples { Sketch, rows, star }
import ./survey { Survey }
import ./town { TruckId }

// Each word is a route on day 1, for the next truck. Each of its letters is a side of that street,
// which has 1 trash, or 5 if it's a capital. Returns each route's new day and truck.
fn rebooked(days: Int, trucks: Str, routes: Str) -> Text {
  letters = routes.replace(" ", "").char_list().map(letter => "{letter}")
  names = Set.of(letters).keys()
  sides = rows(letters.size, at => {
    name = letters[at]
    hand = if letters[..at].has(name) { "left"[..] } else { "right" }
    "{name},{hand},{if name == name.lower_ascii() { 1 } else { 5 }},0"
  })

  built = Sketch {
    ..star(rows(names.size, at => "{names[at]},10")),
    week: "999,{days}",
    sides,
    trucks,
    has_days_off: true,
  }.build()

  var survey = Survey.new(built), jobs = copy survey.jobs
  var outings = List<Outing>()
  for word in routes.words() {
    truck = TruckId(outings.size)
    room = built.trucks[truck].capacity
    shift = survey.longest_shift(room, jobs[..word.size], 999)
    jobs.remove_range(0, word.size)
    outings.push(Outing { day: 1, truck, shift })
  }

  week = built.week else panic("the town has a shift")
  with_fewer_trucks(Workload.new(edit survey, built, week), outings)
    .map(outing => "{outing.day}{built.trucks[outing.truck].id}")
    .join(" ")
}

const equal = "T,9,9,; U,9,9,; V,9,9,; W,9,9,"

test "routes are spread over the week, and end as early as their trucks allow" {
  expect rebooked(5, equal, "a b c d") == "1T 2T 3T 4T"
  expect rebooked(3, equal, "a b c d") == "1T 1U 2T 2U"
  expect rebooked(1, equal, "a b c d") == "1T 1U 1V 1W"
}

test "routes that share a street, or are linked by one that does, keep to one day" {
  expect rebooked(5, equal, "a b bc d") == "2T 1T 1U 3T"
  expect rebooked(5, equal, "a b c ac") == "1T 2T 1V 1U"
  expect rebooked(5, equal, "a ab bc c") == "1T 1U 1V 1W"
}

test "a route only moves to a truck that holds its load, and isn't off" {
  expect rebooked(2, "Big,9,9,2; Small,2,9,; Twin,2,9,", "A bc de") == "1Big 1Small 2Small"
  expect rebooked(2, "Big,9,9,2; Mid,5,9,2; Small,2,9,", "A B c") == "1Big 1Mid 1Small"
}

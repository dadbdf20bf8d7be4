import random
import ./best
import ./model { random_town }
import ./samples { Sketch }
import ./survey { Survey }

test "a truck's share is put in a better order if there is one" {
  built = Sketch { sides: "ca,right,0,0; bc,right,0,0; ab,right,0,0" }.build()
  var survey = Survey.new(built)
  [only] = divide(survey.roads, edit survey.disposal, built.trucks, survey.jobs)
    else panic("there's one truck")
  expect only.cost == 30
}

test "the costs that are balanced are those of the routes that are driven" (seed: Int) {
  var rng = random.new(seed)
  for _ in 0..5 {
    built = random_town(edit rng).build()
    var survey = Survey.new(built)
    for shift in divide(survey.roads, edit survey.disposal, built.trucks, survey.jobs) {
      expect shift.cost == best.cost_of(built, survey.steps_of(built, shift))
    }
  }
}

// Tries every way to cut the tour into a stretch for each truck. Returns the longest one's cost.
fn best_cut(edit survey: Survey, trucks: [Truck], tour: [Job]) -> Int {
  var least = Int.max_value()
  for size in 0..=tour.size {
    if trucks.size == 1 and size < tour.size { continue }
    first = survey.longest_shift(trucks[0].capacity, tour[..size], Int.max_value())
    rest = if size == tour.size { 0 } else { best_cut(edit survey, trucks[1..], tour[size..]) }

    least = min(least, max(first.cost, rest))
  }

  least
}

// These trucks can carry only 16 different loads, so every stretch gets its cheapest unloads.
test "equal trucks finish within a fifth of a percent of the best cut of the tour" (seed: Int) {
  var rng = random.new(seed)
  trucks = List.filled(rng.between(2, 4), model.Load { trash: 3, recycling: 3 })
  var drawn = best.workable_town(edit rng, trucks, rng.between(2, 8))
  scale = if rng.chance(0.5) { 1 } else { 100 }  // The margin only matters on longer routes.
  for edit street in drawn.streets { street.seconds *= scale }

  built = drawn.build()
  var survey = Survey.new(built)
  tour = survey.tour()
  finish = longest_cost(divide(survey.roads, edit survey.disposal, built.trucks, tour))
  expect finish - finish / 500 <= best_cut(edit survey, built.trucks, tour)
}

import random
import ./best
import ./model { Model, random_town }

test "a side takes as long to fetch as the quickest of all the model's routes" (seed: Int) {
  var rng = random.new(seed)
  for _ in 0..10 {
    drawn = Model { ..random_town(edit rng), trucks: [model.Load { trash: 9, recycling: 9 }] }
    built = drawn.build()
    trips = Trips.new(built)
    found =
      built.required.map((side, pickup) => trips.seconds_to_fetch(built.leg_along(side), pickup))
    expect found == drawn.sides.map(side => best.quickest_route(drawn, [side]))
  }
}

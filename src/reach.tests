import random
import ./model { random_town }
import ./roads { Roads }

// The planner is only given legs that have both ways, and panics if it can't find one of them.
test "the planner's roads have a path exactly where there's a way" (seed: Int) {
  var rng = random.new(seed)
  built = random_town(edit rng).build()
  network = Roads.new(built)
  (out, home) = (legs_with_a_way(built, :out), legs_with_a_way(built, :home))
  for street: StreetId, _ in built.map.streets {
    for leg in [Leg { street, is_forward: true }, Leg { street, is_forward: false }] {
      is_open = not built.is_wrong_way(leg)
      expect out.has(leg)
        == (is_open and network.cost_from_depot(network.start_of(leg)) is not none)
      expect home.has(leg) == (is_open and network.cost_to_depot(network.end_of(leg)) is not none)
    }
  }
}

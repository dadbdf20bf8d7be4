import random
import ./model { random_town }

test "an atlas answers as a new search would, whatever it was asked before" (seed: Int) {
  var rng = random.new(seed)
  built = random_town(edit rng).build()
  network = Roads.new(built)
  legs = built.required.map((side, _) => built.leg_along(side))
  starts = legs.map(leg => network.start_of(leg)) + [entering_depot]
  ends = legs.map(leg => network.end_of(leg)) + [leaving_depot]
  for room in [0, rng.between(1, 8), 99] {
    var atlas = Atlas.with_room(built, network, room), search = network.new_search()
    for _ in 0..60 {
      (from, to) = (ends[rng.below(ends.size)], starts[rng.below(starts.size)])
      count = rng.between(1, starts.size + 1)
      var nearest = List<(Node, Int)>(), expected = List<(Node, Int)>()
      atlas.explore_from(network, from, (node, cost) => {
        if starts.has(node) { nearest.push((node, cost)) }
        nearest.size < count
      })

      network.explore(edit search, :forward, from, (node, cost) => {
        if starts.has(node) { expected.push((node, cost)) }
        expected.size < count
      })

      expect nearest == expected

      (paths, radius) = (network.paths_to(to), rng.below(30))
      asked = rng.sample(ends, 2)
      expect atlas.costs_to(network, asked, to, radius) == asked.map(end => {
        if paths.cost(end) is some(cost) and cost < radius { some(cost) } else { none }
      })

      if paths.cost(asked[0]) is some(cost) {
        expect atlas.cost_between(network, asked[0], to) == cost
      }
    }
  }
}

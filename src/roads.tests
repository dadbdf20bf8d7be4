import random
import ./model { random_town, random_town_with_week }
import ./samples { Sketch }

// The way from the end of the first street to the start of the second, both driven forward.
fn way(sketch: Sketch) -> (List<Text>, Int) {
  built = sketch.build()
  network = Roads.new(built)
  from = network.end_of(Leg { street: StreetId.at(built.map.streets, 0), is_forward: true })
  to = network.start_of(Leg { street: StreetId.at(built.map.streets, 1), is_forward: true })
  names = network.steps_between(from, to).map(step => match step.leg() {
    some(leg) => "{built.map.streets[leg.street].id}"
    none => "depot"
  })

  (names, network.cost_between(from, to))
}

const streets = "in,W,A,no,1; out,A,E,no,1; an,A,N,yes,5; nm,N,M,yes,5; ma,M,A,yes,5"

test "a path goes round the block to avoid a banned turn" {
  sketch = Sketch { town: "W,right,dead_ends", streets, sites: "" }
  expect way(sketch) == ([], 0)
  expect way(Sketch { ..sketch, banned_turns: "in,A,out" }) == (["an", "nm", "ma"], 15)
}

test "a path pulls in at the depot only as a last resort" {
  sketch = Sketch { town: "A,right,dead_ends", streets, sites: "" }
  expect way(Sketch { ..sketch, banned_turns: "in,A,out" }) == (["an", "nm", "ma"], 15)
  expect way(Sketch { ..sketch, banned_turns: "in,A,out; in,A,an" }) == (["depot"], 3600)
}

test "with a shift, pulling in is free, and is done only to get round a ban" {
  sketch = Sketch { town: "A,right,dead_ends", week: "60,1", streets, sites: "" }
  expect way(sketch) == ([], 0)
  expect way(Sketch { ..sketch, banned_turns: "in,A,out" }) == (["depot"], 0)
}

test "every shortcut gives the way that a plain search does, even in a tie" (seed: Int) {
  var rng = random.new(seed)
  for drawn in [random_town(edit rng), random_town_with_week(edit rng)] {
    network = Roads.new(drawn.build())
    for from in 0..network.forward.graph.node_count {
      to = rng.below(network.forward.graph.node_count)
      plain = network.forward.shortest_path(from, to, network.costs) else continue
      steps = network.steps_through(plain.nodes)
      expect network.cost_between(from, to) == plain.cost
      expect network.steps_between(from, to) == steps
      expect network.steps_by(network.paths_from(from), to) == steps
      expect network.steps_toward(from, to, network.paths_to(to)) == steps
    }
  }
}

// The town as a graph in which every path is legal to drive. A node is one end of a leg, and not
// a junction, so it remembers the street that a truck came by. A banned turn is then a missing
// edge, and a wrong way is a missing node.
import graph
import ./plan { Step }
import ./town { JunctionId, Leg, StreetId, Town }

pub type Node = Size

pub const leaving_depot: Node = 0
pub const entering_depot: Node = 1

// Pulling in at the depot gets round a banned turn there. Searches charge an hour for it, so that
// it's a last resort. But with a shift, costs have to be true times, and it takes none.
fn depot_stop_cost(town: Town) -> u32 {
  if town.week is none { 3600 } else { 0 }
}

pub type Roads {
  legs: List<Leg>,
  leg_numbers: Map<Leg, Size>,
  forward: graph.Network,
  backward: graph.Network,
  costs: List<u32>,
  from_depot: graph.ShortestPaths,
  to_depot: graph.ShortestPaths,
}

fn start_node(leg_number: Size) -> Node { 2 + 2 * leg_number }
fn end_node(leg_number: Size) -> Node { 3 + 2 * leg_number }

data Link { from: Node, to: Node, cost: u32 = 0 }

pub fn Roads.new(town: Town) -> Roads {
  var legs = List<Leg>(), leg_numbers = Map<Leg, Size>()
  for street: StreetId, _ in town.map.streets {
    for leg in [Leg { street, is_forward: true }, Leg { street, is_forward: false }] {
      if town.is_wrong_way(leg) { continue }
      leg_numbers[leg] = legs.size
      legs.push(leg)
    }
  }

  links = links_between(town, legs)
  costs = links.map(link => link.cost)
  ends = links.map(link => (Int(link.from), Int(link.to)))
  forward = graph.Network.from_edges(start_node(legs.size), ends)
    else panic("a town has fewer than a billion turns")
  backward = forward.reversed()
  from_depot = forward.shortest_paths([leaving_depot], costs)
  to_depot = backward.shortest_paths([entering_depot], costs)
  Roads { legs, leg_numbers, forward, backward, costs, from_depot, to_depot }
}

fn links_between(town: Town, legs: [Leg]) -> List<Link> {
  var exits = SideTable<JunctionId, List<Size>>.filled(town.map.junctions, [])
  for number, leg in legs { exits[town.start_of(leg)].push(number) }

  var links: List<Link> = [
    Link { from: entering_depot, to: leaving_depot, cost: depot_stop_cost(town) },
  ]
  for exit in exits[town.depot] {
    links.push(Link { from: leaving_depot, to: start_node(exit) })
  }

  for number, leg in legs {
    end = end_node(number)
    links.push(Link { from: start_node(number), to: end, cost: town.seconds_to_drive(leg) })
    if town.end_of(leg) == town.depot { links.push(Link { from: end, to: entering_depot }) }
    for exit in exits[town.end_of(leg)] {
      if not town.is_banned(leg, legs[exit]) {
        links.push(Link { from: end, to: start_node(exit) })
      }
    }
  }

  links
}

fn Roads.number_of(self, leg: Leg) -> Size {
  @leg_numbers.get(leg) else panic("the leg isn't the wrong way")
}

pub fn Roads.start_of(self, leg: Leg) -> Node { start_node(@number_of(leg)) }
pub fn Roads.end_of(self, leg: Leg) -> Node { end_node(@number_of(leg)) }

pub fn Roads.cost_from_depot(self, node: Node) -> Int? { @from_depot.cost(node) }
pub fn Roads.cost_to_depot(self, node: Node) -> Int? { @to_depot.cost(node) }

// The ways to arrive at a junction on a route from the depot and back. Since a route may pull in
// at the depot, a path leads from any node on such a route to any other.
pub fn Roads.arrivals_at(self, town: Town, junction: JunctionId) -> List<Node> {
  @legs
    .filter(leg => town.end_of(leg) == junction)
    .map(leg => @end_of(leg))
    .filter(node => @cost_from_depot(node) is not none and @cost_to_depot(node) is not none)
}

fn Roads.path_between(self, from: Node, to: Node) -> graph.ShortestPath {
  @forward.shortest_path(from, to, @costs) else panic("both nodes are on a route from the depot")
}

pub fn Roads.cost_between(self, from: Node, to: Node) -> Int {
  @obvious_cost(from, to) else @path_between(from, to).cost
}

// Returns none if it would take a search.
pub fn Roads.obvious_cost(self, from: Node, to: Node) -> Int? {
  if from == leaving_depot { return @cost_from_depot(to) }
  if to == entering_depot { return @cost_to_depot(from) }
  if @is_one_turn(from, to) { 0 } else { none }
}

// Most jobs start where the last one ended, and need no search.
fn Roads.is_one_turn(self, from: Node, to: Node) -> Bool {
  from != entering_depot and from % 2 == 1 and @forward.successors(from).any(next => next == to)
}

// The cheapest way to drive between two nodes.
pub fn Roads.steps_between(self, from: Node, to: Node) -> List<Step> {
  if from == leaving_depot { return @steps_by(@from_depot, to) }
  if to == entering_depot { return @steps_toward(from, to, @to_depot) }
  if @is_one_turn(from, to) { return [] }
  @steps_through(@path_between(from, to).nodes)
}

// The same way, given the paths from its start.
pub fn Roads.steps_by(self, paths: graph.ShortestPaths, to: Node) -> List<Step> {
  @steps_through((paths.path(to) else panic("both nodes are on a route from the depot")).nodes)
}

// The same way, given the paths to its end. Those may settle a tie differently, so they only keep
// the search from straying.
pub fn Roads.steps_toward(self, from: Node, to: Node, paths: graph.ShortestPaths) -> List<Step> {
  total = paths.cost(from)
  var search = @new_search()

  // allow(slow-guard): the list has one item
  search.start([graph.Step { to: from, cost: 0 }])
  while search.next() is some((node, cost)) and node != to {
    if paths.cost(node) is some(rest) and total == cost + rest {
      search.relax_out_edges(@forward, @costs, _ => 0)
    }
  }

  @steps_by(search.paths, to)
}

fn Roads.steps_through(self, nodes: [u32]) -> List<Step> {
  var steps = List<Step>()
  for node in nodes[1..] {
    if node == leaving_depot {
      steps.push(:depot)
    } else if node != entering_depot and node % 2 == 1 {
      steps.push(:drive(@legs[(node - 2) / 2]))  // Only its own leg leads to a leg's end.
    }
  }

  steps
}

// Scratch space, so that each of many short searches costs only as much as it visits.
pub fn Roads.new_search(self) -> graph.Search { graph.Search.new(@node_count()) }

pub fn Roads.node_count(self) -> Size { @forward.graph.node_count }

// A search finds the costs from its origin, or if it goes backward, to its origin.
pub type Direction = forward | backward

// Visits nodes by their cost, cheapest first, while `should_go_on` returns true.
pub fn Roads.explore(
  self,
  edit search: graph.Search,
  direction: Direction,
  origin: Node,
  should_go_on: fn(Node, Int) -> Bool,
) {
  network = if direction == :forward { @forward } else { @backward }

  // allow(slow-guard): the list has one item
  search.start([graph.Step { to: origin, cost: 0 }])
  while search.next() is some((node, cost)) and should_go_on(node, cost) {
    search.relax_out_edges(network, @costs, _ => 0)
  }
}

pub fn Roads.paths_from(self, node: Node) -> graph.ShortestPaths {
  // allow(slow-guard): the list has one item
  @forward.shortest_paths([node], @costs)
}

pub fn Roads.paths_to(self, node: Node) -> graph.ShortestPaths {
  // allow(slow-guard): the list has one item
  @backward.shortest_paths([node], @costs)
}

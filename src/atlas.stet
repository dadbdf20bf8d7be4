// Searches between the required sides, and remembers what it finds. A week makes the same searches
// again and again, and where the sides are far apart, each covers much of the map to find a few.
import graph
import ./roads { Direction, Node, Roads, entering_depot, leaving_depot }
import ./town { Town }

// How many costs the sides share, in each direction. A search that finds more is just made again.
const max_costs = 4_000_000

// What a search found in the first `node_count` nodes that it visited. `costs` has each landmark in
// order, and also where the search stopped, which shows that no other landmark is nearer.
data Sweep { costs: Map<Node, Int> = Map(), node_count: Int = 0, is_complete: Bool = false }

// The searches in one direction, by their origins. Landmarks are the nodes that they look for.
type Chart {
  direction: Direction,
  is_landmark: List<Bool>,
  room: Int,  // How many costs a sweep may hold.
  sweeps: Map<Node, Sweep> = Map(),
}

pub type Atlas {
  search: graph.Search,
  to_starts: Chart,
  from_ends: Chart,
  passed: Map<(Node, Node), List<Node>> = Map(),
}

pub fn Atlas.new(town: Town, roads: Roads) -> Atlas {
  // Among many sides that are close together, it's about as quick to search again.
  count = town.required.size
  is_crowded = count > 1000 and 2 * count > town.map.streets.size
  Atlas.with_room(town, roads, if is_crowded { 0 } else { max_costs / (count + 1) })
}

fn Atlas.with_room(town: Town, roads: Roads, room: Int) -> Atlas {
  legs = town.required.map((side, _) => town.leg_along(side))
  starts = legs.map(leg => roads.start_of(leg)) + [entering_depot]
  ends = legs.map(leg => roads.end_of(leg)) + [leaving_depot]
  Atlas {
    search: roads.new_search(),
    to_starts: Chart.new(roads, :forward, starts, room),
    from_ends: Chart.new(roads, :backward, ends, room),
  }
}

fn Chart.new(roads: Roads, direction: Direction, landmarks: [Node], room: Int) -> Chart {
  var is_landmark = List.filled(roads.node_count(), false)
  for node in landmarks { is_landmark[node] = true }

  Chart { direction, is_landmark, room }
}

// The same as `Roads.explore`, except that it may leave out nodes that aren't landmarks.
fn Chart.explore(
  edit self,
  roads: Roads,
  edit search: graph.Search,
  origin: Node,
  should_go_on: fn(Node, Int) -> Bool,
) {
  edit sweep = @sweeps.get_or_insert(origin, Sweep {})
  for node, cost in sweep.costs {
    if not should_go_on(node, cost) { return }
  }

  if sweep.is_complete { return }
  known = sweep.node_count
  var visited = 0, is_wanted = true, has_stopped = false
  roads.explore(edit search, @direction, origin, (node, cost) => {
    visited += 1
    if visited <= known { return true }
    is_wanted = is_wanted and should_go_on(node, cost)
    if sweep.costs.size >= @room { return is_wanted }

    // A search that had to be made again goes much further, so that there are few of those.
    has_stopped = not is_wanted and visited >= 4 * known
    if @is_landmark[node] or has_stopped { sweep.costs[node] = cost }
    sweep.node_count = visited
    not has_stopped
  })

  sweep.is_complete = not has_stopped and sweep.node_count == visited
}

// Visits the sides' starts and the way into the depot, nearest first, while `should_go_on` returns
// true. It may visit other nodes too.
pub fn Atlas.explore_from(
  edit self,
  roads: Roads,
  from: Node,
  should_go_on: fn(Node, Int) -> Bool,
) {
  @to_starts.explore(roads, edit @search, from, should_go_on)
}

// `to` is a side's start, or the way into the depot.
pub fn Atlas.cost_between(edit self, roads: Roads, from: Node, to: Node) -> Int {
  var found = roads.obvious_cost(from, to) else @to_starts.cost(from, to)
  if found is none {
    @explore_from(roads, from, (node, cost) => {
      if node == to { found = cost }
      found is none
    })
  }

  found else panic("both nodes are on a route from the depot")
}

// The cost to `to` from each of `ends`, if it's less than `radius`. Each is a side's end, or the
// way out of the depot.
pub fn Atlas.costs_to(edit self, roads: Roads, ends: [Node], to: Node, radius: Int) -> List<Int?> {
  var costs = ends.map(end => @to_starts.cost(end, to))
  if costs.any(cost => cost is none) {
    @search.start([])  // If the sweep is enough, an earlier search's costs mustn't be read.
    @from_ends.explore(roads, edit @search, to, (_, cost) => cost < radius)
    costs = ends.map(end => @from_ends.cost(to, end) else @search.paths.cost(end))
  }

  costs.map(found => if found is some(cost) and cost < radius { found } else { none })
}

fn Chart.cost(self, origin: Node, landmark: Node) -> Int? {
  (try @sweeps.get(origin)).costs.get(landmark)
}

// The start of each leg on the cheapest way between two nodes.
pub fn Atlas.passed_between(edit self, roads: Roads, from: Node, to: Node) -> List<Node> {
  @passed.get_or_insert_by((from, to), () => {
    roads.steps_between(from, to).filter_map(step => step.leg()).map(leg => roads.start_of(leg))
  })
}

// How many nodes the remembered searches from the sides have covered.
pub fn Atlas.coverage(self) -> Int { @to_starts.sweeps.map((_, sweep) => sweep.node_count).sum() }

// The cheapest ways from one node to another, either straight there or by way of disposal sites.
import graph
import ./atlas { Atlas }
import ./plan { Step }
import ./roads { Node, Roads }
import ./town { Site, SiteId, Town }

// The compartments that have to be emptied on the way.
pub table Emptying | empties_trash: Bool | empties_recycling: Bool {
  nothing          | false               | false
  trash            | true                | false
  recycling        | false               | true
  both             | true                | true
}

// One way to arrive at a site. Each is kept apart, since it decides which turns are open after.
data Bay {
  id: SiteId,
  site: Site,
  node: Node,
  paths_to: graph.ShortestPaths,
  paths_from: graph.ShortestPaths,
}

fn Bay.cost_from(self, node: Node) -> Int {
  (@paths_to.cost(node) else panic("a path leads to every bay")) + @site.seconds
}

fn Bay.cost_to(self, node: Node) -> Int {
  @paths_from.cost(node) else panic("a path leads from every bay")
}

fn Bay.can_empty(self, emptying: Emptying) -> Bool {
  (@site.accepts_trash or not emptying.empties_trash)
    and (@site.accepts_recycling or not emptying.empties_recycling)
}

// The cost includes the time spent unloading at each of the bays.
data Way { cost: Int, bays: List<Size> }

pub type Disposal {
  pub atlas: Atlas,  // For the ways that go straight there.
  bays: List<Bay>,
  trash_only: List<Size>,  // The numbers of the bays that accept just one waste.
  recycling_only: List<Size>,
  known_ways: Map<(Node, Node, Emptying), Way?> = Map(),
}

pub fn Disposal.new(town: Town, roads: Roads) -> Disposal {
  var bays = List<Bay>(), trash_only = List<Size>(), recycling_only = List<Size>()
  for id: SiteId, site in town.sites {
    for node in roads.arrivals_at(town, site.junction) {
      if site.accepts_trash and not site.accepts_recycling { trash_only.push(bays.size) }
      if site.accepts_recycling and not site.accepts_trash { recycling_only.push(bays.size) }
      bays.push(Bay {
        id,
        site,
        node,
        paths_to: roads.paths_to(node),
        paths_from: roads.paths_from(node),
      })
    }
  }

  Disposal { atlas: Atlas.new(town, roads), bays, trash_only, recycling_only }
}

// Returns none if no site will take what has to be emptied.
pub fn Disposal.cost(edit self, roads: Roads, from: Node, to: Node, emptying: Emptying) -> Int? {
  if @known_ways.get((from, to, emptying)) is some(known) { return known?.cost }
  way = if emptying == :nothing {
    Way { cost: @atlas.cost_between(roads, from, to), bays: [] }
  } else {
    @cheapest_way(roads, from, to, emptying)
  }

  @known_ways[(from, to, emptying)] = way
  way?.cost
}

pub fn Disposal.steps(self, roads: Roads, from: Node, to: Node, emptying: Emptying) -> List<Step> {
  way = @cheapest_way(roads, from, to, emptying) else panic("this way was given a cost")
  var steps = List<Step>(), at = from
  for number in way.bays {
    bay = @bays[number]
    steps.append(roads.steps_toward(at, bay.node, bay.paths_to))
    steps.push(:unload(bay.id))
    at = bay.node
  }

  last = way.bays.last() else return roads.steps_between(from, to)
  steps + roads.steps_by(@bays[last].paths_from, to)
}

fn Disposal.cheapest_way(self, roads: Roads, from: Node, to: Node, emptying: Emptying) -> Way? {
  if emptying == :nothing { return Way { cost: roads.cost_between(from, to), bays: [] } }
  var best: Way? = none
  for number, bay in @bays {
    arrival = bay.cost_from(from)
    cost = arrival + bay.cost_to(to)
    if not beats(cost, best) { continue }  // Going on to a second site could only cost more.
    if bay.can_empty(emptying) {
      best = Way { cost, bays: [number] }
    } else if emptying == :both and (bay.can_empty(:trash) or bay.can_empty(:recycling)) {
      partners = if bay.can_empty(:trash) { @recycling_only[..] } else { @trash_only[..] }
      for next_number in partners {
        next = @bays[next_number]
        total = arrival + next.cost_from(bay.node) + next.cost_to(to)
        if beats(total, best) { best = Way { cost: total, bays: [number, next_number] } }
      }
    }
  }

  best
}

fn beats(cost: Int, best: Way?) -> Bool { best is none or (best is some(way) and cost < way.cost) }

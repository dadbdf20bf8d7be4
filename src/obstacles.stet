// Works out what, if anything, keeps a side from being collected.
import ./errands { trips_settle_it }
import ./plan { Reason }
import ./quickest { Trips }
import ./reach { legs_with_a_way }
import ./rules
import ./town { JunctionId, Leg, Pickup, Side, Town }

// Returns every reason that's true of each required side. If a side has none, some truck can
// collect it: on a day of its own if there's a shift, and otherwise whatever else that truck does.
pub fn find_obstacles(town: Town) -> Map<Side, List<Reason>> {
  claim every side: Side {
    every reason: Reason {
      lists(result, side, reason) == rules.is_true_of(town, side, reason)
    }
  }

  access = Access.new(town)
  var obstacles = Map<Side, List<Reason>>()
  for side, pickup in town.required {
    invariant every done: Side {
      every reason: Reason {
        lists(obstacles, done, reason)
          == (not _rest.has(done) and rules.is_true_of(town, done, reason))
      }
    }

    obstacles[side] = reasons_against(town, access, side, pickup)
  }

  obstacles
}

pub spec fn lists(obstacles: Map<Side, List<Reason>>, side: Side, reason: Reason) -> Bool {
  obstacles.get(side) is some(reasons) and reasons.has(reason)
}

fn reasons_against(town: Town, access: Access, side: Side, pickup: Pickup) -> List<Reason> {
  proved require access.describes(town), town.required.get(side) == pickup
  claim every reason: Reason { result.has(reason) == rules.is_true_of(town, side, reason) }

  leg = town.leg_along(side)
  reasons = Reason.all.filter(reason => match reason {
    :no_way_there => not access.out.has(leg)
    :no_way_back => not access.home.has(leg)
    :no_truck => not town.trucks.any(truck => pickup.load.fits_in(truck.capacity))
    :no_trash_site => pickup.load.trash > 0 and not access.has_trash_site
    :no_recycling_site => pickup.load.recycling > 0 and not access.has_recycling_site
    :no_time => false
  })

  if reasons.is_empty() and town.week is some(week) and access.trips is some(trips) {
    proof trips_settle_it(town, trips, week, side, leg, pickup)
    is_quick =
      trips.seconds_to_fetch(leg, pickup) is some(seconds) and seconds <= week.shift_seconds
    if not is_quick { return [:no_time] }
  }

  reasons
}

// What the town's trucks can get to.
type Access {
  out: Set<Leg>,
  home: Set<Leg>,
  has_trash_site: Bool,
  has_recycling_site: Bool,
  trips: Trips?,  // Only a town that has a shift needs them.
}

spec fn Access.describes(self, town: Town) -> Bool {
  (every leg: Leg { @out.has(leg) == rules.has_way(town, :out, leg) })
    and (every leg: Leg { @home.has(leg) == rules.has_way(town, :home, leg) })
    and @has_trash_site == rules.has_site_for(town, :trash)
    and @has_recycling_site == rules.has_site_for(town, :recycling)
    and if town.week is not none { @trips is some(trips) and trips.describes(town) }
}

fn Access.new(town: Town) -> Access {
  claim result.describes(town)

  out = legs_with_a_way(town, :out)
  home = legs_with_a_way(town, :home)
  stops = possible_stops(town, out, home)
  Access {
    out,
    home,
    has_trash_site: town.sites.any(site => site.accepts_trash and stops.has(site.junction)),
    has_recycling_site: town.sites.any(site => site.accepts_recycling and stops.has(site.junction)),
    trips: town.week.map(_ => Trips.new(town)),
  }
}

fn possible_stops(town: Town, out: Set<Leg>, home: Set<Leg>) -> Set<JunctionId> {
  proved require every leg: Leg { out.has(leg) == rules.has_way(town, :out, leg) }
  proved require every leg: Leg { home.has(leg) == rules.has_way(town, :home, leg) }
  claim every at: JunctionId { result.has(at) == rules.can_stop_at(town, at) }

  var stops = Set.of([town.depot])
  for leg in out {
    invariant every at: JunctionId {
      stops.has(at)
        == (at == town.depot or any done: Leg {
          out.has(done)
            and not _rest.has(done)
            and home.has(done)
            and rules.arrives_at(town, done, at)
        })
    }

    if home.has(leg) { stops.add(town.end_of(leg)) }
  }

  stops
}

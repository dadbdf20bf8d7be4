// Works out what, if anything, keeps a side from being collected.
import ./plan { Reason }
import ./roads { Roads }
import ./town { Side, Town }

// Returns every reason that's true of each required side. If a side has none, some truck can
// collect it, whatever else that truck does.
pub fn find_obstacles(town: Town, roads: Roads) -> Map<Side, List<Reason>> {
  usable_sites = town.sites.filter(site => {
    site.junction == town.depot or not roads.arrivals_at(town, site.junction).is_empty()
  })

  has_trash_site = usable_sites.any(site => site.accepts_trash)
  has_recycling_site = usable_sites.any(site => site.accepts_recycling)
  var obstacles = Map<Side, List<Reason>>()
  for side, pickup in town.required {
    leg = town.leg_along(side)
    obstacles[side] = Reason.all.filter(reason => match reason {
      :no_way_there => roads.cost_from_depot(roads.start_of(leg)) is none
      :no_way_back => roads.cost_to_depot(roads.end_of(leg)) is none
      :no_truck => not town.trucks.any(truck => pickup.load.fits_in(truck.capacity))
      :no_trash_site => pickup.load.trash > 0 and not has_trash_site
      :no_recycling_site => pickup.load.recycling > 0 and not has_recycling_site
    })
  }

  obstacles
}

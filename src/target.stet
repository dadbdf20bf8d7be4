// An estimate of the best that a week could do, by which the search knows when to stop.
import ./survey { Survey }
import ./tour { Job }
import ./town { Load, Town, Week }

pub data Target { routes: Int, last_day: Int }

pub fn Target.new(edit survey: Survey, town: Town, week: Week, tour: [Job]) -> Target {
  routes = routes_for(edit survey, town, week, tour)
  Target { routes, last_day: last_day_for(routes, town, week) }
}

// About how many routes it would take if any truck could take any job, on any day.
fn routes_for(edit survey: Survey, town: Town, week: Week, tour: [Job]) -> Int {
  var room = Load {}
  for truck in town.trucks {
    room.trash = max(room.trash, truck.capacity.trash)
    room.recycling = max(room.recycling, truck.capacity.recycling)
  }

  // Each stretch could be put in a better order, which is worth about a fiftieth.
  seconds = week.shift_seconds + week.shift_seconds / 50
  var done = 0, count = 0
  while done < tour.size {
    done += survey.longest_shift(room, tour[done..], seconds).jobs.size
    count += 1
  }

  count
}

// The week's last day, or a later one if the whole fleet needs that long.
fn last_day_for(route_count: Int, town: Town, week: Week) -> Int {
  var room = 0, day = 0
  while room < route_count {
    day += 1
    room += town.on_duty(day).size
  }

  max(day, week.days)
}

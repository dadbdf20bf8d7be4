// How weeks are compared.
import ./shift { Outing }
import ./town { Positive, Week }

// Lower is better, and the first field matters most.
pub data Score {
  days_over: Int,  // How far the work runs past the week's end.
  routes: Int,
  late_routes: Int,  // Those past the week's end.
  trucks: Int,
  last_day_worked: Positive,
}

pub Score is Ordered

// `days` has the day of each route.
pub fn Score.new(days: [Positive], truck_count: Int, week: Week) -> Score {
  last_day_worked = days.max() else panic("a week has a route")
  Score {
    days_over: max(last_day_worked - week.days, 0),
    routes: days.size,
    late_routes: days.count(day => day > week.days),
    trucks: truck_count,
    last_day_worked,
  }
}

pub fn score_of(outings: [Outing], week: Week) -> Score {
  trucks = Set.of(outings.map(outing => outing.truck))
  Score.new(outings.map(outing => outing.day), trucks.size, week)
}

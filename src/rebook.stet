// Moves finished routes to other days and trucks, so that a week needs fewer trucks.
import ./calendar { Booking, Calendar }
import ./lateness { is_prompt }
import ./ranking { Rank, Ranking }
import ./roster { rosters }
import ./score { score_of }
import ./shift { Outing }
import ./town { Load }
import ./workload { Workload }

// The same routes, on fewer trucks if that can be done. Returns none if the week isn't then prompt.
pub fn spread_over_week(work: Workload, take outings: List<Outing>) -> List<Outing>? {
  spread = with_fewer_trucks(work, outings)
  if is_prompt(work, spread) { spread } else { none }
}

// The same routes in the same order. They only move if that gives a better week that's prompt.
fn with_fewer_trucks(work: Workload, take outings: List<Outing>) -> List<Outing> {
  truck_count = Set.of(outings.map(outing => outing.truck)).size
  if truck_count <= 1 { return outings }
  ranking = work.ranking
  week = work.week
  teams = teams_of(outings)
  loads = outings.map(outing => outing.shift.peak_load())

  // Without regulars, each team goes on the day that has the most room.
  choices = rosters(ranking, week.days, outings.count(outing => outing.day <= week.days))
    .map(roster => roster.ranks())
    .filter(regulars => regulars.size < truck_count)
  for regulars in choices + [Set()] {
    bookings = book_teams(Calendar.new(ranking, week.days, regulars), teams, loads) else continue
    moved = List.filled_by(outings.size, at => {
      Outing { ..outings[at], day: bookings[at].day, truck: ranking.id_of(bookings[at].rank) }
    })

    merits = score_of(moved, week)
    is_better = merits.trucks < truck_count and merits < score_of(outings, week)
    if is_better and is_prompt(work, moved) { outings = moved }
  }

  outings
}

// The outings' positions, in teams that share streets and so have to keep to one day. The largest
// come first, as they're the hardest to fit in.
fn teams_of(outings: [Outing]) -> List<List<Size>> {
  var teams = List<List<Size>>()
  positions = List.filled_by(outings.size, at => Size(at))
  streets = outings.map(outing => Set.of(outing.shift.jobs.map(job => job.side.street)))
  for _, today in positions.group_by(at => outings[at].day) {
    var waiting = copy today
    while not waiting.is_empty() {
      var team: List<Size> = [waiting.remove(0)]
      while waiting.find_where(at => team.any(member => streets[member].has_any(streets[at])))
          is some(place) {
        team.push(waiting.remove(place))
      }

      teams.push(team)
    }
  }

  teams.sorted_by(team => -team.size)
}

// A day and a truck for each route, given its load.
fn book_teams(take calendar: Calendar, teams: [List<Size>], loads: [Load]) -> List<Booking>? {
  var booked = List<(Size, Booking)>()
  for team in teams {
    needs = team.map(at => loads[at])
    (day, chosen) = try calendar.best_day((ranking, free) => trucks_with_room(ranking, free, needs))
    for member, rank in chosen {
      calendar.book(day, rank)
      booked.push((team[member], Booking { day, rank }))
    }
  }

  booked.sorted_by(pair => pair.0).map(pair => pair.1)
}

// For each load in turn, the first of the free trucks that's left and holds it.
fn trucks_with_room(ranking: Ranking, free: [Rank], loads: [Load]) -> List<Rank>? {
  var chosen = List<Rank>()
  for load in loads {
    chosen.push(try free.first_where(rank => {
      load.fits_in(ranking.trucks[rank].capacity) and not chosen.has(rank)
    }))
  }

  chosen
}

// Chooses the trucks for a week in which some have days off. A truck that's in for only part of the
// week may be better left out of it, so that a spare does all of its work.
import ./calendar { Booking }
import ./ranking { Rank, Ranking }
import ./score { Score }
import ./town { Positive, Week }

// A day and a truck for each route.
pub type Roster { bookings: List<Booking> }

pub fn Roster.ranks(self) -> Set<Rank> { Set.of(@bookings.map(booking => booking.rank)) }

pub fn Roster.score(self, week: Week) -> Score {
  Score.new(@bookings.map(booking => booking.day), @ranks().size, week)
}

// Leaving out more would seldom help, and a large fleet would be slow to plan.
const max_left_out = 12

// Ways to book this many routes by the last day, as if any truck could take any of them.
pub fn rosters(ranking: Ranking, last_day: Positive, route_count: Size) -> List<Roster> {
  // By then, any one truck could have done it all.
  days = min(last_day, route_count + ranking.trucks.sum(truck => truck.days_off.size))
  everyone = ranking.ranks()
  absent = everyone.filter(rank => ranking.trucks[rank].days_on(last_day) < last_day)

  // Of those, leave out none, all, any one, the first few, or the few that are off the most.
  var left_out: List<List<Rank>> = [[], absent]
  for order in [absent, absent.sorted_by(rank => ranking.trucks[rank].days_on(last_day))] {
    for at, rank in order.first_items(max_left_out) {
      left_out.push_unique([rank])
      left_out.push_unique(order[..=at].sorted())
    }
  }

  var found = List<Roster>()
  for ranks in left_out {
    wanted = Set.of(everyone.filter(rank => not ranks.has(rank)))
    if fewest_trucks(openings(ranking, days, wanted), route_count) is some(roster) {
      found.push_unique(roster)
    }
  }

  found
}

// Every route that the wanted trucks could have, by day, up to a day that can't be left as a gap.
fn openings(ranking: Ranking, days: Int, wanted: Set<Rank>) -> List<Booking> {
  var found = List<Booking>()
  for day in 1..=days {
    (ready, others) = ranking.line_up(day, wanted)
    if ready.is_empty() and others.size == ranking.trucks.size { break }
    found.append(ready.map(rank => Booking { day, rank }))
  }

  found
}

// The earliest openings of the first trucks that have enough between them.
fn fewest_trucks(openings: [Booking], route_count: Size) -> Roster? {
  last = try openings.map(opening => opening.rank).sorted().get(route_count - 1)
  Roster { bookings: copy openings.filter(opening => opening.rank <= last)[..route_count] }
}

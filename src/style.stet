// The choices that make one planned week differ from another.
import ./district { Growth, Patience }
import ./ranking { Rank, Ranking }
import ./workload { Workload }

// The first `crew_size` trucks share a district each day, and any others work alone unless a street
// needs two.
pub data Style {
  crew_size: Int,
  growth: Growth,
  patience: Patience = usual_patience,
  is_thrifty: Bool = false,  // Saves the trucks that suit many blocks for those that need them.
  seed: u64? = none,  // Starts the districts from blocks in a random order.
  regulars: Set<Rank> = Set(),  // The trucks to use before any others, in the style's own ranking.
  horizon: Int? = none,  // The last day to use as freely as the week's own.
  fills_days: Bool = false,  // Uses no day past the week while an earlier one can take any block.
}

pub const usual_patience = 3

// Roughly the time that it takes for each job. The hardest blocks may be far apart, which makes
// the searches between them long.
pub fn Style.effort(self) -> Int {
  if @growth is :along_tour(_) { return @patience.ceil_div(2) }
  if @is_thrifty { 4 * @patience } else { @patience }
}

pub fn Style.ranking(self, work: Workload) -> read Ranking {
  if @is_thrifty { work.thrifty_ranking } else { work.ranking }
}

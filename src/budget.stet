// Limits how many weeks are tried for a large town.
import ./style { Style, usual_patience }

// What one budget pays for, in jobs times effort. It's about fifteen seconds.
const max_effort = 100_000

pub type Budget { effort_left: Int }

// However large the town, there's enough for one week in the usual style.
pub fn Budget.new(job_count: Int) -> Budget {
  Budget { effort_left: max(max_effort / job_count, usual_patience) }
}

// Returns whether the style may be tried, and if so, pays for it. A vital one always may, even if
// that overdraws the budget.
pub fn Budget.spend_on(edit self, style: Style, is_vital: Bool = false) -> Bool {
  if style.effort() > @effort_left and not is_vital { return false }
  @effort_left -= style.effort()
  true
}

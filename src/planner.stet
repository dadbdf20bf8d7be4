// Makes a plan for a town, and checks it.
import ./check
import ./one_day { plan_day }
import ./plan { Plan }
import ./rules
import ./town { Town }
import ./week { plan_week }

pub fn make_plan(town: Town) -> Plan {
  claim rules.keeps_every_rule(town, result)

  plan = propose(town)

  // The search isn't proved, so its plan passes the same check as one that was edited by hand.
  if not check.find_problems(town, plan).is_empty() { panic("the planner broke a rule") }
  plan
}

fn propose(town: Town) -> Plan {
  match town.week {
    some(week) => plan_week(town, week)
    none => plan_day(town)
  }
}

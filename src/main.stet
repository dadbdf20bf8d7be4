// The command. This is the only module that touches files or the terminal.
import cli
import io
import system
import ./check
import ./complaints
import ./directions { directions }
import ./plan { Plan }
import ./plan_file
import ./planner
import ./rules
import ./sheet { Mistake }
import ./town { Town }
import ./town_files { TownFiles }

// No plan is saved, or given to a driver, unless it keeps the rules.
claim before plan_file.write_plan(town, plan) { rules.keeps_every_rule(town, plan) }

claim before directions(town, plan) { rules.keeps_every_rule(town, plan) }

// Routes two-compartment garbage trucks. TOWN is a folder of CSV files.
type Command =
  | plan(town: cli.File, PlanOptions)      // plan the routes, and print directions
  | check(town: cli.File, plan: cli.File)  // list the rules that a plan breaks
  | show(town: cli.File, plan: cli.File)   // check a plan, and print its directions

data PlanOptions {
  out: cli.File?,  // also save the plan as CSV, to edit by hand
}

Command is cli.Cli
PlanOptions is cli.Cli { out as "-o --out PLAN" }

type Failure = broken_plan(problem_count: Int) | bad_input(Text) | lost_output(Text)

fn read_text(path: Path) -> Text {
  io.read_text(path) catch e { fail Failure.bad_input("{e}") }
}

fn load_town(folder: Path) -> Town {
  town_files.read_town(TownFiles {
    town: read_text("{folder}/town.csv"),
    streets: read_text("{folder}/streets.csv"),
    banned_turns: read_text("{folder}/banned_turns.csv"),
    sides: read_text("{folder}/sides.csv"),
    sites: read_text("{folder}/sites.csv"),
    trucks: read_text("{folder}/trucks.csv"),
  }) catch Mistake(mistake) {
    fail Failure.bad_input(mistake.describe())
  }
}

// If the plan breaks any rules, this prints them and fails.
fn load_sound_plan(town: Town, named: cli.File) -> Plan {
  claim if succeeds { rules.keeps_every_rule(town, result) }

  file = plan_file.read_plan(town, named.text(), read_text(named.path())) catch Mistake(mistake) {
    fail Failure.bad_input(mistake.describe())
  }

  problems = check.find_problems(town, file.plan)
  if problems.is_empty() { return file.plan }
  print_lines(problems.map(problem => complaints.describe(town, file, problem)))
  fail Failure.broken_plan(problems.size)
}

fn save_plan(town: Town, plan: Plan, named: cli.File) {
  text = plan_file.write_plan(town, plan)
  io.save_or_print(named.path(), add => add(text)) catch e {
    fail Failure.lost_output("the plan wasn't saved: {e}")
  }
}

fn refuse_to_overwrite(folder: Path, out: cli.File) {
  for name in town_files.names {
    is_input = io.is_same_file(out.path(), "{folder}/{name}") catch e {
      fail Failure.bad_input("{e}")
    }

    if is_input {
      fail Failure.bad_input("--out would overwrite the town's {name}")
    }
  }
}

fn print_lines(lines: [Text]) {
  io.with_stdout(add => for line in lines { add("{line}\n") }) catch e {
    fail Failure.lost_output("the output is incomplete: {e}")
  }
}

fn run(command: Command) {
  // Exit code 0 vouches for a plan.
  claim if succeeds { planner.make_plan returned _ or load_sound_plan returned _ }

  match command {
    :plan(folder, options) => {
      town = load_town(folder.path())
      if options.out is some(out) { refuse_to_overwrite(folder.path(), out) }
      plan = planner.make_plan(town)
      if options.out is some(out) { save_plan(town, plan, out) }
      print_lines(directions(town, plan))
    }
    :check(folder, named) => {
      _ = load_sound_plan(load_town(folder.path()), named)
      print_lines(["The plan keeps every rule."])
    }
    :show(folder, named) => {
      town = load_town(folder.path())
      print_lines(directions(town, load_sound_plan(town, named)))
    }
  }
}

fn report(exit_code: u8, message: Str) -> u8 {
  io.report(exit_code, "router: {system.unquoted_line(message)}")
}

fn main() -> u8 {
  command = cli.read<Command>("router") catch e { return cli.report(e) }
  run(command) catch failure {
    return match failure {
      :broken_plan(count) => report(1, "the plan has {count.with_noun("problem", "problems")}")
      :bad_input(message) => report(2, message)
      :lost_output(message) => report(3, message)
    }
  }

  0
}

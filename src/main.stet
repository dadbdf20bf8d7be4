// The command. This is the only module that touches files or the terminal.
import cli
import io
import system
import ./check
import ./complaints
import ./plan_file { PlanFile }
import ./sheet { Mistake }
import ./town { Town }
import ./town_files { TownFiles }

// Routes two-compartment garbage trucks. TOWN is a folder of CSV files.
type Command =
  | check(town: cli.File, plan: cli.File)  // list the rules that a plan breaks

Command is cli.Cli

type Failure = broken_plan(problem_count: Int) | bad_input(Text) | lost_output(Text)

fn read_text(path: Path) -> Text {
  io.read_text(path) catch e { fail Failure.bad_input("{e}") }
}

fn load_town(folder: Path) -> Town {
  town_files.read_town(TownFiles {
    town: read_text("{folder}/town.csv"),
    streets: read_text("{folder}/streets.csv"),
    banned_turns: read_text("{folder}/banned_turns.csv"),
    sides: read_text("{folder}/sides.csv"),
    sites: read_text("{folder}/sites.csv"),
    trucks: read_text("{folder}/trucks.csv"),
  }) catch Mistake(mistake) {
    fail Failure.bad_input(mistake.describe())
  }
}

// If the plan breaks any rules, this prints them and fails.
fn load_sound_plan(town: Town, named: cli.File) -> PlanFile {
  file = plan_file.read_plan(town, named.text(), read_text(named.path())) catch Mistake(mistake) {
    fail Failure.bad_input(mistake.describe())
  }

  problems = check.find_problems(town, file.plan)
  if problems.is_empty() { return file }
  print_lines(problems.map(problem => complaints.describe(town, file, problem)))
  fail Failure.broken_plan(problems.size)
}

fn print_lines(lines: [Text]) {
  io.with_stdout(add => for line in lines { add("{line}\n") }) catch e {
    fail Failure.lost_output("the output is incomplete: {e}")
  }
}

fn run(command: Command) {
  match command {
    :check(folder, named) => {
      _ = load_sound_plan(load_town(folder.path()), named)
      print_lines(["The plan keeps every rule."])
    }
  }
}

fn report(exit_code: u8, message: Str) -> u8 {
  io.report(exit_code, "router: {system.unquoted_line(message)}")
}

fn main() -> u8 {
  command = cli.read<Command>("router") catch e { return cli.report(e) }
  run(command) catch failure {
    return match failure {
      :broken_plan(count) => report(1, "the plan has {count.with_noun("problem", "problems")}")
      :bad_input(message) => report(2, message)
      :lost_output(message) => report(3, message)
    }
  }

  0
}

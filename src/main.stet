import cli
import io
import system
import ./arrivals
import ./checks
import ./moves
import ./output
import ./patterns
import ./plans { Plan }
import ./report
import ./schemes
import ./survey { Survey }

// Projecting takes time for each new ad, so a few extra zeros would look like a hang.
type ArrivalCount = Int where 1 <= it <= 1_000_000_000

const default_limit = 10_000

const dash_refusal: LogLine =
  "FOLDER: - isn't accepted in place of a file. For a file with that name, write ./-"

// Compares ways of dividing an overcrowded folder into subfolders. It changes nothing.
data Options {
  folder: cli.FileOrDash,
  limit: arrivals.Count?,  // the most files that one folder should hold (10000 by default)
  // plan for N new pictures, and not as many as there are now
  arrivals: ArrivalCount?,
  pattern: List<Text>,  // read names by this pattern, such as ad{ad}_{n}.jpg, and learn none
  scheme: Text?,        // recommend the scheme with this title, such as 'last 2 digits'
  plan: Bool,           // print the recommendation as a plan, and the report on standard error
  // list each name's folder under this plan, or with - for FOLDER, those on standard input
  moves: cli.File?,
  check: cli.File?,  // check that every name, at any depth, is where this plan sends it
}

Options is cli.Cli {
  folder as "FOLDER",
  pattern as "--pattern PATTERN",
  scheme as "--scheme TITLE",
  moves as "--moves PLAN",
  check as "--check PLAN"
}

fn Options.has_survey_option(self) -> Bool {
  @limit is not none
    or @arrivals is not none
    or not @pattern.is_empty()
    or @scheme is not none
    or @plan
}

fn refuse(problem: LogLine) -> u8 { cli.report(cli.invalid("foldersplit", problem)) }

fn report_lost(lost: output.Lost) -> u8 {
  io.report(3, "foldersplit: output was lost: {lost.cause}")
}

fn print_plan(found: Survey) -> u8 {
  // It exits with 0 just if a plan was printed, and with 1 only if there's none.
  claim (result == 0) == io.write_stdout returned _
  claim if result == 1 { plans.of_survey(found) is none }

  doubt = if found.has_rival() { "No plan is made while a pattern is in doubt.\n" } else { "" }
  output.print_aside(report.write(found) + doubt) catch e { return report_lost(e) }
  plan = plans.of_survey(found) else return 1
  output.print(plans.write(plan)) catch e { return report_lost(e) }
  0
}

fn list_moves(plan: Plan, folder: Path?) -> u8 {
  {
    if folder is some(path) { moves.list_folder(plan, path) } else { moves.list_input(plan) }
  } catch e {
    return match e {
      moves.BadName(bad) =>
        io.report(2, "foldersplit: line {bad.line_number} of the input {bad.problem.message}")
      io.Error(reason) => io.report(2, "foldersplit: {reason}")
      output.Lost(lost) => report_lost(lost)
    }
  }

  0
}

fn check_folder(plan: Plan, folder: Path) -> u8 {
  claim if result == 0 { last checks.run returned done and done.misplaced == 0 }

  // Nothing is printed unless the whole tree was read.
  claim before io.write_stdout(text) { last checks.run returned done and text == done.text() }

  check = checks.run(plan, folder) catch e { return io.report(2, "foldersplit: {e}") }
  output.print(check.text()) catch e { return report_lost(e) }
  if check.misplaced == 0 { 0 } else { 1 }
}

// Carries out --moves or --check.
fn follow_plan(options: Options, plan_path: Path) -> u8 {
  // A survey's options may be repeated, and the last one counts. A second plan would be a mistake.
  _ = cli.read<Options>("foldersplit", reject_repeats: true) catch e { return cli.report(e) }
  if options.has_survey_option() or (options.moves is not none and options.check is not none) {
    return refuse("--moves and --check take no other option")
  }

  plan = plans.read(io.read(plan_path)) catch e {
    return match e {
      io.Error(reason) => io.report(2, "foldersplit: the plan's line 1 can't be read: {reason}")
      plans.BadLine(bad) => io.report(
        2,
        "foldersplit: the plan's line {bad.number} is wrong: {system.unquoted_line(bad.problem)}",
      )
    }
  }

  if options.moves is not none { return list_moves(plan, options.folder.path()) }
  check_folder(plan, options.folder.path() else return refuse(dash_refusal))
}

fn main() -> u8 {
  claim never uses files except [files.read]

  // The survey is the one that the command line asks for.
  claim before survey.run(path, asked) {
    last cli.read<Options>(_, _, _, _, _) returned typed
      and typed.folder.path() is some(typed_path)
      and path == typed_path
      and asked.limit == (typed.limit else 10_000)
      and asked.arrival_count == typed.arrivals
      and (asked.named is none) == (typed.scheme is none)
      and (if asked.named is some(scheme) { scheme.title() == typed.scheme })
      and asked.given.size == typed.pattern.size
      and every at, text in typed.pattern {
        patterns.parse(text) returns pattern and pattern == asked.given[at]
      }
  }

  // The report or the plan is that survey's.
  claim before io.write_stdout(text) {
    if survey.run called {
      last cli.read<Options>(_, _, _, _, _) returned typed
        and last survey.run returned surveyed
        and if typed.plan {
          plans.of_survey(surveyed) is some(plan) and text == plans.write(plan)
        } else {
          text == report.write(surveyed)
        }
    }
  }

  claim survey.run called or follow_plan called or io.write_stdout never called

  // It exits with 0 just if a scheme was chosen, and the report was written.
  claim if print_plan never called {
    every survey.run returned surveyed {
      result
        == if not io.write_stdout returned _ {
          3
        } else if surveyed.chosen() is none {
          1
        } else {
          0
        }
    }
  }

  // It never exits with 0 when most names fit no pattern.
  claim every survey.run returned surveyed {
    if result == 0 { surveyed.census.misfits <= surveyed.census.picture_count() }
  }

  claim if survey.run returned _ and print_plan never called { io.write_stdout.calls.size == 1 }

  claim before print_plan(_) {
    last cli.read<Options>(_, _, _, _, _) returned typed and typed.plan
  }

  claim before follow_plan(_, _) {
    last cli.read<Options>(_, _, _, _, _) returned typed
      and (typed.moves is not none or typed.check is not none)
  }

  options = cli.read<Options>("foldersplit") catch e { return cli.report(e) }
  if options.moves is some(file) { return follow_plan(options, file.path()) }
  if options.check is some(file) { return follow_plan(options, file.path()) }
  folder = options.folder.path() else return refuse(dash_refusal)
  given = options.pattern.map(text => patterns.parse(text)) catch e {
    return refuse("--pattern is wrong: {e.message}")
  }

  named = if options.scheme is some(title) { schemes.from_title(title) } else { none }
  if named is none and options.scheme is not none {
    return refuse("--scheme has to be a title from the table, such as 'last 2 digits'")
  }

  request = survey.Request {
    given,
    limit: options.limit else default_limit,
    arrival_count: options.arrivals,
    named,
  }

  found = survey.run(folder, request) catch e {
    return match e {
      io.Error(reason) => io.report(2, "foldersplit: {reason}")
      arrivals.NumbersRunOut(_) =>
        io.report(2, "foldersplit: the ads' numbers are too large to project")
    }
  }

  if options.plan { return print_plan(found) }
  output.print(report.write(found)) catch e { return report_lost(e) }
  if found.recommended() is none { 1 } else { 0 }
}

import cli
import io
import unix { Stderr }
import ./arrivals
import ./patterns
import ./plans
import ./report
import ./survey { Survey }

// Projecting takes time for each new ad, so a few extra zeros would look like a hang.
type ArrivalCount = Int where 1 <= it <= 1_000_000_000

// Compares ways of dividing an overcrowded folder into subfolders. It changes nothing.
data Options {
  folder: cli.File,
  limit: arrivals.Count = 10_000,  // the most files that one folder should hold
  // plan for N new pictures, and not as many as there are now
  arrivals: ArrivalCount?,
  pattern: List<Text>,  // read names by this pattern, such as ad{ad}_{n}.jpg, and learn none
  plan: Bool,           // print the recommendation as a plan, and the report on standard error
}

Options is cli.Cli { folder as "FOLDER", pattern as "--pattern PATTERN" }

fn report_lost(cause: io.Error) -> u8 { io.report(3, "foldersplit: output was lost: {cause}") }

fn print_plan(found: Survey) -> u8 {
  doubt = if found.has_rival() { "No plan is made while a pattern is in doubt.\n" } else { "" }
  if Stderr.write(report.write(found) + doubt) is :failed(reason) {
    return report_lost(io.Error { path: "standard error", reason })
  }

  plan = plans.of_survey(found) else return 1
  io.write_stdout(plans.write(plan)) catch e { return report_lost(e) }
  0
}

fn main() -> u8 {
  claim never uses files except [files.read]

  // The survey is the one that the command line asks for.
  claim before survey.run(path, asked) {
    last cli.read<Options>(_, _, _, _, _) returned typed
      and path == typed.folder.path()
      and asked.limit == typed.limit
      and asked.arrival_count == typed.arrivals
      and asked.given.size == typed.pattern.size
      and every at, text in typed.pattern {
        patterns.parse(text) returns pattern and pattern == asked.given[at]
      }
  }

  // The report or the plan is that survey's.
  claim before io.write_stdout(output) {
    last cli.read<Options>(_, _, _, _, _) returned typed
      and last survey.run returned surveyed
      and if typed.plan {
        plans.of_survey(surveyed) is some(plan) and output == plans.write(plan)
      } else {
        output == report.write(surveyed)
      }
  }

  // It exits with 0 just if a scheme was chosen, and the report was written.
  claim if print_plan never called {
    every survey.run returned surveyed {
      result
        == if not io.write_stdout returned _ {
          3
        } else if surveyed.chosen() is none {
          1
        } else {
          0
        }
    }
  }

  // It never exits with 0 when most names fit no pattern.
  claim every survey.run returned surveyed {
    if result == 0 { surveyed.census.misfits <= surveyed.census.picture_count() }
  }

  claim if survey.run returned _ and print_plan never called { io.write_stdout.calls.size == 1 }

  claim before print_plan(_) {
    last cli.read<Options>(_, _, _, _, _) returned typed and typed.plan
  }

  options = cli.read<Options>("foldersplit") catch e { return cli.report(e) }
  given = options.pattern.map(text => patterns.parse(text)) catch e {
    return cli.report(cli.invalid("foldersplit", "--pattern is wrong: {e.message}"))
  }

  request = survey.Request { given, limit: options.limit, arrival_count: options.arrivals }
  found = survey.run(options.folder.path(), request) catch e {
    return match e {
      io.Error(reason) => io.report(2, "foldersplit: {reason}")
      arrivals.NumbersRunOut(_) =>
        io.report(2, "foldersplit: the ads' numbers are too large to project")
    }
  }

  if options.plan { return print_plan(found) }
  io.write_stdout(report.write(found)) catch e { return report_lost(e) }
  if found.advice?.best is none or found.census.is_mostly_misfits() { 1 } else { 0 }
}

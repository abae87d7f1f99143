import cli
import io
import ./arrivals
import ./patterns
import ./report
import ./survey

// Compares ways of dividing an overcrowded folder into subfolders. It changes nothing.
data Options {
  folder: cli.File,
  // how many new pictures to plan for (default: as many as there are now)
  arrivals: arrivals.Count?,
  pattern: List<Text>,  // read names by this pattern, such as ad{ad}_{n}.jpg, and learn none
}

Options is cli.Cli { folder as "FOLDER", pattern as "--pattern PATTERN" }

fn main() -> u8 {
  options = cli.read<Options>("foldersplit") catch e { return cli.report(e) }
  given = options.pattern.map(text => patterns.parse(text)) catch e {
    return cli.report(cli.invalid("foldersplit", "--pattern is wrong: {e.message}"))
  }

  found = survey.run(options.folder.path(), given, options.arrivals) catch e {
    return io.report(2, "foldersplit: {e}")
  }

  io.write_stdout(report.write(found)) catch e {
    return io.report(3, "foldersplit: output was lost: {e}")
  }

  0
}

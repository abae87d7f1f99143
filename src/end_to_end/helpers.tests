// The tests in this folder run the real main on a simulated machine, with a file for each subject.
// One that knows a whole report first expects the lines that it's about, and then compares the rest
// with a file in reports/.
import server/scenarios { run_command }

const saved_reports = embed "reports/"

pub fn saved_report(name: Str) -> Text {
  (_, bytes) = saved_reports.first_where(((file, _)) => file == "{name}.txt")
    else panic("reports/ has no {name}.txt")
  bytes.utf8_lossy()
}

// Surveys `photos`, which has to end with this exit code and nothing on standard error.
pub fn report_of(options: Str = "", exit_code: u8 = 0) -> Text {
  ran = run_command("photos {options}")
  expect ran.exit_code == exit_code and ran.stderr == ""
  ran.stdout
}

// The lines under the report's first one that has this text, as far as a blank line.
fn lines_under(report: Str, heading: Str) -> List<Text> {
  below = report.cut_text(heading).1 else return []
  below.cut_text("\n\n").0.lines()[1..].map(line => "{line.trim()}")
}

// Each pattern that's shown, after its count of names.
pub fn patterns_in(report: Str) -> List<Text> {
  lines_under(report, "what varies").map(line => line.words().list()[..2].join(" "))
}

pub fn misfits_in(report: Str) -> List<Text> { lines_under(report, " no pattern:") }

pub fn warnings_in(report: Str) -> List<Text> {
  report.lines().filter_map(line => "{try line.strip_prefix("Warning: ")}")
}

// Three pictures for each of 200 ads.
pub fn ad_pictures() -> List<Text> {
  List.filled_by(600, i => "ad{41_000 + i / 3}_{1 + i % 3}.jpg")
}

// Two pictures for each of this many ads, from 41,000.
pub fn pairs(ads: Int) -> List<Text> {
  List.filled_by(2 * ads, i => "{41_000 + i / 2}_{1 + i % 2}.jpg")
}

pub const by_31 = "foldersplit plan 1\nscheme remainder by 31\nlearned ad\{ad}_\{n}.jpg\n"

// The words of the table's row for a scheme, after its title.
pub fn row(output: Str, title: Str) -> Text {
  line = output.lines().first_where(line => line.starts_with("{title}  ")) else return "no such row"
  line[title.size..].words().list().join(" ")
}

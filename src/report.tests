// The report's warnings, on drawn styles of name.
import system { FakeDisk }
import unix { FileControl, FileInfo }
import ./drawn
import ./survey { Request }

with Fs, Disk, FileInfo, FileControl = FakeDisk.new()

// A number in a name that isn't the ad's.
type Extra = stamp | short_date | date | model | place_in_ad | constant | crossing | huge | hash

fn Extra.text(self, picture: Int) -> Text {
  match self {
    :stamp => "{1_712_300_001 + 41 * picture}"
    :short_date => "{250_501 + picture % 28}"
    :date => "{20_250_501 + picture % 28}"
    :model => "{300 + picture}"
    :place_in_ad => "{1 + picture % 3}"
    :constant => 20_000.zero_pad(5 + picture % 2)
    :crossing => "{9994 + picture}"  // It's long in just half of 12 names.
    :huge => "{100 + picture}000000000000000000"
    :hash => "ab{12_345 + picture}c0"
  }
}

type Extras = List<Extra> where it.size <= 2
type FirstAd = Int where 10_000 <= it <= 2_000_000
type NameCount = Int where 10 <= it <= 14

data Style { before: Extras, after: Extras, first_ad: FirstAd, name_count: NameCount }

fn Style.ad(self, picture: Int) -> Int { @first_ad + picture / 2 }

fn Style.names(self, ending: Str) -> List<Text> {
  List.filled_by(@name_count, picture => {
    before = @before.map(extra => "{extra.text(picture)}_").join("")
    after = @after.map(extra => "_{extra.text(picture)}").join("")
    "{before}{@ad(picture)}{after}{ending}"
  })
}

fn survey_of(names: [Text], given: List<Pattern> = []) -> Survey {
  for name in names { Fs.files["photos/{name}"] = [] }
  survey.run("photos", Request { given, limit: 100, arrival_count: none })
}

fn guess_warnings(found: Survey) -> List<Text> {
  write(found).lines().filter(line => line.contains(" is a guess")).map(line => "{line}")
}

test "no picture is read with the wrong ad unless the report doubts a pattern" (style: Style) {
  // An ad's number isn't long after a hash, so it's no rival.
  if style.before.has(:hash) { return }
  names = style.names(".jpg")
  found = survey_of(names)
  for picture, name in names {
    if patterns.read_name(found.census.patterns, name) is some((_, reading)) {
      expect reading.serial == style.ad(picture) or not guess_warnings(found).is_empty()
    }
  }
}

// A slow model of the rule for rivals, which works on the pattern's text.
fn model_warning(pattern: Pattern, names: [Text]) -> Text? {
  rows = names.filter(name => pattern.covers(name)).map(name => drawn.numbers_in(name))
  text = pattern.text()
  var pieces = text.split('{').map(piece => "{piece}")
  for place in 0..pieces.size - 1 {
    if not pieces[place + 1].starts_with("n}") { continue }
    if Set.of(rows.map(row => row[place].significant_digits())).size == 1 { continue }
    if rows.count(row => row[place].is_long()) <= rows.size / 2 { continue }
    for edit piece in pieces { piece = piece.replace("ad}", "n}") }
    pieces[place + 1] = pieces[place + 1].replace("n}", "ad}")
    return "Warning: {text} is a guess, and {pieces.join("\{")} may be right. Settle it with --pattern."
  }

  none
}

test "each learned pattern with a rival gets one warning, and no given one does" (
  first: Style,
  second: Style,
) {
  names = first.names(".jpg") + second.names(".png")
  found = survey_of(names)
  learned = found.census.patterns
  expect guess_warnings(found) == learned.filter_map(pattern => model_warning(pattern, names))

  given = learned.map(pattern => patterns.parse(pattern.text()))
  expect guess_warnings(survey_of(names, given)).is_empty()
}

test "a pattern in a warning is safe to print" {
  found = survey_of(List.filled_by(6, i => "\n\u{1b}{1_712_300_001 + i}_{46_000 + i / 2}.jpg"))
  replaced = "\u{fffd}\u{fffd}"
  expect guess_warnings(found) == [
    "Warning: {replaced}\{ad}_\{n}.jpg is a guess, and {replaced}\{n}_\{ad}.jpg may be right. Settle it with --pattern.",
  ]
}

test "warnings come in order after one blank line, with or without a recommendation" {
  restarting = List.filled_by(600, i => "202603{10 + i / 150}_{100 + i % 150}_{50_000 + i % 2}.jpg")
  stamped = List.filled_by(6, i => "a{100 + i}_{60_000 + i}_{70_000 + i}.png")
  for name in restarting + stamped + ["a9000000\n"] { Fs.files["photos/{name}"] = [] }
  limit = each(1, 10_000)
  text = write(survey.run("photos", Request { given: [], limit, arrival_count: none }))
  expect text.contains("\nRecommended: ") == (limit > 1)
  expect text.ends_with("""
    .

    Warning: the ads' numbers don't rise with their dates, so don't rely on the later figures.
    Warning: \{date}_\{ad}_\{n}.jpg is a guess, and \{date}_\{n}_\{ad}.jpg may be right. Settle it with --pattern.
    Warning: a\{ad}_\{n}_\{n}.png is a guess, and a\{n}_\{ad}_\{n}.png may be right. Settle it with --pattern.
    Warning: the later figures ignore ad numbers above 249, as in a9000000\u{fffd}.

    """)
}

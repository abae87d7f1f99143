// The report's warnings, on drawn styles of name.
import system { FakeDisk }
import unix { FileControl, FileInfo }
import ./drawn
import ./styles { RivalStyle }
import ./survey { Request }

with Fs, Disk, FileInfo, FileControl = FakeDisk.new()

fn survey_of(names: [Text], given: List<Pattern> = []) -> Survey {
  for name in names { Fs.files["photos/{name}"] = [] }
  survey.run("photos", Request { given, limit: 100, arrival_count: none })
}

fn guess_warnings(found: Survey) -> List<Text> {
  write(found).lines().filter(line => line.contains(" is a guess")).map(line => "{line}")
}

test "no picture is read with the wrong ad unless the report doubts a pattern" (style: RivalStyle) {
  // An ad's number isn't long after a hash, so it's no rival.
  if style.before.has(:hash) { return }
  names = style.names(".jpg")
  found = survey_of(names)
  for picture, name in names {
    if patterns.read_name(found.census.patterns, name) is some((_, reading)) {
      expect reading.serial == style.ad(picture) or not guess_warnings(found).is_empty()
    }
  }
}

// A slow model of the rule for rivals, which works on the pattern's text.
fn model_warning(pattern: Pattern, names: [Text]) -> Text? {
  rows = names.filter(name => pattern.covers(name)).map(name => drawn.numbers_in(name))
  text = pattern.text()
  var pieces = text.split('{').map(piece => "{piece}")
  for place in 0..pieces.size - 1 {
    if not pieces[place + 1].starts_with("n}") { continue }
    if Set.of(rows.map(row => row[place].significant_digits())).size == 1 { continue }
    if rows.count(row => row[place].is_long()) <= rows.size / 2 { continue }
    for edit piece in pieces { piece = piece.replace("ad}", "n}") }
    pieces[place + 1] = pieces[place + 1].replace("n}", "ad}")
    return "Warning: {text} is a guess, and {pieces.join("\{")} may be right. Settle it with --pattern."
  }

  none
}

test "each learned pattern with a rival gets one warning, and no given one does" (
  first: RivalStyle,
  second: RivalStyle,
) {
  names = first.names(".jpg") + second.names(".png")
  found = survey_of(names)
  learned = found.census.patterns
  expect guess_warnings(found) == learned.filter_map(pattern => model_warning(pattern, names))

  given = learned.map(pattern => patterns.parse(pattern.text()))
  expect guess_warnings(survey_of(names, given)).is_empty()
}

test "a pattern in a warning is safe to print" {
  found = survey_of(List.filled_by(6, i => "\n\u{1b}{1_712_300_001 + i}_{46_000 + i / 2}.jpg"))
  replaced = "\u{fffd}\u{fffd}"
  expect guess_warnings(found) == [
    "Warning: {replaced}\{ad}_\{n}.jpg is a guess, and {replaced}\{n}_\{ad}.jpg may be right. Settle it with --pattern.",
  ]
}

test "warnings come in order after one blank line, with or without a recommendation" {
  restarting = List.filled_by(600, i => "202603{10 + i / 150}_{100 + i % 150}_{50_000 + i % 2}.jpg")
  stamped = List.filled_by(6, i => "a{100 + i}_{60_000 + i}_{70_000 + i}.png")
  for name in restarting + stamped + ["a9000000\n"] { Fs.files["photos/{name}"] = [] }
  limit = each(1, 10_000)
  text = write(survey.run("photos", Request { given: [], limit, arrival_count: none }))
  expect text.contains("\nRecommended: ") == (limit > 1)
  expect text.ends_with("""
    .

    Warning: the ads' numbers don't rise with their dates, so don't rely on the later figures.
    Warning: \{date}_\{ad}_\{n}.jpg is a guess, and \{date}_\{n}_\{ad}.jpg may be right. Settle it with --pattern.
    Warning: a\{ad}_\{n}_\{n}.png is a guess, and a\{n}_\{ad}_\{n}.png may be right. Settle it with --pattern.
    Warning: the later figures ignore ad numbers above 249, as in a9000000\u{fffd}.

    """)
}

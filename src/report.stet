// Words a survey for the person who runs it.
import printf
import system
import unicode
import ./advice { Advice, Outcome }
import ./arrivals { Arrivals }
import ./census { Census }
import ./patterns { Pattern }
import ./schemes { Scheme }
import ./survey { Survey }
import ./tallies { Spread }

// Anyone who can upload a picture may have chosen its name, so it mustn't reach a terminal as it
// is.
fn printable(name: [u8]) -> Text { printf.replace_control_chars(system.decode_file_name(name)) }

fn heading(found: Survey) -> Text {
  examined = "Examined {found.census.examined.with_noun("name")}"
  if found.subfolders == 0 { return "{examined}.\n" }
  "{examined}, and skipped {found.subfolders.with_noun("subfolder")}.\n"
}

fn pattern_table(found: Survey) -> Text {
  if found.census.patterns.is_empty() { return "No pattern was found.\n" }
  var rows: List<List<Text>> = [["names", "pattern", "what varies (#)"]]
  for index, pattern in found.census.patterns {
    count = found.census.pattern_counts[index]
    rows.push([count.with_commas(), pattern.text(), found.masks[index]])
  }

  unicode.format_table(rows, [:right])
}

fn misfit_list(census: Census) -> Text {
  if census.misfits == 0 { return "Every name fits a pattern.\n" }
  var text = "{census.misfits.with_noun("name fits", "names fit")} no pattern:\n"
  for name in census.misfit_examples { text.add("  {printable(name)}\n") }
  more = census.misfits - census.misfit_examples.size
  if more > 0 { text.add("  and {more.with_commas()} more\n") }
  text
}

fn projection(coming: Arrivals) -> Text {
  var text = "Later means after {coming.pictures.with_noun("more picture")}, "
  text.add("for about {coming.ads.with_noun("ad")}.\n")
  text.add("Their numbers rise by {coming.step} from {coming.newest}.\n")
  if coming.pace is some(pace) {
    text.add("They come at {pace.pictures.with_noun("picture")} in {pace.days.with_noun("day")}, ")
    text.add("after {pace.last_date}.\n")
  }

  text
}

fn scheme_table(advice: Advice) -> Text {
  var rows: List<List<Text>> = [
    ["", "", "empty", "fullest", "empty", "fullest", "most new"],
    ["scheme", "folders", "now", "now", "later", "later", "in one", "verdict"],
  ]
  for outcome in advice.outcomes {
    now = outcome.now()
    later = outcome.later()
    numbers = [
      now.folders,
      now.empty,
      now.most_files,
      later.empty,
      later.most_files,
      outcome.most_arriving(),
    ]
    cells = numbers.map(number => number.with_commas())
    rows.push([outcome.tally.scheme.title()] + cells + ["{outcome.verdict(advice.limit).words}"])
  }

  "Schemes use the ad's number or date. A folder is overfull above {advice.limit.with_noun("file")}.\n"
    + unicode.format_table(rows, [:left, :right, :right, :right, :right, :right, :right])
}

fn fill(scheme: Scheme, spread: Spread) -> Text {
  "{spread.folders.with_noun("folder")}, {spread.empty.with_commas()} empty. "
    + "The fullest is {scheme.folder(spread.fullest_bucket)}/, with {spread.most_files.with_noun("file")}."
}

fn recommendation(found: Survey, outcome: Outcome) -> Text {
  claim result.starts_with("Recommended: {outcome.tally.scheme.title()}\n")
  claim if found.advice is some(judged) and judged.named is not none {
    result.ends_with(
      "  Chosen with --scheme. Its verdict: {outcome.verdict(judged.limit).words}.\n"
    )
  }

  scheme = outcome.tally.scheme
  var text = "Recommended: {scheme.title()}\n"
  text.add("  Now: {fill(scheme, outcome.now())}\n")
  text.add("  Later: {fill(scheme, outcome.later())}\n")
  if found.example is some(name) {
    bucket = scheme.bucket(patterns.read_name(found.census.patterns, name)?.1)
    text.add("  For example, {printable(name)} goes in {scheme.folder(bucket)}/.\n")
  }

  if found.census.misfits > 0 { text.add("  Names that fit no pattern go in other/.\n") }
  if found.advice is some(advice) and advice.named is not none {
    text.add("  Chosen with --scheme. Its verdict: {outcome.verdict(advice.limit).words}.\n")
  }

  text
}

const no_ad_found = "No scheme is recommended, since no ad's number was found. Try --pattern.\n"

// Gives the first reason that applies, for a survey that recommends nothing.
fn why_not_recommended(found: Survey) -> Text {
  advice = found.advice else {
    if found.census.misfits == found.census.examined { return no_ad_found }
    return "No scheme is recommended, since too few names fit a pattern to project from. Try --pattern.\n"
  }

  if advice.named is some(scheme) and advice.refusal() is some(refusal) {
    return "No scheme is recommended, since {scheme.title()} {refusal.words}.\n"
  }

  // Only the misfits can stand in the way of a scheme that was picked.
  if advice.pick is not none {
    return "No scheme is recommended, since most names fit no pattern. Try --pattern.\n"
  }

  if found.census.misfits > advice.limit {
    return "No scheme is recommended, since the names that fit no pattern would overfill other/.\n"
      + "Clear them out, describe them with --pattern, or raise --limit.\n"
  }

  "No scheme is recommended, since each overfills a folder or may split an ad. Try a higher --limit.\n"
}

fn conclusion(found: Survey) -> Text {
  // It names the chosen scheme, or says that there's none.
  claim if found.chosen() is some(outcome) {
    result.starts_with("Recommended: {outcome.tally.scheme.title()}\n")
  } else {
    result.starts_with("No scheme is recommended")
  }

  // No scheme is recommended when most names fit no pattern.
  claim if found.census.misfits > found.census.picture_count() {
    result.starts_with("No scheme is recommended")
  }

  claim if result == no_ad_found { found.census.picture_count() == 0 }

  outcome = found.recommended() else return why_not_recommended(found)
  recommendation(found, outcome)
}

const date_warning =
  "Warning: the ads' numbers don't rise with their dates, so don't rely on the later figures.\n"

fn rival_warning(guess: Pattern, rival: Pattern) -> Text {
  doubt = printf.replace_control_chars("{guess.text()} is a guess, and {rival.text()} may be right")
  "Warning: {doubt}. Settle it with --pattern.\n"
}

fn ignored_warning(newest: Int, name: [u8]) -> Text {
  "Warning: the later figures ignore ad numbers above {newest}, as in {printable(name)}.\n"
}

// One line for each doubt.
fn warnings(found: Survey) -> Text {
  claim if found.is_out_of_date_order { result.starts_with(date_warning) }
  claim if found.advice?.coming.newest is some(newest) and found.census.has_ad_above(newest) {
    result.ends_with(ignored_warning(newest, found.census.highest_name))
  }

  var text = ""
  if found.is_out_of_date_order { text.add(date_warning) }
  for pattern in found.census.patterns {
    if pattern.rival() is some(rival) { text.add(rival_warning(pattern, rival)) }
  }

  if found.advice?.coming.newest is some(newest)
      and found.census.highest_ad is some(highest)
      and highest > newest {
    text.add(ignored_warning(newest, found.census.highest_name))
  }

  text
}

pub fn write(found: Survey) -> Text {
  // Unless the folder is empty, the report ends with its conclusion and any warnings.
  claim if found.census.examined > 0 {
    if warnings(found).is_empty() {
      result.ends_with("\n{conclusion(found)}")
    } else {
      result.ends_with("\n{conclusion(found)}\n{warnings(found)}")
    }
  }

  // If the projection starts below an ad number that was counted, the report says so.
  claim if found.advice?.coming.newest is some(newest) and found.census.has_ad_above(newest) {
    result.contains("Warning: the later figures ignore ad numbers above {newest}, as in ")
  }

  if found.census.examined == 0 { return "{heading(found)}There's nothing to divide.\n" }
  var sections: List<Text> = [heading(found), pattern_table(found), misfit_list(found.census)]
  if found.advice is some(advice) {
    sections.extend([projection(advice.coming), scheme_table(advice)])
  }

  sections.push(conclusion(found))
  doubts = warnings(found)
  if not doubts.is_empty() { sections.push(doubts) }
  sections.join("\n")
}

// Words a survey for the person who runs it.
import printf
import system
import unicode
import ./arrivals { Arrivals }
import ./census { Census }
import ./survey { Survey }
import ./tallies

// Anyone who can upload a picture may have chosen its name, so it mustn't reach a terminal as it
// is.
fn printable(name: [u8]) -> Text { printf.replace_control_chars(system.decode_file_name(name)) }

fn heading(found: Survey) -> Text {
  examined = "Examined {found.census.examined.with_noun("name")}"
  if found.subfolders == 0 { return "{examined}.\n" }
  "{examined}, and skipped {found.subfolders.with_noun("subfolder")}.\n"
}

fn pattern_table(found: Survey) -> Text {
  if found.census.patterns.is_empty() { return "No pattern was found.\n" }
  var rows: List<List<Text>> = [["names", "pattern", "what varies (#)"]]
  for index, pattern in found.census.patterns {
    count = found.census.pattern_counts[index]
    rows.push([count.with_commas(), pattern.text(), found.masks[index]])
  }

  unicode.format_table(rows, [:right])
}

fn misfit_list(census: Census) -> Text {
  if census.misfits == 0 { return "Every name fits a pattern.\n" }
  var text = "{census.misfits.with_noun("name fits", "names fit")} no pattern:\n"
  for name in census.misfit_examples { text.add("  {printable(name)}\n") }
  more = census.misfits - census.misfit_examples.size
  if more > 0 { text.add("  and {more.with_commas()} more\n") }
  text
}

fn projection(coming: Arrivals) -> Text {
  var text = "Later means after {coming.pictures.with_noun("more picture")}, "
  text.add("for about {coming.ads.with_noun("ad")}.\n")
  text.add("Their numbers rise by {coming.step} from {coming.newest}.\n")
  if coming.pace is some(pace) {
    text.add("They come at {pace.pictures.with_noun("picture")} in {pace.days.with_noun("day")}, ")
    text.add("from {pace.last_date} on.\n")
  }

  text
}

fn scheme_table(census: Census) -> Text {
  var rows: List<List<Text>> = [["scheme", "folders", "empty", "fullest"]]
  for tally in census.tallies {
    now = tallies.spread(tally.scheme, tally.counts)
    numbers = [now.folders, now.empty, now.most_files].map(number => number.with_commas())
    rows.push([tally.scheme.title()] + numbers)
  }

  unicode.format_table(rows, [:left, :right, :right, :right])
}

pub fn write(found: Survey) -> Text {
  if found.census.examined == 0 { return heading(found) }
  var sections: List<Text> = [heading(found), pattern_table(found), misfit_list(found.census)]
  if found.coming is some(coming) {
    sections.extend([projection(coming), scheme_table(found.census)])
  }

  sections.join("\n")
}

// A plan is a decision that's kept: one scheme, and the patterns that names are read by.
import ./escapes { plain_in_pattern }
import ./patterns { Pattern }
import ./schemes { Scheme }
import ./survey { Survey }

const first_line = "foldersplit plan 1"

pub data Plan { scheme: Scheme, patterns: List<Pattern> }
  where patterns.all(pattern => pattern.origin is not :contested(_))

fn Plan.bucket_for(self, name: [u8]) -> Int {
  // Only a given pattern places a name by a short number or a date that's beside a long number.
  claim result == schemes.other
    or (patterns.read_name(@patterns, name) is some((index, picture))
      and result == @scheme.bucket(picture)
      and (@patterns[index].origin is :given or not @patterns[index].overlooks_long_number(name)))

  @scheme.bucket(patterns.read_name(@patterns, name)?.1)
}

// The name's folder, with a slash at its end.
pub fn Plan.folder_for(self, name: [u8]) -> Text { "{@scheme.folder(@bucket_for(name))}/" }

// The survey's recommendation, unless it has none or a pattern is in doubt.
pub fn of_survey(found: Survey) -> Plan? {
  claim (result is none)
    == (found.chosen() is none
      or any pattern in found.census.patterns { pattern.origin is :contested(_) })
  claim if result is some(plan) {
    plan.scheme == found.chosen()?.tally.scheme and plan.patterns == found.census.patterns
  }

  if found.has_rival() { return none }
  outcome = try found.recommended()
  Plan { scheme: outcome.tally.scheme, patterns: found.census.patterns }
}

// A survey's plan sends each name that was examined to the bucket that it was counted in.
pub proof fn plan_keeps_to_survey(found: Survey) {
  claim if of_survey(found) is some(plan) and found.chosen() is some(outcome) {
    every bucket, count in outcome.tally.counts {
      count == found.census.entries.count(entry => plan.bucket_for(entry.name) == bucket)
    }
  }

  // It never separates two of those names that have the same ad number.
  claim if of_survey(found) is some(plan) {
    every first in found.census.entries {
      every second in found.census.entries {
        if first.picture?.serial == second.picture?.serial {
          plan.bucket_for(first.name) == plan.bucket_for(second.name)
        }
      }
    }
  }

  survey.chosen_scheme_is_safe(found)
  if of_survey(found) is some(plan) and found.chosen() is some(outcome) {
    prove every entry in found.census.entries {
      plan.bucket_for(entry.name) == outcome.tally.scheme.bucket(entry.picture)
    }
  }
}

pub fn write(plan: Plan) -> Text {
  claim read(result) returns read_back and read_back == plan

  var text = "{first_line}\nscheme {plan.scheme.title()}\n"
  for pattern in plan.patterns {
    kind = if pattern.origin is :given { "given" } else { "learned" }
    text.add("{kind} {pattern.text_with(literal => escapes.escape(literal, plain_in_pattern))}\n")
  }

  // A plan that read back differently would send pictures where the site can't find them.
  read_back = read(text) catch e { panic("line {e.number} of a new plan is malformed") }
  if read_back != plan { panic("a new plan reads back differently") }
  text
}

pub data BadLine { number: Int, problem: Text }

// The line with this number, counting from 1. The last piece is what follows the last newline.
fn line_at(pieces: [List<u8>], number: Int) -> Text {
  piece = pieces[number - 1]
  if number == pieces.size {
    problem = if piece.is_empty() { "it's missing" } else { "it doesn't end with a newline" }
    fail BadLine { number, problem }
  }

  // No line may have a byte outside ASCII, so whatever replaces one is refused too.
  piece.utf8_lossy()
}

fn read_pattern(line: Str, number: Int) -> Pattern {
  (kind, rest) = line.cut(' ')
  if kind is not "learned" | "given" {
    fail BadLine { number, problem: "it has to begin with learned or given" }
  }

  patterns.parse_with(
    rest else "",
    if kind == "given" { :given } else { :learned },
    literal => escapes.unescape(literal, plain_in_pattern),
  ) catch e {
    fail BadLine { number, problem: e.message }
  }
}

// Fails at the first line that's bad or missing.
pub fn read(bytes: [u8]) -> Plan {
  pieces: List<List<u8>> = bytes.split('\n').map(piece => copy piece)
  if line_at(pieces, 1) != first_line {
    fail BadLine { number: 1, problem: "it has to be {first_line}" }
  }

  scheme = schemes.from_title(line_at(pieces, 2).strip_prefix("scheme ") else "")
    else fail BadLine { number: 2, problem: "it has to be scheme, and a title from the table" }
  line_count = pieces.size - if bytes.ends_with("\n") { 1 } else { 0 }
  var known = List<Pattern>()
  for number in 3..=max(line_count, 3) { known.push(read_pattern(line_at(pieces, number), number)) }
  Plan { scheme, patterns: known }
}

// A plan is a decision that's kept: one scheme, and the patterns that names are read by.
import ./escapes { plain_in_pattern }
import ./patterns { Pattern }
import ./schemes { Scheme }
import ./survey { Survey }

const first_line = "foldersplit plan 1"

pub data Plan { scheme: Scheme, patterns: List<Pattern> }

// The survey's recommendation, unless it has none or a pattern is in doubt.
pub fn of_survey(found: Survey) -> Plan? {
  claim (result is none)
    == (found.chosen() is none or any rival in found.rivals { rival is not none })
  claim if result is some(plan) {
    plan.scheme == found.chosen()?.tally.scheme and plan.patterns == found.census.patterns
  }

  if found.has_rival() or found.census.is_mostly_misfits() { return none }
  advice = try found.advice
  Plan { scheme: advice.outcomes[try advice.best].tally.scheme, patterns: found.census.patterns }
}

pub fn write(plan: Plan) -> Text {
  var text = "{first_line}\nscheme {plan.scheme.title()}\n"
  for pattern in plan.patterns {
    kind = if pattern.is_given { "given" } else { "learned" }
    text.add("{kind} {pattern.text_with(literal => escapes.escape(literal, plain_in_pattern))}\n")
  }

  text
}

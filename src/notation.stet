// How a pattern is written, as in `ad{ad}_{n}.jpg`, and read back.
part of patterns

fn Gap.text_with(self, write_literal: fn([u8]) -> Text) -> Text {
  match self {
    :fixed(bytes) => write_literal(bytes)
    :any_text => "*"
  }
}

pub fn Gap.text(self) -> Text { @text_with(bytes => system.decode_file_name(bytes)) }

pub fn Pattern.text_with(self, write_literal: fn([u8]) -> Text) -> Text {
  @fields.map(field => "{field.before.text_with(write_literal)}\{{field.role.name}}").join("")
    + @ending.text_with(write_literal)
}

pub fn Pattern.text(self) -> Text { @text_with(bytes => system.decode_file_name(bytes)) }

pub table BadPattern | message: Str {
  unknown_field      | "it has a field that isn't ad, n, date, year, month or day"
  digit              | "it has a digit, where it needs \{n}"
  partial_star       | "a * has to be all of the text before, between or after its fields"
  touching_fields    | "its fields need text between them"
  not_one_ad         | "it needs exactly one \{ad}"
  broken_date        | "its date has to be one \{date}, or one each of \{year}, \{month} and \{day}"
  bad_escape         | "a backslash, a lone } or a byte that isn't printable ASCII needs an escape, like \\x5c"
}

fn parse_gap(text: Str, read_literal: fn(Str) -> List<u8>?) -> Gap {
  if text == "*" { return :any_text }
  if text.has('*') { fail BadPattern.partial_star }
  bytes = read_literal(text) else fail BadPattern.bad_escape
  if bytes.find_in(digits) is not none { fail BadPattern.digit }
  :fixed(bytes)
}

// Reads a pattern in the form that `Pattern.text_with` writes.
pub fn parse_with(text: Str, origin: Origin, read_literal: fn(Str) -> List<u8>?) -> Pattern {
  var fields = List<Field>(), rest = text
  while rest.cut('{') is (before, some(opened)) {
    (word, some(after)) = opened.cut('}') else fail BadPattern.unknown_field
    role = Role.from_name(word) else fail BadPattern.unknown_field
    if before.is_empty() and not fields.is_empty() { fail BadPattern.touching_fields }
    fields.push(Field { before: parse_gap(before, read_literal), role })
    rest = after
  }

  if fields.count(field => field.role is :ad) != 1 { fail BadPattern.not_one_ad }
  date_roles = fields.filter(field => field.role is not :ad | :n).map(field => field.role.name)
  if date_roles.sorted().join(" ") is not "" | "date" | "day month year" {
    fail BadPattern.broken_date
  }

  Pattern { fields, ending: parse_gap(rest, read_literal), origin }
}

// Reads a pattern that the user gave, in the form that `Pattern.text` writes.
pub fn parse(text: Str) -> Pattern {
  parse_with(text, :given, literal => system.raw_name_bytes(literal))
}

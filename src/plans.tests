import ./patterns { Field, Gap, Origin }

const heading = "foldersplit plan 1\nscheme last digit\n"

fn first_bad_line(text: [u8]) -> Int? {
  _ = read(text) catch e { return e.number }
  none
}

test "a plan may mix both kinds of pattern" {
  plan = read(heading + "given x \{ad}\nlearned *\{ad}\\x2a\n")
  expect plan.scheme == :suffix(1)
  expect plan.patterns == [
    patterns.parse(`x {ad}`),
    Pattern {
      fields: [Field { before: :any_text, role: :ad }],
      ending: :fixed(['*']),
      origin: :learned,
    },
  ]
}

test "a missing line is reported" {
  expect first_bad_line("") == 1
  expect first_bad_line("foldersplit plan 1\n") == 2
  expect first_bad_line(heading) == 3
}

test "a plan that's cut off inside a line is refused at that line" {
  text = heading + "learned \{ad}_\{n}.jpg\ngiven \{ad}.png\n"
  cut = text[..each(1..text.size)]
  if not cut.ends_with("\n") { expect first_bad_line(cut) == cut.count("\n") + 1 }
}

test "a wrong first line is reported, whatever follows" {
  line = each(
    "",
    "foldersplit plan 2",
    "foldersplit plan 1 ",
    "foldersplit plan 1\r",
    "\u{feff}foldersplit plan 1",
  )
  expect first_bad_line("{line}\nscheme none\n") == 1
}

test "a wrong scheme is reported, whatever follows" {
  line = each("", "scheme", "last digit", "scheme  last digit", "scheme remainder by 031")
  expect first_bad_line("foldersplit plan 1\n{line}\ngiven") == 2
}

test "a wrong pattern is reported, whatever follows" {
  line = each(
    "",
    "given",
    "given ",
    `{ad}`,
    `guessed {ad}`,
    `given {n}_{n}.jpg`,
    `learned {ad}{n}`,
    `given a*{ad}`,
    `given v2_{ad}`,
    `given v\x32_{ad}`,
    `given {ad}\x2`,
    `given {ad}}`,
    `given é{ad}`,
    "given \{ad}\r",
    `given \x7bad\x7d`,
    `given {\x61d}`,
    "scheme last digit",
  )
  expect first_bad_line("{heading}given \{ad}\n{line}\ngiven") == 4
}

expect first_bad_line(concat([heading, `given {ad}`, [0xff, '\n']])) == 3

test "any bytes are read or refused" (tail: List<u8>) {
  text = concat([each("", heading, "{heading}given \{ad}"), tail])
  if first_bad_line(text) is some(number) {
    expect 1 <= number <= text.count(byte => byte == '\n') + 1
  }
}

// Bytes that mean something in a plan are drawn as often as all the others.
type Byte = special(u8) | ordinary(u8)

fn gap_of(drawn: List<Byte>?) -> Gap {
  bytes = drawn else return :any_text
  special = "*\{}\\x \n\r".bytes
  text = bytes.map(byte => match byte {
    :special(at) => special[Int(at) % special.size]
    :ordinary(value) => value
  })

  :fixed(text.filter(byte => not byte.is_digit()))
}

test "a plan reads back as it was, whatever its patterns' text" (
  first: List<Byte>?,
  between: List<Byte>?,
  last: List<Byte>?,
  is_given: Bool,
  choice: u8,
) {
  middle = if gap_of(between) == :fixed([]) { Gap.fixed(['_']) } else { gap_of(between) }
  fields: List<Field> = [
    Field { before: gap_of(first), role: :date },
    Field { before: middle, role: :ad },
  ]
  origin: Origin = if is_given { :given } else { :learned }
  plan = Plan {
    scheme: schemes.all()[Int(choice) % schemes.all().size],
    patterns: [Pattern { fields, ending: gap_of(last), origin }, patterns.parse(`{ad}`)],
  }

  expect read(write(plan)) == plan
}

// What it means for a name to match a pattern, for the claims. A name's numbers have places from
// 0, and each has a gap before it.
part of patterns

// Where the run of digits, or of other bytes, that starts at `from` ends.
spec fn run_end(name: [u8], from: Int, of_digits: Bool) -> Int {
  require 0 <= from <= name.size
  decreases name.size - from
  claim from <= result <= name.size
  claim every at in from..result { name[at].is_digit() == of_digits }
  claim result == name.size or name[result].is_digit() != of_digits

  if from == name.size or name[from].is_digit() != of_digits { return from }
  run_end(name, from + 1, of_digits)
}

spec fn gap_start(name: [u8], place: Int) -> Int {
  claim 0 <= result <= name.size
  claim result == 0 or result == name.size or not name[result].is_digit()

  if place <= 0 { return 0 }
  run_end(name, run_end(name, gap_start(name, place - 1), false), true)
}

spec fn number_start(name: [u8], place: Int) -> Int { run_end(name, gap_start(name, place), false) }

spec fn gap_at(name: [u8], place: Int) -> [u8] {
  name[gap_start(name, place)..number_start(name, place)]
}

// It's empty if the name has no number at this place.
spec fn number_at(name: [u8], place: Int) -> [u8] {
  start = number_start(name, place)
  name[start..run_end(name, start, true)]
}

spec fn Gap.matches(self, text: [u8]) -> Bool {
  if self is :fixed(expected) { text == expected } else { true }
}

spec fn Field.matches(self, name: [u8], place: Int) -> Bool {
  width = number_at(name, place).size
  @before.matches(gap_at(name, place)) and match @role {
    :ad | :n => width > 0
    :date => width == 8 or width == 12 or width == 14
    :year => width == 4
    :month | :day => width == 1 or width == 2
  }
}

spec fn Pattern.matches_first(self, name: [u8], count: Int) -> Bool {
  count <= @fields.size and every place in 0..count { @fields[place].matches(name, place) }
}

pub spec fn Pattern.matches_whole(self, name: [u8]) -> Bool {
  @matches_first(name, @fields.size)
    and number_start(name, @fields.size) == name.size
    and @ending.matches(gap_at(name, @fields.size))
}

spec fn Pattern.ad_place(self) -> Int { @fields.find_where(field => field.role is :ad) else 0 }

// The ad's number, or none if the name doesn't match that far, or the number needs over 63 bits.
pub spec fn Pattern.ad_number(self, name: [u8]) -> Int? {
  if not @matches_first(name, @ad_place() + 1) { return none }
  number = try parsed_int(number_at(name, @ad_place()))
  if number < 1 << 63 { number } else { none }
}

spec fn is_long_at(name: [u8], start: Int) -> Bool {
  0 <= start < name.size
    and (start == 0 or not name[start - 1].is_digit())
    and name[start].is_digit()
    and parsed_int(name[start..run_end(name, start, true)]) is some(value)
    and value >= 10_000
    and not hashes.is_in_or_after(name, start)
}

spec fn is_real_day(number: [u8]) -> Bool {
  number.size == 8
    and parsed_int(number[..4]) is some(year)
    and parsed_int(number[4..6]) is some(month)
    and parsed_int(number[6..8]) is some(day)
    and 1970 <= year <= 2069
    and 1 <= month <= 12
    and 1 <= day <= 31
    and time.Date.of(year, month, day) is not none
}

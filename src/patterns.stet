// A name is a row of numbers with text around them. A pattern, such as `ad{ad}_{n}.jpg`, says what
// that text is and what each number means.
part matching, notation

import system
import time
import ./hashes
import ./pictures { Picture, Serial }

const digits = ascii_set("0123456789")
const lowest_long = 10_000

// What a number means. `n` is any number that the survey has no use for.
pub type Role = ad | n | date | year | month | day

// A date is YYYYMMDD, and may run on into the time of day.
pub table can_have_width(role: Role, width: Int) -> Bool {
  :ad or :n      | _             => true
  :date          | 8 or 12 or 14 => true
  :year          | 4             => true
  :month or :day | 1 or 2        => true
  _              | _             => false
}

// The text before, between or after numbers, which has no digits.
pub type Gap = fixed(List<u8>) | any_text

pub data Field { before: Gap, role: Role }

// A pattern is given by the user, or learned. A learned one that has a rival is `contested`.
pub type Origin = given | learned | contested

pub data Pattern { fields: List<Field>, ending: Gap, origin: Origin }
  where fields.count(field => field.role is :ad) == 1

// A name that matches a pattern as far as its ad's number. If it isn't whole, it differs after
// that.
pub data Fit {
  picture: Picture,
  is_whole: Bool,
  matched_fields: Size,
  fixed_bytes: Size,
  ad_start: Size,
}

// Where the text that starts at `at` ends.
pub fn gap_end(name: [u8], at: Int) -> Int { at + name[at..].find_in_or_end(digits) }

// Where the number that starts at `at` ends.
pub fn number_end(name: [u8], at: Int) -> Int { name.skip(at, digits) }

// Whether the number that starts at `at` is 10,000 or more, and isn't inside or after a hash.
pub fn is_long(name: [u8], at: Int) -> Bool {
  require 0 <= at < name.size and name[at].is_digit()
  claim if at == 0 or not name[at - 1].is_digit() { result == is_long_at(name, at) }

  is_short = name[at..number_end(name, at)].to_int() is some(value) and value < lowest_long
  not is_short and not hashes.begins_by(name, at)
}

// Whether any number that starts after the byte at `at` is long.
fn has_long_number_after(name: [u8], at: Size) -> Bool {
  claim result == has_long_after(name, at)

  for start in at + 1..name.size {
    if name[start].is_digit() and not name[start - 1].is_digit() and is_long(name, start) {
      return true
    }
  }

  false
}

fn short_value(number: [u8]) -> Int { number.to_int() else panic("a few digits fit in an Int") }

// The year, month and day in a number that's wide enough for a date.
fn date_parts(number: [u8]) -> (Int, Int, Int) {
  require number.size >= 8

  (short_value(number[..4]), short_value(number[4..6]), short_value(number[6..8]))
}

// Whether the number is eight digits that give a real day, in a year that a picture could be from.
pub fn is_day(number: [u8]) -> Bool {
  claim result == is_real_day(number)

  if number.size != 8 { return false }
  (year, month, day) = date_parts(number)
  pictures.first_year <= year <= pictures.last_year and time.Date.of(year, month, day) is not none
}

fn Gap.accepts(self, text: [u8]) -> Bool {
  match self {
    :fixed(expected) => text == expected[..]
    :any_text => true
  }
}

// Whether the name has this number in it, and not as the tail of another, before any hash begins.
spec fn is_before_hashes(name: [u8], serial: Int) -> Bool {
  any start in 0..name.size {
    name[start..number_end(name, start)].to_int() == serial
      and (start == 0 or not name[start - 1].is_digit())
      and not hashes.is_in_or_after(name, start)
  }
}

// Whatever follows the ad's number may differ from the pattern, so that an unusual picture, such as
// ad12_plan.png, still goes with the rest of its ad. But a number that's inside or after a hash
// may match by chance, so it's read only if the user's own pattern matches the whole name.
// `read_name` may still refuse a doubtful match. That isn't done here, since learning needs to see
// which number a pattern would read.
pub fn Pattern.fit(self, name: [u8]) -> Fit? {
  // It reads the number at the ad's place, and refuses only the names that don't match.
  claim result?.picture.serial == @ad_number(name)
  claim if result is some(fit) { fit.is_whole == @matches_whole(name) }
  claim if result is some(fit) { fit.ad_start == number_start(name, @ad_place()) }
  claim if result is some(fit) {
    @matches_first(name, fit.matched_fields) and not @matches_first(name, fit.matched_fields + 1)
  }

  claim if result is some(fit) {
    (@origin is :given and fit.is_whole) or is_before_hashes(name, fit.picture.serial)
  }

  var at = 0, matched = 0, fixed_bytes = 0
  var serial: Serial? = none, serial_start = 0
  var year = 0, month = 0, day = 0  // These make no date until they're all set.
  for place, field in @fields {
    invariant matched == place and at == gap_start(name, place) and @matches_first(name, place)
    invariant (serial is none) == (place <= @ad_place())
    invariant if serial is some(value) {
      serial_start == number_start(name, @ad_place())
        and parsed_int(number_at(name, @ad_place())) == value
    }

    start = gap_end(name, at)
    end = number_end(name, start)
    prove start == number_start(name, place)
    prove end == run_end(name, start, true)
    prove (field.role is :ad) == (place == @ad_place())
    if start == end or not field.before.accepts(name[at..start]) { break }
    number = name[start..end]
    if not can_have_width(field.role, number.size) { break }
    match field.role {
      :ad => (serial, serial_start) = (Serial.of(try number.to_int()), start)
      :n => {}
      :date => (year, month, day) = date_parts(number)
      :year => year = short_value(number)
      :month => month = short_value(number)
      :day => day = short_value(number)
    }

    if field.before is :fixed(text) { fixed_bytes += text.size }
    matched += 1
    at = end
  }

  is_whole =
    matched == @fields.size and gap_end(name, at) == name.size and @ending.accepts(name[at..])
  picture = Picture { serial: try serial, date: time.Date.of(year, month, day) }
  if not (@origin is :given and is_whole) and hashes.begins_by(name, serial_start) { return none }
  Fit { picture, is_whole, matched_fields: matched, fixed_bytes, ad_start: serial_start }
}

pub fn Pattern.fits_whole(self, name: [u8]) -> Bool { @fit(name) is some(fit) and fit.is_whole }

// A short number with a long one after it may be a size or a model, as in 800x600_41007_1.jpg.
fn Fit.has_likelier_ad(self, name: [u8]) -> Bool {
  @picture.serial < lowest_long and has_long_number_after(name, @ad_start)
}

// Whether the name has a long number that isn't a date, given how many of the fields it matches.
fn Pattern.has_long_non_date(self, name: [u8], matched_fields: Size) -> Bool {
  claim if @matches_first(name, matched_fields) and not @matches_first(name, matched_fields + 1) {
    result == any place in 0..name.size { @has_likely_ad_at(name, place) }
  }

  var at = 0
  for place in 0..name.size {
    invariant at == gap_start(name, place)
    invariant if @matches_first(name, matched_fields) {
      every earlier in 0..place { not @has_likely_ad_at(name, earlier) }
    }

    start = gap_end(name, at)
    prove start == number_start(name, place)
    if start == name.size {
      prove every later in place..name.size { number_start(name, later) == name.size }
      break
    }

    at = number_end(name, start)
    prove at == run_end(name, start, true)
    if place < matched_fields and @fields[place].role is :date { continue }
    if is_long(name, start) and not is_day(name[start..at]) { return true }
  }

  false
}

// A guess that suits most names may land on a picture's place or a date in others, as
// `{ad}_{n}.jpg` does in 20250101_41007.jpg. If it has a rival, the report asks the user instead.
fn Pattern.is_wrong_guess(self, name: [u8], fit: Fit) -> Bool {
  claim if @fit(name) == fit {
    result == (@origin is :learned and @overlooks_long_number(name))
  }

  @origin is :learned
    and (fit.picture.serial < lowest_long
      or is_day(name[fit.ad_start..number_end(name, fit.ad_start)]))
    and @has_long_non_date(name, fit.matched_fields)
}

// Whether the name matches all of the pattern, and `read_name` wouldn't refuse it.
pub fn Pattern.reads_whole(self, name: [u8]) -> Bool {
  @fit(name) is some(fit) and fit.is_whole and not @is_wrong_guess(name, fit)
}

// Returns the position of the pattern that reads the name, and what it says. Of the matches that
// aren't in doubt, that's the first whole one, or else the one whose fixed text matches the most.
pub fn read_name(patterns: [Pattern], name: [u8]) -> (Int, Picture)? {
  claim never allocates

  claim if result is some((index, _)) { 0 <= index < patterns.size }

  // A name is refused only if it fits none of them.
  claim if result is none {
    every pattern in patterns { pattern.refuses(name) }
  }

  claim if result is some((index, picture)) {
    patterns[index].ad_number(name) == picture.serial
      and patterns[index].fit(name)?.picture == picture
  }

  // A partial match never takes a short number for the ad's when a long one follows.
  claim if result is some((index, _)) { not patterns[index].is_doubtful(name) }

  // Nor does a learned pattern take a short number or a date, when another is long and no date.
  claim if result is some((index, _)) and patterns[index].origin is :learned {
    not patterns[index].overlooks_long_number(name)
  }

  // The first that fits the whole name wins.
  claim every at, pattern in patterns {
    if pattern.matches_whole(name) and not pattern.refuses(name) {
      result is some((index, _)) and index <= at and patterns[index].matches_whole(name)
    }
  }

  claim if result is some((index, picture)) {
    (patterns[index].origin is :given and patterns[index].fits_whole(name))
      or is_before_hashes(name, picture.serial)
  }

  var best: (Int, Picture)? = none
  var most_fixed = -1
  for index, pattern in patterns {
    invariant if best is none {
      most_fixed == -1 and every at in 0..index { patterns[at].refuses(name) }
    }

    fit = pattern.fit(name) else continue
    if pattern.is_wrong_guess(name, fit) { continue }
    if fit.is_whole { return (index, fit.picture) }
    if fit.fixed_bytes > most_fixed and not fit.has_likelier_ad(name) {
      best = (index, fit.picture)
      most_fixed = fit.fixed_bytes
    }
  }

  best
}

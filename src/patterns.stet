// A name is a row of numbers with text around them. A pattern, such as `ad{ad}_{n}.jpg`, says what
// that text is and what each number means.
//
// A name can stand to a pattern in three ways:
// - It *matches* if its text and its numbers' widths are right, as far as the ad's number. The
//   match is *whole* if they're right to the end.
// - It *fits* if it matches, and none of the three rules in refusals.stet refuses it.
// - For learning, the pattern *covers* it if the match is whole, and isn't past a hash.
part matching, notation, refusals

import system
import time
import ./hashes
import ./pictures { Picture, Serial }

const digits = ascii_set("0123456789")

// A number is long from here up, unless it's inside or after a hash.
pub const lowest_long = 10_000

// What a number means. `n` is any number that the survey has no use for.
pub type Role = ad | n | date | year | month | day

// A date is YYYYMMDD, and may run on into the time of day.
pub table can_have_width(role: Role, width: Int) -> Bool {
  :ad or :n      | _             => true
  :date          | 8 or 12 or 14 => true
  :year          | 4             => true
  :month or :day | 1 or 2        => true
  _              | _             => false
}

// The text before, between or after numbers, which has no digits.
pub type Gap = fixed(List<u8>) | any_text

pub data Field { before: Gap, role: Role }

// A pattern is given by the user, or learned. A learned one is `contested` if it has a rival, which
// is the {n} at that place.
pub type Origin = given | learned | contested(rival_place: Size)

pub data Pattern { fields: List<Field>, ending: Gap, origin: Origin }
  where fields.count(field => field.role is :ad) == 1

// Which of the fields is the ad's.
pub fn Pattern.ad_index(self) -> Int {
  @fields.find_where(field => field.role is :ad) else panic("a pattern has an ad")
}

// The pattern with its {ad} and its rival swapped, if it has one.
pub fn Pattern.rival(self) -> Pattern? {
  claim (result is not none) == (@origin is :contested(_))

  :contested(place) = @origin else return none
  var fields = copy @fields
  fields[@ad_index()].role = :n
  fields[place].role = :ad
  Pattern { fields, ending: @ending, origin: :learned }
}

pub data Match {
  picture: Picture,
  is_whole: Bool,
  matched_fields: Size,
  fixed_bytes: Size,
  ad_start: Size,
}

// Where the text that starts at `at` ends.
pub fn gap_end(name: [u8], at: Int) -> Int { at + name[at..].find_in_or_end(digits) }

// Where the number that starts at `at` ends.
pub fn number_end(name: [u8], at: Int) -> Int { name.skip(at, digits) }

// Whether the number that starts at `at` is 10,000 or more, and isn't inside or after a hash.
pub fn is_long(name: [u8], at: Int) -> Bool {
  require 0 <= at < name.size and name[at].is_digit()
  claim if at == 0 or not name[at - 1].is_digit() { result == is_long_at(name, at) }

  is_short = name[at..number_end(name, at)].to_int() is some(value) and value < lowest_long
  not is_short and not hashes.begins_by(name, at)
}

fn short_value(number: [u8]) -> Int { number.to_int() else panic("a few digits fit in an Int") }

// The year, month and day in a number that's wide enough for a date.
fn date_parts(number: [u8]) -> (Int, Int, Int) {
  require number.size >= 8

  (short_value(number[..4]), short_value(number[4..6]), short_value(number[6..8]))
}

// Whether the number is eight digits that give a real day, in a year that a picture could be from.
pub fn is_day(number: [u8]) -> Bool {
  claim result == is_real_day(number)

  if number.size != 8 { return false }
  (year, month, day) = date_parts(number)
  pictures.first_year <= year <= pictures.last_year and time.Date.of(year, month, day) is not none
}

fn Gap.accepts(self, text: [u8]) -> Bool {
  match self {
    :fixed(expected) => text == expected[..]
    :any_text => true
  }
}

// Whatever follows the ad's number may differ from the pattern, so that an unusual picture, such as
// ad12_plan.png, still goes with the rest of its ad.
pub fn Pattern.match_name(self, name: [u8]) -> Match? {
  // It reads the number at the ad's place, and refuses only the names that don't match.
  claim result?.picture.serial == @ad_number(name)
  claim if result is some(found) { found.is_whole == @matches_whole(name) }
  claim if result is some(found) { found.ad_start == number_start(name, @ad_place()) }
  claim if result is some(found) {
    @matches_first(name, found.matched_fields)
      and not @matches_first(name, found.matched_fields + 1)
  }

  var at = 0, matched = 0, fixed_bytes = 0
  var serial: Serial? = none, serial_start = 0
  var year = 0, month = 0, day = 0  // These make no date until they're all set.
  for place, field in @fields {
    invariant matched == place and at == gap_start(name, place) and @matches_first(name, place)
    invariant (serial is none) == (place <= @ad_place())
    invariant if serial is some(value) {
      serial_start == number_start(name, @ad_place())
        and parsed_int(number_at(name, @ad_place())) == value
    }

    start = gap_end(name, at)
    end = number_end(name, start)
    prove start == number_start(name, place)
    prove end == run_end(name, start, true)
    prove (field.role is :ad) == (place == @ad_place())
    if start == end or not field.before.accepts(name[at..start]) { break }
    number = name[start..end]
    if not can_have_width(field.role, number.size) { break }
    match field.role {
      :ad => (serial, serial_start) = (Serial.of(try number.to_int()), start)
      :n => {}
      :date => (year, month, day) = date_parts(number)
      :year => year = short_value(number)
      :month => month = short_value(number)
      :day => day = short_value(number)
    }

    if field.before is :fixed(text) { fixed_bytes += text.size }
    matched += 1
    at = end
  }

  is_whole =
    matched == @fields.size and gap_end(name, at) == name.size and @ending.accepts(name[at..])
  picture = Picture { serial: try serial, date: time.Date.of(year, month, day) }
  Match { picture, is_whole, matched_fields: matched, fixed_bytes, ad_start: serial_start }
}

pub fn Pattern.fits_whole(self, name: [u8]) -> Bool {
  @match_name(name) is some(found) and found.is_whole and not found.is_refused(self, name)
}

// Learning heeds only the rule for hashes, since it needs to see which number a guess would read.
pub fn Pattern.match_for_learning(self, name: [u8]) -> Match? {
  claim result?.picture.serial == if @has_ad_past_hash(name) { none } else { @ad_number(name) }
  claim if result is some(found) { is_before_hashes(name, found.picture.serial) }

  found = try @match_name(name)
  if found.has_ad_past_hash(name) { none } else { found }
}

pub fn Pattern.covers(self, name: [u8]) -> Bool {
  @match_name(name) is some(found) and found.is_whole and not found.has_ad_past_hash(name)
}

// Returns the position of the pattern that reads the name, and what it says. Of those that it fits,
// that's the first with a whole match, or else the one whose fixed text matches the most.
pub fn read_name(patterns: [Pattern], name: [u8]) -> (Int, Picture)? {
  claim never allocates

  claim if result is some((index, _)) { 0 <= index < patterns.size }

  // A name is refused only if it fits none of them, and is read only by one that it fits.
  claim if result is some((index, _)) { not patterns[index].refuses(name) }
  claim if result is none {
    every pattern in patterns { pattern.refuses(name) }
  }

  claim if result is some((index, picture)) {
    patterns[index].ad_number(name) == picture.serial
      and patterns[index].match_name(name)?.picture == picture
  }

  // A partial match never takes a short number for the ad's when a long one follows.
  claim if result is some((index, _)) and not patterns[index].matches_whole(name) {
    not patterns[index].has_short_ad_before_long(name)
  }

  // Nor does a learned pattern take a short number or a date, when another is long and no date.
  claim if result is some((index, _)) and patterns[index].origin is :learned {
    not patterns[index].overlooks_long_number(name)
  }

  // The first that fits the whole name wins.
  claim every at, pattern in patterns {
    if pattern.matches_whole(name) and not pattern.refuses(name) {
      result is some((index, _)) and index <= at and patterns[index].matches_whole(name)
    }
  }

  // Only a given pattern's whole match reads a number that's inside or after a hash.
  claim if result is some((index, picture)) {
    (patterns[index].origin is :given and patterns[index].matches_whole(name))
      or is_before_hashes(name, picture.serial)
  }

  var best: (Int, Picture)? = none
  var most_fixed = -1
  for index, pattern in patterns {
    invariant if best is none {
      most_fixed == -1 and every at in 0..index { patterns[at].refuses(name) }
    }

    found = pattern.match_name(name) else continue
    if not found.is_whole and found.fixed_bytes <= most_fixed { continue }
    if found.is_refused(pattern, name) { continue }
    if found.is_whole { return (index, found.picture) }
    best = (index, found.picture)
    most_fixed = found.fixed_bytes
  }

  best
}

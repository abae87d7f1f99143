// The ways to divide a folder. A scheme numbers its buckets, and each bucket is one subfolder.
import time
import ./pictures { Picture, Serial, first_year, last_year }

// The bucket for names that a scheme can't place. Its own buckets are numbered from 1.
pub const other = 0

// These ranges bound each scheme's buckets, and so the memory that counting them takes.
pub type Width = Int where 1 <= it <= 5
pub type Divisor = Int where 2 <= it <= 100_000
const max_skip = 13
pub type Skip = Int where 0 <= it <= max_skip

const years = last_year - first_year + 1

pub table Period | count: Int {
  year           | years
  month          | years * 12
  day            | years * 365 + years / 4
}

// Digits are those of the ad's number, and not of the name, whose end differs for each picture.
pub type Scheme =
  | prefix(skip: Skip, width: Width)
  | suffix(width: Width)
  | remainder(divisor: Divisor)
  | date(period: Period)

table combinations(width: Width) -> Divisor {
  1    => 10
  2    => 100
  3    => 1000
  4    => 10_000
  else => 100_000
}

// It includes `other`.
pub fn Scheme.bucket_count(self) -> Int {
  claim 2 <= result <= 100_001

  1 + match self {
    :prefix(_, width) | :suffix(width) => combinations(width)
    :remainder(divisor) => divisor
    :date(period) => period.count
  }
}

// What's left of a number once its last digits are dropped, until it's below `bound`.
spec fn leading(number: Int, bound: Int) -> Int {
  if number < bound or number <= 0 { number } else { leading(number / 10, bound) }
}

fn first_digits(serial: Serial, count: Int) -> Serial {
  claim result == leading(serial, 10.power(count))

  too_long = 10.pow(count)
  var digits = serial
  while digits >= too_long { digits /= 10 }
  digits
}

// Counts periods from the start of the first year, which is also where day numbers start.
fn Period.index(self, date: time.Date) -> Int? {
  claim if result is some(index) { 0 <= index < @count }

  index: Int = match self {
    :year => date.year - first_year
    :month => (date.year - first_year) * 12 + date.month - 1
    :day => date.day_number()
  }

  if 0 <= index < @count { index } else { none }
}

fn Period.folder(self, index: Int) -> Text {
  match self {
    :year => "{first_year + index}"
    :month => "{first_year + index / 12}/{(index % 12 + 1).zero_pad(2)}"
    :day => "{time.Date.from_day_number(index)}".replace("-", "/")
  }
}

// Whether the picture belongs in the scheme's folder with this number, counting from 0.
spec fn Scheme.describes(self, number: Int, picture: Picture) -> Bool {
  match self {
    :prefix(skip, width) =>
      number == leading(picture.serial, 10.power(skip + width)) % 10.power(width)
    :suffix(width) => number == picture.serial % 10.power(width)
    :remainder(divisor) => number == picture.serial % divisor
    :date(period) => picture.date is some(date) and match period {
      :year => date.year == 1970 + number
      :month => date.year == 1970 + number / 12 and date.month == number % 12 + 1
      :day => date.day_number() == number
    }
  }
}

// The picture is none for a name that fits no pattern.
pub fn Scheme.bucket(self, picture: Picture?) -> Int {
  claim 0 <= result < @bucket_count()

  // Only a misfit goes in other/, or under a date scheme, a picture with no date from 1970 to 2069.
  claim (result != other)
    == (picture is some(found)
      and (self is not :date(_) or (found.date is some(day) and 1970 <= day.year <= 2069)))

  // The rest go where the scheme's title says.
  claim if result != other and picture is some(found) { @describes(result - 1, found) }

  Picture { serial, date } = picture else return other
  1 + match self {
    :prefix(skip, width) => first_digits(serial, skip + width) % combinations(width)
    :suffix(width) => serial % combinations(width)
    :remainder(divisor) => serial % divisor
    :date(period) => period.index(date else return other) else return other
  }
}

// A scheme with over 1,000 buckets gets two levels, or they would crowd the top folder in turn.
pub fn Scheme.folder(self, bucket: Int) -> Text {
  require 0 <= bucket < @bucket_count()

  if bucket == other { return "other" }
  if self is :date(period) { return period.folder(bucket - 1) }
  width = "{@bucket_count() - 2}".size
  label = (bucket - 1).zero_pad(width)
  if width <= 3 { label } else { "{label[..width - 2]}/{label[width - 2..]}" }
}

pub fn Scheme.title(self) -> Text {
  match self {
    :prefix(0, 1) => "first digit"
    :prefix(0, width) => "first {width} digits"
    :prefix(skip, 1) => "digit {skip + 1}"
    :prefix(skip, width) => "digits {skip + 1} to {skip + width}"
    :suffix(1) => "last digit"
    :suffix(width) => "last {width} digits"
    :remainder(divisor) => "remainder by {divisor}"
    :date(period) => "date, by {period.name}"
  }
}

// Powers of two are the usual choice. Primes stay even when numbers rise in steps, such as by 10.
const divisors: List<Divisor> = [16, 31, 64, 97, 256, 499, 997, 4096, 9973, 32_749, 99_991]

// Every scheme that `candidates` can give.
pub fn all() -> List<Scheme> {
  var found = List<Scheme>()
  for width in 1..=5 {
    for skip in 0..=max_skip { found.push(:prefix(skip, width)) }
    found.push(:suffix(width))
  }

  for divisor in divisors { found.push(:remainder(divisor)) }
  for period in Period.all { found.push(:date(period)) }
  found
}

// Only a title that a table could show is known.
pub fn from_title(title: Str) -> Scheme? { all().first_where(scheme => scheme.title() == title) }

// The schemes worth trying on about this many names. Their ads' numbers have these digits, with a #
// for each that varies.
pub fn candidates(digit_mask: Str, name_count: Int, has_dates: Bool) -> List<Scheme> {
  claim result.size <= 26

  fixed = min(digit_mask.find_or_end('#'), max_skip)
  var tried = List<Scheme>()

  // The plain first digits are what most people would try, so they're shown even if they never
  // vary.
  for width in 1..=2 { tried.push(:prefix(skip: 0, width)) }
  for width in 1..=5 {
    if fixed + width < digit_mask.size { tried.push_unique(:prefix(skip: fixed, width)) }
  }

  for width in 1..=5 { tried.push(:suffix(width)) }
  for divisor in divisors { tried.push(:remainder(divisor)) }
  tried.retain(scheme => scheme.bucket_count() - 1 <= max(name_count, 100))
  if has_dates {
    for period in Period.all { tried.push(:date(period)) }
  }

  tried
}

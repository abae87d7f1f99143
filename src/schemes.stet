// The ways to divide a folder. A scheme numbers its buckets, and each bucket is one subfolder.
import time
import ./pictures { Picture, Serial, first_year, last_year }

// The bucket for names that a scheme can't place. Its own buckets are numbered from 1.
pub const other = 0

// These ranges bound each scheme's buckets, and so the memory that counting them takes.
pub type Width = Int where 1 <= it <= 5
pub type Divisor = Int where 2 <= it <= 100_000
const max_skip = 13
pub type Skip = Int where 0 <= it <= max_skip

const years = last_year - first_year + 1

pub table Period | count: Int {
  year           | years
  month          | years * 12
  day            | years * 365 + years / 4
}

// Digits are those of the ad's number, and not of the name, whose end differs for each picture.
pub type Scheme =
  | prefix(skip: Skip, width: Width)
  | suffix(width: Width)
  | remainder(divisor: Divisor)
  | date(period: Period)

table combinations(width: Width) -> Divisor {
  1    => 10
  2    => 100
  3    => 1000
  4    => 10_000
  else => 100_000
}

// It includes `other`.
pub fn Scheme.bucket_count(self) -> Int {
  claim 2 <= result <= 100_001

  1 + match self {
    :prefix(_, width) | :suffix(width) => combinations(width)
    :remainder(divisor) => divisor
    :date(period) => period.count
  }
}

fn first_digits(serial: Serial, count: Int) -> Serial {
  too_long = 10.pow(count)
  var digits = serial
  while digits >= too_long { digits /= 10 }
  digits
}

// Counts periods from the start of the first year, which is also where day numbers start.
fn Period.index(self, date: time.Date) -> Int? {
  claim if result is some(index) { 0 <= index < @count }

  index: Int = match self {
    :year => date.year - first_year
    :month => (date.year - first_year) * 12 + date.month - 1
    :day => date.day_number()
  }

  if 0 <= index < @count { index } else { none }
}

fn Period.folder(self, index: Int) -> Text {
  match self {
    :year => "{first_year + index}"
    :month => "{first_year + index / 12}/{(index % 12 + 1).zero_pad(2)}"
    :day => "{time.Date.from_day_number(index)}".replace("-", "/")
  }
}

// The picture is none for a name that fits no pattern.
pub fn Scheme.bucket(self, picture: Picture?) -> Int {
  claim 0 <= result < @bucket_count()

  Picture { serial, date } = picture else return other
  1 + match self {
    :prefix(skip, width) => first_digits(serial, skip + width) % combinations(width)
    :suffix(width) => serial % combinations(width)
    :remainder(divisor) => serial % divisor
    :date(period) => period.index(date else return other) else return other
  }
}

// A scheme with over 1,000 buckets gets two levels, or they would crowd the top folder in turn.
pub fn Scheme.folder(self, bucket: Int) -> Text {
  require 0 <= bucket < @bucket_count()

  if bucket == other { return "other" }
  if self is :date(period) { return period.folder(bucket - 1) }
  width = "{@bucket_count() - 2}".size
  label = (bucket - 1).zero_pad(width)
  if width <= 3 { label } else { "{label[..width - 2]}/{label[width - 2..]}" }
}

pub fn Scheme.title(self) -> Text {
  match self {
    :prefix(0, 1) => "first digit"
    :prefix(0, width) => "first {width} digits"
    :prefix(skip, 1) => "digit {skip + 1}"
    :prefix(skip, width) => "digits {skip + 1} to {skip + width}"
    :suffix(1) => "last digit"
    :suffix(width) => "last {width} digits"
    :remainder(divisor) => "remainder by {divisor}"
    :date(period) => "date, by {period.name}"
  }
}

// Powers of two are the usual choice. Primes stay even when numbers rise in steps, such as by 10.
const divisors: List<Divisor> = [16, 31, 64, 97, 256, 499, 997, 4096, 9973, 32_749, 99_991]

// The schemes worth trying on about this many names. Their ads' numbers have these digits, with a #
// for each that varies.
pub fn candidates(digit_mask: Str, name_count: Int, has_dates: Bool) -> List<Scheme> {
  fixed = min(digit_mask.find_or_end('#'), max_skip)
  var tried = List<Scheme>()

  // The plain first digits are what most people would try, so they're shown even if they never
  // vary.
  for width in 1..=2 { tried.push(:prefix(skip: 0, width)) }
  for width in 1..=5 {
    if fixed + width < digit_mask.size { tried.push_unique(:prefix(skip: fixed, width)) }
  }

  for width in 1..=5 { tried.push(:suffix(width)) }
  for divisor in divisors { tried.push(:remainder(divisor)) }
  tried.retain(scheme => scheme.bucket_count() - 1 <= max(name_count, 100))
  if has_dates {
    for period in Period.all { tried.push(:date(period)) }
  }

  tried
}

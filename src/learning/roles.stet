// Guesses what each number in a kind of name means, from the values that it takes.
import ../patterns { Role }
import ../pictures
import ../positions

// The number at one place in each name.
type Column = List<List<u8>>

// What a column looks like, and how likely that makes it to be the ad's number.
table Look | likelihood: Int | role: Role {
  large    | 3               | :n
  stamp    | 2               | :date  // a date that runs on into the time of day
  clock    | 2               | :n     // the time of day, after a date
  counter  | 1               | :n     // below 100, as a picture's place in its ad is
  date     | 0               | :date
  year     | 0               | :year
  month    | 0               | :month
  day      | 0               | :day
}

fn nearly_all(column: Column, holds: fn([u8]) -> Bool) -> Bool {
  positions.is_nearly_all(column.count(number => holds(number)), column.size)
}

fn is_within(number: [u8], low: Int, high: Int) -> Bool {
  number.to_int() is some(value) and low <= value <= high
}

fn is_date(number: [u8]) -> Bool {
  patterns.can_have_width(:date, number.size) and patterns.is_day(number[..8])
}

fn is_clock(number: [u8]) -> Bool {
  number.size == 6
    and is_within(number[..2], 0, 23)
    and is_within(number[2..4], 0, 59)
    and is_within(number[4..], 0, 59)
}

fn starts_with_split_date(columns: [Column]) -> Bool {
  [years, months, days, ..] = columns else return false
  nearly_all(
    years,
    year => year.size == 4 and is_within(year, pictures.first_year, pictures.last_year),
  )
    and nearly_all(months, month => month.size == 2 and is_within(month, 1, 12))
    and nearly_all(days, day => day.size == 2 and is_within(day, 1, 31))
}

fn look_of(column: Column, previous: Look?) -> Look {
  if nearly_all(column, number => is_date(number)) {
    return if nearly_all(column, number => number.size == 8) { :date } else { :stamp }
  }

  if previous is some(:date | :day) and nearly_all(column, number => is_clock(number)) {
    return :clock
  }

  if nearly_all(column, number => is_within(number, 0, 99)) { :counter } else { :large }
}

fn looks_of(columns: [Column]) -> List<Look> {
  var looks = List<Look>()
  while looks.size < columns.size {
    if starts_with_split_date(columns[looks.size..]) {
      looks.extend([:year, :month, :day])
    } else {
      looks.push(look_of(columns[looks.size], looks.last()))
    }
  }

  looks
}

// Names run from the general to the particular, so the ad is the first number that varies widely.
// One before it, such as a category, varies far less. One after it may be the picture's own, which
// varies even more.
pub fn find_ad(columns: [Column]) -> Int {
  looks = looks_of(columns)
  best = looks.map(look => look.likelihood).max()
  places =
    List.filled_by(looks.size, place => place).filter(place => looks[place].likelihood == best)
  variety = columns.map(column => Set.of(column).size)
  most = places.map(place => variety[place]).max() else panic("a pattern has a number")
  places.first_where(place => variety[place] >= max(most.isqrt(), most / 32))
    else panic("the most varied number qualifies")
}

// The places whose numbers aren't a date or a time of day.
pub fn serial_places(columns: [Column]) -> List<Int> {
  looks = looks_of(columns)
  List
    .filled_by(looks.size, place => place)
    .filter(place => looks[place] is :large | :stamp | :counter)
}

// Gives one role for each column. If the names have several dates, only the first is used.
pub fn guess(columns: [Column], ad: Int) -> List<Role> {
  looks = looks_of(columns)
  var guessed = List.filled(looks.size, Role.n)
  guessed[ad] = :ad
  if looks.find_where(look => look is :stamp | :date | :year) is some(start) {
    end = start + if looks[start] is :year { 3 } else { 1 }
    if not (start <= ad < end) {
      for place in start..end { guessed[place] = looks[place].role }
    }
  }

  guessed
}

import ./drawn { Part }

test "a name that one pattern doubts may still fit another" {
  expect serial_in("p800_41007.png", [`p{ad}.jpg`]) is none
  expect serial_in("p800_41007.png", [`p{ad}.jpg`, `*{n}*{ad}.jpg`]) == 41_007
}

test "a number is long by its value, and not by its width" {
  expect serial_in("7x09999.png", [`{ad}.jpg`]) == 7
  expect serial_in("00007x10000.png", [`{ad}.jpg`]) is none
  expect serial_in("7x9223372036854775808.png", [`{ad}.jpg`]) is none
}

// A pattern of `count` numbers with any text before each, which has the ad's at `place`.
fn starred(count: Int, place: Int) -> Text {
  List.filled_by(count, at => if at == place { `*{ad}` } else { `*{n}` }).join("")
}

test "a partial match reads a number before any hash, unless it's short and a later one is long" (
  parts: List<Part>,
) {
  name = drawn.name_of(parts)
  numbers = drawn.numbers_in(name)
  for place, number in numbers {
    is_doubtful = not number.is_long() and numbers[place + 1..].any(later => later.is_long())
    expected = if number.is_past_hash or is_doubtful { none } else { number.value }
    expect serial_in(name, ["{starred(place + 1, place)}.png"]) == expected
  }
}

test "a given pattern reads any number of a name that it matches whole" (parts: List<Part>) {
  name = drawn.name_of(parts)
  numbers = drawn.numbers_in(name)
  for place, number in numbers {
    expect serial_in(name, [starred(numbers.size, place)]) == number.value
  }
}

test "a learned pattern reads just the numbers that come before any hash" (parts: List<Part>) {
  name = drawn.name_of(parts)
  numbers = drawn.numbers_in(name)
  for place, number in numbers {
    learned = Pattern { ..parse(starred(numbers.size, place)), origin: :learned }
    expect learned.match_for_learning(name)?.picture.serial
      == if number.is_past_hash { none } else { number.value }
  }
}

// Numbers on each side of the limits for being long, and for being a date.
table Number | digits: Str           | is_long: Bool | is_day: Bool {
  short      | "9999"                | false         | false
  padded     | "00000207"            | false         | false
  long       | "10000"               | true          | false
  huge       | "9223372036854775808" | true          | false
  first_day  | "19700101"            | true          | true
  last_day   | "20691231"            | true          | true
  leap_day   | "20240229"            | true          | true
  too_early  | "19691231"            | true          | false
  too_late   | "20700101"            | true          | false
  no_day     | "20250229"            | true          | false
  wide_day   | "020250101"           | true          | false
  stamp      | "20250101120000"      | true          | false
}

type Numbers = List<Number> where 1 <= it.size <= 4

test "only a learned pattern refuses a short number or a date for another that's long" (
  numbers: Numbers,
  origin: Origin,
  is_whole: Bool,
) {
  // The last number comes after a hash, so it's never long.
  name = numbers.map(number => "{number.digits}_").join("") + "c4ca4238_41007.jpg"
  ad = each(0..numbers.size)
  date = each(-1..numbers.size)
  if date == ad or (date >= 0 and numbers[date].digits.size is not 8 | 14) { return }
  fields = List.filled_by(numbers.size + 3, at => if at == ad {
    `*{ad}`
  } else if at == date {
    `*{date}`
  } else {
    `*{n}`
  })

  pattern = Pattern { ..parse(fields.join("") + if is_whole { ".jpg" } else { ".png" }), origin }

  likely = List
    .filled_by(numbers.size, at => at)
    .filter(at => numbers[at].is_long and not numbers[at].is_day and at != date)
  is_overlooked = origin is :learned and not likely.is_empty() and not likely.has(ad)
  is_size =
    not is_whole and not numbers[ad].is_long and numbers[ad + 1..].any(later => later.is_long)
  expect read_name([pattern], name)?.1.serial
    == if is_overlooked or is_size { none } else { numbers[ad].digits.to_int() }
}

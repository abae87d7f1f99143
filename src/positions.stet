// Finds which positions vary among values of one kind. A few strays don't count as variation.

// Whether `part` is at least 99% of `whole`.
pub fn is_nearly_all(part: Int, whole: Int) -> Bool { part * 100 >= whole * 99 }

// The value that nearly all of them have, if there is one.
pub fn consensus<T: Key + Copy + Ordered>(values: [T]) -> T? {
  sorted = values.sorted()
  middle = try sorted.get(sorted.size / 2)
  if is_nearly_all(values.count(value => value == middle), values.size) { middle } else { none }
}

// Lines the numbers up by their last digit, and shows each position's digit, or # if it varies.
pub fn digit_mask(numbers: [List<u8>]) -> Text {
  if numbers.is_empty() { return "" }
  widths = numbers.map(number => number.size).sorted()
  width = widths[(widths.size * 99).ceil_div(100) - 1]
  var mask = ""
  for from_end in reverse 1..=width {
    column: List<u8> = numbers.map(number => if from_end <= number.size {
      number[number.size - from_end]
    } else {
      ' '
    })

    mask.push_char(
      if consensus(column) is some(digit) and digit != ' ' { Char(digit) } else { '#' }
    )
  }

  mask
}

// Generated names in which hashes and near misses are common, and a slow model of how they're read.

pub table Part | text: Str {
  digit        | "7"
  digits       | "4096"
  low_hex      | "a"
  high_hex     | "F"
  mixed        | "3e5"
  more_mixed   | "B0f1"
  letter       | "g"
  capital      | "Z"
  underscore   | "_"
  dot          | "."
  accent       | "é"
  hash         | "-c4ca4238-"
}

// The name ends with a number, so that it has one.
pub fn name_of(parts: [Part]) -> Text { parts.map(part => part.text).join("") + "5" }

pub data Number { digits: List<u8>, value: Int?, is_past_hash: Bool }

pub fn Number.significant_digits(self) -> List<u8> { @digits[@digits.skip(0, "0")..] }

pub fn Number.is_long(self) -> Bool { @significant_digits().size >= 5 and not @is_past_hash }

// The longest runs of the bytes that `belongs` accepts.
fn runs(text: [u8], belongs: fn(u8) -> Bool) -> List<List<u8>> {
  var found: List<List<u8>> = [[]]
  for byte in text {
    if belongs(byte) { found[found.size - 1].push(byte) } else { found.push([]) }
  }

  found.filter(run => not run.is_empty())
}

// Each number in the name, and whether it's inside or after a hash.
pub fn numbers_in(name: [u8]) -> List<Number> {
  var found = List<Number>(), is_past_hash = false
  for word in runs(name, byte => byte.is_digit() or byte.is_letter()) {
    numbers = runs(word, byte => byte.is_digit())
    if word.size >= 8 and word.all(byte => byte.to_digit(16) is not none) and numbers.size >= 2 {
      is_past_hash = true
    }

    for digits in numbers {
      found.push(Number { digits, value: digits.to_int(), is_past_hash })
    }
  }

  found
}

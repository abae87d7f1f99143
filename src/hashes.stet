// Recognizes hashes in names, so that their digits aren't taken for an ad's number.

const shortest_hash = 8
const digits = ascii_set("0123456789")
const hex_digits = ascii_set("0123456789abcdefABCDEF")
const word_bytes = ascii_set_where(byte => byte.is_digit() or byte.is_letter())

spec fn is_in_word(byte: u8) -> Bool { byte is '0'..='9' | 'a'..='z' | 'A'..='Z' }

spec fn is_hex(byte: u8) -> Bool { byte is '0'..='9' | 'a'..='f' | 'A'..='F' }

spec fn has_two_runs(word: [u8]) -> Bool {
  any between in 0..word.size {
    not word[between].is_digit()
      and (any at in 0..between { word[at].is_digit() })
      and (any at in between..word.size { word[at].is_digit() })
  }
}

// Whether the bytes from `start` up to `end` are a whole word, and that word is a hash.
spec fn is_hash_at(name: [u8], start: Int, end: Int) -> Bool {
  0 <= start
    and start + 8 <= end <= name.size
    and (start == 0 or not is_in_word(name[start - 1]))
    and (end == name.size or not is_in_word(name[end]))
    and (every at in start..end { is_hex(name[at]) })
    and has_two_runs(name[start..end])
}

// Whether the byte at `at` is inside a hash, or after one.
pub spec fn is_in_or_after(name: [u8], at: Int) -> Bool {
  any start in 0..=at {
    any end in start..=name.size { is_hash_at(name, start, end) }
  }
}

fn has_second_number(word: [u8]) -> Bool {
  claim result == has_two_runs(word)

  first_end = word.skip(word.find_in_or_end(digits), digits)
  word[first_end..].find_in(digits) is not none
}

fn is_hash(word: [u8]) -> Bool {
  word.size >= shortest_hash and has_second_number(word) and word.skip(0, hex_digits) == word.size
}

// Whether a hash begins at or before the byte at `at`. The words after that byte aren't looked at.
pub fn begins_by(name: [u8], at: Int) -> Bool {
  require at < name.size
  claim result == is_in_or_after(name, at)

  var start = 0
  while start <= at {
    invariant start == 0 or start > name.size or not is_in_word(name[start - 1])
    invariant not is_in_or_after(name, start - 1)

    end = name.skip(start, word_bytes)
    if is_hash(name[start..end]) { return true }
    start = end + 1
  }

  false
}

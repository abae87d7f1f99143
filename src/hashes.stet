// Recognizes hashes in names, so that their digits aren't taken for an ad's number.

spec fn is_in_word(byte: u8) -> Bool { byte is '0'..='9' | 'a'..='z' | 'A'..='Z' }

spec fn is_hex(byte: u8) -> Bool { byte is '0'..='9' | 'a'..='f' | 'A'..='F' }

// Whether the bytes from `start` up to `end` are a whole word, and that word is a hash.
spec fn is_hash_at(name: [u8], start: Int, end: Int) -> Bool {
  0 <= start
    and start + 8 <= end <= name.size
    and (start == 0 or not is_in_word(name[start - 1]))
    and (end == name.size or not is_in_word(name[end]))
    and (every at in start..end { is_hex(name[at]) })
    and any between in start..end {
      not name[between].is_digit()
        and (any at in start..between { name[at].is_digit() })
        and (any at in between..end { name[at].is_digit() })
    }
}

// Whether the byte at `at` is inside a hash, or after one.
pub spec fn is_in_or_after(name: [u8], at: Int) -> Bool {
  any start in 0..=at { any end in start..=name.size { is_hash_at(name, start, end) } }
}

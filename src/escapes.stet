// Anyone who can upload a picture may have chosen its name. So plans, moves and checks write names
// in printable ASCII, in a way that can be undone exactly.

const hex_digits = "0123456789abcdef"

// What stands for itself in a name, and in a pattern's literal text.
pub const plain_in_name = ascii_set_where(byte => byte is ' '..='~' and byte != '\\')

pub const plain_in_pattern =
  ascii_set_where(byte => byte is ' '..='~' and byte is not '\\' | '*' | '{' | '}')

// Writes each byte that isn't plain as \x and two hex digits.
pub fn escape(bytes: [u8], plain: AsciiSet) -> Text {
  // No name can add a line or a column, or act on a terminal.
  claim if (every byte: u8 {
    if plain.has(byte) { ' ' <= byte <= '~' }
  }) {
    every byte in result.bytes { ' ' <= byte <= '~' }
  }

  var text = ""
  for byte in bytes {
    if plain.has(byte) { text.push(byte) } else { text.add("\\x{byte.hex(2)}") }
  }

  text
}

pub proof fn names_are_printable(name: [u8]) {
  claim every byte in escape(name, plain_in_name).bytes { ' ' <= byte <= '~' }
  claim every byte in escape(name, plain_in_pattern).bytes { ' ' <= byte <= '~' }
}

// It's none if an escape is broken, or a byte that needs one has none.
pub fn unescape(text: [u8], plain: AsciiSet) -> List<u8>? {
  var bytes = List<u8>(), rest = text
  while rest.first() is some(first) {
    if plain.has(first) {
      bytes.push(first)
      rest = rest[1..]
    } else {
      ['\\', 'x', high, low, ..] = rest else return none
      bytes.push(u8(try hex_digits.find(high) * 16 + try hex_digits.find(low)))
      rest = rest[4..]
    }
  }

  bytes
}

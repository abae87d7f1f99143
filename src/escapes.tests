expect escape("a b~*\{}/.jpg", plain_in_name) == "a b~*\{}/.jpg"
expect escape("é\t\\\n", plain_in_name) == `\xc3\xa9\x09\x5c\x0a`
expect escape([0, 0x1f, 0x7f, 0xff], plain_in_name) == `\x00\x1f\x7f\xff`
expect escape(`a *{}\é`, plain_in_pattern) == `a \x2a\x7b\x7d\x5c\xc3\xa9`

test "any bytes read back as they were" (bytes: List<u8>) {
  plain = each(plain_in_name, plain_in_pattern)
  expect unescape(escape(bytes, plain), plain) == bytes
}

test "a name that looks like an escape isn't taken for one" {
  expect unescape(escape(`\x41`, plain_in_name), plain_in_name) == `\x41`.bytes
}

expect unescape(`\x41\x20`, plain_in_pattern) == "A ".bytes

test "a broken or missing escape is refused" {
  text = each(`\`, `\x`, `\x4`, `\xg1`, `\x+1`, `\xC3`, `\X41`, `\\`, `\n`, "é", "\t", "\r", "}")
  expect unescape(text, plain_in_pattern) is none
}

// Whether the name's last byte is inside or after a hash.
fn has_hash(name: Str) -> Bool { begins_by(name, name.size - 1) }

test has_hash {
  "1001a123"       => true
  "1002B123"       => true
  "x_ab1cd2ef.jpg" => true
  "é1001a123é"     => true
  "1001a12"        => false  // too short
  "1001_a123"      => false  // two words
  "1002g123"       => false  // not hex
  "img1001a123"    => false  // Only part of the word is hex.
  "abc12345def"    => false  // one run of digits
  "123456789012"   => false
  "deadbeef"       => false
}

test "a hash counts from its first byte" {
  at = each(0..16)
  expect begins_by("12_cafe1b23_45.x", at) == (at >= 3)
}

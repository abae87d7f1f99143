import ../learning { as_bytes, pictures }

test "the positions that vary are shown" {
  names = as_bytes(pictures((ad, n) => "ad{ad.zero_pad(7)}_{n}.jpg") + ["Thumbs.db"])
  expect varying_positions(patterns.parse(`ad{ad}_{n}.jpg`), names) == "ad0041###_#.jpg"
}

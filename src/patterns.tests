fn serial_in(name: [u8], texts: [Str]) -> Int? {
  (_, picture) = try read_name(texts.map(text => parse(text)), name)
  picture.serial
}

test "all of an ad's pictures give its number, however their names end" {
  name = each("ad123_1.jpg", "ad123_20.jpg", "ad00123_1.jpg", "ad123", "ad123b_800x600.png")
  expect serial_in(name, [`ad{ad}_{n}.jpg`]) == 123
}

test "a name that differs before the ad's number doesn't fit" {
  name = each("", "ad", "ad_1.jpg", "Thumbs.db", "img123_1.jpg", "xad123_1.jpg", "123_1.jpg")
  expect serial_in(name, [`ad{ad}_{n}.jpg`]) is none
}

test "a number that's too large doesn't fit" {
  expect serial_in("9223372036854775807.jpg", [`{ad}.jpg`]) == Int.max_value()
  expect serial_in("9223372036854775808.jpg", [`{ad}.jpg`]) is none
}

test "a star stands for any text without digits" {
  expect serial_in("red-bike-77_1.jpg", [`*{ad}_{n}.jpg`]) == 77
  expect serial_in([0xff, '7', '_', '1'], [`*{ad}_{n}.jpg`]) == 7
}

test "a pattern that fits the whole name wins, and then the one that matches the most" {
  patterns = [`{ad}_{n}.jpg`, `{n}_{ad}_{n}.jpg`]
  expect serial_in("500_1.jpg", patterns) == 500
  expect serial_in("7_500_1.jpg", patterns) == 500
  expect serial_in("7_500_1.png", patterns) == 500
  expect serial_in("500_1.png", patterns) == 500
}

test "any name can be tried" (name: List<u8>) {
  expect (serial_in(name, [`*{ad}*`]) is none) or name.any(byte => byte.is_digit())
}

fn picture_in(name: Str, pattern: Str) -> Picture? { parse(pattern).match_name(name)?.picture }

test "a date is read in each of its forms" {
  expected = Picture { serial: 77, date: time.Date.of(2026, 3, 14) }
  expect picture_in("20260314_77.jpg", `{date}_{ad}.jpg`) == expected
  expect picture_in("77_20260314153012.jpg", `{ad}_{date}.jpg`) == expected
  expect picture_in("14.3.2026_77.jpg", `{day}.{month}.{year}_{ad}.jpg`) == expected
}

test "a picture with a bad date or none still belongs to its ad" {
  expected = Picture { serial: 77, date: none }
  expect picture_in("20260230_77.jpg", `{date}_{ad}.jpg`) == expected
  expect picture_in("77_plan.jpg", `{ad}_{date}.jpg`) == expected
  expect picture_in("123456_1.jpg", `{date}_{ad}.jpg`) is none
}

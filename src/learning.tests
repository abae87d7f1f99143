// Making patterns. The checks on a guess are tested in learning/, with the helpers from here.
import time
import xxh
import ./learning/masks { varying_positions }
import ./styles { word }

// The names of three pictures for each of 600 ads, which are numbered from 41,000.
pub fn pictures(name: fn(Int, Int) -> Text) -> List<Text> {
  List.filled_by(1800, i => name(41_000 + i / 3, 1 + i % 3))
}

pub fn as_bytes(names: [Text]) -> List<List<u8>> { names.map(name => copy name.bytes) }

// The patterns before any rival is marked, so that every rule that refuses a name applies.
pub fn guessed(names: [Text]) -> List<Pattern> { guess_patterns(as_bytes(names)) }

pub fn learned(names: [Text]) -> List<Text> { guessed(names).map(pattern => pattern.text()) }

// Whether each of these names, with its ad's number, is read rightly in a folder of `usual` ones.
pub fn are_read_among(usual: [Text], rare: [(Text, Int)]) -> Bool {
  found = learn(as_bytes(usual + rare.map(((name, _)) => name)))
  rare.all(((name, ad)) => patterns.read_name(found, name)?.1.serial == ad)
}

fn day_of(ad: Int) -> Text { "{time.Date.from_day_number(ad / 2)}" }

pub fn clock(seconds: Int) -> Text {
  [seconds / 3600, seconds / 60 % 60, seconds % 60].map(part => part.zero_pad(2)).join("")
}

test "the ad's number is told from the other numbers" {
  expect learned(pictures((ad, n) => "ad{ad}_{n}.jpg")) == [`ad{ad}_{n}.jpg`]
  expect learned(pictures((ad, n) => "{n}-{ad}.jpg")) == [`{n}-{ad}.jpg`]
  expect learned(pictures((ad, n) => "c{100 + ad % 9}_{ad}_{n}.jpg")) == [`c{n}_{ad}_{n}.jpg`]
  expect learned(pictures((ad, n) => "{ad}_{ad * 7 + n}.jpg")) == [`{ad}_{n}.jpg`]
  expect learned(pictures((ad, n) => "v2_{ad}_{n}_800x600.jpg")) == [`v{n}_{ad}_{n}_{n}x{n}.jpg`]
}

test "dates and times aren't taken for the ad's number" {
  expect learned(pictures((ad, n) => "{day_of(ad).replace("-", "")}_{ad}_{n}.jpg"))
    == [`{date}_{ad}_{n}.jpg`]
  expect learned(pictures((ad, n) => "{day_of(ad)}_{ad}_{n}.jpg"))
    == [`{year}-{month}-{day}_{ad}_{n}.jpg`]
  expect learned(pictures((ad, n) => "{day_of(ad).replace("-", "")}_{clock(ad + n)}_{ad}.jpg"))
    == [`{date}_{n}_{ad}.jpg`]
  expect learned(pictures((ad, n) => "{day_of(ad).replace("-", "")}{clock(ad + n)}_{ad}.jpg"))
    == [`{date}_{ad}.jpg`]
}

test "a time stamp is the ad's number if there's no other" {
  expect learned(pictures((ad, n) => "20260314{clock(ad)}_{n}.jpg")) == [`{ad}_{n}.jpg`]
}

test "serial numbers aren't dates because a few look like them" {
  expect learned(pictures((ad, n) => "{ad + 20_219_000}_{n}.jpg")) == [`{ad}_{n}.jpg`]
}

test "one ad's pictures aren't taken for many ads" {
  expect learned(List.filled_by(40, n => "ad500_{n}.jpg")) == [`ad{ad}_{n}.jpg`]
}

test "the commonest pattern comes first, and odd names make none" {
  thumbs = List.filled_by(20, i => "thumb_{41_000 + i}.png")
  odd: List<Text> = ["Thumbs.db", "backup1.tar", "backup2.tar"]
  expect learned(thumbs + odd + pictures((ad, n) => "ad{ad}_{n}.jpg"))
    == [`ad{ad}_{n}.jpg`, `thumb_{ad}.png`]
}

test "names with titles in them make a loose pattern" {
  expect learned(pictures((ad, n) => "{word(ad * 3 + n)}-{ad}_{n}.jpg")) == [`*{ad}_{n}.jpg`]
}

test "however many titles repeat, every name gives its ad's number" {
  names = pictures((ad, n) => "{word(ad)}-{ad}_{n}.jpg")
  found = guessed(names)
  for i, name in names {
    expect patterns.read_name(found, name) is some((_, picture))
      and picture.serial == 41_000 + i / 3
  }
}

test "a number in a title isn't taken for the ad's, even after a popular title" {
  names = pictures((ad, n) => match ad % 20 {
    0 => "sofa-{ad}_{n}.jpg"
    1 => "sofa-{ad % 3}-{word(ad)}-{ad}_{n}.jpg"
    else => "{word(ad)}-{ad}_{n}.jpg"
  })

  expect learned(names) == [`*{ad}_{n}.jpg`, `sofa-{n}*{ad}_{n}.jpg`]
}

test "hashes and words make no pattern" {
  expect learned([]).is_empty()
  expect learned(pictures((ad, n) => "{word(ad * 3 + n)}.jpg")).is_empty()
  expect learned(
    pictures((ad, n) => "{xxh.xxh64("{ad}").hex(16)}{xxh.xxh64("{ad} {n}").hex(16)}.jpg")
  ).is_empty()
}

test "numbers that are too large to read make no pattern" {
  expect learned(List.filled(3, "10000000000000000000")).is_empty()
  expect learned(pictures((ad, n) => "100000000000000{ad}_{n}.jpg")).is_empty()
}

test "any names can be learned from" (names: List<List<u8>>) {
  for pattern in guess_patterns(names + names + names) {
    whole = names.filter(name => pattern.covers(name))
    expect not whole.is_empty()
    expect varying_positions(pattern, names).is_empty()
      == whole.all(name => patterns.read_name([pattern], name) is none)
  }
}

test "at most 32 exact patterns are learned" {
  found = learned(List.filled_by(120, i => "{word(i / 3)}{i % 3}.jpg"))
  expect found.size == 32
}

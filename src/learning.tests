import time
import xxh
import ./drawn { Part }
import ./learning/masks { varying_positions }
import ./styles { ShortStyle, word }

// The names of three pictures for each of 600 ads, which are numbered from 41,000.
fn pictures(name: fn(Int, Int) -> Text) -> List<Text> {
  List.filled_by(1800, i => name(41_000 + i / 3, 1 + i % 3))
}

fn as_bytes(names: [Text]) -> List<List<u8>> { names.map(name => copy name.bytes) }

fn learned(names: [Text]) -> List<Text> {
  guess_patterns(as_bytes(names)).map(pattern => pattern.text())
}

fn day_of(ad: Int) -> Text { "{time.Date.from_day_number(ad / 2)}" }

fn clock(seconds: Int) -> Text {
  [seconds / 3600, seconds / 60 % 60, seconds % 60].map(part => part.zero_pad(2)).join("")
}

test "the ad's number is told from the other numbers" {
  expect learned(pictures((ad, n) => "ad{ad}_{n}.jpg")) == [`ad{ad}_{n}.jpg`]
  expect learned(pictures((ad, n) => "{n}-{ad}.jpg")) == [`{n}-{ad}.jpg`]
  expect learned(pictures((ad, n) => "c{100 + ad % 9}_{ad}_{n}.jpg")) == [`c{n}_{ad}_{n}.jpg`]
  expect learned(pictures((ad, n) => "{ad}_{ad * 7 + n}.jpg")) == [`{ad}_{n}.jpg`]
  expect learned(pictures((ad, n) => "v2_{ad}_{n}_800x600.jpg")) == [`v{n}_{ad}_{n}_{n}x{n}.jpg`]
}

test "dates and times aren't taken for the ad's number" {
  expect learned(pictures((ad, n) => "{day_of(ad).replace("-", "")}_{ad}_{n}.jpg"))
    == [`{date}_{ad}_{n}.jpg`]
  expect learned(pictures((ad, n) => "{day_of(ad)}_{ad}_{n}.jpg"))
    == [`{year}-{month}-{day}_{ad}_{n}.jpg`]
  expect learned(pictures((ad, n) => "{day_of(ad).replace("-", "")}_{clock(ad + n)}_{ad}.jpg"))
    == [`{date}_{n}_{ad}.jpg`]
  expect learned(pictures((ad, n) => "{day_of(ad).replace("-", "")}{clock(ad + n)}_{ad}.jpg"))
    == [`{date}_{ad}.jpg`]
}

test "a time stamp is the ad's number if there's no other" {
  expect learned(pictures((ad, n) => "20260314{clock(ad)}_{n}.jpg")) == [`{ad}_{n}.jpg`]
}

test "serial numbers aren't dates because a few look like them" {
  expect learned(pictures((ad, n) => "{ad + 20_219_000}_{n}.jpg")) == [`{ad}_{n}.jpg`]
}

test "one ad's pictures aren't taken for many ads" {
  expect learned(List.filled_by(40, n => "ad500_{n}.jpg")) == [`ad{ad}_{n}.jpg`]
}

test "the commonest pattern comes first, and odd names make none" {
  thumbs = List.filled_by(20, i => "thumb_{41_000 + i}.png")
  odd: List<Text> = ["Thumbs.db", "backup1.tar", "backup2.tar"]
  expect learned(thumbs + odd + pictures((ad, n) => "ad{ad}_{n}.jpg"))
    == [`ad{ad}_{n}.jpg`, `thumb_{ad}.png`]
}

test "names with titles in them make a loose pattern" {
  expect learned(pictures((ad, n) => "{word(ad * 3 + n)}-{ad}_{n}.jpg")) == [`*{ad}_{n}.jpg`]
}

test "however many titles repeat, every name gives its ad's number" {
  names = pictures((ad, n) => "{word(ad)}-{ad}_{n}.jpg")
  found = guess_patterns(as_bytes(names))
  for i, name in names {
    expect patterns.read_name(found, name) is some((_, picture))
      and picture.serial == 41_000 + i / 3
  }
}

test "a number in a title isn't taken for the ad's, even after a popular title" {
  names = pictures((ad, n) => match ad % 20 {
    0 => "sofa-{ad}_{n}.jpg"
    1 => "sofa-{ad % 3}-{word(ad)}-{ad}_{n}.jpg"
    else => "{word(ad)}-{ad}_{n}.jpg"
  })

  expect learned(names) == [`*{ad}_{n}.jpg`, `sofa-{n}*{ad}_{n}.jpg`]
}

test "hashes and words make no pattern" {
  expect learned([]).is_empty()
  expect learned(pictures((ad, n) => "{word(ad * 3 + n)}.jpg")).is_empty()
  expect learned(
    pictures((ad, n) => "{xxh.xxh64("{ad}").hex(16)}{xxh.xxh64("{ad} {n}").hex(16)}.jpg")
  ).is_empty()
}

test "numbers that are too large to read make no pattern" {
  expect learned(List.filled(3, "10000000000000000000")).is_empty()
  expect learned(pictures((ad, n) => "100000000000000{ad}_{n}.jpg")).is_empty()
}

test "any names can be learned from" (names: List<List<u8>>) {
  for pattern in guess_patterns(names + names + names) {
    whole = names.filter(name => pattern.covers(name))
    expect not whole.is_empty()
    expect varying_positions(pattern, names).is_empty()
      == whole.all(name => patterns.read_name([pattern], name) is none)
  }
}

test "the positions that vary are shown" {
  names = as_bytes(pictures((ad, n) => "ad{ad.zero_pad(7)}_{n}.jpg") + ["Thumbs.db"])
  expect varying_positions(patterns.parse(`ad{ad}_{n}.jpg`), names) == "ad0041###_#.jpg"
}

// Up to eight names that differ in one number, which grows from one digit to three. So the same
// shape may be a hash in some of them and not in others.
data Family { before: Parts, after: Parts, size: FamilySize }
type Parts = List<Part> where it.size <= 5
type FamilySize = Int where 1 <= it <= 8

fn Family.names(self) -> List<Text> {
  List.filled_by(@size, i => drawn.name_of(@before) + "{i * i * i}" + drawn.name_of(@after))
}

test "each learned pattern has three names whose ad's number isn't past a hash" (
  families: List<Family>,
) {
  names = families.flat_map(family => family.names())
  numbered = names.map(name => drawn.numbers_in(name))
  for pattern in guess_patterns(as_bytes(names)) {
    ad = pattern.fields.find_where(field => field.role is :ad) else panic("it has an ad")
    expect numbered.count(
      numbers => numbers.size == pattern.fields.size and not numbers[ad].is_past_hash
    ) >= 3
  }
}

test "names that have no number before a hash teach no more than words do" (
  families: List<Family>,
) {
  names = families.flat_map(family => family.names())
  as_words: List<Text> =
    names.map(name => if drawn.numbers_in(name)[0].is_past_hash { "word" } else { name })
  hashed = names.filter(name => drawn.numbers_in(name)[0].is_past_hash)
  plain = learned(as_words)
  if plain.any(
    text => hashed.any(name => patterns.parse(text).match_name(name)?.is_whole == true)
  ) {
    // They may count against a loose pattern that they look like, but they never make one.
    expect learned(names).all(text => plain.has(text) or not text.has('*'))
  } else {
    expect learned(names) == plain
  }
}

// Twelve hex characters, which always have a letter between two digits.
fn hash(seed: Int) -> Text { "1{xxh.xxh64("{seed}").hex(16)[..8]}1a1" }

test "an ad's number is learned before a hash, and not after one" {
  before = pictures((ad, n) => "{ad}_{hash(ad * 3 + n)}.jpg")
  found = guess_patterns(as_bytes(before))
  for i, name in before {
    expect patterns.read_name(found, name)?.1.serial == 41_000 + i / 3
  }

  // The number in front of the hash isn't taken in its place.
  front = each("", "v2_", "20260314_")
  expect learned(pictures((ad, n) => "{front}{hash(ad * 3 + n)}_{ad}.jpg")).is_empty()
}

test "hashes don't use up the exact patterns" {
  hashed = List.filled_by(400, i => "v2_{word(i / 10)}_1234a5678_{41_000 + i}.jpg")
  real = List.filled_by(3, i => "ad{41_000 + i}.jpg")
  expect learned(hashed + real) == [`ad{ad}.jpg`]
}

test "hashes don't spoil the loose pattern of names with as many numbers" {
  hashed = pictures((ad, n) => "v2_{ad}abc{n}.jpg")
  titled = pictures((ad, n) => "{word(ad * 3 + n)}-{ad}_{n}_1.jpg")
  expect learned(hashed + titled) == [`*{ad}_{n}_{n}.jpg`]
}

test "the ad's place is guessed from the names that aren't misread" {
  hashed = List.filled_by(100, i => "7_{41_000 + i}a123.jpg")
  real = List.filled_by(3, i => "{500 + i}_1a2.jpg")
  expect learned(hashed + real) == [`{ad}_{n}a{n}.jpg`]
  expect learned(hashed + real[..2]).is_empty()
}

test "at most 32 exact patterns are learned" {
  found = learned(List.filled_by(120, i => "{word(i / 3)}{i % 3}.jpg"))
  expect found.size == 32
}

fn uuid(seed: Int) -> Text {
  hex = xxh.xxh64("{seed}").hex(16) + xxh.xxh64("{seed} again").hex(16)
  "{hex[..8]}-{hex[8..12]}-{hex[12..16]}-{hex[16..20]}-{hex[20..]}"
}

test "UUIDs make no pattern, though some start with a word that isn't known for a hash" {
  expect learned(List.filled_by(3000, i => "{uuid(i)}.jpg")).is_empty()
}

test "the long numbers in hashes don't vouch for a loose pattern" {
  short: List<Text> = ["x5-1.jpg", "y500+1.jpg", "z501=1.jpg"]
  expect learned(short + List.filled_by(40, i => "{41_000 + i}abc1.jpg")).is_empty()
}

// Whether each of these names, with its ad's number, is read rightly in a folder of `usual` ones.
fn are_read_among(usual: [Text], rare: [(Text, Int)]) -> Bool {
  found = learn(as_bytes(usual + rare.map(((name, _)) => name)))
  rare.all(((name, ad)) => patterns.read_name(found, name)?.1.serial == ad)
}

fn in_category(ad: Int, ending: Str) -> Text { "{100 + ad % 9}_{ad}_{ending}" }

test "a rare kind of picture goes with its ad, and not with its category" {
  ads = List.filled_by(each(3, 20, 50, 200), i => 41_000 + 2 * i)
  usual = pictures((ad, n) => in_category(ad, "{n}.jpg"))
  expect are_read_among(usual, ads.map(ad => (in_category(ad, "plan.png"), ad)))
  expect are_read_among(usual, ads.map(ad => (in_category(ad, "{word(ad)}.png"), ad)))
}

test "a category isn't learned as the ad's number from names that are too doubtful to read" {
  // The ads' numbers are near the categories', so their size settles nothing.
  usual = pictures((ad, n) => in_category(ad - 40_800, "{n}.jpg"))
  rare = List.filled_by(20, i => in_category(200 + 2 * i, "plan_20260314.png"))
  found = guess_patterns(as_bytes(usual + rare))
  expect found.map(pattern => pattern.text()) == [`{n}_{ad}_{n}.jpg`]
  expect rare.all(name => patterns.read_name(found, name) is none)
}

test "names from before there were categories keep their own pattern" {
  ads = List.filled_by(50, i => 90 + i)
  usual = pictures((ad, n) => in_category(ad, "{n}.jpg"))
  expect are_read_among(usual, ads.map(ad => ("{ad}_1.jpg", ad)))
}

fn thumbnails() -> List<Text> { List.filled_by(600, i => "thumb_{41_000 + i}.jpg") }

test "a model's number in a title doesn't part a picture from its ad's thumbnail" {
  titled = List.filled_by(600, i => ("{word(i)}-{100 + i % 90}-{41_000 + i}_1.jpg", 41_000 + i))
  expect are_read_among(thumbnails(), titled)
}

test "a camera's numbers don't scatter the pictures of two ads" {
  ads = List.filled_by(40, i => 41_007 + i / 20)
  uploads = List.filled_by(40, i => ("ad{ads[i]}_IMG_{4500 + i}.jpg", ads[i]))
  expect are_read_among(pictures((ad, n) => "ad{ad}_{n}.jpg"), uploads)
}

test "titled names with as many numbers can have the ad's in different places" {
  names = List.filled_by(600, i => {
    ad = 41_000 + i
    name = if i % 5 == 0 { "{word(i)}-320-2015-{ad}_1.jpg" } else { "{word(i)}-{ad}_1-150x150.jpg" }
    (name, ad)
  })

  expect are_read_among(thumbnails(), names)
}

type FirstAd = Int where 40_000 <= it <= 2_000_000

test "every picture is read with its own ad, whatever short numbers are around the ad's" (
  first_ad: FirstAd,
  first: ShortStyle,
  second: ShortStyle,
) {
  usual = List.filled_by(300, i => ("ad{first_ad + i}_1.jpg", first_ad + i))
  all = usual + first.pictures(first_ad, ".png") + second.pictures(first_ad, ".gif")
  found = guess_patterns(as_bytes(all.map(((name, _)) => name)))
  for (name, ad) in all { expect patterns.read_name(found, name)?.1.serial == ad }
}

test "no picture is read with another ad, even if its name looks like another style's" (
  first_ad: FirstAd,
  first: ShortStyle,
  second: ShortStyle,
  has_date: Bool,
) {
  front = if has_date { "20250101" } else { "" }
  all = first.pictures(first_ad, ".jpg")
    + second.pictures(first_ad, ".jpg").map(((name, ad)) => ("{front}{name}", ad))
  found = guess_patterns(as_bytes(all.map(((name, _)) => name)))
  for (name, ad) in all {
    if patterns.read_name(found, name) is some((_, picture)) { expect picture.serial == ad }
  }
}

test "older and newer ads keep their numbers, beside a width or a time of the usual ads' size" {
  usual = List.filled_by(600, i => "ad{2000 + i}.jpg")
  expect are_read_among(usual, List.filled_by(50, i => ("{9000 + i}_1920x1080.jpg", 9000 + i)))

  recent = List.filled_by(600, i => "ad{120_000 + i}.jpg")
  timed = List.filled_by(50, i => ("{500 + i}_20200314_{clock(40_000 + i)}.jpg", 500 + i))
  tagged = List.filled_by(50, i => ("{10_000 + i}_{110_000 + 7 * i}.png", 10_000 + i))
  expect are_read_among(recent, timed + tagged)
}

test "a few prices in the oldest ads' titles aren't taken for their numbers" {
  old_ads = List.filled_by(100, i => {
    price = if i % 10 == 0 { 40_000 + i } else { 50 }
    "{500 + i}-{word(i)}-{price}.jpg"
  })

  // A name with a long price is too doubtful to read.
  found = guess_patterns(as_bytes(thumbnails() + old_ads))
  for i, name in old_ads {
    expect patterns.read_name(found, name)?.1.serial == if i % 10 == 0 { none } else { 500 + i }
  }
}

test "a pattern's own names aren't categories because a wider pattern fits them too" {
  names = List.filled_by(600, i => {
    ad = 41_000 + i
    name = if i % 3 == 0 { "{word(i)}-13-{word(i)}-{ad}_1.jpg" } else { "{word(i)}-{ad}_1_800.jpg" }
    (name, ad)
  })

  expect are_read_among([], names)
}

test "a site's first ads keep their short numbers, beside a tag of the usual ads' size" {
  usual = List.filled_by(600, i => "ad{8000 + 1000 * i}.jpg")
  first_ads = List.filled_by(80, i => ("{1 + 100 * i}_{300_000 + 7 * i}.jpg", 1 + 100 * i))
  expect are_read_among(usual, first_ads)
}

test "one long number doesn't make titles look like the site's first ads" {
  titled = List.filled_by(300, i => {
    model = if i == 0 { 40_000 } else { 100 + i }
    ("{word(i)}-{model}-{41_000 + i}_1.jpg", 41_000 + i)
  })

  expect are_read_among(thumbnails(), titled)
}

test "the usual kind's oldest ad isn't an earlier one" {
  widths = List.filled_by(20, i => ("{word(i)}-1-150-{41_000 + i / 3}.png", 41_000 + i / 3))
  oldest = List.filled_by(20, i => ("{word(i)}-1-41000_150.gif", 41_000))
  expect are_read_among(thumbnails(), widths + oldest)
}

import xxh
import ../drawn { Part }
import ../learning { guessed, learned, pictures }
import ../patterns
import ../styles { word }

// Up to eight names that differ in one number, which grows from one digit to three. So the same
// shape may be a hash in some of them and not in others.
data Family { before: Parts, after: Parts, size: FamilySize }
type Parts = List<Part> where it.size <= 5
type FamilySize = Int where 1 <= it <= 8

fn Family.names(self) -> List<Text> {
  List.filled_by(@size, i => drawn.name_of(@before) + "{i * i * i}" + drawn.name_of(@after))
}

// Twelve hex characters, which always have a letter between two digits.
fn hash(seed: Int) -> Text { "1{xxh.xxh64("{seed}").hex(16)[..8]}1a1" }

fn uuid(seed: Int) -> Text {
  hex = xxh.xxh64("{seed}").hex(16) + xxh.xxh64("{seed} again").hex(16)
  "{hex[..8]}-{hex[8..12]}-{hex[12..16]}-{hex[16..20]}-{hex[20..]}"
}

test "an ad's number is learned before a hash, and not after one" {
  before = pictures((ad, n) => "{ad}_{hash(ad * 3 + n)}.jpg")
  found = guessed(before)
  for i, name in before {
    expect patterns.read_name(found, name)?.1.serial == 41_000 + i / 3
  }

  // The number in front of the hash isn't taken in its place.
  front = each("", "v2_", "20260314_")
  expect learned(pictures((ad, n) => "{front}{hash(ad * 3 + n)}_{ad}.jpg")).is_empty()
}

test "the ad's place is guessed from the names that aren't misread" {
  hashed = List.filled_by(100, i => "7_{41_000 + i}a123.jpg")
  real = List.filled_by(3, i => "{500 + i}_1a2.jpg")
  expect learned(hashed + real) == [`{ad}_{n}a{n}.jpg`]
  expect learned(hashed + real[..2]).is_empty()
}

test "hashes don't use up the exact patterns" {
  hashed = List.filled_by(400, i => "v2_{word(i / 10)}_1234a5678_{41_000 + i}.jpg")
  real = List.filled_by(3, i => "ad{41_000 + i}.jpg")
  expect learned(hashed + real) == [`ad{ad}.jpg`]
}

test "hashes don't spoil the loose pattern of names with as many numbers" {
  hashed = pictures((ad, n) => "v2_{ad}abc{n}.jpg")
  titled = pictures((ad, n) => "{word(ad * 3 + n)}-{ad}_{n}_1.jpg")
  expect learned(hashed + titled) == [`*{ad}_{n}_{n}.jpg`]
}

test "UUIDs make no pattern, though some start with a word that isn't known for a hash" {
  expect learned(List.filled_by(3000, i => "{uuid(i)}.jpg")).is_empty()
}

test "the long numbers in hashes don't vouch for a loose pattern" {
  short: List<Text> = ["x5-1.jpg", "y500+1.jpg", "z501=1.jpg"]
  expect learned(short + List.filled_by(40, i => "{41_000 + i}abc1.jpg")).is_empty()
}

test "each learned pattern has three names whose ad's number isn't past a hash" (
  families: List<Family>,
) {
  names = families.flat_map(family => family.names())
  numbered = names.map(name => drawn.numbers_in(name))
  for pattern in guessed(names) {
    ad = pattern.fields.find_where(field => field.role is :ad) else panic("it has an ad")
    expect numbered.count(
      numbers => numbers.size == pattern.fields.size and not numbers[ad].is_past_hash
    ) >= 3
  }
}

test "names that have no number before a hash teach no more than words do" (
  families: List<Family>,
) {
  names = families.flat_map(family => family.names())
  as_words: List<Text> =
    names.map(name => if drawn.numbers_in(name)[0].is_past_hash { "word" } else { name })
  hashed = names.filter(name => drawn.numbers_in(name)[0].is_past_hash)
  plain = learned(as_words)
  if plain.any(
    text => hashed.any(name => patterns.parse(text).match_name(name)?.is_whole == true)
  ) {
    // They may count against a loose pattern that they look like, but they never make one.
    expect learned(names).all(text => plain.has(text) or not text.has('*'))
  } else {
    expect learned(names) == plain
  }
}

import ../learning { are_read_among, clock, guessed, pictures }
import ../styles { ShortStyle, word }

type FirstAd = Int where 40_000 <= it <= 2_000_000

fn thumbnails() -> List<Text> { List.filled_by(600, i => "thumb_{41_000 + i}.jpg") }

test "a model's number in a title doesn't part a picture from its ad's thumbnail" {
  titled = List.filled_by(600, i => ("{word(i)}-{100 + i % 90}-{41_000 + i}_1.jpg", 41_000 + i))
  expect are_read_among(thumbnails(), titled)
}

test "a camera's numbers don't scatter the pictures of two ads" {
  ads = List.filled_by(40, i => 41_007 + i / 20)
  uploads = List.filled_by(40, i => ("ad{ads[i]}_IMG_{4500 + i}.jpg", ads[i]))
  expect are_read_among(pictures((ad, n) => "ad{ad}_{n}.jpg"), uploads)
}

test "titled names with as many numbers can have the ad's in different places" {
  names = List.filled_by(600, i => {
    ad = 41_000 + i
    name = if i % 5 == 0 { "{word(i)}-320-2015-{ad}_1.jpg" } else { "{word(i)}-{ad}_1-150x150.jpg" }
    (name, ad)
  })

  expect are_read_among(thumbnails(), names)
}

test "one long number doesn't make titles look like the site's first ads" {
  titled = List.filled_by(300, i => {
    model = if i == 0 { 40_000 } else { 100 + i }
    ("{word(i)}-{model}-{41_000 + i}_1.jpg", 41_000 + i)
  })

  expect are_read_among(thumbnails(), titled)
}

test "the usual kind's oldest ad isn't an earlier one" {
  widths = List.filled_by(20, i => ("{word(i)}-1-150-{41_000 + i / 3}.png", 41_000 + i / 3))
  oldest = List.filled_by(20, i => ("{word(i)}-1-41000_150.gif", 41_000))
  expect are_read_among(thumbnails(), widths + oldest)
}

test "older and newer ads keep their numbers, beside a width or a time of the usual ads' size" {
  usual = List.filled_by(600, i => "ad{2000 + i}.jpg")
  expect are_read_among(usual, List.filled_by(50, i => ("{9000 + i}_1920x1080.jpg", 9000 + i)))

  recent = List.filled_by(600, i => "ad{120_000 + i}.jpg")
  timed = List.filled_by(50, i => ("{500 + i}_20200314_{clock(40_000 + i)}.jpg", 500 + i))
  tagged = List.filled_by(50, i => ("{10_000 + i}_{110_000 + 7 * i}.png", 10_000 + i))
  expect are_read_among(recent, timed + tagged)
}

test "a few prices in the oldest ads' titles aren't taken for their numbers" {
  old_ads = List.filled_by(100, i => {
    price = if i % 10 == 0 { 40_000 + i } else { 50 }
    "{500 + i}-{word(i)}-{price}.jpg"
  })

  // A name with a long price is too doubtful to read.
  found = guessed(thumbnails() + old_ads)
  for i, name in old_ads {
    expect patterns.read_name(found, name)?.1.serial == if i % 10 == 0 { none } else { 500 + i }
  }
}

test "a site's first ads keep their short numbers, beside a tag of the usual ads' size" {
  usual = List.filled_by(600, i => "ad{8000 + 1000 * i}.jpg")
  first_ads = List.filled_by(80, i => ("{1 + 100 * i}_{300_000 + 7 * i}.jpg", 1 + 100 * i))
  expect are_read_among(usual, first_ads)
}

test "every picture is read with its own ad, whatever short numbers are around the ad's" (
  first_ad: FirstAd,
  first: ShortStyle,
  second: ShortStyle,
) {
  usual = List.filled_by(300, i => ("ad{first_ad + i}_1.jpg", first_ad + i))
  all = usual + first.pictures(first_ad, ".png") + second.pictures(first_ad, ".gif")
  found = guessed(all.map(((name, _)) => name))
  for (name, ad) in all { expect patterns.read_name(found, name)?.1.serial == ad }
}

test "no picture is read with another ad, even if its name looks like another style's" (
  first_ad: FirstAd,
  first: ShortStyle,
  second: ShortStyle,
  has_date: Bool,
) {
  front = if has_date { "20250101" } else { "" }
  all = first.pictures(first_ad, ".jpg")
    + second.pictures(first_ad, ".jpg").map(((name, ad)) => ("{front}{name}", ad))
  found = guessed(all.map(((name, _)) => name))
  for (name, ad) in all {
    if patterns.read_name(found, name) is some((_, picture)) { expect picture.serial == ad }
  }
}

import ../learning { are_read_among, guessed, pictures }
import ../styles { word }

fn in_category(ad: Int, ending: Str) -> Text { "{100 + ad % 9}_{ad}_{ending}" }

test "a rare kind of picture goes with its ad, and not with its category" {
  ads = List.filled_by(each(3, 20, 50, 200), i => 41_000 + 2 * i)
  usual = pictures((ad, n) => in_category(ad, "{n}.jpg"))
  expect are_read_among(usual, ads.map(ad => (in_category(ad, "plan.png"), ad)))
  expect are_read_among(usual, ads.map(ad => (in_category(ad, "{word(ad)}.png"), ad)))
}

test "a category isn't learned as the ad's number from names that are too doubtful to read" {
  // The ads' numbers are near the categories', so their size settles nothing.
  usual = pictures((ad, n) => in_category(ad - 40_800, "{n}.jpg"))
  rare = List.filled_by(20, i => in_category(200 + 2 * i, "plan_20260314.png"))
  found = guessed(usual + rare)
  expect found.map(pattern => pattern.text()) == [`{n}_{ad}_{n}.jpg`]
  expect rare.all(name => patterns.read_name(found, name) is none)
}

test "names from before there were categories keep their own pattern" {
  ads = List.filled_by(50, i => 90 + i)
  usual = pictures((ad, n) => in_category(ad, "{n}.jpg"))
  expect are_read_among(usual, ads.map(ad => ("{ad}_1.jpg", ad)))
}

test "a pattern's own names aren't categories because a wider pattern fits them too" {
  names = List.filled_by(600, i => {
    ad = 41_000 + i
    name = if i % 3 == 0 { "{word(i)}-13-{word(i)}-{ad}_1.jpg" } else { "{word(i)}-{ad}_1_800.jpg" }
    (name, ad)
  })

  expect are_read_among([], names)
}

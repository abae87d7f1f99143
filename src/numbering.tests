fn learned(serials: [Serial]) -> Numbering { learn(serials) else panic("there are numbers") }

fn rising(from: Int, step: Int, count: Int) -> List<Serial> {
  List.filled_by(count, i => from + i * step)
}

expect learn([]) is none
expect learned([500, 750, 1000]).series.step == 1

test "gaps that deleted ads have left aren't steps" {
  survivors = rising(1000, 1, 5000).filter(serial => serial * serial % 97 < 20)
  expect learned(survivors).series.step == 1
  expect learned(survivors.map(serial => serial * 10 + 3)).series.step == 10
}

test "strays change neither the step nor the top" {
  found = learned([99_999_999_999, 7, 50_004] + rising(10_003, 10, 5000))
  expect found.series.step == 10 and found.top == 59_993
  expect found.includes(60_003) and found.includes(3)
  expect not found.includes(60_004) and not found.includes(99_999_999_993)
}

test "a new range that a tenth of the names use is real" {
  expect learned(rising(1, 1, 900) + rising(9_000_000, 1, 100)).top == 9_000_099
}

test "any numbers include at least one of themselves" (serials: List<Serial>) {
  found = learn(serials) else return
  expect serials.any(serial => found.includes(serial))
}

type Start = Int where 20_000 <= it <= 2_000_000
type SiteStep = Int where 2 <= it <= 100
type AdCount = Int where 9 <= it <= 300
type PictureCount = Int where 1 <= it <= 40
type Percent = Int where 0 <= it <= 100
type Spacing = Int where 0 <= it <= 8

// The ads have from one picture to `most_pictures`.
data Site { start: Start, step: SiteStep, ads: AdCount, most_pictures: PictureCount }

fn Site.serials(self) -> List<Serial> {
  var serials = List<Serial>()
  for ad in 0..@ads {
    serials.grow_by(@most_pictures - ad % @most_pictures, @start + ad * @step)
  }

  serials
}

// Numbers that are off the site's step. They begin below its ads, among them or above them, and
// may all be the same.
data Strays { share: Percent, begin: Percent, spacing: Spacing, offset: u8 }

// At a share of 100, there are as many as can be under 5% of the names.
fn Strays.among(self, site: Site) -> List<Serial> {
  first =
    site.start + (site.ads * (@begin - 25) / 50) * site.step + 1 + Int(@offset) % (site.step - 1)
  count = (site.serials().size - 1) / 19 * @share / 100
  List.filled_by(count, i => first + i * @spacing * site.step)
}

test "strays in under 5% of the names don't hide the step, wherever they lie" (
  site: Site,
  strays: Strays,
) {
  for odd in [strays.among(site), Strays { ..strays, share: 100 }.among(site)] {
    found = learned(site.serials() + odd)
    expect found.series.step == site.step
    expect site.serials().all(serial => found.includes(serial))
    expect not odd.any(serial => found.includes(serial))
  }
}

type EarlierCount = Int where 100 <= it <= 3000

test "a few strays don't hide a step that the site has changed to" (
  site: Site,
  earlier: EarlierCount,
  per_ad: PictureCount,
) {
  // One name in 50 of the later ads' is a stray.
  later: List<Serial> =
    List.filled_by((60 + site.ads) * per_ad, i => site.start + i / per_ad * site.step)
  odd: List<Serial> = List.filled_by(later.size / 50, i => later[50 * i + 49] + 1)
  found = learned(rising(site.start - earlier, 1, earlier) + later + odd)
  expect found.series.step == site.step and found.includes(site.start)
}

test "numbers in 5% of the names aren't strays" (site: Site) {
  tens: List<Serial> = List.filled_by(
    19 * site.ads * site.most_pictures,
    i => site.start + i / site.most_pictures * 10,
  )
  fives: List<Serial> = List.filled_by(tens.size / 19, i => tens[19 * i + 18] + 5)
  expect learned(tens + fives).series.step == 5
  expect learned(tens + fives[1..]).series.step == 10
}

test "one ad with most of the pictures doesn't make strays of the others" {
  (step, pictures) = (each(1, 10), each(100, 500, 1000, 2000, 20_000))
  ads = rising(41_000, step, 100)
  expect learned(ads + List.filled(pictures, ads[each(0, 50, 99)])).series.step == step
}

import time

fn learned(serials: [Serial]) -> Numbering { learn(serials) else panic("there are numbers") }

fn rising(from: Int, step: Int, count: Int) -> List<Serial> {
  List.filled_by(count, i => from + i * step)
}

expect learn([]) is none
expect learned([500, 750, 1000]).step == 1

test "gaps that deleted ads have left aren't steps" {
  survivors = rising(1000, 1, 5000).filter(serial => serial * serial % 97 < 20)
  expect learned(survivors).step == 1
  expect learned(survivors.map(serial => serial * 10 + 3)).step == 10
}

test "strays change neither the step nor the top" {
  found = learned([99_999_999_999, 7, 50_004] + rising(10_003, 10, 5000))
  expect found.step == 10 and found.top == 59_993
  expect found.includes(60_003) and found.includes(3)
  expect not found.includes(60_004) and not found.includes(99_999_999_993)
}

test "a new range that a tenth of the names use is real" {
  expect learned(rising(1, 1, 900) + rising(9_000_000, 1, 100)).top == 9_000_099
}

test "any numbers include at least one of themselves" (serials: List<Serial>) {
  found = learn(serials) else return
  expect serials.any(serial => found.includes(serial))
}

type Start = Int where 20_000 <= it <= 2_000_000
type SiteStep = Int where 2 <= it <= 100
type AdCount = Int where 9 <= it <= 300
type PictureCount = Int where 1 <= it <= 40
type Percent = Int where 0 <= it <= 100
type Spacing = Int where 0 <= it <= 8

// The ads have from one picture to `most_pictures`.
data Site { start: Start, step: SiteStep, ads: AdCount, most_pictures: PictureCount }

fn Site.serials(self) -> List<Serial> {
  var serials = List<Serial>()
  for ad in 0..@ads {
    serials.grow_by(@most_pictures - ad % @most_pictures, @start + ad * @step)
  }

  serials
}

// Numbers that are off the site's step. They begin below its ads, among them or above them, and
// may all be the same.
data Strays { share: Percent, begin: Percent, spacing: Spacing, offset: u8 }

// At a share of 100, there are as many as can be under 5% of the names.
fn Strays.among(self, site: Site) -> List<Serial> {
  first =
    site.start + (site.ads * (@begin - 25) / 50) * site.step + 1 + Int(@offset) % (site.step - 1)
  count = (site.serials().size - 1) / 19 * @share / 100
  List.filled_by(count, i => first + i * @spacing * site.step)
}

test "strays in under 5% of the names don't hide the step, wherever they lie" (
  site: Site,
  strays: Strays,
) {
  for odd in [strays.among(site), Strays { ..strays, share: 100 }.among(site)] {
    found = learned(site.serials() + odd)
    expect found.step == site.step
    expect site.serials().all(serial => found.includes(serial))
    expect not odd.any(serial => found.includes(serial))
  }
}

type EarlierCount = Int where 100 <= it <= 3000

test "a few strays don't hide a step that the site has changed to" (
  site: Site,
  earlier: EarlierCount,
  per_ad: PictureCount,
) {
  // One name in 50 of the later ads' is a stray.
  later: List<Serial> =
    List.filled_by((60 + site.ads) * per_ad, i => site.start + i / per_ad * site.step)
  odd: List<Serial> = List.filled_by(later.size / 50, i => later[50 * i + 49] + 1)
  found = learned(rising(site.start - earlier, 1, earlier) + later + odd)
  expect found.step == site.step and found.includes(site.start)
}

test "numbers in 5% of the names aren't strays" (site: Site) {
  tens: List<Serial> = List.filled_by(
    19 * site.ads * site.most_pictures,
    i => site.start + i / site.most_pictures * 10,
  )
  fives: List<Serial> = List.filled_by(tens.size / 19, i => tens[19 * i + 18] + 5)
  expect learned(tens + fives).step == 5
  expect learned(tens + fives[1..]).step == 10
}

test "one ad with most of the pictures doesn't make strays of the others" {
  (step, pictures) = (each(1, 10), each(100, 500, 1000, 2000, 20_000))
  ads = rising(41_000, step, 100)
  expect learned(ads + List.filled(pictures, ads[each(0, 50, 99)])).step == step
}

type DayCount = Int where 1 <= it <= 30
type PeriodCount = Int where 2 <= it <= 6
type AdsPerDay = Int where 3 <= it <= 12
type Growth = Int where 0 <= it <= 3
type AlbumSize = Int where 1 <= it <= 4

// A site that posts ads every day, and `growth` more a day in each period than in the one before.
data Calendar {
  periods: PeriodCount,
  days_in_period: DayCount,
  first_ads_per_day: AdsPerDay,
  growth: Growth,
  per_ad: AlbumSize,
}

fn on_day(serial: Int, day: Int) -> Picture {
  Picture { serial, date: time.Date.from_day_number(20_000 + day) }
}

fn Calendar.pictures(self, starts_again: Bool) -> List<Picture> {
  var posted = List<Picture>(), serial = 0
  for day in 0..@periods * @days_in_period {
    if starts_again and day % @days_in_period == 0 { serial = 0 }
    for _ in 0..@first_ads_per_day + day / @days_in_period * @growth {
      serial += 1
      posted.grow_by(@per_ad, on_day(serial, day))
    }
  }

  posted
}

test "numbers that start again are noticed, however often, and however the site grows" (
  calendar: Calendar,
) {
  expect is_out_of_date_order(calendar.pictures(starts_again: true))
}

test "rising numbers aren't doubted, whenever one picture in twenty is added to an old ad" (
  calendar: Calendar,
  ages: List<u8>,
  delays: List<u8>,
) {
  var posted = calendar.pictures(starts_again: false)
  count = posted.size
  for i in 0..count / 19 {
    earlier = posted[(count - 1) * Int(ages.get(i) else 0) / 255]
    day = earlier.date?.day_number() else panic("it has a date")
    posted.push(on_day(earlier.serial, day - 20_000 + 255 - Int(delays.get(i) else 0)))
  }

  expect not is_out_of_date_order(posted) and not is_out_of_date_order(posted.reversed())
}

data Posting { serial: u8, day: u8? }

test "numbers are doubted just if over a tenth of the dated pictures are out of order" (
  in_order: u8,
  postings: List<Posting>,
) {
  dated = List.filled_by(Int(in_order), i => (i / 4, i / 2))
    + postings.filter_map(posting => (Int(try posting.day), Int(posting.serial)))
  undated = postings
    .filter(posting => posting.day is none)
    .map(posting => Picture { serial: posting.serial, date: none })

  // The most pictures that rise, and end with each one.
  by_date = dated.sorted()
  var longest = List<Int>()
  for at, (_, serial) in by_date {
    var most = 0
    for earlier in 0..at {
      if by_date[earlier].1 <= serial { most = max(most, longest[earlier]) }
    }

    longest.push(most + 1)
  }

  expect is_out_of_date_order(undated + dated.map(((day, serial)) => on_day(serial, day)))
    == (F64(longest.max() else 0) * 10.0 < F64(dated.size) * 9.0)
}

import ./pictures { on_day }

type DayCount = Int where 1 <= it <= 30
type PeriodCount = Int where 2 <= it <= 6
type AdsPerDay = Int where 3 <= it <= 12
type Growth = Int where 0 <= it <= 3
type AlbumSize = Int where 1 <= it <= 4

// A site that posts ads every day, and `growth` more a day in each period than in the one before.
data Calendar {
  periods: PeriodCount,
  days_in_period: DayCount,
  first_ads_per_day: AdsPerDay,
  growth: Growth,
  per_ad: AlbumSize,
}

fn Calendar.pictures(self, starts_again: Bool) -> List<Picture> {
  var posted = List<Picture>(), serial = 0
  for day in 0..@periods * @days_in_period {
    if starts_again and day % @days_in_period == 0 { serial = 0 }
    for _ in 0..@first_ads_per_day + day / @days_in_period * @growth {
      serial += 1
      posted.grow_by(@per_ad, on_day(serial, day))
    }
  }

  posted
}

test "numbers that start again are noticed, however often, and however the site grows" (
  calendar: Calendar,
) {
  expect is_out_of_date_order(calendar.pictures(starts_again: true))
}

test "rising numbers aren't doubted, whenever one picture in twenty is added to an old ad" (
  calendar: Calendar,
  ages: List<u8>,
  delays: List<u8>,
) {
  var posted = calendar.pictures(starts_again: false)
  count = posted.size
  for i in 0..count / 19 {
    earlier = posted[(count - 1) * Int(ages.get(i) else 0) / 255]
    day = earlier.date?.day_number() else panic("it has a date")
    posted.push(on_day(earlier.serial, day + 255 - Int(delays.get(i) else 0)))
  }

  expect not is_out_of_date_order(posted) and not is_out_of_date_order(posted.reversed())
}

data Posting { serial: u8, day: u8? }

test "numbers are doubted just if over a tenth of the dated pictures are out of order" (
  in_order: u8,
  postings: List<Posting>,
) {
  dated = List.filled_by(Int(in_order), i => (i / 4, i / 2))
    + postings.filter_map(posting => (Int(try posting.day), Int(posting.serial)))
  undated = postings
    .filter(posting => posting.day is none)
    .map(posting => Picture { serial: posting.serial, date: none })

  // The most pictures that rise, and end with each one.
  by_date = dated.sorted()
  var longest = List<Int>()
  for at, (_, serial) in by_date {
    var most = 0
    for earlier in 0..at {
      if by_date[earlier].1 <= serial { most = max(most, longest[earlier]) }
    }

    longest.push(most + 1)
  }

  expect is_out_of_date_order(undated + dated.map(((day, serial)) => on_day(serial, day)))
    == (F64(longest.max() else 0) * 10.0 < F64(dated.size) * 9.0)
}

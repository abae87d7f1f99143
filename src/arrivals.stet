// Projects the pictures that are still to come, and where a scheme would put them.
import time
import ./pictures { Picture, Serial }
import ./schemes { Scheme }

pub type Count = Int where it >= 1

// The site posts `pictures` in each `days`, from the day after `last_date`.
pub data Pace { last_date: time.Date, pictures: Count, days: Count }

// New ads take the numbers after `newest`. None is skipped, since the gaps among today's numbers
// are mostly ads that have been deleted.
pub data Arrivals { pictures: Count, ads: Count, newest: Serial, step: Count, pace: Pace? }

// The new ads' numbers wouldn't fit in an Int.
pub data NumbersRunOut {}

// What the names of a new ad will say. The ads are counted from 0, and this is none for one whose
// number is too large.
pub spec fn Arrivals.picture_of(self, ad: Int) -> Picture? {
  serial = @newest + (ad + 1) * @step
  if 0 <= serial < 1 << 63 { Picture { serial, date: @expected_date(ad) } } else { none }
}

spec fn Arrivals.expected_date(self, ad: Int) -> time.Date? {
  pace = try @pace
  days = 1 + @pictures * ad / @ads * pace.days / pace.pictures
  if 0 <= days < 1 << 63 { pace.last_date.plus_days(days) } else { none }
}

// How many of the first `count` new ads go in this bucket.
spec fn Arrivals.ads_in(self, scheme: Scheme, bucket: Int, count: Int) -> Int {
  range_list(0, count).count(ad => scheme.bucket(@picture_of(ad)) == bucket)
}

// Whether `pictures` is less than one picture away from the share that this many ads have.
spec fn Arrivals.is_share(self, pictures: Int, ads: Int) -> Bool {
  (pictures - 1) * @ads < @pictures * ads < (pictures + 1) * @ads
}

// Whether each bucket has the share of the new pictures that its own new ads bring.
pub spec fn Arrivals.is_placed(self, scheme: Scheme, arriving: [Int]) -> Bool {
  arriving.size == scheme.bucket_count()
    and every bucket, pictures in arriving { @is_share(pictures, @ads_in(scheme, bucket, @ads)) }
}

pub spec fn Arrivals.all_go_in(self, scheme: Scheme, bucket: Int) -> Bool {
  every ad in 0..@ads { scheme.bucket(@picture_of(ad)) == bucket }
}

// Rounding never hides a bucket that gets every new ad.
pub proof fn funnel_gets_all(coming: Arrivals, scheme: Scheme, arriving: [Int], bucket: Int) {
  require coming.is_placed(scheme, arriving), 0 <= bucket < arriving.size
  claim if coming.all_go_in(scheme, bucket) { arriving[bucket] == coming.pictures }
}

// A date is none if there's no pace, or if it's past the end of the calendar.
fn Arrivals.date_of(self, ad: Int) -> time.Date? {
  claim if 0 <= ad < @ads { result == @expected_date(ad) }

  pace = try @pace
  earlier_pictures = try @pictures.mul_div(ad, @ads, :floor)
  pace.last_date.plus_days(
    try (try earlier_pictures.mul_div(pace.days, pace.pictures, :floor)).checked_add(1)
  )
}

// The number of the last ad that's projected.
pub fn Arrivals.last_serial(self) -> Serial {
  rise = @ads.checked_mul(@step) else fail NumbersRunOut {}
  @newest.checked_add(rise) else fail NumbersRunOut {}
}

fn Arrivals.ads_in_buckets(self, scheme: Scheme) -> List<Size> {
  claim if succeeds {
    result.size == scheme.bucket_count() and result.sum() == @ads
  }

  claim if succeeds {
    every bucket, count in result { count == @ads_in(scheme, bucket, @ads) }
  }

  first = @last_serial() - (@ads - 1) * @step
  var counts = List<Size>.filled(scheme.bucket_count(), 0)
  for ad in 0..@ads {
    invariant every bucket, count in counts { count == @ads_in(scheme, bucket, ad) }

    date = if scheme is :date(_) { @date_of(ad) } else { none }
    prove scheme.bucket(Picture { serial: first + ad * @step, date })
      == scheme.bucket(@picture_of(ad))
    counts[scheme.bucket(Picture { serial: first + ad * @step, date })] += 1
  }

  counts
}

// How many new pictures each bucket gets. They're shared out by bucket and not by ad, since giving
// ads 1, 2, 1, 2 pictures in turn would make an even remainder look lopsided.
pub fn Arrivals.in_buckets(self, scheme: Scheme) -> List<Int> {
  claim if succeeds {
    result.size == scheme.bucket_count() and result.sum() == @pictures
  }

  claim if succeeds { @is_placed(scheme, result) }
  claim fails == (@newest + @ads * @step >= 1 << 63)

  ad_counts = @ads_in_buckets(scheme)
  var shares = List<Int>(), ads_so_far = 0, given = 0
  for at, count in ad_counts {
    invariant ads_so_far == ad_counts[..at].sum() and given == shares.sum()
    invariant given * @ads <= @pictures * ads_so_far < (given + 1) * @ads
    invariant shares.size == at
      and every bucket, share in shares { @is_share(share, ad_counts[bucket]) }

    ads_so_far += count
    due = @pictures.mul_div(ads_so_far, @ads, :floor) else panic("a share is at most the whole")
    shares.push(due - given)
    given = due
  }

  shares
}

// Projects the pictures that are still to come, and where a scheme would put them.
import time
import ./pictures { Picture, Serial }
import ./schemes { Scheme }

pub type Count = Int where it >= 1

// The site posts `pictures` in each `days`, from the day after `last_date`.
pub data Pace { last_date: time.Date, pictures: Count, days: Count }

// New ads take the numbers after `newest`. None is skipped, since the gaps among today's numbers
// are mostly ads that have been deleted.
pub data Arrivals { pictures: Count, ads: Count, newest: Serial, step: Count, pace: Pace? }

// The new ads' numbers wouldn't fit in an Int.
pub data NumbersRunOut {}

// A date is none if there's no pace, or if it's past the end of the calendar.
fn Arrivals.date_of(self, ad: Int) -> time.Date? {
  pace = try @pace
  earlier_pictures = try @pictures.mul_div(ad, @ads, :floor)
  pace.last_date.plus_days(
    try (try earlier_pictures.mul_div(pace.days, pace.pictures, :floor)).checked_add(1)
  )
}

// The number of the last ad that's projected.
pub fn Arrivals.last_serial(self) -> Serial {
  rise = @ads.checked_mul(@step) else fail NumbersRunOut {}
  @newest.checked_add(rise) else fail NumbersRunOut {}
}

fn Arrivals.ads_in_buckets(self, scheme: Scheme) -> List<Size> {
  claim if succeeds {
    result.size == scheme.bucket_count() and result.sum() == @ads
  }

  first = @last_serial() - (@ads - 1) * @step
  var counts = List<Size>.filled(scheme.bucket_count(), 0)
  for ad in 0..@ads {
    date = if scheme is :date(_) { @date_of(ad) } else { none }
    counts[scheme.bucket(Picture { serial: first + ad * @step, date })] += 1
  }

  counts
}

// How many new pictures each bucket gets. They're shared out by bucket and not by ad, since giving
// ads 1, 2, 1, 2 pictures in turn would make an even remainder look lopsided.
pub fn Arrivals.in_buckets(self, scheme: Scheme) -> List<Int> {
  claim if succeeds {
    result.size == scheme.bucket_count() and result.sum() == @pictures
  }

  ad_counts = @ads_in_buckets(scheme)
  var shares = List<Int>(), ads_so_far = 0, given = 0
  for at, count in ad_counts {
    invariant ads_so_far == ad_counts[..at].sum() and given == shares.sum()
    invariant given * @ads <= @pictures * ads_so_far < (given + 1) * @ads

    ads_so_far += count
    due = @pictures.mul_div(ads_so_far, @ads, :floor) else panic("a share is at most the whole")
    shares.push(due - given)
    given = due
  }

  shares
}

// Watches the pictures go by for what a projection starts from: the newest ads, how many pictures
// an ad has, and how many come in a day.
import time
import ./arrivals { Arrivals, Count, Pace }
import ./numbering { Numbering, newest_count }
import ./pictures { Picture }
import ./samples { Sample }
import ./schemes { Scheme }

// This counts ads to within about 1%.
const ad_sample_capacity = 32_768

// Whole weeks, so that weekends weigh as they should.
const recent_days = 28

const by_day = Scheme.date(:day)

pub type Trend {
  numbering: Numbering,
  pub readonly picture_count: Int,
  ads: Sample,
  newest: List<Picture>,  // the latest picture of each of the newest ads, highest number first
  per_day: List<Int>,
}
  claim @per_day.size == by_day.bucket_count()
  claim @newest.size <= min(newest_count, @picture_count)
  claim @ads.capacity == ad_sample_capacity

pub fn Trend.new(site: Numbering) -> Trend {
  claim result.picture_count == 0

  Trend {
    numbering: site,
    picture_count: 0,
    ads: Sample(ad_sample_capacity),
    newest: [],
    per_day: List.filled(by_day.bucket_count(), 0),
  }
}

fn keep_if_new(edit newest: List<Picture>, picture: Picture) {
  claim newest.size <= min(newest_count, (old newest).size + 1)

  at = newest.partition_point(kept => kept.serial > picture.serial)
  if newest.get(at)?.serial != picture.serial {
    newest.insert(at, picture)
  } else if by_day.bucket(picture) > by_day.bucket(newest[at]) {
    newest[at] = picture
  }

  newest.truncate(newest_count)
}

pub fn Trend.add(edit self, picture: Picture) {
  claim @picture_count == old @picture_count + 1

  @picture_count += 1
  @ads.add(u64(picture.serial).le_bytes())
  @per_day[by_day.bucket(picture)] += 1
  if @numbering.includes(picture.serial) { keep_if_new(edit @newest, picture) }
}

// The bucket of the day that the site has reached, or none if half of its newest ads have no date.
// A few may have a wrong one, so the days are real up to the first jump that's wider than a week
// and than their middle half.
fn Trend.last_day(self) -> Int? {
  days = @newest.map(picture => by_day.bucket(picture)).filter(day => day != schemes.other).sorted()
  if days.size * 2 <= @newest.size { return none }
  reach = max(days[days.size * 3 / 4] - days[days.size / 4], 7)
  var last = days.size / 2
  while last + 1 < days.size and days[last + 1] - days[last] <= reach { last += 1 }
  days[last]
}

// Only recent days count, since many older ads have been deleted.
fn Trend.pace(self) -> Pace? {
  last = try @last_day()
  so_far = @per_day[1..last + 1]
  first = so_far.find_where(count => count > 0) else panic("the last day's picture was counted")
  recent = so_far[first..].last_items(recent_days)
  Pace { last_date: time.Date.from_day_number(last - 1), pictures: recent.sum(), days: recent.size }
}

// Projects that many more pictures, or as many as there are now. It's none if there's no ad to go
// on from.
pub fn Trend.project(self, wanted: Count?) -> Arrivals? {
  claim if result is some(projected) { projected.pictures == (wanted else @picture_count) }

  newest = try @newest.first()
  coming = wanted else @picture_count
  ads_now = min(@ads.distinct_count(), @picture_count)  // An estimate can come out too high.
  ads = coming.mul_div(ads_now, @picture_count, :ceiling) else panic("a share is at most the whole")
  step = @numbering.step_after(@newest.map(picture => picture.serial))
  Arrivals { pictures: coming, ads, newest: newest.serial, step, pace: @pace() }
}

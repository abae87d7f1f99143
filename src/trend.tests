import ./pictures { on_day }

const tens = numbering.Series { step: 10, anchor: 0 }

fn trend_of(seen: [Picture]) -> Trend {
  var trend = Trend(Numbering { series: tens, top: 5000, reach: 1000 })
  for picture in seen { trend.add(picture) }
  trend
}

fn undated(serials: [Int]) -> List<Picture> {
  serials.map(serial => Picture { serial, date: none })
}

test "by default the folder doubles, and each ad has as many pictures as now" {
  trend = trend_of(undated([20, 10, 20, 10, 20, 20]))
  expect trend.project(none) == Arrivals { pictures: 6, ads: 2, newest: 20, step: 10, pace: none }
  expect trend.project(300)?.ads == 100
  expect trend.project(1)?.ads == 1
}

test "a stray isn't the newest" {
  expect trend_of(undated([10, 999_990, 5010, 5013])).project(none)?.newest == 5010
  expect trend_of(undated([999_990])).project(none) is none
  expect trend_of([]).project(none) is none
}

test "the pace is that of the last four weeks, whatever a stray's date is" {
  recent = List.filled_by(80, i => on_day(100 + 10 * i, 20_000 + i / 2))
  pace = trend_of([on_day(10, 15_000), on_day(20, 30_000)] + recent).project(none)?.pace
  expect pace == Pace { last_date: time.Date.from_day_number(20_039), pictures: 56, days: 28 }
}

test "a young folder's pace counts only the days that it has had" {
  pace = trend_of([on_day(10, 20_000), on_day(20, 20_001), on_day(20, 20_002)]).project(none)?.pace
  expect pace == Pace { last_date: time.Date.from_day_number(20_002), pictures: 3, days: 3 }
}

type AdsPerDay = Int where 1 <= it <= 40
type Distance = Int where 28 <= it <= 15_000
type OddDate = missing | before(Distance) | after(Distance)
type OddDates = List<OddDate> where it.size <= 5

test "the pace is the same, whatever odd dates a few of the newest ads have" (
  per_day: AdsPerDay,
  odd_dates: OddDates,
) {
  steady = List.filled_by(40 * per_day, ad => on_day(10 * ad, 20_000 + ad / per_day))
  var trend = Trend(Numbering { series: tens, top: 20_000, reach: 1000 })
  for picture in steady { trend.add(picture) }
  for at, odd in odd_dates {
    serial = 10 * (steady.size + at)
    trend.add(match odd {
      :missing => Picture { serial, date: none }
      :before(days) => on_day(serial, 20_039 - days)
      :after(days) => on_day(serial, 20_039 + days)
    })
  }

  expect trend.project(none)?.pace
    == Pace { last_date: time.Date.from_day_number(20_039), pictures: 28 * per_day, days: 28 }
}

test "a site that has stopped dating its names has no pace" {
  dated = List.filled_by(80, i => on_day(10 * i, 20_000 + i / 2))
  expect trend_of(dated + undated(List.filled_by(13, i => 800 + 10 * i))).project(none)?.pace
    is none
}

test "a slow site's latest date isn't taken for a wrong one" {
  count = each(1..=30)
  monthly = List.filled_by(count, i => on_day(10 * i, 20_000 + 30 * i))
  expect trend_of(monthly).project(none)?.pace?.last_date == monthly[count - 1].date
}

import time
import ./pictures { Picture }
import ./schemes { Scheme }

const first_two = Scheme.prefix(skip: 0, width: 2)

// A folder with one picture for each of `count` ads from 41,000, which then gets `more`.
fn outcome_of(scheme: Scheme, count: Int, more: Int, step: Int = 1) -> Outcome {
  var tally = Tally(scheme)
  for i in 0..count { tally.add(Picture { serial: 41_000 + i * step, date: none }) }
  newest = 41_000 + (count - 1) * step
  Outcome(tally, Arrivals { pictures: more, ads: more, newest, step, pace: none })
}

fn best_of(tried: [Scheme], limit: Int, step: Int = 1) -> Scheme? {
  best = try recommend(tried.map(scheme => outcome_of(scheme, 400, 400, step)), limit)
  tried[best]
}

test "a folder may reach the limit, but not pass it" {
  outcome = outcome_of(:suffix(1), 100, 100)
  expect outcome.verdict(20) == :fits
  expect outcome.verdict(19) == :overfull_later
  expect outcome.verdict(10) == :overfull_later
  expect outcome.verdict(9) == :overfull_now
}

test "a scheme that looks fine today is refused if all new pictures overfill one folder" {
  outcome = outcome_of(first_two, 100, 100)
  expect outcome.verdict(199) == :funnel and recommend([outcome], 199) is none
  expect outcome.verdict(200) == :lopsided and recommend([outcome], 200) == 0
}

test "names that fit no pattern can overfill their folder too" {
  var tally = Tally(:suffix(1))
  for _ in 0..11 { tally.add(none) }
  outcome = Outcome(tally, Arrivals { pictures: 10, ads: 10, newest: 0, step: 1, pace: none })
  expect outcome.verdict(11) == :fits and outcome.verdict(10) == :overfull_now
}

test "a scheme that may split an ad is refused, however well it fits" {
  var tally = Tally(:date(:day))
  for day in [3, 4] {
    tally.add(Picture { serial: 7, date: time.Date.of(2026, 3, day) })
  }

  outcome = Outcome(tally, Arrivals { pictures: 1, ads: 1, newest: 7, step: 1, pace: none })
  expect outcome.verdict(100) == :may_split_ads and recommend([outcome], 100) is none
}

test "the fewest folders that fit are chosen" {
  tried: List<Scheme> = [first_two, :suffix(2), :suffix(1), :remainder(31)]
  expect best_of(tried, limit: 80) == :suffix(1)
  expect best_of(tried, limit: 79) == :remainder(31)
  expect best_of(tried, limit: 8) == :suffix(2)
  expect best_of(tried, limit: 7) is none
  expect best_of([], limit: 80) is none
}

test "an even scheme beats a lopsided one with fewer folders" {
  expect best_of([:suffix(1), :remainder(16), :remainder(31)], limit: 1000, step: 2)
    == :remainder(31)
}

test "a prefix loses a tie" {
  expect best_of([:prefix(skip: 3, width: 1), :suffix(1)], limit: 1000) == :suffix(1)
}

test "a named scheme is picked in place of the best, however full it gets" {
  outcomes = [outcome_of(:remainder(31), 100, 100), outcome_of(:suffix(1), 100, 100)]
  expect choose(none, outcomes, limit: 19) == 0
  expect choose(Scheme.suffix(1), outcomes, limit: each(1, 9, 19, 20)) == 1
}

test "no other scheme is picked in place of one that wasn't tried" {
  outcomes = [outcome_of(:suffix(1), 100, 100)]
  expect refusal_of(:suffix(2), outcomes, limit: 100) == :not_tried
  expect choose(Scheme.suffix(2), outcomes, limit: 100) is none
}

test "a named scheme may get all the new pictures in one folder, unless that's then overfull" {
  outcomes = [outcome_of(:suffix(1), 100, 100), outcome_of(first_two, 100, 100)]
  expect choose(first_two, outcomes, limit: 200) == 1
  expect refusal_of(first_two, outcomes, limit: 199) == :funnel
  expect choose(first_two, outcomes, limit: 199) is none
}

test "a named scheme that may split an ad is refused, whatever its verdict" {
  var tally = Tally(:date(:day))
  for day in [3, 3, 4] {
    tally.add(Picture { serial: 7, date: time.Date.of(2026, 3, day) })
  }

  outcome = Outcome(tally, Arrivals { pictures: 1, ads: 1, newest: 7, step: 1, pace: none })
  expect outcome.verdict(2) == :may_split_ads and outcome.verdict(1) == :overfull_now

  limit = each(1, 2)
  expect refusal_of(:date(:day), [outcome], limit) == :may_split_ads
  expect choose(Scheme.date(:day), [outcome], limit) is none
}

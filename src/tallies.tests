import time

test "numbers that rise in fives leave most last digits empty" {
  var tally = Tally(:suffix(1))
  for serial in [5, 10, 15, 15] { tally.add(Picture { serial, date: none }) }
  tally.add(none)
  expect tally.counts == [1, 1, 0, 0, 0, 0, 3, 0, 0, 0, 0]
  expect spread(tally.scheme, tally.counts)
    == Spread { folders: 10, empty: 8, fullest_bucket: 6, most_files: 3 }
}

test "other can be the fullest" {
  expect spread(:remainder(2), [9, 1, 0])
    == Spread { folders: 2, empty: 1, fullest_bucket: 0, most_files: 9 }
}

// Each picture is an ad's number and a day in March 2026, or 0 if it has no date.
fn tally_of(scheme: Scheme, added: [(Serial, Int)]) -> Tally {
  var tally = Tally(scheme)
  for (serial, day) in added {
    tally.add(Picture { serial, date: time.Date.of(2026, 3, day) })
  }

  tally
}

test "dates have folders only from the first to the last" {
  tally = tally_of(:date(:day), [(1, 3), (2, 7), (3, 7)])
  expect spread(tally.scheme, tally.counts) is Spread { folders: 5, empty: 3, most_files: 2, .. }
  expect spread(tally.scheme, Tally(tally.scheme).counts) is Spread { folders: 0, empty: 0, .. }
}

test "dates keep ads together only if no ad's pictures straddle two folders" {
  expect tally_of(:date(:day), [(2, 7), (1, 3), (2, 7), (3, 7)]).keeps_ads_together()

  added_later: List<(Serial, Int)> = [(1, 3), (2, 3), (3, 7), (2, 7)]
  expect not tally_of(:date(:day), added_later).keeps_ads_together()
  expect tally_of(:date(:month), added_later).keeps_ads_together()
  expect tally_of(:suffix(1), added_later).keeps_ads_together()
}

test "an ad with a dated and an undated picture is split by dates" {
  expect not tally_of(:date(:year), [(1, 3), (1, 0)]).keeps_ads_together()
}

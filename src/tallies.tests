test "numbers that rise in fives leave most last digits empty" {
  var tally = Tally(:suffix(1))
  for serial in [5, 10, 15, 15] { tally.add(Picture { serial, date: none }) }
  tally.add(none)
  expect tally.counts == [1, 1, 0, 0, 0, 0, 3, 0, 0, 0, 0]
  expect spread(tally.counts) == Spread { folders: 10, empty: 8, fullest_bucket: 6, most_files: 3 }
}

test "other can be the fullest" {
  expect spread([9, 1, 0]) == Spread { folders: 2, empty: 1, fullest_bucket: 0, most_files: 9 }
}

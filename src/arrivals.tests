fn after(newest: Serial, ads: Count, pictures: Count, step: Count = 1) -> Arrivals {
  Arrivals { pictures, ads, newest, step, pace: none }
}

// Each folder that gets new pictures, and how many.
fn filled(coming: Arrivals, scheme: Scheme) -> Text {
  var parts = List<Text>()
  for bucket, count in coming.in_buckets(scheme) {
    if count != 0 { parts.push("{scheme.folder(bucket)}={count}") }
  }

  parts.join(" ")
}

test "rising numbers fill a prefix's folders one at a time" {
  expect filled(after(41_199, ads: 200, pictures: 600), :prefix(skip: 0, width: 2)) == "41=600"
  expect filled(after(41_949, ads: 200, pictures: 600), :prefix(skip: 0, width: 2))
    == "41=150 42=450"
}

test "numbers that gain a digit start again at 1" {
  expect filled(after(989, ads: 100, pictures: 100), :prefix(skip: 0, width: 1)) == "1=90 9=10"
}

test "a step keeps new ads out of some remainders" {
  expect filled(after(102, ads: 10, pictures: 30, step: 5), :suffix(1)) == "2=15 7=15"
}

test "a fraction of a picture for each ad doesn't favor a bucket" {
  expect filled(after(0, ads: 100, pictures: 150), :remainder(2)) == "0=75 1=75"
}

test "dates advance at the site's pace, and without one there's no date" {
  undated = after(0, ads: 50, pictures: 100)
  pace = Pace { last_date: time.Date { year: 2026, month: 3, day: 29 }, pictures: 70, days: 7 }
  expect filled(Arrivals { ..undated, pace }, :date(:month)) == "2026/03=20 2026/04=80"
  expect filled(undated, :date(:month)) == "other=100"
}

test "numbers that would overflow are refused" {
  expect filled(after(Int.max_value() - 1, ads: 1, pictures: 1), :suffix(1)) == "7=1"
  expect after(Int.max_value() - 1, ads: 2, pictures: 2)
    .in_buckets(:suffix(1)) fails NumbersRunOut {}
  expect after(0, ads: 2, pictures: 2, step: Int.max_value())
    .in_buckets(:suffix(1)) fails NumbersRunOut {}
}

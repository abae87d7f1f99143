fn destination(scheme: Scheme, serial: Serial) -> Text {
  scheme.folder(scheme.bucket(Picture { serial, date: none }))
}

expect destination(:prefix(skip: 0, width: 2), 1_234_567) == "12"
expect destination(:prefix(skip: 2, width: 3), 1_234_567) == "345"
expect destination(:prefix(skip: 0, width: 3), 7) == "007"
expect destination(:prefix(skip: 13, width: 5), Int.max_value()) == "775/80"
expect destination(:suffix(2), 1_234_507) == "07"
expect destination(:suffix(3), 1_234_567) == "567"
expect destination(:suffix(4), 1_234_567) == "45/67"
expect destination(:remainder(256), 1_234_567) == "135"
expect destination(:remainder(16), 32) == "00"

fn destination_on(period: Period, date: Str) -> Text {
  scheme = Scheme.date(period)
  scheme.folder(scheme.bucket(Picture { serial: 1, date: time.Date.parse(date) }))
}

expect destination_on(:year, "2026-03-14") == "2026"
expect destination_on(:month, "2026-12-31") == "2026/12"
expect destination_on(:day, "2024-02-29") == "2024/02/29"
expect destination_on(:day, "1970-01-01") == "1970/01/01"
expect destination_on(:day, "2069-12-31") == "2069/12/31"

test "a picture with no date in the years covered goes to other" {
  expect destination_on(each(Period.all), each("", "1969-12-31", "2070-01-01")) == "other"
}

test "prefixes and suffixes are the digits that their titles say" (
  serial: Serial,
  skip: Skip,
  width: Width,
) {
  expect destination(:prefix(skip, width), serial).replace("/", "")
    == serial.zero_pad(skip + width)[skip..skip + width]
  expect destination(:suffix(width), serial).replace("/", "")
    == serial.zero_pad(width).last_bytes(width)
}

test "a name that fits no pattern goes to other" (scheme: Scheme) {
  expect scheme.folder(scheme.bucket(none)) == "other"
}

test "no two buckets share a folder" {
  for scheme in candidates("1######", 1_000_000, has_dates: true) {
    folders = List.filled_by(scheme.bucket_count(), bucket => scheme.folder(bucket))
    expect Set.of(folders).size == folders.size
  }
}

test "prefixes start where the digits vary, and no scheme has far more folders than names" {
  expect candidates("41###", 100, has_dates: false).map(scheme => scheme.title()) == [
    "first digit", "first 2 digits", "digit 3", "digits 3 to 4", "last digit", "last 2 digits",
    "remainder by 16", "remainder by 31", "remainder by 64", "remainder by 97",
  ]
}

test "each scheme that a table could show is found by its title" {
  mask = "1".repeat(each(0..=19)).pad_end(19, '#')
  for scheme in candidates(mask, 1_000_000, has_dates: true) {
    expect from_title(scheme.title()) == scheme
  }
}

test "no other scheme has a title that's known" {
  masks = List.filled_by(20, fixed => "1".repeat(fixed).pad_end(19, '#'))
  shown = masks.flat_map(mask => candidates(mask, 1_000_000, has_dates: true))
  expect all().all(scheme => shown.has(scheme))

  title = each("", "digit 1", "digits 1 to 2", "last 1 digits", "last 6 digits", "remainder by 7")
  expect from_title(title) is none
}

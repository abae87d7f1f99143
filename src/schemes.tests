fn destination(scheme: Scheme, serial: Serial) -> Text {
  scheme.folder(scheme.bucket(Picture { serial, date: none }))
}

expect destination(:prefix(skip: 0, width: 2), 1_234_567) == "12"
expect destination(:prefix(skip: 2, width: 3), 1_234_567) == "345"
expect destination(:prefix(skip: 0, width: 3), 7) == "007"
expect destination(:prefix(skip: 13, width: 5), Int.max_value()) == "775/80"
expect destination(:suffix(2), 1_234_507) == "07"
expect destination(:suffix(3), 1_234_567) == "567"
expect destination(:suffix(4), 1_234_567) == "45/67"
expect destination(:remainder(256), 1_234_567) == "135"
expect destination(:remainder(16), 32) == "00"

test "prefixes and suffixes are the digits that their titles say" (
  serial: Serial,
  skip: Skip,
  width: Width,
) {
  expect destination(:prefix(skip, width), serial).replace("/", "")
    == serial.zero_pad(skip + width)[skip..skip + width]
  expect destination(:suffix(width), serial).replace("/", "")
    == serial.zero_pad(width).last_bytes(width)
}

test "a name that fits no pattern goes to other" (scheme: Scheme) {
  expect scheme.folder(scheme.bucket(none)) == "other"
}

test "no two buckets share a folder" {
  for scheme in candidates("1######", 1_000_000) {
    folders = List.filled_by(scheme.bucket_count(), bucket => scheme.folder(bucket))
    expect Set.of(folders).size == folders.size
  }
}

test "prefixes start where the digits vary, and no scheme has far more folders than names" {
  expect candidates("41###", 100).map(scheme => scheme.title()) == [
    "first digit", "first 2 digits", "digit 3", "digits 3 to 4", "last digit", "last 2 digits",
    "remainder by 16", "remainder by 31", "remainder by 64", "remainder by 97",
  ]
}

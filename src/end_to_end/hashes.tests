// An ad's number isn't read from inside or after a hash.
import server/scenarios
import ../main { with_photos }
import ./helpers { misfits_in, patterns_in, report_of, saved_report }

test "a hash has eight hex characters and two runs of digits, and is harmless after the ad"
    with scenarios {
  names: List<Text> = [
    "1001.jpg",
    "1002.jpg",
    "1001a12.jpg",
    "1002g123.jpg",
    "1003abcd.jpg",
    "1003_cfcd208495d5.jpg",
    "1001a123.jpg",
    "1002B123.jpg",
  ]
  with_photos(names, () => {
    report = report_of(`--pattern {ad}.jpg`)
    expect misfits_in(report) == ["1001a123.jpg", "1002B123.jpg"]
    expect report == saved_report("hash_limits")
  })
}

test "the start of a hash isn't read as the ad's number" with scenarios {
  names: List<Text> = [
    "81c8727c62e800be708dbf37c4695dff_1000505.jpg",
    "c4ca4238a0b923820dcc509a6f75849b_1000506.jpg",
    "cfcd208495d565ef66e7dff9f98764da_1000505.jpg",
  ]
  with_photos(names, () => {
    report = report_of(`--pattern *{ad}.jpg`, exit_code: 1)
    expect misfits_in(report) == names
    expect report == saved_report("hash_start_given")
  })
}

test "a given pattern reads a hash only in a name that it matches from end to end" with scenarios {
  names: List<Text> = [
    "1000123a1.jpg",
    "1000123a2.jpg",
    "1000124a1.jpg",
    "1000124b2.jpg",
  ]
  with_photos(names, () => {
    report = report_of(`--pattern {ad}a{n}.jpg`)
    expect misfits_in(report) == ["1000124b2.jpg"]
    expect report == saved_report("hash_whole_given")
  })
}

test "names that start with a hash fit no pattern" with scenarios {
  names: List<Text> = [
    "6554c9cc1ce51_1000500.jpg",
    "6557c2cc8ce43_1000500.jpg",
    "6559c4cc7ce12_1000500.jpg",
    "6561c3cc2ce96_1000501.jpg",
    "6563c8cc5ce27_1000501.jpg",
    "6568c1cc3ce70_1000501.jpg",
  ]
  with_photos(names, () => {
    report = report_of(exit_code: 1)
    expect patterns_in(report).is_empty()
    expect report == saved_report("hash_first")
  })
}

test "names that are only a hash fit no pattern" with scenarios {
  names: List<Text> = [
    "3094f7712860.jpg",
    "57f093316248.jpg",
    "66120f481937.jpg",
    "812f40397215.jpg",
  ]
  with_photos(names, () => {
    report = report_of(exit_code: 1)
    expect patterns_in(report).is_empty()
    expect report == saved_report("hash_alone")
  })
}

test "a hash that every name shares makes no pattern either" with scenarios {
  names: List<Text> = [
    "a1b2c3d4_img_1000121.jpg",
    "a1b2c3d4_img_1000122.jpg",
    "a1b2c3d4_img_1000123.jpg",
  ]
  with_photos(names, () => {
    report = report_of(exit_code: 1)
    expect patterns_in(report).is_empty()
    expect report == saved_report("hash_shared")
  })
}

test "names that start with a hash go in other/, beside ordinary ones" with scenarios {
  names: List<Text> = [
    "ad1000121_1.jpg",
    "ad1000121_2.jpg",
    "ad1000122_1.jpg",
    "ad1000122_2.jpg",
    "ad1000123_1.jpg",
    "ad1000123_2.jpg",
    "ad1000122_c4ca4238a0b9.jpg",
    "2906d548_1000123.jpg",
    "4417d392_1000121.jpg",
    "8830d761_1000122.jpg",
  ]
  with_photos(names, () => {
    report = report_of("--limit 5")
    expect misfits_in(report) == names[7..]
    expect report.contains("Names that fit no pattern go in other/.")
    expect report == saved_report("hash_among_ads")
  })
}

// The new ads' numbers and dates, and the strays that the projection ignores.
import server/scenarios { run_command }
import ../main { with_photos }
import ./helpers { ad_pictures, report_of, row, saved_report, warnings_in }

test "the projection goes on from the newest ad, and not from a stray" with scenarios {
  with_photos(ad_pictures() + ["ad99999999_1.jpg"], () => {
    expect run_command("photos --arrivals 6010").stdout.contains("""
      Later means after 6,010 more pictures, for about 2,010 ads.
      Their numbers rise by 1 from 41199.
      """)
  })
}

test "a new range of numbers that the projection ignores gets a warning" with scenarios {
  usual = List.filled_by(63, i => "{54_679 + i / 3}_{1 + i % 3}.jpg")
  names = usual + ["9000000_1.jpg", "9000010_2.jpg", "9000010_1.jpg"]
  with_photos(names, () => {
    report = report_of()
    expect warnings_in(report)
      == ["the later figures ignore ad numbers above 54699, as in 9000010_1.jpg."]
    expect report == saved_report("new_range")
  })
}

test "a few avatars don't hide the ads' step" with scenarios {
  ads = List.filled_by(3200, i => "ad{41_000 + i / 8 * 10}_{1 + i % 8}.jpg")
  avatars = List.filled_by(58, i => "avatar_{41_003 + 70 * i}.jpg")
  with_photos(ads + avatars, () => {
    ran = run_command("photos --arrivals 65000 --plan")
    expect ran.exit_code == 0 and ran.stderr.contains("Their numbers rise by 10 from 44990.\n")
    expect ran.stderr.ends_with("ignore ad numbers above 44990, as in avatar_44993.jpg.\n")
    expect ran.stdout == """
      foldersplit plan 1
      scheme remainder by 31
      learned ad\{ad}_\{n}.jpg
      learned avatar_\{ad}.jpg

      """
  })
}

test "a site that has just begun to count in tens isn't told to use the last digit" with scenarios {
  serials = List.filled_by(1000, i => 41_000 + i) + List.filled_by(100, i => 42_000 + 10 * i)
  with_photos(serials.map(serial => "ad{serial}_1.jpg"), () => {
    output = run_command("photos --limit 500").stdout
    expect output.contains("Their numbers rise by 10 from 42990.")
    expect row(output, "last digit").ends_with("all new in one overfull folder")
    expect output.contains("Recommended: remainder by 31\n")
  })
}

test "one odd name for the newest ad doesn't spoil the dates' projection" with scenarios {
  dated = List.filled_by(600, i => "{41_000 + i / 3}_202603{10 + i / 150}_{1 + i % 3}.jpg")
  odd: Text = each("41200.tmp", "41200_20620313_1.jpg", "41200_20240101_1.jpg")
  with_photos(dated + [odd], () => {
    output = run_command("photos --limit 200").stdout
    expect output.contains("after 2026-03-13.\n")
    expect not row(output, "date, by day").contains("overfull")
  })
}

test "thirty new ads are enough to show that the step has grown" with scenarios {
  serials = List.filled_by(100, i => 40_900 + i) + List.filled_by(30, i => 41_000 + 10 * i)
  with_photos(serials.map(serial => "ad{serial}.jpg"), () => {
    report = report_of("--limit 100")
    expect report.contains("Their numbers rise by 10 from 41290.")
    expect report == saved_report("step_grown")
  })
}

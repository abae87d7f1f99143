// The table of schemes, the best of them, and why there may be none.
import server/scenarios { run_command, write_file }
import ../main { with_photos }
import ./helpers { ad_pictures, report_of, row, saved_report }

test "the real names expose lopsided schemes" with scenarios {
  with_photos(List.filled_by(600, i => "ad{41_000 + i / 3 * 10}_{1 + i % 3}.jpg"), () => {
    output = run_command("photos").stdout
    expect row(output, "first digit").starts_with("10 9 600")
    expect row(output, "last 2 digits").starts_with("100 90 60")
    expect row(output, "remainder by 16").starts_with("16 8 75")
    expect row(output, "remainder by 31").starts_with("31 0 21")
  })
}

test "a scheme is recommended, with its fullest folder and its empty ones" with scenarios {
  with_photos(ad_pictures() + ["Thumbs.db"], () => {
    ran = run_command("photos --limit 100")
    expect ran.exit_code == 0 and ran.stderr == ""
    expect row(ran.stdout, "first 2 digits")
      == "100 99 600 99 1,200 600 all new in one overfull folder"
    expect row(ran.stdout, "last digit") == "10 0 60 0 120 60 overfull later"
    expect ran.stdout.ends_with("""
      Recommended: remainder by 16
        Now: 16 folders, 0 empty. The fullest is 08/, with 39 files.
        Later: 16 folders, 0 empty. The fullest is 00/, with 75 files.
        For example, ad41100_1.jpg goes in 12/.
        Names that fit no pattern go in other/.

      """)
  })
}

test "dates can win, unless a picture was added to an ad on a later day" with scenarios {
  dated = List.filled_by(600, i => "202603{10 + i / 150}_{41_000 + i / 3}_{1 + i % 3}.jpg")
  with_photos(dated, () => {
    output = run_command("photos --limit 200").stdout
    expect output.contains("They come at 600 pictures in 4 days, after 2026-03-13.")
    expect row(output, "date, by month") == "1 0 600 0 1,200 600 all new in one overfull folder"
    expect output.contains("Recommended: date, by day\n")

    write_file("photos/20260312_41000_4.jpg", "")
    again = run_command("photos --limit 200").stdout
    expect row(again, "date, by day").ends_with("may split an ad")
    expect again.contains("Recommended: last digit\n")
  })
}

test "when nothing can be recommended, it says why and exits with 1" with scenarios {
  with_photos(ad_pictures() + ["a", "b", "c", "d", "e"], () => {
    // No scheme can part these six.
    for place in 4..=6 { write_file("photos/ad41000_{place}.jpg", "") }
    write_file("words/a.jpg", "")
    write_file("empty/sub/a.jpg", "")
    for (arguments, reason) in [
      ("photos --limit 5", "each overfills a folder"),
      ("photos --limit 4", "would overfill other/"),
      ("words", "no ad's number was found"),
      ("empty", "There's nothing to divide."),
    ] {
      ran = run_command(arguments)
      expect ran.exit_code == 1 and ran.stdout.contains(reason)
      expect not ran.stdout.contains("Recommended")
    }
  })
}

test "no scheme is recommended when most names fit no pattern" with scenarios {
  names: List<Text> = [
    "41007_1.jpg", "41007_2.jpg", "41008_1.jpg", "Thumbs.db", "banner.png", "index.html",
    "logo.png",
  ]
  with_photos(names, () => {
    report = report_of(exit_code: 1)
    expect report.ends_with("since most names fit no pattern. Try --pattern.\n")
    expect report == saved_report("mostly_misfits")
  })
}

test "a folder that misfits would overfill is told so, even if they're most of its names"
    with scenarios {
  with_photos(["ad101.jpg", "ad102.jpg", "ad103.jpg", "a", "b", "c", "d"], () => {
    expect run_command("photos --limit 3").stdout.contains("would overfill other/")
    expect run_command("photos --limit 4 --arrivals 500000").stdout.contains("each overfills")
    expect run_command("photos --limit 4").stdout.contains("most names fit no pattern")
  })
}

test "misfits that would overfill other/ make every scheme overfull" with scenarios {
  misfits: List<Text> = ["g.tmp", "h.tmp", "i.tmp", "j.tmp", "k.tmp", "l.tmp"]
  with_photos(List.filled_by(4, i => "{41_000 + i}_1.jpg") + misfits, () => {
    report = report_of("--limit 5", exit_code: 1)
    expect row(report, "last digit").ends_with("overfull now")
    expect report.contains("since the names that fit no pattern would overfill other/.")
    expect report == saved_report("other_overfull")
  })
}

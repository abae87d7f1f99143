// Which names are counted, and how their patterns and the misfits are shown.
import server/scenarios { run_command }
import ../main { with_photos }
import ./helpers { ad_pictures, patterns_in, report_of, saved_report }

test "names are counted, and subfolders are skipped" with scenarios {
  with_photos(["a.jpg", "b.jpg", "old/c.jpg"], () => {
    expect run_command("photos").stdout.starts_with("Examined 2 names, and skipped 1 subfolder.\n")
  })
}

test "the patterns are shown, and the first few names that fit none" with scenarios {
  odd: List<Text> = ["g", "f", "e", "d", "c", "b\u{1b}[2J", "Thumbs.db"]
  with_photos(ad_pictures() + ["ad41007_plan.png"] + odd, () => {
    expect run_command("photos").stdout.starts_with("""
      Examined 608 names.

      names  pattern         what varies (#)
        601  ad\{ad}_\{n}.jpg  ad41###_#.jpg

      7 names fit no pattern:
        Thumbs.db
        b\u{fffd}[2J
        c
        d
        e
        and 2 more
      """)
  })
}

test "patterns that are given replace the learned ones" with scenarios {
  with_photos(ad_pictures() + ["x7.png"], () => {
    output = run_command(`photos --pattern x{ad}.png`).stdout
    expect output.contains(`1  x{ad}.png  x7.png`) and output.contains("600 names fit no pattern")

    refused = run_command(`photos --pattern x{n}`)
    expect refused.exit_code == 2 and refused.stderr.contains(`it needs exactly one {ad}`)
  })
}

test "a file's name can't forge a line of the report" with scenarios {
  forged = "\nRecommended: last digit\n"
  with_photos(List.filled_by(30, i => "{forged}{41_000 + i}.jpg") + [forged], () => {
    for (arguments, expected) in [("photos", 1), ("photos --limit 1 --arrivals 1000", 0)] {
      output = run_command(arguments).stdout
      expect output.lines().count(line => line.trim().starts_with("Recommended")) == expected
    }
  })
}

test "a title's number isn't taken for the ad's, since the thumbnails show its size"
    with scenarios {
  thumbnails = List.filled_by(60, i => "thumb_{41_000 + i}.jpg")
  titled = List.filled_by(40, i => {
    title = "{Char(u8(i / 10) + 'g')}{Char(u8(i % 10) + 'g')}"
    "{title}-{100 + i}-{41_000 + i}_1.jpg"
  })

  with_photos(thumbnails + titled, () => {
    report = report_of()
    expect patterns_in(report) == [`60 thumb_{ad}.jpg`, `40 *{n}-{ad}_{n}.jpg`]
    expect report == saved_report("title_number")
  })
}

test "a rare kind of name gets no pattern that would take its category for the ad" with scenarios {
  usual = List.filled_by(120, i => "c{100 + (200 + i / 2) % 3}_{200 + i / 2}_{1 + i % 2}.jpg")
  with_photos(usual + ["c100_201_plan.png", "c101_205_plan.png", "c102_209_plan.png"], () => {
    report = report_of()
    expect patterns_in(report) == [`123 c{n}_{ad}_{n}.jpg`]
    expect report == saved_report("category")
  })
}

test "a folder that has only a subfolder has nothing to divide" with scenarios {
  with_photos(["old/41007_1.jpg"], () => {
    expect report_of(exit_code: 1)
      == "Examined 0 names, and skipped 1 subfolder.\nThere's nothing to divide.\n"
  })
}

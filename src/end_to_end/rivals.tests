// Another number may be the ad's. The report warns of it, and no plan is made.
import server/scenarios { CommandResult, run_command }
import ../main { with_photos }
import ./helpers { patterns_in, report_of, saved_report, warnings_in }

const doubt_line = "No plan is made while a pattern is in doubt.\n"

// Each name has a time stamp, and then its ad's number.
fn stamped_pairs(first_stamp: Int, count: Int) -> List<Text> {
  List.filled_by(count, i => "{first_stamp + 41 * i}_{46_000 + i / 2}.jpg")
}

test "a time stamp that may have been taken for the ad gets a warning" with scenarios {
  names = stamped_pairs(1_712_300_001, 6)
  with_photos(names, () => {
    report = report_of()
    expect warnings_in(report)
      == [`{ad}_{n}.jpg is a guess, and {n}_{ad}.jpg may be right. Settle it with --pattern.`]
    expect report == saved_report("rival_stamp")
  })
}

test "a model's number that may have been taken for the ad gets a warning" with scenarios {
  with_photos(List.filled_by(90, i => "bmw-{300 + i % 40}-{1_007_600 + i}_1.jpg"), () => {
    expect run_command("photos").stdout.ends_with("""
      /.

      Warning: bmw-\{ad}-\{n}_\{n}.jpg is a guess, and bmw-\{n}-\{ad}_\{n}.jpg may be right. Settle it with --pattern.

      """)
  })
}

test "a number is no rival if it's constant, long in only half, or in a hash" with scenarios {
  names: List<Text> = [
    "s20000_41007_9997_ab12345c0.jpg", "s20000_41007_9998_ab12346c1.jpg",
    "s20000_41008_9999_ab12347c2.jpg", "s20000_41008_10000_ab12348c3.jpg",
    "s20000_41009_10001_ab12349c4.jpg", "s20000_41009_10002_ab12350c5.jpg",
  ]
  with_photos(names, () => {
    report = report_of()
    expect warnings_in(report).is_empty()
    expect report == saved_report("rival_none")
  })
}

test "a pattern that has a rival still reads a short number beside a long one" with scenarios {
  names = List.filled_by(90, i => "{4100 + i / 3}_DSC{13_711 + i / 3 * 37 + i % 3 * 11}.jpg")
  with_photos(names, () => {
    report = report_of()
    expect patterns_in(report) == [`90 {ad}_DSC{n}.jpg`]
    expect report == saved_report("rival_short_ad")
  })
}

test "a given pattern settles which number is the ad's" with scenarios {
  names = stamped_pairs(1_712_300_001, 6)
  with_photos(names, () => {
    report = report_of(`--pattern {n}_{ad}.jpg`)
    expect warnings_in(report).is_empty() and report.contains("rise by 1 from 46002.")
    expect report == saved_report("rival_settled")
  })
}

test "no plan is made until a rival is settled" with scenarios {
  with_photos(stamped_pairs(1_712_300_000, 20), () => {
    for command in ["photos", "photos --limit 1"] {
      expect run_command("{command} --plan")
        == CommandResult { exit_code: 1, stderr: run_command(command).stdout + doubt_line }
    }

    settled = run_command(`photos --plan --pattern {n}_{ad}.jpg --pattern '*{ad}.png'`)
    expect settled.exit_code == 0 and settled.stderr.contains("Recommended")
    expect settled.stdout
      == "foldersplit plan 1\nscheme last digit\ngiven \{n}_\{ad}.jpg\ngiven *\{ad}.png\n"
  })
}

test "naming a scheme doesn't settle a rival" with scenarios {
  with_photos(stamped_pairs(1_712_300_000, 20), () => {
    ran = run_command("photos --scheme 'last 2 digits'")
    expect ran.exit_code == 0 and ran.stdout.contains("is a guess")
    expect run_command("photos --scheme 'last 2 digits' --plan")
      == CommandResult { exit_code: 1, stderr: ran.stdout + doubt_line }
  })
}

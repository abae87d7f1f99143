// --scheme recommends the owner's choice in place of the best, unless it's unsafe.
import server/scenarios { CommandResult, run_command, write_file }
import ../main { with_photos }
import ./helpers { pairs, report_of, row, saved_report }

// Two pictures for each of 30 ads, which come three to a day.
fn dated_pairs() -> List<Text> {
  List.filled_by(60, i => "{20_250_501 + i / 6}_{41_000 + i / 2}_{1 + i % 2}.jpg")
}

// What a survey with these options prints before its conclusion.
fn tables(options: Str) -> Text {
  report = run_command("photos {options}").stdout
  "{report.cut_text("Recommended: ").0.cut_text("No scheme is recommended").0}"
}

// The report gives this reason for recommending nothing, and there's no plan.
fn expect_refused(options: Str, title: Str, reason: Str) {
  report = tables(options) + "No scheme is recommended, since {reason}\n"
  command = "photos {options} --scheme '{title}'"
  expect run_command(command) == CommandResult { exit_code: 1, stdout: report }
  expect run_command("{command} --plan") == CommandResult { exit_code: 1, stderr: report }
}

test "a named scheme gets its verdict, even if the survey would have picked it" with scenarios {
  with_photos(pairs(50) + ["Thumbs.db"], () => {
    report = report_of("--limit 10 --scheme 'last 2 digits'")
    expect report.ends_with("Chosen with --scheme. Its verdict: fits.\n")
    expect report == saved_report("named_fits")
  })
}

test "a named scheme may go over the limit, and the last one named counts" with scenarios {
  with_photos(pairs(30), () => {
    later = run_command("photos --limit 10 --scheme 'last 2 digits' --scheme 'last digit'")
    expect later.exit_code == 0 and later.stderr == ""
    expect later.stdout == tables("--limit 10") + """
      Recommended: last digit
        Now: 10 folders, 0 empty. The fullest is 0/, with 6 files.
        Later: 10 folders, 0 empty. The fullest is 0/, with 12 files.
        For example, 41015_1.jpg goes in 5/.
        Chosen with --scheme. Its verdict: overfull later.

      """

    expect run_command("photos --limit 10 --scheme nonsense --scheme 'last digit'") == later

    now = run_command("photos --limit 1 --scheme 'remainder by 16'")
    expect now.exit_code == 0 and now.stderr == ""
    expect now.stdout == tables("--limit 1") + """
      Recommended: remainder by 16
        Now: 16 folders, 0 empty. The fullest is 00/, with 4 files.
        Later: 16 folders, 0 empty. The fullest is 00/, with 8 files.
        For example, 41015_1.jpg goes in 07/.
        Chosen with --scheme. Its verdict: overfull now.

      """
  })
}

test "a named scheme may be lopsided, and warnings follow its verdict" with scenarios {
  with_photos(pairs(30) + ["9000010_1.jpg", "9000010_2.jpg"], () => {
    ran = run_command("photos --limit 10 --scheme 'last 2 digits'")
    expect ran.exit_code == 0 and ran.stderr == ""
    expect ran.stdout == tables("--limit 10") + """
      Recommended: last 2 digits
        Now: 100 folders, 70 empty. The fullest is 10/, with 4 files.
        Later: 100 folders, 39 empty. The fullest is 10/, with 4 files.
        For example, 41015_2.jpg goes in 15/.
        Chosen with --scheme. Its verdict: fits, but lopsided.

      Warning: the later figures ignore ad numbers above 41029, as in 9000010_1.jpg.

      """
  })
}

test "a named scheme may overfill other/, unless most names fit no pattern" with scenarios {
  with_photos(pairs(3) + ["a", "b", "c", "d", "e", "f"], () => {
    ran = run_command("photos --limit 5 --scheme 'last digit'")
    expect ran.exit_code == 0 and ran.stdout.ends_with("Its verdict: overfull now.\n")

    write_file("photos/g", "")
    for options in ["--limit 5", "--limit 100"] {
      expect_refused(options, "last digit", "most names fit no pattern. Try --pattern.")
      expect_refused(options, "last 4 digits", "last 4 digits wasn't tried.")
    }
  })
}

test "a plan has the named scheme" with scenarios {
  with_photos(dated_pairs(), () => {
    command = "photos --limit 10 --scheme 'date, by day'"
    report = run_command(command).stdout
    expect report.ends_with("  Chosen with --scheme. Its verdict: fits.\n")
    expect run_command("{command} --plan") == CommandResult {
      stdout: "foldersplit plan 1\nscheme date, by day\nlearned \{date}_\{ad}_\{n}.jpg\n",
      stderr: report,
    }
  })
}

test "a named scheme that isn't in the table exits with 1" with scenarios {
  with_photos(pairs(30), () => {
    expect_refused("--limit 10", "last 4 digits", "last 4 digits wasn't tried.")
    expect_refused("--limit 10", "date, by day", "date, by day wasn't tried.")
  })
}

test "a named scheme can't send all new pictures into one overfull folder" with scenarios {
  with_photos(pairs(30), () => {
    reason = "first digit would send all new pictures into one overfull folder."
    expect_refused("--limit 119", "first digit", reason)
    expect run_command("photos --limit 120 --scheme 'first digit'").exit_code == 0
  })
}

test "a named scheme can't split an ad, even if its verdict is only overfull" with scenarios {
  with_photos(dated_pairs() + ["20250509_41000_3.jpg"], () => {
    for (options, verdict) in [("--limit 10", "may split an ad"), ("--limit 5", "overfull now")] {
      expect row(tables(options), "date, by day").ends_with(verdict)
      expect_refused(options, "date, by day", "date, by day may split an ad.")
    }
  })
}

test "naming a scheme leaves a report with no table as it is" with scenarios {
  with_photos(["words/a.jpg"], () => {
    for command in ["photos", "photos/words", "photos/words --plan"] {
      expect run_command("{command} --scheme 'last digit'") == run_command(command)
    }
  })
}

test "a title that no table could show exits with 2, whatever the folder" with scenarios {
  with_photos(pairs(3) + ["words/a.jpg"], () => {
    for title in ["remainder by 1000", "", "Last digit", "last  digit", "last 1 digits"] {
      for start in [
        "photos",
        "photos --plan",
        "photos --scheme 'last digit'",
        "photos/words",
        "x",
      ] {
        expect run_command("{start} --scheme '{title}'") == CommandResult {
          exit_code: 2,
          stderr: "foldersplit: --scheme has to be a title from the table, "
            + "such as 'last 2 digits' (see --help)\n",
        }
      }
    }
  })
}

test "one late picture rules out a named date scheme" with scenarios {
  names = List.filled_by(60, i => "2026-03-{10 + i / 20}_{41_000 + i / 2}_{1 + i % 2}.jpg")
  with_photos(names + ["2026-03-12_41000_3.jpg"], () => {
    report = report_of("--limit 25 --scheme 'date, by day'", exit_code: 1)
    expect report.ends_with("since date, by day may split an ad.\n")
    expect report == saved_report("named_split")
  })
}

test "the last digit is refused for ads that rise by ten" with scenarios {
  with_photos(List.filled_by(60, i => "ad{41_000 + i / 2 * 10}_{1 + i % 2}.jpg"), () => {
    report = report_of("--limit 100 --scheme 'last digit'", exit_code: 1)
    expect report.ends_with("would send all new pictures into one overfull folder.\n")
    expect report == saved_report("named_funnel")
  })
}

// These tests run the real main on a simulated machine.
import server/scenarios { CommandResult, run_command, write_file }
import ./end_to_end/helpers { ad_pictures, by_31, pairs, row }

// Runs a test's commands on a machine whose folder `photos` has these names.
pub fn with_photos(names: [Text], scene: fn()) {
  scenarios.run(main, autostart: false, () => {
    for name in names { write_file("photos/{name}", "") }
    scene()
  })
}

test "a folder that can't be read exits with 2" with scenarios {
  with_photos(["a.jpg"], () => {
    expect run_command("x")
      == CommandResult { exit_code: 2, stderr: "foldersplit: \"x\": no such file or folder\n" }
    expect run_command("photos/a.jpg").exit_code == 2
  })
}

test "numbers that are out of range exit with 2" with scenarios {
  with_photos(List.filled_by(3, i => "{Int.max_value() - i}.jpg"), () => {
    expect run_command("photos --limit 0").exit_code == 2
    expect run_command("photos --arrivals 0").exit_code == 2
    expect run_command("photos") == CommandResult {
      exit_code: 2,
      stderr: "foldersplit: the ads' numbers are too large to project\n",
    }
  })
}

test "more than a billion arrivals is a wrong option" with scenarios {
  with_photos(List.filled_by(6, i => "{41_007 + i / 2}_{1 + i % 2}.jpg"), () => {
    ran = run_command("photos --arrivals 1000000001")
    expect ran.exit_code == 2 and ran.stdout == "" and ran.stderr.contains("arrivals")
  })
}

test "--plan prints the scheme and the patterns, and the usual report on standard error"
    with scenarios {
  pictures = List.filled_by(40, i => "ad{410_000 + i / 2 * 10}_{1 + i % 2}.jpg")
  odd = List.filled_by(6, i => "café*{410_000 + i * 10}.png")
  with_photos(pictures + odd + ["Thumbs.db"], () => {
    expect run_command("photos --limit 10 --plan") == CommandResult {
      stdout: """
        foldersplit plan 1
        scheme remainder by 31
        learned ad\{ad}_\{n}.jpg
        learned caf\\xc3\\xa9\\x2a\{ad}.png

        """,
      stderr: run_command("photos --limit 10").stdout,
    }
  })
}

test "no plan is made without a recommendation" with scenarios {
  with_photos(["ad101.jpg", "ad102.jpg", "ad103.jpg", "old/a", "a", "b", "c", "d"], () => {
    for command in ["photos", "photos --limit 1", "photos/old"] {
      expect run_command("{command} --plan")
        == CommandResult { exit_code: 1, stderr: run_command(command).stdout }
    }
  })
}

test "other warnings don't stop a plan" with scenarios {
  with_photos(ad_pictures() + ["ad9000010_1.jpg"], () => {
    ran = run_command("photos --plan")
    expect ran.exit_code == 0 and ran.stdout.starts_with("foldersplit plan 1\n")
    expect ran.stderr.contains("Warning: the later figures ignore")
  })
}

test "--moves lists each name's folder, and skips subfolders" with scenarios {
  with_photos(["2025/04/20250430_41000_1.jpg", "other/Thumbs.db", "20250501_41001_1.jpg"], () => {
    write_file(
      "plan.txt",
      "foldersplit plan 1\nscheme date, by month\nlearned \{date}_\{ad}_\{n}.jpg\n",
    )
    expect run_command("photos --moves plan.txt")
      == CommandResult { stdout: "2025/05/\t20250501_41001_1.jpg\n" }
    expect run_command("photos/2025 --moves plan.txt") == CommandResult {}
    expect run_command("x --moves plan.txt")
      == CommandResult { exit_code: 2, stderr: "foldersplit: \"x\": no such file or folder\n" }
  })
}

test "a plan is kept to, whatever the folder holds by then" with scenarios {
  with_photos(List.filled_by(60, i => "ad{411_000 + i / 3 * 10}_{1 + i % 3}.jpg"), () => {
    write_file("plan.txt", run_command("photos --plan --limit 10").stdout)
    before = run_command("photos --moves plan.txt").stdout
    expect before.lines().size == 60 and before.lines().has("02/\tad411000_1.jpg")

    latecomers = List.filled_by(300, i => "new{900_000 + i}.png")
    for name in latecomers { write_file("photos/{name}", "") }
    expected = before + latecomers.map(name => "other/\t{name}\n").join("")
    expect run_command("photos --moves plan.txt").stdout.lines().sorted()
      == expected.lines().sorted()
  })
}

test "a plan that's wrong or can't be read exits with 2, before any output" with scenarios {
  with_photos(["41007_1.jpg"], () => {
    write_file(
      "plan.txt",
      "foldersplit plan 1\nscheme last digit\nlearned \{ad}_\{n}.jpg\ngiven \{n}_\{n}.jpg\n",
    )
    for option in ["--moves", "--check"] {
      expect run_command("photos {option} plan.txt") == CommandResult {
        exit_code: 2,
        stderr: "foldersplit: the plan's line 4 is wrong: it needs exactly one \{ad}\n",
      }

      expect run_command("photos {option} x") == CommandResult {
        exit_code: 2,
        stderr: "foldersplit: the plan's line 1 can't be read: \"x\": no such file or folder\n",
      }
    }
  })
}

test "--moves and --check take no other option" with scenarios {
  others = [
    "--limit 10000",
    "--arrivals 5",
    `--pattern {ad}`,
    "--scheme 'last digit'",
    "--plan",
    "--moves plan.txt",
    "--check plan.txt",
  ]
  with_photos(["ad411000_1.jpg"], () => {
    write_file("plan.txt", by_31)
    for option in ["--moves", "--check"] {
      for other in others {
        ran = run_command("photos {option} plan.txt {other}")
        expect ran.exit_code == 2 and ran.stdout == "" and ran.stderr.contains(option)
      }
    }

    expect run_command("photos --limit 1 --limit 5") == run_command("photos --limit 5")
  })
}

test "--moves answers in order for the names on standard input" with scenarios {
  with_photos([], () => {
    write_file(
      "plan.txt",
      """
        foldersplit plan 1
        scheme last 4 digits
        learned \{ad}_\{n}.jpg
        learned \{ad}a\{n}.jpg
        given x-\{ad}b\{n}.jpg
        learned s\\x2a\{ad}.png

        """,
    )
    input = """
      41007_1.jpg
      7_1.jpg
      41007_plan.png
      800x600_41007_1.jpg
      1000123a1.jpg
      x-1000123b1.jpg

      s*41009.png
      st41009.png
      41008_é\t\\*.jpg
      Thumbs.db
      """
    expect run_command("- --moves plan.txt", input) == CommandResult {
      stdout: """
        10/07/\t41007_1.jpg
        00/07/\t7_1.jpg
        10/07/\t41007_plan.png
        other/\t800x600_41007_1.jpg
        other/\t1000123a1.jpg
        01/23/\tx-1000123b1.jpg
        10/09/\ts*41009.png
        other/\tst41009.png
        10/08/\t41008_\\xc3\\xa9\\x09\\x5c*.jpg
        other/\tThumbs.db

        """,
    }
  })
}

// What `--moves` does with this input, under the plan `by_31`.
fn answers_for(input: [u8]) -> CommandResult {
  write_file("plan.txt", by_31)
  run_command("- --moves plan.txt", input)
}

test "every byte of a line but its newline is part of the name" with scenarios {
  with_photos([], () => {
    expect answers_for("") == CommandResult {}
    expect answers_for("\n\n") == CommandResult {}
    expect answers_for("\u{feff}a\r\n \n\\x41\0\n\n").stdout
      == "other/\t\\xef\\xbb\\xbfa\\x0d\nother/\t \nother/\t\\x5cx41\\x00\n"
  })
}

test "a line with a slash stops it, after the earlier lines' answers" with scenarios {
  with_photos([], () => {
    expect answers_for("a\n\nb/c\nd\n") == CommandResult {
      exit_code: 2,
      stdout: "other/\ta\n",
      stderr: "foldersplit: line 3 of the input has a /\n",
    }
  })
}

test "a line may have 4,096 bytes and no more, with or without its newline" with scenarios {
  with_photos([], () => {
    longest = "x".repeat(4096)
    for ending in ["", "\n"] {
      expect answers_for("a\n{longest}{ending}")
        == CommandResult { stdout: "other/\ta\nother/\t{longest}\n" }
      for extra in [1, 2, 100_000] {
        expect answers_for("a\n{longest}{"x".repeat(extra)}{ending}") == CommandResult {
          exit_code: 2,
          stdout: "other/\ta\n",
          stderr: "foldersplit: line 2 of the input is over 4,096 bytes\n",
        }
      }
    }
  })
}

test "only --moves takes - for the folder" with scenarios {
  with_photos([], () => {
    write_file("plan.txt", by_31)
    for command in ["-", "- --plan", "- --check plan.txt"] {
      expect run_command(command) == CommandResult {
        exit_code: 2,
        stderr: "foldersplit: FOLDER: - isn't accepted in place of a file. "
          + "For a file with that name, write ./- (see --help)\n",
      }
    }
  })
}

test "--check shows the first five names that are out of place" with scenarios {
  names: List<Text> = [
    "02/ad411000_1.jpg", "12/ad411010_1.jpg", "other/Thumbs.db", "02/old/ad411000_2.jpg",
    "02/é.txt", "2/ad411000_3.jpg", "07/ad411000_1.jpg", "ad411010_2.jpg", "other/ad411020_1.jpg",
    "zz.txt",
  ]
  with_photos(names, () => {
    write_file("plan.txt", by_31)
    expect run_command("photos --check plan.txt") == CommandResult {
      exit_code: 1,
      stdout: """
        Checked 10 names.
        7 names are out of place:
          02/old/ad411000_2.jpg belongs in 02/
          02/\\xc3\\xa9.txt belongs in other/
          07/ad411000_1.jpg belongs in 02/
          2/ad411000_3.jpg belongs in 02/
          ad411010_2.jpg belongs in 12/
          and 2 more

        """,
    }

    expect run_command("photos/12 --check plan.txt") == CommandResult {
      exit_code: 1,
      stdout: "Checked 1 name.\n1 name is out of place:\n  ad411010_1.jpg belongs in 12/\n",
    }

    expect run_command("x --check plan.txt")
      == CommandResult { exit_code: 2, stderr: "foldersplit: \"x\": no such file or folder\n" }
  })
}

test "--check exits with 0 when every name is in place" with scenarios {
  names: List<Text> = [
    "11/15/41007_1.jpg", "11/15/41007_plan.png", "00/07/7_1.jpg", "other/.htaccess",
  ]
  with_photos(names, () => {
    write_file("plan.txt", "foldersplit plan 1\nscheme remainder by 9973\ngiven \{ad}_\{n}.jpg\n")
    expect run_command("photos --check plan.txt")
      == CommandResult { stdout: "Checked 4 names.\nEvery name is in place.\n" }
  })
}

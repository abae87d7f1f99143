// Making a plan with --plan, and reading it back.
import server/scenarios { CommandResult, run_command, write_file }
import ../main { with_photos }
import ./helpers { ad_pictures }

test "--plan prints the scheme and the patterns, and the usual report on standard error"
    with scenarios {
  pictures = List.filled_by(40, i => "ad{410_000 + i / 2 * 10}_{1 + i % 2}.jpg")
  odd = List.filled_by(6, i => "café*{410_000 + i * 10}.png")
  with_photos(pictures + odd + ["Thumbs.db"], () => {
    expect run_command("photos --limit 10 --plan") == CommandResult {
      stdout: """
        foldersplit plan 1
        scheme remainder by 31
        learned ad\{ad}_\{n}.jpg
        learned caf\\xc3\\xa9\\x2a\{ad}.png

        """,
      stderr: run_command("photos --limit 10").stdout,
    }
  })
}

test "no plan is made without a recommendation" with scenarios {
  with_photos(["ad101.jpg", "ad102.jpg", "ad103.jpg", "old/a", "a", "b", "c", "d"], () => {
    for command in ["photos", "photos --limit 1", "photos/old"] {
      expect run_command("{command} --plan")
        == CommandResult { exit_code: 1, stderr: run_command(command).stdout }
    }
  })
}

test "other warnings don't stop a plan" with scenarios {
  with_photos(ad_pictures() + ["ad9000010_1.jpg"], () => {
    ran = run_command("photos --plan")
    expect ran.exit_code == 0 and ran.stdout.starts_with("foldersplit plan 1\n")
    expect ran.stderr.contains("Warning: the later figures ignore")
  })
}

test "a plan is kept to, whatever the folder holds by then" with scenarios {
  with_photos(List.filled_by(60, i => "ad{411_000 + i / 3 * 10}_{1 + i % 3}.jpg"), () => {
    write_file("plan.txt", run_command("photos --plan --limit 10").stdout)
    before = run_command("photos --moves plan.txt").stdout
    expect before.lines().size == 60 and before.lines().has("02/\tad411000_1.jpg")

    latecomers = List.filled_by(300, i => "new{900_000 + i}.png")
    for name in latecomers { write_file("photos/{name}", "") }
    expected = before + latecomers.map(name => "other/\t{name}\n").join("")
    expect run_command("photos --moves plan.txt").stdout.lines().sorted()
      == expected.lines().sorted()
  })
}

test "a plan that's wrong or can't be read exits with 2, before any output" with scenarios {
  with_photos(["41007_1.jpg"], () => {
    write_file(
      "plan.txt",
      "foldersplit plan 1\nscheme last digit\nlearned \{ad}_\{n}.jpg\ngiven \{n}_\{n}.jpg\n",
    )
    for option in ["--moves", "--check"] {
      expect run_command("photos {option} plan.txt") == CommandResult {
        exit_code: 2,
        stderr: "foldersplit: the plan's line 4 is wrong: it needs exactly one \{ad}\n",
      }

      expect run_command("photos {option} x") == CommandResult {
        exit_code: 2,
        stderr: "foldersplit: the plan's line 1 can't be read: \"x\": no such file or folder\n",
      }
    }
  })
}

// Wrong options and folders. The other tests that run the real main are in end_to_end/.
import server/scenarios { CommandResult, run_command, write_file }
import ./end_to_end/helpers { by_31 }

// Runs a test's commands on a machine whose folder `photos` has these names.
pub fn with_photos(names: [Text], scene: fn()) {
  scenarios.run(main, autostart: false, () => {
    for name in names { write_file("photos/{name}", "") }
    scene()
  })
}

test "a folder that can't be read exits with 2" with scenarios {
  with_photos(["a.jpg"], () => {
    expect run_command("x")
      == CommandResult { exit_code: 2, stderr: "foldersplit: \"x\": no such file or folder\n" }
    expect run_command("photos/a.jpg").exit_code == 2
  })
}

test "numbers that are out of range exit with 2" with scenarios {
  with_photos(List.filled_by(3, i => "{Int.max_value() - i}.jpg"), () => {
    expect run_command("photos --limit 0").exit_code == 2
    expect run_command("photos --arrivals 0").exit_code == 2
    expect run_command("photos") == CommandResult {
      exit_code: 2,
      stderr: "foldersplit: the ads' numbers are too large to project\n",
    }
  })
}

test "more than a billion arrivals is a wrong option" with scenarios {
  with_photos(List.filled_by(6, i => "{41_007 + i / 2}_{1 + i % 2}.jpg"), () => {
    ran = run_command("photos --arrivals 1000000001")
    expect ran.exit_code == 2 and ran.stdout == "" and ran.stderr.contains("arrivals")
  })
}

test "--moves and --check take no other option" with scenarios {
  others = [
    "--limit 10000",
    "--arrivals 5",
    `--pattern {ad}`,
    "--scheme 'last digit'",
    "--plan",
    "--moves plan.txt",
    "--check plan.txt",
  ]
  with_photos(["ad411000_1.jpg"], () => {
    write_file("plan.txt", by_31)
    for option in ["--moves", "--check"] {
      for other in others {
        ran = run_command("photos {option} plan.txt {other}")
        expect ran.exit_code == 2 and ran.stdout == "" and ran.stderr.contains(option)
      }
    }

    expect run_command("photos --limit 1 --limit 5") == run_command("photos --limit 5")
  })
}

test "only --moves takes - for the folder" with scenarios {
  with_photos([], () => {
    write_file("plan.txt", by_31)
    for command in ["-", "- --plan", "- --check plan.txt"] {
      expect run_command(command) == CommandResult {
        exit_code: 2,
        stderr: "foldersplit: FOLDER: - isn't accepted in place of a file. "
          + "For a file with that name, write ./- (see --help)\n",
      }
    }
  })
}

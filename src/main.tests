// These tests run the real main on a simulated machine.
import server/scenarios { CommandResult, run_command, write_file }

// Runs a test's commands on a machine whose folder `photos` has these names.
fn with_photos(names: [Text], scene: fn()) {
  scenarios.run(main, autostart: false, () => {
    for name in names { write_file("photos/{name}", "") }
    scene()
  })
}

test "names are counted, and subfolders are skipped" with scenarios {
  with_photos(["a.jpg", "b.jpg", "old/c.jpg"], () => {
    expect run_command("photos").stdout.starts_with("Examined 2 names, and skipped 1 subfolder.\n")
  })
}

test "a folder that can't be read exits with 2" with scenarios {
  with_photos(["a.jpg"], () => {
    expect run_command("x")
      == CommandResult { exit_code: 2, stderr: "foldersplit: \"x\": no such file or folder\n" }
    expect run_command("photos/a.jpg").exit_code == 2
  })
}

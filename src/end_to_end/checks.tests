// --check, which finds the names that are out of place.
import server/scenarios { CommandResult, run_command, write_file }
import ../main { with_photos }
import ./helpers { by_31 }

test "--check shows the first five names that are out of place" with scenarios {
  names: List<Text> = [
    "02/ad411000_1.jpg", "12/ad411010_1.jpg", "other/Thumbs.db", "02/old/ad411000_2.jpg",
    "02/é.txt", "2/ad411000_3.jpg", "07/ad411000_1.jpg", "ad411010_2.jpg", "other/ad411020_1.jpg",
    "zz.txt",
  ]
  with_photos(names, () => {
    write_file("plan.txt", by_31)
    expect run_command("photos --check plan.txt") == CommandResult {
      exit_code: 1,
      stdout: """
        Checked 10 names.
        7 names are out of place:
          02/old/ad411000_2.jpg belongs in 02/
          02/\\xc3\\xa9.txt belongs in other/
          07/ad411000_1.jpg belongs in 02/
          2/ad411000_3.jpg belongs in 02/
          ad411010_2.jpg belongs in 12/
          and 2 more

        """,
    }

    expect run_command("photos/12 --check plan.txt") == CommandResult {
      exit_code: 1,
      stdout: "Checked 1 name.\n1 name is out of place:\n  ad411010_1.jpg belongs in 12/\n",
    }

    expect run_command("x --check plan.txt")
      == CommandResult { exit_code: 2, stderr: "foldersplit: \"x\": no such file or folder\n" }
  })
}

test "--check exits with 0 when every name is in place" with scenarios {
  names: List<Text> = [
    "11/15/41007_1.jpg", "11/15/41007_plan.png", "00/07/7_1.jpg", "other/.htaccess",
  ]
  with_photos(names, () => {
    write_file("plan.txt", "foldersplit plan 1\nscheme remainder by 9973\ngiven \{ad}_\{n}.jpg\n")
    expect run_command("photos --check plan.txt")
      == CommandResult { stdout: "Checked 4 names.\nEvery name is in place.\n" }
  })
}

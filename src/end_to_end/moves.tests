// --moves, for a folder and for names on standard input.
import server/scenarios { CommandResult, run_command, write_file }
import ../main { with_photos }
import ./helpers { by_31 }

// What `--moves` does with this input, under the plan `by_31`.
fn answers_for(input: [u8]) -> CommandResult {
  write_file("plan.txt", by_31)
  run_command("- --moves plan.txt", input)
}

test "--moves lists each name's folder, and skips subfolders" with scenarios {
  with_photos(["2025/04/20250430_41000_1.jpg", "other/Thumbs.db", "20250501_41001_1.jpg"], () => {
    write_file(
      "plan.txt",
      "foldersplit plan 1\nscheme date, by month\nlearned \{date}_\{ad}_\{n}.jpg\n",
    )
    expect run_command("photos --moves plan.txt")
      == CommandResult { stdout: "2025/05/\t20250501_41001_1.jpg\n" }
    expect run_command("photos/2025 --moves plan.txt") == CommandResult {}
    expect run_command("x --moves plan.txt")
      == CommandResult { exit_code: 2, stderr: "foldersplit: \"x\": no such file or folder\n" }
  })
}

test "--moves answers in order for the names on standard input" with scenarios {
  with_photos([], () => {
    write_file(
      "plan.txt",
      """
        foldersplit plan 1
        scheme last 4 digits
        learned \{ad}_\{n}.jpg
        learned \{ad}a\{n}.jpg
        given x-\{ad}b\{n}.jpg
        learned s\\x2a\{ad}.png

        """,
    )
    input = """
      41007_1.jpg
      7_1.jpg
      41007_plan.png
      800x600_41007_1.jpg
      1000123a1.jpg
      x-1000123b1.jpg

      s*41009.png
      st41009.png
      41008_é\t\\*.jpg
      Thumbs.db
      """
    expect run_command("- --moves plan.txt", input) == CommandResult {
      stdout: """
        10/07/\t41007_1.jpg
        00/07/\t7_1.jpg
        10/07/\t41007_plan.png
        other/\t800x600_41007_1.jpg
        other/\t1000123a1.jpg
        01/23/\tx-1000123b1.jpg
        10/09/\ts*41009.png
        other/\tst41009.png
        10/08/\t41008_\\xc3\\xa9\\x09\\x5c*.jpg
        other/\tThumbs.db

        """,
    }
  })
}

test "every byte of a line but its newline is part of the name" with scenarios {
  with_photos([], () => {
    expect answers_for("") == CommandResult {}
    expect answers_for("\n\n") == CommandResult {}
    expect answers_for("\u{feff}a\r\n \n\\x41\0\n\n").stdout
      == "other/\t\\xef\\xbb\\xbfa\\x0d\nother/\t \nother/\t\\x5cx41\\x00\n"
  })
}

test "a line with a slash stops it, after the earlier lines' answers" with scenarios {
  with_photos([], () => {
    expect answers_for("a\n\nb/c\nd\n") == CommandResult {
      exit_code: 2,
      stdout: "other/\ta\n",
      stderr: "foldersplit: line 3 of the input has a /\n",
    }
  })
}

test "a line may have 4,096 bytes and no more, with or without its newline" with scenarios {
  with_photos([], () => {
    longest = "x".repeat(4096)
    for ending in ["", "\n"] {
      expect answers_for("a\n{longest}{ending}")
        == CommandResult { stdout: "other/\ta\nother/\t{longest}\n" }
      for extra in [1, 2, 100_000] {
        expect answers_for("a\n{longest}{"x".repeat(extra)}{ending}") == CommandResult {
          exit_code: 2,
          stdout: "other/\ta\n",
          stderr: "foldersplit: line 2 of the input is over 4,096 bytes\n",
        }
      }
    }
  })
}

test "a prefix ignores leading zeros, and pads a short number" with scenarios {
  with_photos([], () => {
    write_file("plan.txt", "foldersplit plan 1\nscheme digits 3 to 4\nlearned ad\{ad}_\{n}.jpg\n")
    input = "ad0044120_1.jpg\n\nad7_1.jpg\n12/ad44120_2.jpg\nad44130_1.jpg\n"
    expect run_command("- --moves plan.txt", input) == CommandResult {
      exit_code: 2,
      stdout: "12/\tad0044120_1.jpg\n07/\tad7_1.jpg\n",
      stderr: "foldersplit: line 4 of the input has a /\n",
    }
  })
}

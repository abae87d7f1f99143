// A short number or a date isn't read as the ad's while a long number is likelier.
import server/scenarios { CommandResult, run_command, write_file }
import ../main { with_photos }
import ./helpers { misfits_in, patterns_in, report_of, saved_report }

// Four pictures for each of 676 ads, of which the first has no suffix. So many titles in ten end in
// a number.
fn titled_pictures(numbered_in_ten: Int) -> List<Text> {
  List.filled_by(4 * 676, i => {
    (ad, place) = (41_001 + i / 4, i % 4)
    title = "{Char(u8(i / 4 / 26) + 'a')}{Char(u8(i / 4 % 26) + 'a')}"
    model = if ad % 10 < numbered_in_ten { "-13" } else { "" }
    "{title}{model}_{ad}{if place == 0 { "" } else { "_{place}" }}.jpg"
  })
}

test "a picture's size isn't read as its ad" with scenarios {
  names: List<Text> = [
    "41007_1.jpg", "41007_2.jpg", "41008_1.jpg", "41008_2.jpg", "41009_1.jpg", "41009_2.jpg",
    "41008_IMG_20250101.jpg", "800x600_41007_1.jpg",
  ]
  with_photos(names, () => {
    report = report_of()
    expect misfits_in(report) == ["800x600_41007_1.jpg"]
    expect report == saved_report("partial_size")
  })
}

test "a partial match doesn't fit if its ad's number is short and a later one is long"
    with scenarios {
  names: List<Text> = [
    "9997_41007.jpg", "9998x9999.jpg", "9999_cfcd208495d5.jpg", "10000x41007.jpg", "9999x10000.jpg",
    "Thumbs.db", "index.html", "logo.png",
  ]
  with_photos(names, () => {
    report = report_of(`--pattern {ad}_{n}.jpg`)
    expect misfits_in(report) == ["9999x10000.jpg", "Thumbs.db", "index.html", "logo.png"]
    expect report == saved_report("partial_limits")
  })
}

test "a learned pattern doesn't read a short number or a date beside a long number" with scenarios {
  with_photos([], () => {
    plan = """
      foldersplit plan 1
      scheme last digit
      learned a\{n}_\{ad}.jpg
      learned d\{date}_\{ad}.jpg
      learned x\{ad}*\{n}*\{n}.jpg
      given g\{n}_\{ad}.jpg

      """
    input = """
      a10000_9999.jpg
      a10000_9999_1.jpg
      a9999_9998.jpg
      a10001_10000.jpg
      a20250101_207.jpg
      a20251301_207.jpg
      d19691231_207.jpg
      d20250101120000_207.jpg
      a41007_20250101.jpg
      a41007_20251301.jpg
      a7_20250101.jpg
      x207_cfcd20849d5.jpg
      x207_41008_5.jpg
      g10000_9999.jpg
      g41007_20250101.jpg

      """
    write_file("plan.txt", plan)
    expect run_command("- --moves plan.txt", input) == CommandResult {
      stdout: """
        other/\ta10000_9999.jpg
        other/\ta10000_9999_1.jpg
        8/\ta9999_9998.jpg
        0/\ta10001_10000.jpg
        7/\ta20250101_207.jpg
        other/\ta20251301_207.jpg
        7/\td19691231_207.jpg
        7/\td20250101120000_207.jpg
        other/\ta41007_20250101.jpg
        1/\ta41007_20251301.jpg
        1/\ta7_20250101.jpg
        7/\tx207_cfcd20849d5.jpg
        other/\tx207_41008_5.jpg
        9/\tg10000_9999.jpg
        1/\tg41007_20250101.jpg

        """,
    }
  })
}

test "neither a picture's place nor a title's number is taken for the ad's" with scenarios {
  names = titled_pictures(each(3, 1))
  with_photos(names, () => {
    write_file("plan.txt", run_command("photos --plan").stdout)
    moves = run_command("- --moves plan.txt", names.join("\n")).stdout
    expect moves.lines().size == names.size
    for i, line in moves.lines() { expect line == "{(41_001 + i / 4) % 10}/\t{names[i]}" }
  })
}

test "a name that one learned pattern doubts is counted under another" with scenarios {
  with_photos(titled_pictures(1), () => {
    report = report_of()
    expect patterns_in(report) == [`1,827 *{ad}_{n}.jpg`, `609 *{ad}.jpg`, `268 *{n}_{ad}_{n}.jpg`]
    expect report == saved_report("guess_title")
  })
}

test "a date isn't taken for the ad's number, and its names are shown as misfits" with scenarios {
  usual = List.filled_by(600, i => "{41_000 + i / 3}_{1 + i % 3}.jpg")
  dated = List.filled_by(200, i => "20250101_{41_000 + i}.jpg")
  with_photos(usual + dated, () => {
    report = report_of()
    expect report.contains("200 names fit no pattern:\n  20250101_41000.jpg\n")
    expect report == saved_report("guess_date")

    settled = run_command(`photos --pattern {date}_{ad}.jpg --pattern {ad}_{n}.jpg`).stdout
    expect settled.contains("Every name fits a pattern.") and settled.contains("by 1 from 41199.")
  })
}

test "an old plan's learned patterns keep an ad's pictures together" with scenarios {
  with_photos([], () => {
    plan = """
      foldersplit plan 1
      scheme last digit
      learned *\{n}_\{ad}_\{n}.jpg
      learned *\{ad}.jpg

      """
    input = """
      zz_41676.jpg
      zz_41676_1.jpg
      zz_41676_2.jpg
      aj-13_41010.jpg
      aj-13_41010_1.jpg
      aj_4107.jpg

      """
    write_file("plan.txt", plan)
    expect run_command("- --moves plan.txt", input) == CommandResult {
      stdout: """
        6/\tzz_41676.jpg
        6/\tzz_41676_1.jpg
        6/\tzz_41676_2.jpg
        0/\taj-13_41010.jpg
        0/\taj-13_41010_1.jpg
        7/\taj_4107.jpg

        """,
    }
  })
}

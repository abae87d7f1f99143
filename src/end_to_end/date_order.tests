// The report warns if the ads' numbers don't rise with their dates.
import server/scenarios { run_command, write_file }
import ../main { with_photos }
import ./helpers { report_of, saved_report, warnings_in }

const not_rising =
  "the ads' numbers don't rise with their dates, so don't rely on the later figures."

test "numbers that start again each day get a warning, and rising ones don't" with scenarios {
  with_photos(List.filled_by(600, i => "202603{10 + i / 150}_{100 + i % 150}.jpg"), () => {
    expect run_command("photos").stdout.contains("Warning: the ads' numbers don't rise")

    for i in 0..600 { write_file("rising/202603{10 + i / 150}_{100 + i}.jpg", "") }
    expect not run_command("rising").stdout.contains("Warning")
  })
}

test "numbers that start again each day get a warning, though the site is growing" with scenarios {
  var names = List<Text>()
  for day in 10..=28 {
    for i in 0..day * 30 { names.push("202502{day}_{1 + i / 3}_{1 + i % 3}.jpg") }
  }

  with_photos(names, () => {
    expect report_of("--limit 500 --arrivals 200000").ends_with("Warning: {not_rising}\n")
  })
}

test "numbers that start again each year get a warning" with scenarios {
  names = List.filled_by(
    1200,
    i => "{2025 + i / 600}{(1 + i % 600 / 50).zero_pad(2)}15_{1 + i % 600}_1.jpg",
  )
  with_photos(names, () => {
    report = report_of()
    expect warnings_in(report) == [not_rising]
    expect report == saved_report("restart_yearly")
  })
}

test "rising numbers get no warning, though one picture in twenty was added later" with scenarios {
  first = List.filled_by(380, i => "202502{10 + i / 20}_{41_000 + i}_1.jpg")
  later = List.filled_by(20, i => "202502{19 + i / 2}_{41_000 + 3 * i}_2.jpg")
  with_photos(first + later, () => {
    report = report_of()
    expect warnings_in(report).is_empty()
    expect report == saved_report("rising_with_late_pictures")
  })
}

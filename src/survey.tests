import system { FakeDisk }
import unix { FileControl, FileInfo }
import ./folder_model { File }
import ./report
import ./schemes { Scheme }

with Fs, Disk, FileInfo, FileControl = FakeDisk.new()

type Start = Int where 100 <= it <= 2_000_000
type AdCount = Int where 20 <= it <= 120
type Limit = Int where 1 <= it <= 400
type PictureCount = Int where 1 <= it <= 4

table Step | size: Int {
  one      | 1
  two      | 2
  ten      | 10
}

fn model_fullest(scheme: Scheme, serials: [Int]) -> Int {
  files = serials.map(serial => File { serial, date: none })
  folder_model.moved(scheme, files).values().max() else 0
}

test "the survey foresees what happens when the site really doubles" (
  start: Start,
  step: Step,
  ads: AdCount,
  per_ad: PictureCount,
  limit: Limit,
) {
  doubled = List.filled_by(2 * ads * per_ad, i => start + i / per_ad * step.size)
  today = doubled[..ads * per_ad]
  for i, serial in today { Fs.files["photos/ad{serial}_{i % per_ad}.jpg"] = [] }

  found = run("photos", Request { given: [], limit, arrival_count: none })
  advice = found.advice else panic("there are ads")
  for outcome in advice.outcomes {
    expect outcome.now().most_files == model_fullest(outcome.tally.scheme, today)
    expect outcome.later().most_files == model_fullest(outcome.tally.scheme, doubled)
  }

  fitting = advice.outcomes.map(outcome => model_fullest(outcome.tally.scheme, doubled) <= limit)
  expect if advice.pick is some(best) { fitting[best] } else { not fitting.has(true) }
}

type EarlierCount = Int where 0 <= it <= 200
type RecentCount = Int where 25 <= it <= 60

test "the survey foresees what happens when the site's step has grown" (
  start: Start,
  step: Step,
  growth: Step,
  earlier: EarlierCount,
  recent: RecentCount,
) {
  doubled = List.filled_by(
    2 * (earlier + recent),
    ad => start + (min(ad, earlier) + max(ad - earlier, 0) * growth.size) * step.size,
  )
  for serial in doubled[..earlier + recent] { Fs.files["photos/ad{serial}.jpg"] = [] }

  found = run("photos", Request { given: [], limit: 100, arrival_count: none })
  advice = found.advice else panic("there are ads")
  for outcome in advice.outcomes {
    scheme = outcome.tally.scheme
    expect outcome.most_arriving() == model_fullest(scheme, doubled[earlier + recent..])
    expect outcome.later().most_files == model_fullest(scheme, doubled)
  }
}

type AlbumSize = Int where 1 <= it <= 12
type Spacing = Int where 1 <= it <= 7

test "the survey foresees where new pictures go, whichever ads have strays among them" (
  start: Start,
  ads: AdCount,
  per_ad: AlbumSize,
  spacing: Spacing,
) {
  doubled = List.filled_by(2 * ads * per_ad, i => start + i / per_ad * 10)
  (today, coming) = (doubled[..ads * per_ad], doubled[ads * per_ad..])
  for i, serial in today { Fs.files["photos/ad{serial}_{i % per_ad}.jpg"] = [] }
  for i in 0..(today.size - 1) / 19 {
    Fs.files["photos/ad{start + (ads - 1 - i * spacing % ads) * 10 + 3}_{i % per_ad}.jpg"] = []
  }

  found = run("photos", Request { given: [], limit: 100, arrival_count: coming.size })
  advice = found.advice else panic("there are ads")
  expect advice.coming.step == 10 and advice.coming.newest == today.last()
  last_digit = advice.outcomes.first_where(outcome => outcome.tally.scheme == :suffix(1))
  expect last_digit?.most_arriving() == model_fullest(:suffix(1), coming)
}

fn listing(names: [Str]) -> FileInfo.read_names {
  :ok(names.map(name => unix.Entry { name: name.bytes, kind: :file }))
}

// Surveys a folder that has one set of names at the first reading, and another at the second.
fn survey_of_changing(first: [Str], second: [Str], given: List<Pattern> = []) -> Survey {
  Fs.files["photos/unlisted"] = []
  for names in [first, second] {
    if not names.is_empty() { FileInfo.read_names.answer_next(listing(names)) }
    FileInfo.read_names.answer_next(listing([]))
  }

  run("photos", Request { given, limit: 100, arrival_count: none })
}

const three: List<Text> = ["ad101.jpg", "ad102.jpg", "ad103.jpg"]

test "the counts add up when files come and go between the readings" {
  found = survey_of_changing(three, ["ad103.jpg", "ad104.jpg", "ad105.jpg", "new7.png"])
  expect found.census.examined == 4 and found.census.misfits == 1
  expect found.census.tallies.all(tally => tally.counts.sum() == 4)
  expect found.advice?.coming.newest == 105
}

test "a folder that's emptied or filled between the readings gets no advice" {
  expect survey_of_changing(three, []).advice is none
  filled = survey_of_changing([], three)
  expect filled.advice is none and filled.census.misfits == 3
}

test "a failure in the second reading gives no survey" {
  Fs.files["photos/unlisted"] = []
  FileInfo.read_names.answer_next(listing([]))
  FileInfo.read_names.answer_next(listing(three))
  FileInfo.read_names.answer_next(:failed(:missing))
  expect run("photos", Request { given: [], limit: 100, arrival_count: none }) fails io.Error {
    reason: :missing,
    ..,
  }
}

test "names that fit, but that the sample missed, aren't said to have no ad's number" {
  found = survey_of_changing(["Thumbs.db"], three, [patterns.parse(`ad{ad}.jpg`)])
  expect report.write(found).ends_with(
    "No scheme is recommended, since too few names fit a pattern to project from. Try --pattern.\n"
  )
}

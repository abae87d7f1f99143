// Generated sites, and a slow model of NOTES.md's rules that moves their files into folders.
import system { FakeDisk }
import time
import unix { FileControl, FileInfo }
import ./schemes { Scheme }
import ./survey { Request, Survey }

with Fs, Disk, FileInfo, FileControl = FakeDisk.new()

type Start = Int where 100 <= it <= 2_000_000
type Step = Int where 1 <= it <= 10
type AdCount = Int where 52 <= it <= 120  // Two strays are under 5% of those that aren't deleted.
type PictureCount = Int where 1 <= it <= 4
type Deleted = List<u8> where it.size <= 12
type Strays = List<u8> where it.size <= 2
type MisfitCount = Int where 0 <= it <= 30
type NewAdCount = Int where 1 <= it <= 300
type LastDay = Int where 400 <= it <= 36_524  // the last of 2069, so new dates can run past it
type AdsPerDay = Int where 1 <= it <= 40
type Limit = Int where 1 <= it <= 400

data Calendar { last_day: LastDay, ads_per_day: AdsPerDay, has_dashes: Bool }

data Site {
  start: Start,
  step: Step,
  ads: AdCount,
  per_ad: PictureCount,
  calendar: Calendar?,  // none if the names have no dates
  deleted: Deleted,     // These ads have left gaps.
  strays: Strays,       // each one's age in days
  misfits: MisfitCount,
  has_late_picture: Bool,  // One of the oldest ad's pictures was replaced today.
  new_ads: NewAdCount?,    // The owner passes their pictures as --arrivals.
}

// A misfit has no number.
data File { serial: Int?, date: time.Date? }

fn Site.date(self, days_on: Int) -> time.Date? {
  time.Date.from_day_number((try @calendar).last_day + days_on)
}

fn Site.files(self) -> List<File> {
  var files = List<File>()
  for ad in 0..@ads {
    if @deleted.any(gone => Int(gone) % (@ads - 1) == ad) { continue }
    age = (@ads - 1 - ad) / (@calendar?.ads_per_day else 1)
    files.grow_by(@per_ad, File { serial: @start + ad * @step, date: @date(-age) })
  }

  if @has_late_picture { files[0].date = @date(0) }
  for at, age in @strays {
    files.grow_by(@per_ad, File { serial: 987_654_321 + at, date: @date(-Int(age)) })
  }

  files + List.filled(@misfits, File { serial: none, date: none })
}

// The site goes on posting, day by day, as many pictures as it has lately.
fn Site.new_files(self) -> List<File> {
  files = @files()
  ages = files.filter_map(file => (try @calendar).last_day - (try file.date).day_number())
  days = min((ages.max() else 0) + 1, 28)
  recent = ages.count(age => age < days)

  var added = List<File>(), day = 1
  for ad in 0..(@new_ads else ((files.size - @misfits) / @per_ad)) {
    while @calendar is not none and added.size * days >= day * recent { day += 1 }
    added.grow_by(@per_ad, File { serial: @start + (@ads + ad) * @step, date: @date(day) })
  }

  added
}

fn Site.name(self, file: File, at: Int) -> Text {
  serial = file.serial else {
    return if at % 2 == 0 { "c4ca4238a0b9_{at}.jpg" } else { "x".repeat(1 + at % 30) }
  }

  date = file.date else return "ad{serial}_{at % @per_ad}.jpg"
  written = if @calendar?.has_dashes == true { "{date}" } else { "{date}".replace("-", "") }
  "{written}_{serial}_{at % @per_ad}.jpg"
}

fn Site.survey(self, limit: Int) -> Survey {
  for at, file in @files() { Fs.files["photos/{@name(file, at)}"] = [] }
  arrival_count = @new_ads.map(ads => ads * @per_ad)
  survey.run("photos", Request { given: [], limit, arrival_count })
}

fn in_levels(label: Str) -> Text {
  if label.size > 3 { "{label.first_bytes(label.size - 2)}/{label.last_bytes(2)}" } else { label }
}

// The folder that a scheme's title describes, worked out on the text of the number or the date.
fn folder_of(scheme: Scheme, file: File) -> Text {
  serial = file.serial else return "other"
  match scheme {
    :prefix(skip, width) => in_levels(serial.zero_pad(skip + width)[skip..skip + width])
    :suffix(width) => in_levels(serial.zero_pad(width).last_bytes(width))
    :remainder(divisor) => in_levels((serial % divisor).zero_pad("{divisor - 1}".size))
    :date(period) => {
      date = file.date else return "other"
      if date.year > 2069 { return "other" }
      width = match period {
        :year => 4
        :month => 7
        :day => 10
      }

      "{date}".first_bytes(width).replace("-", "/")
    }
  }
}

fn moved(scheme: Scheme, files: [File]) -> Map<Text, Int> {
  var folders = Map<Text, Int>()
  for file in files { folders.increment(folder_of(scheme, file)) }
  folders
}

fn by_folder(scheme: Scheme, counts: [Int]) -> Map<Text, Int> {
  var folders = Map<Text, Int>()
  for bucket, count in counts {
    if count != 0 { folders[scheme.folder(bucket)] = count }
  }

  folders
}

test "every folder gets the files that the survey says, now and later" (site: Site) {
  advice = site.survey(limit: 100).advice else panic("there are ads")
  dated = advice.outcomes.count(outcome => outcome.tally.scheme is :date(_))
  expect dated == if site.calendar is none { 0 } else { 3 }

  (files, new_files) = (site.files(), site.new_files())
  for outcome in advice.outcomes {
    scheme = outcome.tally.scheme
    expect by_folder(scheme, outcome.tally.counts) == moved(scheme, files)
    expect by_folder(scheme, outcome.arriving) == moved(scheme, new_files)
  }
}

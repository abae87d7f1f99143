// Generated sites, and a slow model of the table and the choice that their surveys should give.
import system { FakeDisk }
import time
import unix { FileControl, FileInfo }
import ./folder_model { File, folder_of, moved }
import ./plans
import ./report
import ./schemes { Scheme }
import ./survey { Request, Survey }

with Fs, Disk, FileInfo, FileControl = FakeDisk.new()

type Start = Int where 100 <= it <= 2_000_000
type Step = Int where 1 <= it <= 10
type AdCount = Int where 52 <= it <= 120  // Two strays are under 5% of those that aren't deleted.
type PictureCount = Int where 1 <= it <= 4
type Deleted = List<u8> where it.size <= 12
type Strays = List<u8> where it.size <= 2
type MisfitCount = Int where 0 <= it <= 200
type NewAdCount = Int where 1 <= it <= 300
type LastDay = Int where 400 <= it <= 36_524  // the last of 2069, so new dates can run past it
type AdsPerDay = Int where 1 <= it <= 40
type Limit = Int where 1 <= it <= 400

data Calendar { last_day: LastDay, ads_per_day: AdsPerDay, has_dashes: Bool }

data Site {
  start: Start,
  step: Step,
  ads: AdCount,
  per_ad: PictureCount,
  calendar: Calendar?,  // none if the names have no dates
  deleted: Deleted,     // These ads have left gaps.
  strays: Strays,       // each one's age in days
  misfits: MisfitCount,
  has_late_picture: Bool,  // One of the oldest ad's pictures was replaced today.
  new_ads: NewAdCount?,    // The owner passes their pictures as --arrivals.
}

fn Site.date(self, days_on: Int) -> time.Date? {
  time.Date.from_day_number((try @calendar).last_day + days_on)
}

fn Site.files(self) -> List<File> {
  var files = List<File>()
  for ad in 0..@ads {
    if @deleted.any(gone => Int(gone) % (@ads - 1) == ad) { continue }
    age = (@ads - 1 - ad) / (@calendar?.ads_per_day else 1)
    files.grow_by(@per_ad, File { serial: @start + ad * @step, date: @date(-age) })
  }

  if @has_late_picture { files[0].date = @date(0) }
  for at, age in @strays {
    files.grow_by(@per_ad, File { serial: 987_654_321 + at, date: @date(-Int(age)) })
  }

  files + List.filled(@misfits, File { serial: none, date: none })
}

// The site goes on posting, day by day, as many pictures as it has lately.
fn Site.new_files(self) -> List<File> {
  files = @files()
  ages = files.filter_map(file => (try @calendar).last_day - (try file.date).day_number())
  days = min((ages.max() else 0) + 1, 28)
  recent = ages.count(age => age < days)

  var added = List<File>(), day = 1
  for ad in 0..(@new_ads else ((files.size - @misfits) / @per_ad)) {
    while @calendar is not none and added.size * days >= day * recent { day += 1 }
    added.grow_by(@per_ad, File { serial: @start + (@ads + ad) * @step, date: @date(day) })
  }

  added
}

fn Site.name(self, file: File, at: Int) -> Text {
  serial = file.serial else {
    return if at % 2 == 0 { "c4ca4238a0b9_{at}.jpg" } else { "x".repeat(1 + at % 200) }
  }

  date = file.date else return "ad{serial}_{at % @per_ad}.jpg"
  written = if @calendar?.has_dashes == true { "{date}" } else { "{date}".replace("-", "") }
  "{written}_{serial}_{at % @per_ad}.jpg"
}

fn Site.survey(self, limit: Int, named: Scheme? = none) -> Survey {
  for at, file in @files() { Fs.files["photos/{@name(file, at)}"] = [] }
  arrival_count = @new_ads.map(ads => ads * @per_ad)
  survey.run("photos", Request { given: [], limit, arrival_count, named })
}

fn by_folder(scheme: Scheme, counts: [Int]) -> Map<Text, Int> {
  var folders = Map<Text, Int>()
  for bucket, count in counts {
    if count != 0 { folders[scheme.folder(bucket)] = count }
  }

  folders
}

test "every folder gets the files that the survey says, now and later" (site: Site) {
  advice = site.survey(limit: 100).advice else panic("there are ads")
  dated = advice.outcomes.count(outcome => outcome.tally.scheme is :date(_))
  expect dated == if site.calendar is none { 0 } else { 3 }

  (files, new_files) = (site.files(), site.new_files())
  for outcome in advice.outcomes {
    scheme = outcome.tally.scheme
    expect by_folder(scheme, outcome.tally.counts) == moved(scheme, files)
    expect by_folder(scheme, outcome.arriving) == moved(scheme, new_files)
  }
}

// How many folders a scheme needs for these files, apart from other/.
fn folder_count(scheme: Scheme, files: [File]) -> Int {
  match scheme {
    :prefix(_, width) | :suffix(width) => 10.pow(width)
    :remainder(divisor) => divisor
    :date(period) => {
      dates = files.filter_map(file => file.date).filter(date => date.year <= 2069)
      (some(first), some(last)) = (dates.min(), dates.max()) else return 0
      1 + match period {
        :year => last.year - first.year
        :month => (last.year - first.year) * 12 + last.month - first.month
        :day => last.day_number() - first.day_number()
      }
    }
  }
}

// Folders sort by name, except that other/ comes first.
fn sort_key(folder: Str) -> Text {
  if folder == "other" { "" } else { folder }
}

data Fill { folders: Int, empty: Int, fullest: Text, most: Int, is_lopsided: Bool }

fn fill_of(scheme: Scheme, files: [File]) -> Fill {
  used = moved(scheme, files).entry_list()
  own = used.filter(entry => entry.key != "other").map(entry => entry.value)
  fullest = used.min_by(entry => (-entry.value, sort_key(entry.key))) else panic("there are files")
  folders = folder_count(scheme, files)
  Fill {
    folders,
    empty: folders - own.size,
    fullest: fullest.key,
    most: fullest.value,
    is_lopsided: own.any(count => F64(count * folders) > 1.5 * F64(own.sum())),
  }
}

fn Fill.words(self) -> Text {
  "{@folders.with_noun("folder")}, {@empty.with_commas()} empty. "
    + "The fullest is {@fullest}/, with {@most.with_noun("file")}."
}

// Whether each folder's ad numbers are all above the earlier folders'.
fn numbers_rise(scheme: Scheme, files: [File]) -> Bool {
  placed = files.filter_map(file => (sort_key(folder_of(scheme, file)), try file.serial)).sorted()
  every at in 1..placed.size {
    placed[at - 1].0 == placed[at].0 or placed[at - 1].1 < placed[at].1
  }
}

data Row { scheme: Scheme, now: Fill, later: Fill, most_new: Int, is_funnel: Bool, verdict: Text }

fn row_of(scheme: Scheme, files: [File], new_files: [File], limit: Int) -> Row {
  all_files = files + new_files
  (now, later) = (fill_of(scheme, files), fill_of(scheme, all_files))
  added = fill_of(scheme, new_files)
  is_funnel = added.most == new_files.size
  verdict = if is_funnel and moved(scheme, all_files)[added.fullest] > limit {
    "all new in one overfull folder"
  } else if now.most > limit {
    "overfull now"
  } else if later.most > limit {
    "overfull later"
  } else if scheme is :date(_) and not numbers_rise(scheme, files) {
    "may split an ad"
  } else if later.is_lopsided {
    "fits, but lopsided"
  } else {
    "fits"
  }

  Row { scheme, now, later, most_new: added.most, is_funnel, verdict }
}

fn Row.words(self) -> Text {
  figures = [@now.folders, @now.empty, @now.most, @later.empty, @later.most, @most_new]
  "{@scheme.title()} {figures.map(figure => figure.with_commas()).join(" ")} {@verdict}"
}

fn best_of(rows: [Row]) -> Row? {
  rows
    .filter(row => row.verdict.starts_with("fits"))
    .min_by(
      row => (
        row.later.is_lopsided,
        row.is_funnel,
        row.later.folders,
        row.scheme is :prefix(_, _),
        row.later.most,
      )
    )
}

test "the report has the model's figures, verdicts and choice" (site: Site, limit: Limit) {
  found = site.survey(limit)
  text = report.write(found)
  lines = text.lines().map(line => line.words().list().join(" "))
  (files, new_files) = (site.files(), site.new_files())
  rows = found.census.tallies.map(tally => row_of(tally.scheme, files, new_files, limit))
  for row in rows { expect lines.has(row.words()) }

  is_mostly_misfits = site.misfits > files.size - site.misfits
  expect text.contains("most names fit no pattern")
    == (is_mostly_misfits and best_of(rows) is not none)
  if best_of(rows) is some(best) and not is_mostly_misfits {
    expect text.count("Recommended") == 1
    expect text.contains(
      "\nRecommended: {best.scheme.title()}\n  Now: {best.now.words()}\n  Later: {best.later.words()}\n"
    )
  } else {
    expect text.contains("\nNo scheme is recommended") and not text.contains("Recommended")
  }
}

test "strays get one warning, which shows the highest" (site: Site) {
  newest = site.start + (site.ads - 1) * site.step
  var above = List<(Int, Text)>()
  for at, file in site.files() {
    if file.serial is some(serial) and serial > newest {
      above.push((-serial, site.name(file, at)))
    }
  }

  text = report.write(site.survey(limit: 100))
  expect text.count("the later figures ignore") == min(above.size, 1)
  if above.sorted().first() is some((_, name)) {
    expect text.ends_with("ad numbers above {newest}, as in {name}.\n")
  }
}

test "a plan that's read back sends each name to the model's folder" (site: Site, limit: Limit) {
  found = site.survey(limit)
  made = plans.of_survey(found)
  text = report.write(found)
  expect (made is none) == (not text.contains("Recommended") or text.contains("is a guess"))
  if made is some(plan) {
    expect text.contains("Recommended: {plan.scheme.title()}\n")

    // The owner may change the title to any other in the table.
    for tally in found.census.tallies {
      edited = plans.read(plans.write(plan).replace(plan.scheme.title(), tally.scheme.title()))
      for at, file in site.files() {
        expect edited.folder_for(site.name(file, at)) == "{folder_of(tally.scheme, file)}/"
      }
    }
  }
}

// Why the model doesn't recommend the scheme that's named, if it doesn't.
fn reason_against(site: Site, named: Scheme, tried: [Scheme], limit: Int) -> Text? {
  if not tried.has(named) { return "{named.title()} wasn't tried." }
  files = site.files()
  if row_of(named, files, site.new_files(), limit).verdict == "all new in one overfull folder" {
    return "{named.title()} would send all new pictures into one overfull folder."
  }

  if named is :date(_) and not numbers_rise(named, files) {
    return "{named.title()} may split an ad."
  }

  if site.misfits > files.size - site.misfits { return "most names fit no pattern. Try --pattern." }

  none
}

fn is_conclusion(section: Str) -> Bool {
  section.starts_with("Recommended: ") or section.starts_with("No scheme is recommended")
}

fn sections_of(found: Survey) -> List<Text> {
  report.write(found).split_text("\n\n").map(section => "{section.trim_end()}")
}

test "naming a scheme changes only the conclusion, which is the model's" (
  site: Site,
  limit: Limit,
  choice: u8,
) {
  usual = site.survey(limit)
  tried = usual.census.tallies.map(tally => tally.scheme)

  // Days are the likeliest to split an ad, and aren't tried if there are no dates.
  for named in [tried[Int(choice) % tried.size], Scheme.date(:day)] {
    found = site.survey(limit, named)
    sections = sections_of(found)
    expect sections.filter(section => not is_conclusion(section))
      == sections_of(usual).filter(section => not is_conclusion(section))

    [conclusion] = sections.filter(is_conclusion) else panic("a report has one conclusion")
    if reason_against(site, named, tried, limit) is some(reason) {
      expect conclusion == "No scheme is recommended, since {reason}"
      expect plans.of_survey(found) is none
    } else {
      row = row_of(named, site.files(), site.new_files(), limit)
      expect conclusion.starts_with(
        "Recommended: {named.title()}\n  Now: {row.now.words()}\n  Later: {row.later.words()}\n"
      )
      expect conclusion.ends_with("/.\n  Chosen with --scheme. Its verdict: {row.verdict}.")
      expect plans.of_survey(found)?.scheme == if usual.has_rival() { none } else { named }
    }
  }
}

// Guesses the folder's patterns from a sample of its names. The modules in learning/ check each
// guess against hashes, the site's other ads and its categories, and look for its rival.
import ./learning/categories
import ./learning/groups
import ./learning/misreadings
import ./learning/pieces { Pieces }
import ./learning/rivals
import ./learning/sizes { AdRange, Kind }
import ./patterns { Pattern }

// Every name is tried against the patterns, so there can't be one for each odd name.
const max_exact_patterns = 32

// Digits in random text seldom make a number this large.
const lowest_likely_serial = 100

// The groups that may make patterns, the largest first.
data Grouping {
  by_shape: List<List<Pieces>>,  // names that differ only in their numbers
  by_count: List<List<Pieces>>,  // the rest, by how many numbers they have
  dropped: List<List<u8>>,       // names whose ad's number would be read past a hash
}

// A name is dropped as soon as it's clear that it would be misread.
fn group_names(names: [List<u8>]) -> Grouping {
  var numbered = names.map(name => Pieces(name)).filter(pieces => pieces.number_count() > 0)
  var dropped = numbered.filter(pieces => pieces.is_past_hash(0)).map(pieces => pieces.name)
  numbered.retain(pieces => not pieces.is_past_hash(0))

  dropped += misreadings.drop(edit numbered, names.size, pieces => pieces.shape())
  var by_shape = groups.common(numbered.group_by(pieces => pieces.shape()), names.size)
  by_shape.truncate(max_exact_patterns)

  first_guesses = by_shape.map(group => groups.pattern_of(group, groups.guess_place(group)))
  numbered.retain(pieces => not first_guesses.any(pattern => pattern.covers(pieces.name)))
  dropped += misreadings.drop(edit numbered, names.size, pieces => pieces.number_count())
  by_count = groups.common(numbered.group_by(pieces => pieces.number_count()), names.size)
  Grouping { by_shape, by_count, dropped }
}

// Random text has digits here and there, which a loose pattern would take for an ad's number. The
// dropped names that match all of it count against it too, hash or not. Otherwise the few UUIDs
// whose first word isn't recognized as a hash would seem to have serial numbers.
fn reads_serial_numbers(pattern: Pattern, group: [Pieces], dropped: [List<u8>]) -> Bool {
  likely = group.count(
    pieces => pattern.match_for_learning(pieces.name) is some(found)
      and found.picture.serial >= lowest_likely_serial
  )
  against = dropped.count(
    name => pattern.match_name(name) is some(found)
      and found.is_whole
      and found.picture.serial < lowest_likely_serial
  )
  likely * 10 >= (group.size + against) * 9
}

// Names with the same count of numbers make a loose pattern, which suits those that have the ad's
// title in them. Assorted junk would make one too, so at least one has to be common.
fn loose_patterns(
  take by_count: List<List<Pieces>>,
  site_ads: AdRange?,
  dropped: [List<u8>],
  name_count: Int,
) -> List<Pattern> {
  claim every pattern in result { pattern.origin is :learned }

  var learned = List<Pattern>()
  for group in take by_count {
    if learned.is_empty() and group.size * 100 < name_count { break }
    for kind in sizes.kinds_in(group, site_ads, name_count) {
      if reads_serial_numbers(kind.pattern, kind.names, dropped) { learned.push(kind.pattern) }
    }
  }

  learned
}

fn reads_alike(first: Pattern, second: Pattern, name: [u8]) -> Bool {
  first.covers(name)
    and second.covers(name)
    and first.fields.map(field => field.role) == second.fields.map(field => field.role)
}

// Names that differ only in their numbers make an exact pattern.
fn exact_patterns(
  take by_shape: List<List<Pieces>>,
  site_ads: AdRange?,
  loose: [Pattern],
  name_count: Int,
) -> List<Pattern> {
  claim every pattern in result { pattern.origin is :learned }

  var learned = List<Pattern>()
  for group in take by_shape {
    is_minor = group.size * 10 < name_count
    Kind { names, pattern } = sizes.kinds_in(group, site_ads, name_count)[0]

    // A pattern reads none of its own names if their ads' numbers are too large.
    if not names.any(pieces => pattern.covers(pieces.name)) { continue }

    // A popular title doesn't need a pattern of its own.
    if is_minor and loose.any(wider => reads_alike(wider, pattern, names[0].name)) { continue }
    learned.push(pattern)
  }

  learned
}

// The exact patterns come first, since the first that fits a whole name reads it.
fn guess_patterns(names: [List<u8>]) -> List<Pattern> {
  claim every pattern in result { pattern.origin is :learned }

  Grouping { by_shape, by_count, dropped } = group_names(names)
  site_ads = sizes.find_ad_range(by_shape, by_count)
  loose = loose_patterns(by_count, site_ads, dropped, names.size)
  var learned = exact_patterns(by_shape, site_ads, loose, names.size) + loose
  categories.drop_mistaken(edit learned, names)
  learned
}

// Guesses the patterns, and marks those that have a rival.
pub fn learn(names: [List<u8>]) -> List<Pattern> {
  claim every pattern in result { pattern.origin is not :given }

  var learned = guess_patterns(names)
  for edit pattern in learned {
    if rivals.find(pattern, names) is some(place) { pattern.origin = :contested(place) }
  }

  learned
}

// Guesses the folder's patterns from a sample of its names.
import ./learning/categories
import ./learning/groups
import ./learning/misreadings
import ./learning/pieces { Pieces }
import ./learning/sizes { AdRange, Kind }
import ./patterns { Pattern }

// Every name is tried against the patterns, so there can't be one for each odd name.
const max_exact_patterns = 32

// Digits in random text seldom make a number this large.
const lowest_likely_serial = 100

// Random text has digits here and there, which a loose pattern would take for an ad's number. The
// dropped names that match all of it count against it too, hash or not. Otherwise the few UUIDs
// whose first word isn't recognized as a hash would seem to have serial numbers.
fn reads_serial_numbers(pattern: Pattern, group: [Pieces], dropped: [List<u8>]) -> Bool {
  likely = group.count(
    pieces => pattern.match_for_learning(pieces.name) is some(found)
      and found.picture.serial >= lowest_likely_serial
  )
  against = dropped.count(
    name => pattern.match_name(name) is some(found)
      and found.is_whole
      and found.picture.serial < lowest_likely_serial
  )
  likely * 10 >= (group.size + against) * 9
}

// Names with the same count of numbers make a loose pattern, which suits those that have the ad's
// title in them. Assorted junk would make one too, so at least one has to be common.
fn loose_patterns(
  take similar: List<List<Pieces>>,
  site_ads: AdRange?,
  dropped: [List<u8>],
  name_count: Int,
) -> List<Pattern> {
  claim every pattern in result { pattern.origin is :learned }

  var learned = List<Pattern>()
  for group in take similar {
    if learned.is_empty() and group.size * 100 < name_count { break }
    for kind in sizes.kinds_in(group, site_ads, name_count) {
      if reads_serial_numbers(kind.pattern, kind.names, dropped) { learned.push(kind.pattern) }
    }
  }

  learned
}

fn reads_alike(first: Pattern, second: Pattern, name: [u8]) -> Bool {
  first.covers(name)
    and second.covers(name)
    and first.fields.map(field => field.role) == second.fields.map(field => field.role)
}

// Names that differ only in their numbers make an exact pattern, and the rest may make loose ones.
// A name is dropped as soon as it's clear that its ad's number would be read past a hash.
pub fn learn(names: [List<u8>]) -> List<Pattern> {
  claim every pattern in result { pattern.origin is :learned }

  var numbered = names.map(name => Pieces(name)).filter(pieces => pieces.number_count() > 0)
  var dropped = numbered.filter(pieces => pieces.is_past_hash(0)).map(pieces => pieces.name)
  numbered.retain(pieces => not pieces.is_past_hash(0))
  dropped += misreadings.drop(edit numbered, names.size, pieces => pieces.shape())
  var alike = groups.common(numbered.group_by(pieces => pieces.shape()), names.size)
  alike.truncate(max_exact_patterns)
  exact = alike.map(group => groups.pattern_of(group, groups.guess_place(group)))
  var rest = numbered.filter(pieces => not exact.any(pattern => pattern.covers(pieces.name)))
  dropped += misreadings.drop(edit rest, names.size, pieces => pieces.number_count())
  similar = groups.common(rest.group_by(pieces => pieces.number_count()), names.size)
  site_ads = sizes.find_ad_range(alike, similar)
  loose = loose_patterns(similar, site_ads, dropped, names.size)

  var learned = List<Pattern>()
  for group in take alike {
    is_minor = group.size * 10 < names.size
    Kind { names: own, pattern } = sizes.kinds_in(group, site_ads, names.size)[0]

    // A pattern reads none of its own names if their ads' numbers are too large.
    if not own.any(pieces => pattern.covers(pieces.name)) { continue }

    // A popular title doesn't need a pattern of its own.
    is_covered = loose.any(wider => reads_alike(wider, pattern, own[0].name))
    if not (is_minor and is_covered) { learned.push(pattern) }
  }

  learned += loose
  categories.drop_mistaken(edit learned, names)
  learned
}

// Leading zeros don't count. The numbers are compared as digits, since they may not fit in an Int.
fn is_same_number(first: [u8], second: [u8]) -> Bool {
  first[first.skip(0, "0")..] == second[second.skip(0, "0")..]
}

// Whether the number at this place could be the ad's: it varies, and it's mostly long.
fn is_rival(group: [Pieces], place: Int) -> Bool {
  group.count(pieces => pieces.is_long(place)) * 2 > group.size
    and not group.all(pieces => is_same_number(pieces.number(place), group[0].number(place)))
}

// The pattern with its {ad} and its first rival {n} swapped, if it's a guess and has a rival.
pub fn rival_pattern(pattern: Pattern, names: [List<u8>]) -> Pattern? {
  claim if pattern.origin is :given { result is none }

  if pattern.origin is :given { return none }
  group = names.filter(name => pattern.covers(name)).map(name => Pieces(name))
  for place, field in pattern.fields {
    if field.role is :n and is_rival(group, place) {
      var fields = copy pattern.fields
      fields[pattern.ad_index()].role = :n
      fields[place].role = :ad
      return Pattern { ..pattern, fields }
    }
  }

  none
}

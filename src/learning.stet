// Guesses the folder's patterns from a sample of its names.
import ./learning/groups
import ./learning/pieces { Pieces }
import ./patterns { Pattern }
import ./positions
import ./learning/roles

// Every name is tried against the patterns, so there can't be one for each odd name.
const max_exact_patterns = 32

// A model, a year, a width or a camera's number is seldom this large.
const short_below = 10_000

// Digits in random text seldom make a number this large.
const lowest_likely_serial = 100

// Most of a site's ad numbers are within this factor of its middle one.
const ad_spread = 4

// The names whose ad's number the group's pattern would read from inside or after a hash. They had
// a say in which number that is, so it's guessed again without them.
fn misread_names(take group: List<Pieces>) -> List<List<u8>> {
  var misread = List<List<u8>>()
  while group.any(pieces => pieces.has_hash()) {
    ad = groups.guess_place(group)
    if not group.any(pieces => pieces.is_past_hash(ad)) { break }
    for pieces in group {
      if pieces.is_past_hash(ad) { misread.push(pieces.name) }
    }

    group.retain(pieces => not pieces.is_past_hash(ad))
  }

  misread
}

// Drops the names that would be misread if those with the same key made a pattern, and returns
// them.
fn drop_misread<K: Key + Copy>(
  edit names: List<Pieces>,
  name_count: Int,
  key: fn(Pieces) -> K,
) -> List<List<u8>> {
  if not names.any(pieces => pieces.has_hash()) { return [] }
  var misread = Set<List<u8>>()
  for group in take groups.common(names.group_by(key), name_count) {
    misread.extend(misread_names(group))
  }

  names.retain(pieces => not misread.has(pieces.name))
  misread.keys()
}

// The different ad numbers that these names seem to have, in order.
fn guess_ads(group: [Pieces]) -> List<Int> {
  Set.of(groups.column(group, groups.guess_place(group)).filter_map(number => number.to_int()))
    .keys()
    .sorted()
}

// The ad numbers of the group that has the most, and so gives the best guess.
data UsualAds { lowest: Int, middle: Int }

fn find_usual_ads(alike: [List<Pieces>], similar: [List<Pieces>]) -> UsualAds? {
  guesses = alike.map(group => guess_ads(group)) + similar.map(group => guess_ads(group))
  ads = try guesses.max_by(numbers => numbers.size)
  UsualAds { lowest: try ads.first(), middle: ads[ads.size / 2] }
}

// Whether the group's numbers lead up to these, as those of the site's first ads would.
fn UsualAds.come_next_after(self, group: [Pieces]) -> Bool {
  earlier = guess_ads(group)
  earlier.last() is some(highest)
    and highest < @lowest
    and earlier[earlier.size / 2] >= @lowest / ad_spread
}

// The guess stands unless that number is too short for this site. Then the ad's is the first of
// `places` that has the right size, if any has.
fn place_by_size(pieces: Pieces, guessed: Int, places: [Int], middle_ad: Int) -> Int? {
  lowest = middle_ad / ad_spread
  serial = pieces.number(guessed).to_int() else return guessed
  if serial >= min(lowest, short_below) { return guessed }
  places.first_where(
    place => pieces.number(place).to_int() is some(number)
      and lowest <= number
      and number / ad_spread <= middle_ad
      and not pieces.is_past_hash(place)
  )
}

// Names whose ad's number is in the same place, and the pattern that they make.
data Kind { names: List<Pieces>, pattern: Pattern }

// Divides the names by which of their numbers has an ad's size, the largest kind first. It's none
// if that doesn't overrule the guess.
fn kinds_by_size(group: [Pieces], guessed: Int, middle_ad: Int, name_count: Int) -> List<Kind>? {
  claim if result is some(kinds) {
    every kind in kinds { kind.pattern.origin is :learned }
  }

  places = roles.serial_places(groups.columns(group))
  if group.all(
    pieces => (place_by_size(pieces, guessed, places, middle_ad) else guessed) == guessed
  ) {
    return none
  }

  by_place = group.group_by(pieces => place_by_size(pieces, guessed, places, middle_ad))
  var kinds = List<Kind>(), placed = 0
  for names in take groups.common(by_place, name_count) {
    ad = place_by_size(names[0], guessed, places, middle_ad) else continue
    placed += names.size

    // If no text tells two kinds apart, the larger one's pattern reads both.
    if kinds.any(larger => larger.pattern.covers(names[0].name)) { continue }
    pattern = groups.pattern_of(names, ad)
    kinds.push(Kind { names, pattern })
  }

  // Old ads' numbers are short too, but then most of the names have no better one.
  is_overruled = placed * 2 > group.size and kinds.any(kind => kind.pattern.ad_index() != guessed)
  if is_overruled { kinds } else { none }
}

// A number in a title can vary as widely as an ad's, and a rare kind of name may show few ads. So a
// group's own guess is checked against the site's other ads.
fn kinds_in(take group: List<Pieces>, usual: UsualAds?, name_count: Int) -> List<Kind> {
  claim every kind in result { kind.pattern.origin is :learned }

  guessed = groups.guess_place(group)
  if usual is some(ads)
      and not ads.come_next_after(group)
      and kinds_by_size(group, guessed, ads.middle, name_count) is some(kinds) {
    return kinds
  }

  pattern = groups.pattern_of(group, guessed)
  [Kind { names: group, pattern }]
}

// Random text has digits here and there, which a loose pattern would take for an ad's number. The
// dropped names that match all of it count against it too, hash or not. Otherwise the few UUIDs
// whose first word isn't recognized as a hash would seem to have serial numbers.
fn reads_serial_numbers(pattern: Pattern, group: [Pieces], dropped: [List<u8>]) -> Bool {
  likely = group.count(
    pieces => pattern.match_for_learning(pieces.name) is some(found)
      and found.picture.serial >= lowest_likely_serial
  )
  against = dropped.count(
    name => pattern.match_name(name) is some(found)
      and found.is_whole
      and found.picture.serial < lowest_likely_serial
  )
  likely * 10 >= (group.size + against) * 9
}

// Names with the same count of numbers make a loose pattern, which suits those that have the ad's
// title in them. Assorted junk would make one too, so at least one has to be common.
fn loose_patterns(
  take similar: List<List<Pieces>>,
  usual: UsualAds?,
  dropped: [List<u8>],
  name_count: Int,
) -> List<Pattern> {
  claim every pattern in result { pattern.origin is :learned }

  var learned = List<Pattern>()
  for group in take similar {
    if learned.is_empty() and group.size * 100 < name_count { break }
    for kind in kinds_in(group, usual, name_count) {
      if reads_serial_numbers(kind.pattern, kind.names, dropped) { learned.push(kind.pattern) }
    }
  }

  learned
}

fn reads_alike(first: Pattern, second: Pattern, name: [u8]) -> Bool {
  first.covers(name)
    and second.covers(name)
    and first.fields.map(field => field.role) == second.fields.map(field => field.role)
}

// Whether `usual` finds an ad's number later in the pattern's names, after numbers that its own
// names have in that place too.
fn takes_category_for_ad(pattern: Pattern, usual: Pattern, names: [List<u8>]) -> Bool {
  place = pattern.ad_index()
  if place >= usual.ad_index() { return false }
  var categories = Set<List<u8>>()
  for name in names {
    if usual.covers(name) and not pattern.covers(name) {
      categories.add(Pieces(name).number(place))
    }
  }

  own = names.filter(name => pattern.covers(name))
  mistaken = own.count(
    name => categories.has(Pieces(name).number(place))
      and usual.match_for_learning(name) is not none
  )
  positions.is_nearly_all(mistaken, own.size)
}

// Among the few names of a rare kind, such as c104_41007_plan.png, a category can seem as varied as
// an ad's number. Its pattern would part them from their ads, so they're left to the commonest.
fn drop_category_patterns(edit learned: List<Pattern>, names: [List<u8>]) {
  claim every pattern in learned { (old learned).has(pattern) }

  if learned.all(pattern => pattern.ad_index() == learned[0].ad_index()) { return }
  usual = learned.max_by(pattern => names.count(name => pattern.covers(name)))
    else panic("some patterns differ")
  learned.retain(pattern => not takes_category_for_ad(pattern, usual, names))
}

// Names that differ only in their numbers make an exact pattern, and the rest may make loose ones.
// A name is dropped as soon as it's clear that its ad's number would be read past a hash.
pub fn learn(names: [List<u8>]) -> List<Pattern> {
  claim every pattern in result { pattern.origin is :learned }

  var numbered = names.map(name => Pieces(name)).filter(pieces => pieces.number_count() > 0)
  var dropped = numbered.filter(pieces => pieces.is_past_hash(0)).map(pieces => pieces.name)
  numbered.retain(pieces => not pieces.is_past_hash(0))
  dropped += drop_misread(edit numbered, names.size, pieces => pieces.shape())
  var alike = groups.common(numbered.group_by(pieces => pieces.shape()), names.size)
  alike.truncate(max_exact_patterns)
  exact = alike.map(group => groups.pattern_of(group, groups.guess_place(group)))
  var rest = numbered.filter(pieces => not exact.any(pattern => pattern.covers(pieces.name)))
  dropped += drop_misread(edit rest, names.size, pieces => pieces.number_count())
  similar = groups.common(rest.group_by(pieces => pieces.number_count()), names.size)
  usual = find_usual_ads(alike, similar)
  loose = loose_patterns(similar, usual, dropped, names.size)

  var learned = List<Pattern>()
  for group in take alike {
    is_minor = group.size * 10 < names.size
    Kind { names: own, pattern } = kinds_in(group, usual, names.size)[0]

    // A pattern reads none of its own names if their ads' numbers are too large.
    if not own.any(pieces => pattern.covers(pieces.name)) { continue }

    // A popular title doesn't need a pattern of its own.
    is_covered = loose.any(wider => reads_alike(wider, pattern, own[0].name))
    if not (is_minor and is_covered) { learned.push(pattern) }
  }

  learned += loose
  drop_category_patterns(edit learned, names)
  learned
}

// Leading zeros don't count. The numbers are compared as digits, since they may not fit in an Int.
fn is_same_number(first: [u8], second: [u8]) -> Bool {
  first[first.skip(0, "0")..] == second[second.skip(0, "0")..]
}

// Whether the number at this place could be the ad's: it varies, and it's mostly long.
fn is_rival(group: [Pieces], place: Int) -> Bool {
  group.count(pieces => pieces.is_long(place)) * 2 > group.size
    and not group.all(pieces => is_same_number(pieces.number(place), group[0].number(place)))
}

// The pattern with its {ad} and its first rival {n} swapped, if it's a guess and has a rival.
pub fn rival_pattern(pattern: Pattern, names: [List<u8>]) -> Pattern? {
  claim if pattern.origin is :given { result is none }

  if pattern.origin is :given { return none }
  group = names.filter(name => pattern.covers(name)).map(name => Pieces(name))
  for place, field in pattern.fields {
    if field.role is :n and is_rival(group, place) {
      var fields = copy pattern.fields
      fields[pattern.ad_index()].role = :n
      fields[place].role = :ad
      return Pattern { ..pattern, fields }
    }
  }

  none
}

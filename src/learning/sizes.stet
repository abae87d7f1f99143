// Checks a group's guess at the ad's number against the size of the site's other ad numbers.
import ../patterns { Pattern, lowest_long }
import ./groups
import ./pieces { Pieces }
import ./roles

// Most of a site's ad numbers are within this factor of its middle one.
const ad_spread = 4

// The different ad numbers that these names seem to have, in order.
fn guess_ads(group: [Pieces]) -> List<Int> {
  Set.of(groups.column(group, groups.guess_place(group)).filter_map(number => number.to_int()))
    .keys()
    .sorted()
}

// The ad numbers of the group that has the most, and so gives the best guess.
pub type AdRange { lowest: Int, middle: Int }

pub fn find_ad_range(by_shape: [List<Pieces>], by_count: [List<Pieces>]) -> AdRange? {
  guesses = by_shape.map(group => guess_ads(group)) + by_count.map(group => guess_ads(group))
  ads = try guesses.max_by(numbers => numbers.size)
  AdRange { lowest: try ads.first(), middle: ads[ads.size / 2] }
}

// Whether the group's numbers lead up to these, as those of the site's first ads would.
fn AdRange.come_next_after(self, group: [Pieces]) -> Bool {
  earlier = guess_ads(group)
  earlier.last() is some(highest)
    and highest < @lowest
    and earlier[earlier.size / 2] >= @lowest / ad_spread
}

// The guess stands unless that number is too small for this site, and isn't long, as a model, a
// year or a width seldom is. Then the ad's is the first of `places` that has the right size, if any
// has.
fn place_by_size(pieces: Pieces, guessed: Int, places: [Int], middle_ad: Int) -> Int? {
  lowest = middle_ad / ad_spread
  serial = pieces.number(guessed).to_int() else return guessed
  if serial >= min(lowest, lowest_long) { return guessed }
  places.first_where(
    place => pieces.number(place).to_int() is some(number)
      and lowest <= number
      and number / ad_spread <= middle_ad
      and not pieces.is_past_hash(place)
  )
}

// Names whose ad's number is in the same place, and the pattern that they make.
pub data Kind { names: List<Pieces>, pattern: Pattern }

// Divides the names by which of their numbers has an ad's size, the largest kind first. It's none
// if that doesn't overrule the guess.
fn kinds_by_size(group: [Pieces], guessed: Int, middle_ad: Int, name_count: Int) -> List<Kind>? {
  claim if result is some(kinds) {
    every kind in kinds { kind.pattern.origin is :learned }
  }

  places = roles.serial_places(groups.columns(group))
  if group.all(
    pieces => (place_by_size(pieces, guessed, places, middle_ad) else guessed) == guessed
  ) {
    return none
  }

  by_place = group.group_by(pieces => place_by_size(pieces, guessed, places, middle_ad))
  var kinds = List<Kind>(), placed = 0
  for names in take groups.common(by_place, name_count) {
    ad = place_by_size(names[0], guessed, places, middle_ad) else continue
    placed += names.size

    // If no text tells two kinds apart, the larger one's pattern reads both.
    if kinds.any(larger => larger.pattern.covers(names[0].name)) { continue }
    pattern = groups.pattern_of(names, ad)
    kinds.push(Kind { names, pattern })
  }

  // Old ads' numbers are short too, but then most of the names have no better one.
  is_overruled = placed * 2 > group.size and kinds.any(kind => kind.pattern.ad_index() != guessed)
  if is_overruled { kinds } else { none }
}

// A number in a title can vary as widely as an ad's, and a rare kind of name may show few ads. So a
// group's own guess is checked against the site's other ads.
pub fn kinds_in(take group: List<Pieces>, site_ads: AdRange?, name_count: Int) -> List<Kind> {
  claim every kind in result { kind.pattern.origin is :learned }

  guessed = groups.guess_place(group)
  if site_ads is some(ads)
      and not ads.come_next_after(group)
      and kinds_by_size(group, guessed, ads.middle, name_count) is some(kinds) {
    return kinds
  }

  pattern = groups.pattern_of(group, guessed)
  [Kind { names: group, pattern }]
}

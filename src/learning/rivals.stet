// Finds a learned pattern's rival: another of its numbers that could be the ad's.
import ../patterns { Pattern }
import ./pieces { Pieces }

// Leading zeros don't count. The numbers are compared as digits, since they may not fit in an Int.
fn is_same_number(first: [u8], second: [u8]) -> Bool {
  first[first.skip(0, "0")..] == second[second.skip(0, "0")..]
}

// Whether the number at this place could be the ad's: it varies, and it's mostly long.
fn is_rival(group: [Pieces], place: Int) -> Bool {
  group.count(pieces => pieces.is_long(place)) * 2 > group.size
    and not group.all(pieces => is_same_number(pieces.number(place), group[0].number(place)))
}

// The place of the first {n} that's a rival.
pub fn find(pattern: Pattern, names: [List<u8>]) -> Size? {
  group = names.filter(name => pattern.covers(name)).map(name => Pieces(name))
  for place, field in pattern.fields {
    if field.role is :n and is_rival(group, place) { return place }
  }

  none
}

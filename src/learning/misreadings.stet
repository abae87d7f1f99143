// Keeps learning from the names whose ad's number would be read from inside or after a hash.
import ./groups
import ./pieces { Pieces }

// The names whose ad's number the group's pattern would read from inside or after a hash. They had
// a say in which number that is, so it's guessed again without them.
fn misread_names(take group: List<Pieces>) -> List<List<u8>> {
  var misread = List<List<u8>>()
  while group.any(pieces => pieces.has_hash()) {
    ad = groups.guess_place(group)
    if not group.any(pieces => pieces.is_past_hash(ad)) { break }
    for pieces in group {
      if pieces.is_past_hash(ad) { misread.push(pieces.name) }
    }

    group.retain(pieces => not pieces.is_past_hash(ad))
  }

  misread
}

// Drops the names that would be misread if those with the same key made a pattern, and returns
// them.
pub fn drop<K: Key + Copy>(
  edit names: List<Pieces>,
  name_count: Int,
  key: fn(Pieces) -> K,
) -> List<List<u8>> {
  if not names.any(pieces => pieces.has_hash()) { return [] }
  var misread = Set<List<u8>>()
  for group in take groups.common(names.group_by(key), name_count) {
    misread.extend(misread_names(group))
  }

  names.retain(pieces => not misread.has(pieces.name))
  misread.keys()
}

// A group is some names with the same count of numbers, which may make one pattern.
import ../patterns { Field, Gap, Pattern }
import ../positions
import ./pieces { Pieces }
import ./roles

const fewest_names = 3

// The groups that have at least one in 1,000 of all the names, largest first.
pub fn common<K: Key>(by_key: Map<K, List<Pieces>>, name_count: Int) -> List<List<Pieces>> {
  enough = max(fewest_names, name_count.ceil_div(1000))
  by_key.values().filter(group => group.size >= enough).sorted_by(group => -group.size)
}

// The number at this place in each name.
pub fn column(group: [Pieces], place: Int) -> List<List<u8>> {
  group.map(pieces => pieces.number(place))
}

pub fn columns(group: [Pieces]) -> List<List<List<u8>>> {
  List.filled_by(group[0].number_count(), place => column(group, place))
}

fn common_gap(group: [Pieces], place: Int) -> Gap {
  text = positions.consensus(group.map(pieces => pieces.gap(place))) else return :any_text
  :fixed(text)
}

// The place of the ad's number, going by these names alone.
pub fn guess_place(group: [Pieces]) -> Int { roles.find_ad(columns(group)) }

pub fn pattern_of(group: [Pieces], ad: Int) -> Pattern {
  count = group[0].number_count()
  guessed = roles.guess(columns(group), ad)
  fields =
    List.filled_by(count, place => Field { before: common_gap(group, place), role: guessed[place] })
  Pattern { fields, ending: common_gap(group, count), origin: :learned }
}

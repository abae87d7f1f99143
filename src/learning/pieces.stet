// Cuts a name into its numbers, and the text around them.
import ../hashes
import ../patterns

// A name has a gap before each number, and one at the end. It may have over a hundred of each, so
// they're kept as the places where they meet, and not as copies.
pub type Pieces { pub readonly name: List<u8>, cuts: List<u32> }

pub fn Pieces.new(name: [u8]) -> Pieces {
  var cuts: List<u32> = [0], at = 0
  loop {
    start = patterns.gap_end(name, at)
    cuts.push(u32(start))
    if start == name.size { return Pieces { name, cuts } }
    at = patterns.number_end(name, start)
    cuts.push(u32(at))
  }
}

pub fn Pieces.number_count(self) -> Int { @cuts.size / 2 - 1 }

pub fn Pieces.gap(self, place: Int) -> List<u8> { @name[@cuts[2 * place]..@cuts[2 * place + 1]] }

pub fn Pieces.number(self, place: Int) -> List<u8> {
  @name[@cuts[2 * place + 1]..@cuts[2 * place + 2]]
}

// Whether the number at this place is inside or after a hash.
pub fn Pieces.is_past_hash(self, place: Int) -> Bool {
  hashes.begins_by(@name, @cuts[2 * place + 1])
}

pub fn Pieces.is_long(self, place: Int) -> Bool { patterns.is_long(@name, @cuts[2 * place + 1]) }

pub fn Pieces.has_hash(self) -> Bool { hashes.begins_by(@name, @name.size - 1) }

// The name with a 0 in place of each number.
pub fn Pieces.shape(self) -> List<u8> {
  List.filled_by(@number_count() + 1, place => @gap(place)).join("0")
}

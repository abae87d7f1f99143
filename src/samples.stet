// A fair sample of a stream, in bounded memory. Values are chosen by their hash, so the sample
// doesn't depend on their order or on how often each comes.
import xxh

pub type Sample {
  pub readonly capacity: Size,
  pub readonly kept: Set<List<u8>>,
  highest_hash: u64,  // A value is kept if its hash is no higher.
}
  claim @kept.size <= @capacity

pub fn Sample.new(capacity: Size) -> Sample {
  claim result.capacity == capacity

  Sample { capacity, kept: Set(), highest_hash: u64.max_value() }
}

// The hash is never 0, so that a low enough bar keeps nothing.
fn hash(value: [u8]) -> u64 { xxh.xxh64(value) | 1 }

pub fn Sample.add(edit self, value: [u8]) {
  claim @capacity == old @capacity

  if hash(value) > @highest_hash { return }
  @kept.add(value)
  while @kept.size > @capacity {
    highest_hash = @highest_hash / 2
    @kept.retain(each_value => hash(each_value) <= highest_hash)
    @highest_hash = highest_hash
  }
}

// How many different values were added. It's exact up to the capacity, and an estimate beyond.
pub fn Sample.distinct_count(self) -> Int { @kept.size << @highest_hash.leading_zeros() }

pub fn Sample.sorted(self) -> List<List<u8>> { @kept.keys().sorted() }

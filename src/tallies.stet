// How many names one scheme has put in each of its buckets.
import ./pictures { Picture }
import ./schemes { Scheme }

pub type Tally { pub readonly scheme: Scheme, pub readonly counts: List<Int> }
  claim @counts.size == @scheme.bucket_count()

pub fn Tally.new(scheme: Scheme) -> Tally {
  claim result.scheme == scheme and result.counts.sum() == 0

  Tally { scheme, counts: List.filled(scheme.bucket_count(), 0) }
}

pub fn Tally.add(edit self, picture: Picture?) {
  // The name is counted once, in its own bucket, and nowhere else.
  claim every bucket in 0..@counts.size {
    @counts[bucket] == (old @counts)[bucket] + if bucket == @scheme.bucket(picture) { 1 } else { 0 }
  }

  claim @scheme == old @scheme and @counts.sum() == (old @counts).sum() + 1

  @counts[@scheme.bucket(picture)] += 1
}

// How evenly a scheme's buckets are filled. `other` may be the fullest, but it isn't one of the
// `folders`, since it's only made if it's needed.
pub data Spread { folders: Int, empty: Int, fullest_bucket: Int, most_files: Int }

pub fn spread(counts: [Int]) -> Spread {
  require counts.size > 0
  claim every count in counts { count <= result.most_files }
  claim counts.get(result.fullest_bucket) == result.most_files

  var fullest_bucket = 0
  for bucket, count in counts {
    if count > counts[fullest_bucket] { fullest_bucket = bucket }
  }

  folders = counts[1..]
  empty = folders.count(count => count == 0)
  Spread { folders: folders.size, empty, fullest_bucket, most_files: counts[fullest_bucket] }
}

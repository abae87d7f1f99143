// How many names one scheme has put in each of its buckets.
import ./pictures { Picture, Serial }
import ./schemes { Scheme }

// The lowest and highest ad numbers in a bucket.
data Span { low: Serial, high: Serial }

pub type Tally {
  pub readonly scheme: Scheme,
  pub readonly counts: List<Int>,
  spans: List<Span?>,  // only for dates, since the other schemes can't split an ad
  pub readonly added: ProofOnly<List<Picture>>,
}
  claim @counts.size == @scheme.bucket_count()
  claim if @scheme is :date(_) {
    @spans.size == @counts.size and every picture in @added {
      @spans[@scheme.bucket(picture)] is some(span) and span.low <= picture.serial <= span.high
    }
  }

pub fn Tally.new(scheme: Scheme) -> Tally {
  claim result.scheme == scheme and result.counts.sum() == 0
  claim result.added.is_empty() and every count in result.counts { count == 0 }

  counts = List.filled(scheme.bucket_count(), 0)
  spans: List<Span?> = if scheme is :date(_) { List.filled(counts.size, none) } else { [] }
  Tally { scheme, counts, spans, added: proof_only([]) }
}

pub fn Tally.add(edit self, picture: Picture?) {
  claim never allocates

  // The name is counted once, in its own bucket, and nowhere else.
  claim every bucket in 0..@counts.size {
    @counts[bucket] == (old @counts)[bucket] + if bucket == @scheme.bucket(picture) { 1 } else { 0 }
  }

  claim @scheme == old @scheme and @counts.sum() == (old @counts).sum() + 1
  claim if picture is some(found) { @added == old @added + [found] } else { @added == old @added }

  destination = @scheme.bucket(picture)
  @counts[destination] += 1
  found = picture else return
  @added = proof_only(@added + [found])
  if @scheme is :date(_) {
    span = @spans[destination] else Span { low: found.serial, high: found.serial }
    @spans[destination] = Span {
      low: min(span.low, found.serial),
      high: max(span.high, found.serial),
    }
  }
}

pub spec fn is_each_ad_together(tally: Tally) -> Bool {
  every first in tally.added {
    every second in tally.added {
      if first.serial == second.serial { tally.scheme.bucket(first) == tally.scheme.bucket(second) }
    }
  }
}

// Remembering every ad's date would take memory for each ad. But if each bucket's numbers are all
// above the earlier buckets', no ad can be in two. So false only means that one may be.
pub fn Tally.keeps_ads_together(self) -> Bool {
  claim if result { is_each_ad_together(self) }
  claim if @scheme is not :date(_) { result }

  @scheme is not :date(_) or are_rising(@spans)
}

spec fn rises(spans: [Span?], count: Int) -> Bool {
  every later in 0..min(count, spans.size) {
    every earlier in 0..later {
      if spans[earlier] is some(below) and spans[later] is some(above) { below.high < above.low }
    }
  }
}

fn are_rising(spans: [Span?]) -> Bool {
  claim if result { rises(spans, spans.size) }

  var highest = -1
  for at, bucket_span in spans {
    invariant every earlier in 0..at {
      if spans[earlier] is some(below) { below.high <= highest }
    }

    span = bucket_span else continue
    if span.low <= highest { return false }
    highest = max(highest, span.high)
  }

  true
}

// How evenly a scheme's buckets are filled. `other` may be the fullest, but it isn't one of the
// `folders`, since it's only made if it's needed.
pub data Spread { folders: Int, empty: Int, fullest_bucket: Int, most_files: Int }

// Dates need folders only from the first that's used to the last.
fn needed_folders(scheme: Scheme, counts: [Int]) -> [Int] {
  if scheme is not :date(_) { return counts }
  first = counts.find_where(count => count > 0) else return counts[..0]
  last = counts.find_last_where(count => count > 0) else panic("there's a first")
  counts[first..last + 1]
}

pub fn spread(scheme: Scheme, counts: [Int]) -> Spread {
  require counts.size > 0
  claim every count in counts { count <= result.most_files }
  claim counts.get(result.fullest_bucket) == result.most_files

  var fullest_bucket = 0
  for bucket, count in counts {
    if count > counts[fullest_bucket] { fullest_bucket = bucket }
  }

  folders = needed_folders(scheme, counts[1..])
  empty = folders.count(count => count == 0)
  Spread { folders: folders.size, empty, fullest_bucket, most_files: counts[fullest_bucket] }
}

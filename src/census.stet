// Counts the names as they stream past. Every count in the report comes from one Census, so they
// agree with each other however the folder changes.
import ./patterns { Pattern }
import ./pictures { Picture, Serial }
import ./schemes { Scheme }
import ./tallies { Tally }

const max_misfit_examples = 5

// Room for a name on most file systems. A longer one just makes its list grow.
const name_room = 255

// A name that was examined, and what it was taken to say. Only proofs keep these.
pub data Entry { name: List<u8>, picture: Picture? }

pub type Census {
  pub readonly patterns: List<Pattern>,
  pub readonly examined: Int,
  pub readonly pattern_counts: List<Int>,
  pub readonly misfits: Int,  // names that fit no pattern
  pub readonly misfit_examples: List<List<u8>>,
  pub readonly highest_ad: Serial?,
  pub readonly highest_name: List<u8>,  // the first in order of those with that number
  pub readonly tallies: List<Tally>,
  pub readonly entries: ProofOnly<List<Entry>>,
}
  claim @entries.size == @examined
  claim every entry in @entries {
    entry.picture == patterns.read_name(@patterns, entry.name)?.1
  }
  claim @misfits == @entries.count(entry => entry.picture is none)
  // Each bucket's count is that of the names which belong in it.
  claim every tally in @tallies {
    every bucket, count in tally.counts {
      count == @entries.count(entry => tally.scheme.bucket(entry.picture) == bucket)
    }
  }
  claim every tally in @tallies { tally.added == @entries.filter_map(entry => entry.picture) }
  claim every tally in @tallies { tally.counts.sum() == @examined }
  claim @pattern_counts.sum() + @misfits == @examined
  claim @misfit_examples.size <= max_misfit_examples
  claim every entry in @entries {
    if entry.picture is some(picture) { @highest_ad is some(highest) and picture.serial <= highest }
  }
  claim if @highest_ad is some(highest) {
    any entry in @entries {
      entry.name == @highest_name and entry.picture?.serial == highest
    }
  }

pub spec fn Census.names(self) -> List<List<u8>> { @entries.map(entry => entry.name) }

// How many names fit a pattern.
pub spec fn Census.picture_count(self) -> Int { @examined - @misfits }

pub spec fn Census.has_ad_above(self, serial: Int) -> Bool {
  any entry in @entries { entry.picture is some(picture) and picture.serial > serial }
}

pub fn Census.is_mostly_misfits(self) -> Bool { @misfits * 2 > @examined }

pub fn Census.new(take known: List<Pattern>, tried: [Scheme]) -> Census {
  claim result.examined == 0 and result.tallies.size == tried.size
  claim result.patterns == old known
  claim every at, tally in result.tallies { tally.scheme == tried[at] }

  pattern_counts = List.filled(known.size, 0)
  var highest_name = List<u8>()
  highest_name.reserve(name_room)
  Census {
    patterns: known,
    examined: 0,
    pattern_counts,
    misfits: 0,
    misfit_examples: [],
    highest_ad: none,
    highest_name,
    tallies: tried.map(scheme => Tally(scheme)),
    entries: proof_only([]),
  }
}

// Keeps the names that sort first, so that the report doesn't depend on the folder's order.
fn keep_example(edit examples: List<List<u8>>, name: [u8]) {
  claim examples.size <= max_misfit_examples

  examples.insert(examples.count(example => example.less(name)), name)
  examples.truncate(max_misfit_examples)
}

// Returns what the name says, if it fits a pattern.
pub fn Census.add(edit self, name: [u8]) -> ignorable Picture? {
  claim @patterns == old @patterns and result == patterns.read_name(@patterns, name)?.1
  claim @entries == old @entries + [Entry { name, picture: result }]
  claim @examined == old @examined + 1
  claim @tallies.size == (old @tallies).size
  claim every at, tally in @tallies {
    tally.scheme == (old @tallies)[at].scheme
      and tally.counts[tally.scheme.bucket(result)]
        == (old @tallies)[at].counts[tally.scheme.bucket(result)] + 1
  }

  @examined += 1
  reading = patterns.read_name(@patterns, name)
  picture = reading.map(((_, found)) => found)
  @entries = proof_only(@entries + [Entry { name, picture }])
  for edit tally in @tallies { tally.add(picture) }
  if reading is some((index, found)) {
    @pattern_counts[index] += 1
    if @highest_ad is not some(highest)
        or found.serial > highest
        or (found.serial == highest and name.less(@highest_name)) {
      @highest_ad = found.serial
      @highest_name.clear()
      @highest_name.extend(name)
    }
  } else {
    @misfits += 1
    keep_example(edit @misfit_examples, name)
  }

  picture
}

// Reads the folder twice: once for a sample to learn from, and once to count.
import io
import ./arrivals { Arrivals, Count }
import ./census { Census }
import ./folders
import ./learning
import ./numbering
import ./patterns { Pattern }
import ./positions
import ./samples { Sample }
import ./schemes
import ./trend { Trend }

// Even half of this has about 16 names of a pattern that one name in 1,000 follows.
const sample_capacity = 32_768

pub data Survey {
  census: Census,
  masks: List<Text>,  // which positions vary, for each of the census's patterns
  subfolders: Int,
  coming: Arrivals?,  // none if no ad was found
}

// The patterns are learned if none are given.
pub fn run(path: Path, given: [Pattern], arrival_count: Count?) -> Survey {
  // Both readings use one handle, so they see the same folder even if it's renamed.
  folder = io.Folder.open_to_read(path)
  var sample = Sample(sample_capacity)
  _ = folders.each_name(folder, name => sample.add(name))

  names = sample.sorted()
  known: List<Pattern> = if given.is_empty() { learning.learn(names) } else { given }
  masks = known.map(pattern => learning.varying_positions(pattern, names))
  sampled = names.filter_map(name => patterns.read_name(known, name)?.1)
  digit_mask = positions.digit_mask(sampled.map(picture => concat(["{picture.serial}"])))

  has_dates = sampled.any(picture => picture.date is not none)

  var census = Census(known, schemes.candidates(digit_mask, sample.distinct_count(), has_dates))
  var growth = numbering.learn(sampled.map(picture => picture.serial)).map(site => Trend(site))
  subfolders = folders.each_name(folder, name => {
    if census.add(name) is some(picture) and edit growth is some(watched) { watched.add(picture) }
  })

  Survey { census, masks, subfolders, coming: growth?.project(arrival_count) }
}

// Reads the folder twice: once for a sample to learn from, and once to count.
import io
import ./advice { Advice }
import ./arrivals { Count }
import ./census { Census }
import ./folders
import ./learning
import ./numbering
import ./patterns { Pattern }
import ./positions
import ./samples { Sample }
import ./schemes
import ./trend { Trend }

// Even half of this has about 16 names of a pattern that one name in 1,000 follows.
const sample_capacity = 32_768

pub data Request {
  given: List<Pattern>,  // The patterns are learned if none are given.
  limit: Count,
  arrival_count: Count?,
}

pub data Survey {
  census: Census,
  masks: List<Text>,   // which positions vary, for each of the census's patterns
  example: List<u8>?,  // a name that fits a pattern
  subfolders: Int,
  is_out_of_date_order: Bool,
  advice: Advice?,  // none if no ad was found
}

pub fn run(path: Path, request: Request) -> Survey {
  // Both readings use one handle, so they see the same folder even if it's renamed.
  folder = io.Folder.open_to_read(path)
  var sample = Sample(sample_capacity)
  _ = folders.each_name(folder, name => sample.add(name))

  names = sample.sorted()
  known = if request.given.is_empty() { learning.learn(names) } else { request.given }
  masks = known.map(pattern => learning.varying_positions(pattern, names))
  fitting = names.filter(name => patterns.read_name(known, name) is not none)
  sampled = fitting.filter_map(name => patterns.read_name(known, name)?.1)
  digit_mask = positions.digit_mask(sampled.map(picture => concat(["{picture.serial}"])))
  has_dates = sampled.any(picture => picture.date is not none)
  name_count = max(sample.distinct_count(), request.arrival_count else 0)

  var census = Census(known, schemes.candidates(digit_mask, name_count, has_dates))
  var growth = numbering.learn(sampled.map(picture => picture.serial)).map(site => Trend(site))
  subfolders = folders.each_name(folder, name => {
    if census.add(name) is some(picture) and edit growth is some(watched) { watched.add(picture) }
  })

  advice = growth?.project(request.arrival_count)
    .map(coming => Advice(census.tallies, coming, request.limit))
  Survey {
    census,
    masks,
    example: fitting.get(fitting.size / 2),
    subfolders,
    is_out_of_date_order: numbering.is_out_of_date_order(sampled),
    advice,
  }
}

// Reads the folder twice: once for a sample to learn from, and once to count.
import io
import ./advice { Advice, Outcome }
import ./arrivals { Count }
import ./census { Census }
import ./folders { Listing }
import ./patterns { Pattern }
import ./previews { Preview }
import ./samples { Sample }
import ./schemes { Scheme }
import ./trend { Trend }

// Even half of this has about 16 names of a pattern that one name in 1,000 follows.
const sample_capacity = 32_768

pub data Request {
  given: List<Pattern>,  // The patterns are learned if none are given.
  limit: Count,
  arrival_count: Count?,
  named: Scheme? = none,  // It's recommended in place of the best.
} where given.all(pattern => pattern.origin is :given)

pub type Survey {
  pub readonly census: Census,
  pub readonly masks: List<Text>,   // which positions vary, for each of the census's patterns
  pub readonly example: List<u8>?,  // a name that fits a pattern
  pub readonly subfolders: Int,
  pub readonly is_out_of_date_order: Bool,
  pub readonly advice: Advice?,  // none if no ad was found
}
  claim if @advice is not none { @census.examined > 0 }
  // The advice judges the census's own tallies, and all of them.
  claim if @advice is some(judged) {
    judged.outcomes.size == @census.tallies.size
      and every at, outcome in judged.outcomes { identical(outcome.tally, @census.tallies[at]) }
  }

// The advice's pick is chosen only if at least half of the names fit a pattern.
pub spec fn Survey.chosen(self) -> Outcome? {
  if @census.misfits > @census.picture_count() { return none }
  judged = try @advice
  judged.outcomes[try judged.pick]
}

// The scheme that the report, the plan and the exit code all go by.
pub fn Survey.recommended(self) -> read Outcome? {
  claim identical(result, @chosen())

  if @census.is_mostly_misfits() { return none }
  judged = try @advice
  judged.outcomes[try judged.pick]
}

pub fn Survey.has_rival(self) -> Bool {
  @census.patterns.any(pattern => pattern.origin is :contested(_))
}

// The harms that the chosen scheme never does, in terms of the names and not of the tallies.
pub proof fn chosen_scheme_is_safe(found: Survey) {
  // It never separates two names with the same ad number.
  claim if found.chosen()?.tally.scheme is some(scheme) {
    every first in found.census.entries {
      every second in found.census.entries {
        if first.picture?.serial == second.picture?.serial {
          scheme.bucket(first.picture) == scheme.bucket(second.picture)
        }
      }
    }
  }

  // Unless it was named, no folder's names and new pictures come to more than the limit.
  claim if found.chosen() is some(outcome)
      and found.advice is some(judged)
      and judged.named is none {
    every bucket, arriving in outcome.arriving {
      found.census.entries.count(entry => outcome.tally.scheme.bucket(entry.picture) == bucket)
          + arriving
        <= judged.limit
    }
  }
}

// The first reading.
fn sample_names(folder: io.Folder) -> Sample {
  var sample = Sample(sample_capacity), listing = Listing()
  while listing.next_batch(folder) is some(files) {
    for file in files { sample.add(file.name) }
  }

  sample
}

data Counted { census: Census, growth: Trend?, subfolders: Int }

// The second reading.
fn count_names(folder: io.Folder, preview: Preview) -> Counted {
  // It examines each name that the system lists, once, to the end of the folder.
  claim if succeeds {
    result.census.names() == folders.listed_names() and folders.has_reached_end()
  }

  claim if succeeds { result.census.patterns == preview.patterns }
  claim if succeeds and result.growth is some(watched) {
    watched.picture_count == result.census.picture_count()
  }

  var census = Census(preview.patterns, preview.tried)
  var growth = preview.numbering.map(learned => Trend(learned))
  var listing = Listing()
  while listing.next_batch(folder) is some(files) {
    spec earlier = census.names()
    for at, file in files {
      invariant census.names() == earlier + files[..at].map(each_file => each_file.name)
      invariant if growth is some(watched) { watched.picture_count == census.picture_count() }

      if census.add(file.name) is some(picture) and edit growth is some(watched) {
        watched.add(picture)
      }
    }
  }

  Counted { census, growth, subfolders: listing.subfolders }
}

pub fn run(path: Path, request: Request) -> Survey {
  // The advice is for the limit, the scheme and the arrivals that were asked for.
  claim if succeeds and result.advice is some(judged) {
    judged.limit == request.limit
      and judged.named == request.named
      and judged.coming.pictures
        == (request.arrival_count else (result.census.examined - result.census.misfits))
  }

  // Names are read by the given patterns, or else by ones that don't count as given.
  claim if succeeds {
    if request.given.is_empty() {
      every pattern in result.census.patterns { pattern.origin is not :given }
    } else {
      result.census.patterns == request.given
    }
  }

  // Every count comes from one reading, which didn't fail.
  claim if succeeds {
    last count_names returned counted and identical(counted.census, result.census)
  }

  // Both readings use one handle, so they see the same folder even if it's renamed.
  folder = io.Folder.open_to_read(path)
  preview = Preview(sample_names(folder), request.given, request.arrival_count)
  Counted { census, growth, subfolders } = count_names(folder, preview)
  advice = growth?.project(request.arrival_count)
    .map(coming => Advice(census.tallies, coming, request.limit, request.named))
  Survey {
    census,
    masks: preview.masks,
    example: preview.example,
    subfolders,
    is_out_of_date_order: preview.is_out_of_date_order,
    advice,
  }
}

// What a sample of the names shows before any is counted: how to read them, and what to try.
import ./arrivals { Count }
import ./date_order
import ./learning
import ./learning/masks { varying_positions }
import ./numbering { Numbering }
import ./patterns { Pattern }
import ./pictures { Picture }
import ./positions
import ./samples { Sample }
import ./schemes { Scheme }

pub data Preview {
  patterns: List<Pattern>,
  masks: List<Text>,   // which positions vary, for each pattern
  example: List<u8>?,  // a name that fits a pattern
  tried: List<Scheme>,
  numbering: Numbering?,  // none if no sampled name fits a pattern
  is_out_of_date_order: Bool,
}

data Reading { name: [u8], picture: Picture }

fn schemes_to_try(sampled: [Picture], name_count: Int) -> List<Scheme> {
  digit_mask = positions.digit_mask(sampled.map(picture => concat(["{picture.serial}"])))
  has_dates = sampled.any(picture => picture.date is not none)
  schemes.candidates(digit_mask, name_count, has_dates)
}

// The patterns are learned if none are given.
pub fn Preview.new(sample: Sample, given: [Pattern], arrival_count: Count?) -> Preview {
  claim if given.is_empty() {
    every pattern in result.patterns { pattern.origin is not :given }
  } else {
    result.patterns == given
  }

  names = sample.sorted()
  known: List<Pattern> = if given.is_empty() { learning.learn(names) } else { given }
  masks = known.map(pattern => varying_positions(pattern, names))
  readings =
    names.filter_map(name => Reading { name, picture: try patterns.read_name(known, name)?.1 })
  sampled = readings.map(reading => reading.picture)
  is_sample = sample.distinct_count() > names.size
  Preview {
    patterns: known,
    masks,
    example: readings.get(readings.size / 2)?.name,
    tried: schemes_to_try(sampled, max(sample.distinct_count(), arrival_count else 0)),
    numbering: numbering.learn(sampled.map(picture => picture.serial), is_sample),
    is_out_of_date_order: date_order.is_out_of_date_order(sampled),
  }
}

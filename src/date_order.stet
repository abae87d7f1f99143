// The projection assumes that the ads' numbers rise. This notices when the names' dates show that
// they don't, as when they start again each day or each year.
import ./pictures { Picture, Serial }

// This many of the pictures may be out of order, since some are added to old ads, or are strays.
const allowed_percent = 10

// The most of these numbers that can be kept, in their order, so that none is below an earlier one.
fn rising_count(serials: [Serial]) -> Int {
  // For each count, the lowest number that so many can end with.
  var ends = List<Serial>()
  for serial in serials {
    at = ends.partition_point(end => end <= serial)
    if at == ends.size { ends.push(serial) } else { ends[at] = serial }
  }

  ends.size
}

pub fn is_out_of_date_order(sampled: [Picture]) -> Bool {
  dated = sampled
    .filter_map(picture => picture.date.map(date => (date.day_number(), picture.serial)))
    .sorted()
  out_of_order = dated.size - rising_count(dated.map(((_, serial)) => serial))
  out_of_order * 100 > dated.size * allowed_percent
}

// Shows what varies among a pattern's names.
import ../patterns { Pattern }
import ../positions
import ./groups
import ./pieces { Pieces }

// Shows the names that fit all of the pattern, with a # for each digit that varies among them.
pub fn varying_positions(pattern: Pattern, names: [List<u8>]) -> Text {
  group = names.filter(name => pattern.fits_whole(name)).map(name => Pieces(name))
  if group.is_empty() { return "" }
  var mask = ""
  for place, field in pattern.fields {
    mask.add("{field.before.text()}{positions.digit_mask(groups.column(group, place))}")
  }

  mask + pattern.ending.text()
}

// Among the few names of a rare kind, such as c104_41007_plan.png, a category can seem as varied as
// an ad's number. Its pattern would part them from their ads, so they're left to the commonest.
import ../patterns { Pattern }
import ../positions
import ./pieces { Pieces }

// Whether `commonest` finds an ad's number later in the pattern's names, after numbers that its own
// names have in that place too.
fn takes_category_for_ad(pattern: Pattern, commonest: Pattern, names: [List<u8>]) -> Bool {
  place = pattern.ad_index()
  if place >= commonest.ad_index() { return false }
  var categories = Set<List<u8>>()
  for name in names {
    if commonest.covers(name) and not pattern.covers(name) {
      categories.add(Pieces(name).number(place))
    }
  }

  own = names.filter(name => pattern.covers(name))
  mistaken = own.count(
    name => categories.has(Pieces(name).number(place))
      and commonest.match_for_learning(name) is not none
  )
  positions.is_nearly_all(mistaken, own.size)
}

pub fn drop_mistaken(edit learned: List<Pattern>, names: [List<u8>]) {
  claim every pattern in learned { (old learned).has(pattern) }

  if learned.all(pattern => pattern.ad_index() == learned[0].ad_index()) { return }
  commonest = learned.max_by(pattern => names.count(name => pattern.covers(name)))
    else panic("some patterns differ")
  learned.retain(pattern => not takes_category_for_ad(pattern, commonest, names))
}

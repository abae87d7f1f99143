// The three rules by which a pattern refuses a name that it matches. Each is written twice under
// one name: as a spec method of Pattern for the claims, and as a method of Match for the code.
part of patterns

spec fn Pattern.refuses(self, name: [u8]) -> Bool {
  @ad_number(name) is none
    or (not (@origin is :given and @matches_whole(name)) and @has_ad_past_hash(name))
    or (not @matches_whole(name) and @has_short_ad_before_long(name))
    or (@origin is :learned and @overlooks_long_number(name))
}

// Says which matches each rule is for. A pattern with a rival is let off the last, since the report
// asks the user to settle it.
fn Match.is_refused(self, pattern: Pattern, name: [u8]) -> Bool {
  claim if pattern.match_name(name) == self { result == pattern.refuses(name) }

  (not (pattern.origin is :given and @is_whole) and @has_ad_past_hash(name))
    or (not @is_whole and @has_short_ad_before_long(name))
    or (pattern.origin is :learned and @overlooks_long_number(pattern, name))
}

// The first rule: a number that's inside or after a hash may match by chance.
pub spec fn Pattern.has_ad_past_hash(self, name: [u8]) -> Bool {
  hashes.is_in_or_after(name, number_start(name, @ad_place()))
}

fn Match.has_ad_past_hash(self, name: [u8]) -> Bool { hashes.begins_by(name, @ad_start) }

// Whether the name has this number in it, and not as the tail of another, before any hash begins.
spec fn is_before_hashes(name: [u8], serial: Int) -> Bool {
  any start in 0..name.size {
    name[start..number_end(name, start)].to_int() == serial
      and (start == 0 or not name[start - 1].is_digit())
      and not hashes.is_in_or_after(name, start)
  }
}

// The second rule: a short number with a long one after it may be a size or a model, as in
// 800x600_41007_1.jpg.
spec fn Pattern.has_short_ad_before_long(self, name: [u8]) -> Bool {
  @ad_number(name) is some(serial)
    and serial < 10_000
    and has_long_after(name, number_start(name, @ad_place()))
}

fn Match.has_short_ad_before_long(self, name: [u8]) -> Bool {
  @picture.serial < lowest_long and has_long_number_after(name, @ad_start)
}

spec fn has_long_after(name: [u8], at: Int) -> Bool {
  any start in at + 1..name.size { is_long_at(name, start) }
}

// Whether any number that starts after the byte at `at` is long.
fn has_long_number_after(name: [u8], at: Size) -> Bool {
  claim result == has_long_after(name, at)

  for start in at + 1..name.size {
    if name[start].is_digit() and not name[start - 1].is_digit() and is_long(name, start) {
      return true
    }
  }

  false
}

// The third rule: a guess that suits most names may land on a short number or a date in others,
// while another number is long and isn't a date. `{ad}_{n}.jpg` does that in 20250101_41007.jpg.
pub spec fn Pattern.overlooks_long_number(self, name: [u8]) -> Bool {
  @ad_number(name) is some(serial)
    and (serial < 10_000 or @has_date_at(name, @ad_place()))
    and any place in 0..name.size { place != @ad_place() and @has_long_non_date_at(name, place) }
}

fn Match.overlooks_long_number(self, pattern: Pattern, name: [u8]) -> Bool {
  claim if pattern.match_name(name) == self { result == pattern.overlooks_long_number(name) }

  (@picture.serial < lowest_long or is_day(name[@ad_start..number_end(name, @ad_start)]))
    and pattern.has_long_non_date(name, @matched_fields)
}

spec fn Pattern.has_date_at(self, name: [u8], place: Int) -> Bool {
  is_real_day(number_at(name, place))
    or (0 <= place and @matches_first(name, place + 1) and @fields[place].role is :date)
}

spec fn Pattern.has_long_non_date_at(self, name: [u8], place: Int) -> Bool {
  is_long_at(name, number_start(name, place)) and not @has_date_at(name, place)
}

// Whether the name has a long number that isn't a date, given how many of the fields it matches.
fn Pattern.has_long_non_date(self, name: [u8], matched_fields: Size) -> Bool {
  claim if @matches_first(name, matched_fields) and not @matches_first(name, matched_fields + 1) {
    result == any place in 0..name.size { @has_long_non_date_at(name, place) }
  }

  var at = 0
  for place in 0..name.size {
    invariant at == gap_start(name, place)
    invariant if @matches_first(name, matched_fields) {
      every earlier in 0..place { not @has_long_non_date_at(name, earlier) }
    }

    start = gap_end(name, at)
    prove start == number_start(name, place)
    if start == name.size {
      prove every later in place..name.size { number_start(name, later) == name.size }
      break
    }

    at = number_end(name, start)
    prove at == run_end(name, start, true)
    if place < matched_fields and @fields[place].role is :date { continue }
    if is_long(name, start) and not is_day(name[start..at]) { return true }
  }

  false
}

// Judges each scheme by today's names and tomorrow's, and picks one.
import ./arrivals { Arrivals }
import ./schemes { Scheme }
import ./tallies { Spread, Tally }

// One scheme's buckets: what they'd hold now, and what they'd get later.
pub type Outcome { pub readonly tally: Tally, pub readonly arriving: List<Int> }
  claim @arriving.size == @tally.counts.size

pub fn Outcome.new(take tally: Tally, coming: Arrivals) -> Outcome {
  claim if succeeds {
    identical(result.tally, old tally) and result.arriving.sum() == coming.pictures
  }

  claim if succeeds { coming.is_placed(result.tally.scheme, result.arriving) }

  arriving = coming.in_buckets(tally.scheme)
  Outcome { tally, arriving }
}

fn Outcome.later_counts(self) -> List<Int> {
  List.filled_by(@arriving.size, bucket => @tally.counts[bucket] + @arriving[bucket])
}

pub fn Outcome.now(self) -> Spread { tallies.spread(@tally.scheme, @tally.counts) }

pub fn Outcome.later(self) -> Spread { tallies.spread(@tally.scheme, @later_counts()) }

// The most new pictures that any one bucket gets.
pub fn Outcome.most_arriving(self) -> Int { tallies.spread(@tally.scheme, @arriving).most_files }

fn Outcome.is_funnel(self) -> Bool { @arriving.count(count => count > 0) == 1 }

// The fullest of the scheme's own folders has over half as much again as its share.
fn Outcome.is_lopsided(self) -> Bool {
  later = @later_counts()
  most = later[1..].max() else panic("a scheme has buckets of its own")
  i128(most) * @later().folders * 2 > i128(later[1..].sum()) * 3
}

pub table Verdict | is_acceptable: Bool | words: Str {
  fits            | true                | "fits"
  lopsided        | true                | "fits, but lopsided"
  may_split_ads   | false               | "may split an ad"
  overfull_later  | false               | "overfull later"
  overfull_now    | false               | "overfull now"
  funnel          | false               | "all new in one overfull folder"
}

pub spec fn stays_within(outcome: Outcome, limit: Int) -> Bool {
  every bucket in 0..outcome.arriving.size {
    outcome.tally.counts[bucket] + outcome.arriving[bucket] <= limit
  }
}

// Whether just one bucket gets new pictures, and it's then over the limit.
spec fn overfills_one_bucket(outcome: Outcome, limit: Int) -> Bool {
  any bucket, count in outcome.arriving {
    count > 0
      and outcome.tally.counts[bucket] + count > limit
      and every rest, more in outcome.arriving { rest == bucket or more <= 0 }
  }
}

// `limit` is the most files that one folder should hold.
pub fn Outcome.verdict(self, limit: Int) -> Verdict {
  claim result.is_acceptable == (stays_within(self, limit) and @tally.keeps_ads_together())
  claim (result == :funnel) == overfills_one_bucket(self, limit)

  later = @later_counts()
  if later.any(count => count > limit) {
    if @is_funnel() and later[tallies.spread(@tally.scheme, @arriving).fullest_bucket] > limit {
      return :funnel
    }

    return if @now().most_files > limit { :overfull_now } else { :overfull_later }
  }

  if not @tally.keeps_ads_together() { return :may_split_ads }
  if @is_lopsided() { :lopsided } else { :fits }
}

// Lower is better: an even scheme that spreads new pictures about, and then the fewest folders. A
// prefix loses a tie, since it fills differently once the numbers gain a digit.
fn Outcome.rank(self) -> (Bool, Bool, Int, Bool, Int) {
  later = @later()
  (@is_lopsided(), @is_funnel(), later.folders, @tally.scheme is :prefix(_, _), later.most_files)
}

// Returns the position of the best acceptable scheme.
pub fn recommend(outcomes: [Outcome], limit: Int) -> Int? {
  claim (result is none) == every outcome in outcomes {
    not (stays_within(outcome, limit) and outcome.tally.keeps_ads_together())
  }

  claim if result is some(best) {
    0 <= best < outcomes.size and stays_within(outcomes[best], limit)
  }

  // It never sends all new arrivals into one overfull bucket.
  claim if result is some(best) {
    every bucket, count in outcomes[best].arriving {
      not (count == outcomes[best].arriving.sum()
        and outcomes[best].tally.counts[bucket] + count > limit)
    }
  }

  // It never separates two pictures of one ad.
  claim if result is some(best) { tallies.is_each_ad_together(outcomes[best].tally) }

  var chosen: Int? = none
  for at, outcome in outcomes {
    if not outcome.verdict(limit).is_acceptable { continue }
    if chosen is some(rival) and outcomes[rival].rank() <= outcome.rank() { continue }
    chosen = at
  }

  chosen
}

pub table Refusal | words: Str {
  not_tried       | "wasn't tried"
  funnel          | "would send all new pictures into one overfull folder"
  may_split_ads   | "may split an ad"
}

// Why the scheme that the owner named can't be recommended, if it can't. It may be over the limit.
fn refusal_of(named: Scheme, outcomes: [Outcome], limit: Int) -> Refusal? {
  outcome = outcomes.first_where(tried => tried.tally.scheme == named) else return :not_tried
  if outcome.verdict(limit) == :funnel { return :funnel }

  // The verdict can't settle this, since an overfull scheme's says only that it's overfull.
  if outcome.tally.keeps_ads_together() { none } else { :may_split_ads }
}

// Returns the position of the named scheme, unless it's refused. If none is named, it's the best's.
fn choose(named: Scheme?, outcomes: [Outcome], limit: Int) -> Int? {
  scheme = named else return recommend(outcomes, limit)
  if refusal_of(scheme, outcomes, limit) is not none { return none }
  outcomes.find_where(tried => tried.tally.scheme == scheme)
}

// Whether every new ad goes in one bucket, which they overfill. This is about the new ads' own
// numbers and dates, so a mistake in the projected counts couldn't hide it.
spec fn is_overfull_funnel(tally: Tally, coming: Arrivals, limit: Int) -> Bool {
  any bucket, count in tally.counts {
    coming.all_go_in(tally.scheme, bucket) and count + coming.pictures > limit
  }
}

// What a scheme needs if it's to be recommended, even by name.
pub spec fn is_safe(outcome: Outcome, coming: Arrivals, limit: Int) -> Bool {
  not is_overfull_funnel(outcome.tally, coming, limit)
    and tallies.is_each_ad_together(outcome.tally)
}

pub type Advice {
  pub readonly coming: Arrivals,
  pub readonly limit: Int,
  pub readonly named: Scheme?,  // the owner's own choice
  pub readonly outcomes: List<Outcome>,
  pub readonly pick: Int?,
}
  claim @pick == choose(@named, @outcomes, @limit)
  claim every outcome in @outcomes {
    outcome.arriving.sum() == @coming.pictures
      and @coming.is_placed(outcome.tally.scheme, outcome.arriving)
  }
  claim if @pick is some(pick) {
    0 <= pick < @outcomes.size and is_safe(@outcomes[pick], @coming, @limit)
  }
  // Only a scheme that was named may go over the limit, and no other is picked in its place.
  claim if @pick is some(pick) {
    if @named is some(scheme) {
      @outcomes[pick].tally.scheme == scheme
    } else {
      stays_within(@outcomes[pick], @limit)
    }
  }
  // A named scheme in the table is picked unless it's an overfull funnel, or may split an ad.
  claim if @pick is none and @named is some(scheme) {
    if @outcomes.first_where(tried => tried.tally.scheme == scheme) is some(outcome) {
      overfills_one_bucket(outcome, @limit) or not outcome.tally.keeps_ads_together()
    }
  }
  // If none is named, and one by digits or remainder stays within the limit, some scheme is picked.
  claim if @pick is none and @named is none {
    every outcome in @outcomes {
      outcome.tally.scheme is :date(_) or not stays_within(outcome, @limit)
    }
  }

pub fn Advice.new(counted: [Tally], coming: Arrivals, limit: Int, named: Scheme?) -> Advice {
  claim if succeeds {
    result.coming == coming and result.limit == limit and result.outcomes.size == counted.size
  }

  claim if succeeds { result.named == named }

  // Each scheme is judged on all that was counted, and on all that's to come.
  claim if succeeds {
    every at, outcome in result.outcomes {
      identical(outcome.tally, counted[at]) and outcome.arriving.sum() == coming.pictures
    }
  }

  outcomes = counted.map(tally => Outcome(tally, coming))
  pick = choose(named, outcomes, limit)
  prove every outcome in outcomes {
    every bucket, count in outcome.arriving {
      if coming.all_go_in(outcome.tally.scheme, bucket) { count == coming.pictures }
    }
  } by {
    arrivals.funnel_gets_all(coming, outcome.tally.scheme, outcome.arriving, bucket)
  }

  Advice { coming, limit, named, outcomes, pick }
}

// It's none unless a scheme was named, and refused.
pub fn Advice.refusal(self) -> Refusal? { refusal_of(try @named, @outcomes, @limit) }

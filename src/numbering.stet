// Learns how the site numbers its ads: which numbers are strays, and the step that the rest rise
// by. The step is settled in three stages, each of which takes the largest that some numbers all
// keep to:
// 1. `likely_series` tries small runs of the sample. That guess is only used to find the strays.
// 2. `learn` takes all of the sample but the strays, which gives the site's usual step.
// 3. `Numbering.step_after` takes the newest ads that were counted, which gives the projection's.
import random
import ./pictures { Serial }

// Eight gaps seldom share a factor by chance.
const run_size = 9

// This many ads' numbers share a factor by chance in under one folder in ten million.
pub const newest_count = 25

// Enough that the middle one doesn't depend on luck.
const draw_count = 1001

// Odd numbers are strays only if they're in under this share of the names. A sample may have a few
// more than its share of them.
const stray_percent = 5
const sampled_stray_percent = 6

// However close together a site's numbers are, a jump this wide doesn't make a stray.
const least_reach = 1000

// A step is a new one only if at least one in three of the oldest 5% of the names is off it.
const oldest_percent = 5
const oldest_off_one_in = 3

type Step = Int where it >= 1

// The numbers that are `anchor` plus or minus whole steps.
pub data Series { step: Step, anchor: Serial }

fn Series.has(self, serial: Serial) -> Bool { (serial - @anchor) % @step == 0 }

// Real numbers are in the series, and are at most `reach` above `top`.
pub data Numbering { series: Series, top: Serial, reach: Int }

pub fn Numbering.includes(self, serial: Serial) -> Bool {
  serial - @top <= @reach and @series.has(serial)
}

// The run has at least two different numbers.
fn common_step(run: [Serial]) -> Step {
  var step = 0
  for serial in run { step = step.gcd(serial - run[0]) }
  step
}

fn distinct_count(sorted: [Serial]) -> Int {
  var numbers = copy sorted
  numbers.dedup()
  numbers.size
}

// A stray spoils the step only of a run that it's in. The runs are drawn from all the names, so
// wherever the strays lie, most runs have none, and the middle one is right.
fn likely_series(serials: [Serial]) -> Series {
  var rng = random.new(0), drawn = List<Series>()
  for _ in 0..draw_count {
    run = List.filled_by(run_size, _ => serials[rng.below(serials.size)])
    step = if run.all(serial => serial == run[0]) { 1 } else { common_step(run) }
    drawn.push(Series { step, anchor: run[0] })
  }

  drawn.sort_by(series => series.step)
  drawn[draw_count / 2]
}

// The numbers that show the site's step, without those that are off it in under `allowed_percent`
// of the names. The step may have changed, so the newest half are tried too, and then half of
// those.
fn without_strays(sorted: [Serial], name_count: Int, allowed_percent: Int) -> List<Serial> {
  oldest = sorted.first_items((sorted.size * oldest_percent).ceil_div(100))
  var usual = copy sorted, count = name_count
  while count >= run_size {
    newest = usual.last_items(count)
    series = likely_series(newest)
    kept = newest.filter(serial => series.has(serial))
    is_shown = if count == name_count {
      distinct_count(kept) >= run_size
    } else {
      // Unless the oldest names are off the step too, it hasn't changed.
      distinct_count(kept) >= newest_count
        and oldest.count(serial => not series.has(serial)) * oldest_off_one_in >= oldest.size
    }

    if is_shown and (newest.size - kept.size) * 100 < name_count * allowed_percent { usual = kept }
    count /= 2
  }

  usual
}

// Takes the number in each of the folder's names, or of a sample's, in any order.
pub fn learn(serials: [Serial], is_sample: Bool = false) -> Numbering? {
  sorted = serials.sorted()
  if sorted.is_empty() { return none }

  // The highest few may be strays. They're real up to the first jump that's wider than the middle
  // half of the numbers.
  last = sorted.size - 1
  reach = max(sorted[last * 3 / 4] - sorted[last / 4], least_reach)
  var top = last * (100 - stray_percent) / 100
  while top < last and sorted[top + 1] - sorted[top] <= reach { top += 1 }

  allowed_percent = if is_sample { sampled_stray_percent } else { stray_percent }
  usual = without_strays(sorted[..top + 1], sorted.size, allowed_percent)
  step = if distinct_count(usual) >= run_size { common_step(usual) } else { 1 }
  Numbering { series: Series { step, anchor: usual[0] }, top: sorted[top], reach }
}

// The step that new ads will rise by, given the newest ads' different numbers. The sample is slow
// to show that it has grown, as it does when a site adds a database.
pub fn Numbering.step_after(self, newest: [Serial]) -> Step {
  if newest.size < newest_count { @series.step } else { common_step(newest) }
}

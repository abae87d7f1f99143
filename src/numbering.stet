// Learns how the site numbers its ads, so that a stray number isn't taken for the newest.
import random
import ./pictures { Serial }

type Step = Int where it >= 1

// Real numbers are `anchor` plus or minus whole steps, and are at most `reach` above `top`.
pub data Numbering { step: Step, anchor: Serial, top: Serial, reach: Int }

pub fn Numbering.includes(self, serial: Serial) -> Bool {
  serial - @top <= @reach and (serial - @anchor) % @step == 0
}

// Eight gaps seldom share a factor by chance.
const run_size = 9

// This many ads' numbers share a factor by chance in under one folder in ten million.
pub const newest_count = 25

// Enough that the middle one doesn't depend on luck.
const draw_count = 1001

// The run has at least two different numbers.
pub fn common_step(run: [Serial]) -> Step {
  var step = 0
  for serial in run { step = step.gcd(serial - run[0]) }
  step
}

fn distinct_count(sorted: [Serial]) -> Int {
  var numbers = copy sorted
  numbers.dedup()
  numbers.size
}

// A step, and one of the numbers that keep to it.
data Series { step: Step, anchor: Serial }

fn Series.has(self, serial: Serial) -> Bool { (serial - @anchor) % @step == 0 }

// A stray spoils the step only of a run that it's in. The runs are drawn from all the names, so
// wherever the strays lie, most runs have none, and the middle one is right.
fn likely_series(serials: [Serial]) -> Series {
  var rng = random.new(0), drawn = List<Series>()
  for _ in 0..draw_count {
    run = List.filled_by(run_size, _ => serials[rng.below(serials.size)])
    step = if run.all(serial => serial == run[0]) { 1 } else { common_step(run) }
    drawn.push(Series { step, anchor: run[0] })
  }

  drawn.sort_by(series => series.step)
  drawn[draw_count / 2]
}

// The numbers that show the site's step, without those that are off it in under `stray_percent` of
// the names. The step may have changed, so the newest half are tried too, and then half of those.
fn without_strays(sorted: [Serial], name_count: Int, stray_percent: Int) -> List<Serial> {
  oldest = sorted.first_items(sorted.size.ceil_div(20))
  var usual = copy sorted, count = name_count
  while count >= run_size {
    newest = usual.last_items(count)
    series = likely_series(newest)
    kept = newest.filter(serial => series.has(serial))
    is_shown = if count == name_count {
      distinct_count(kept) >= run_size
    } else {
      // Unless the oldest names are off the step too, it hasn't changed.
      distinct_count(kept) >= newest_count
        and oldest.count(serial => not series.has(serial)) * 3 >= oldest.size
    }

    if is_shown and (newest.size - kept.size) * 100 < name_count * stray_percent { usual = kept }
    count /= 2
  }

  usual
}

// Takes the number in each name, in any order. If they're only a sample of the folder's, it may
// have a few more than its share of strays.
pub fn learn(serials: [Serial], is_sample: Bool = false) -> Numbering? {
  sorted = serials.sorted()
  if sorted.is_empty() { return none }

  // The highest twentieth are real up to the first jump that's wider than the middle half.
  last = sorted.size - 1
  reach = max(sorted[last * 3 / 4] - sorted[last / 4], 1000)
  var top = last * 19 / 20
  while top < last and sorted[top + 1] - sorted[top] <= reach { top += 1 }

  usual = without_strays(sorted[..top + 1], sorted.size, if is_sample { 6 } else { 5 })
  step = if distinct_count(usual) >= run_size { common_step(usual) } else { 1 }
  Numbering { step, anchor: usual[0], top: sorted[top], reach }
}

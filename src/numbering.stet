// Learns how the site numbers its ads, so that a stray number isn't taken for the newest.
import ./pictures { Picture, Serial }

type Step = Int where it >= 1

// Real numbers are `anchor` plus or minus whole steps, and are at most `reach` above `top`.
pub data Numbering { step: Step, anchor: Serial, top: Serial, reach: Int }

pub fn Numbering.includes(self, serial: Serial) -> Bool {
  serial - @top <= @reach and (serial - @anchor) % @step == 0
}

// Eight gaps seldom share a factor by chance.
const run_size = 9
const recent_count = 100 * run_size

// The run has at least two different numbers.
pub fn common_step(run: [Serial]) -> Step {
  var step = 0
  for serial in run { step = step.gcd(serial - run[0]) }
  step
}

// Takes the number in each sampled name, in any order.
pub fn learn(serials: [Serial]) -> Numbering? {
  sorted = serials.sorted()
  if sorted.is_empty() { return none }

  // The highest twentieth are real up to the first jump that's wider than the middle half.
  last = sorted.size - 1
  reach = max(sorted[last * 3 / 4] - sorted[last / 4], 1000)
  var top = last * 19 / 20
  while top < last and sorted[top + 1] - sorted[top] <= reach { top += 1 }

  // A stray spoils the step only of its own run, so the middle one is right.
  var real = copy sorted[..top + 1]
  real.dedup()
  runs = real.last_items(recent_count).chunks(run_size).filter(run => run.size == run_size)
  steps = runs.map(run => (common_step(run), run[0])).sorted()
  (step, anchor) = steps.get(steps.size / 2) else (1, sorted[top])
  Numbering { step, anchor, top: sorted[top], reach }
}

// Whether the dates show that the numbers don't rise, as when they start again each day. If they
// did rise, the latest quarter of the pictures would have higher numbers than the earliest.
pub fn is_out_of_date_order(sampled: [Picture]) -> Bool {
  dated = sampled
    .filter_map(picture => picture.date.map(date => (date.day_number(), picture.serial)))
    .sorted()
  quarter = dated.size / 4
  if quarter == 0 or dated[quarter - 1].0 == dated[dated.size - quarter].0 { return false }
  early = dated.first_items(quarter).map(((_, serial)) => serial).sorted()
  late = dated.last_items(quarter).map(((_, serial)) => serial).sorted()
  late[quarter / 2] < early[quarter * 3 / 4]
}

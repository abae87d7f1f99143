fn learned(serials: [Serial]) -> Numbering { learn(serials) else panic("there are numbers") }

fn rising(from: Int, step: Int, count: Int) -> List<Serial> {
  List.filled_by(count, i => from + i * step)
}

expect learn([]) is none
expect learned([500, 750, 1000]).step == 1

test "gaps that deleted ads have left aren't steps" {
  survivors = rising(1000, 1, 5000).filter(serial => serial * serial % 97 < 20)
  expect learned(survivors).step == 1
  expect learned(survivors.map(serial => serial * 10 + 3)).step == 10
}

test "strays change neither the step nor the top" {
  found = learned([99_999_999_999, 7, 50_004] + rising(10_003, 10, 5000))
  expect found.step == 10 and found.top == 59_993
  expect found.includes(60_003) and found.includes(3)
  expect not found.includes(60_004) and not found.includes(99_999_999_993)
}

test "a new range that a tenth of the names use is real" {
  expect learned(rising(1, 1, 900) + rising(9_000_000, 1, 100)).top == 9_000_099
}

test "any numbers include at least one of themselves" (serials: List<Serial>) {
  found = learn(serials) else return
  expect serials.any(serial => found.includes(serial))
}

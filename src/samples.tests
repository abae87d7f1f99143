fn sample_of(numbers: [Int], capacity: Size) -> Sample {
  var sample = Sample(capacity)
  for number in numbers { sample.add("{number}") }
  sample
}

test "a short stream is kept whole, and counted exactly" {
  sample = sample_of([3, 1, 3, 2], 3)
  expect sample.sorted().map(value => value.utf8_lossy()) == ["1", "2", "3"]
  expect sample.distinct_count() == 3
}

test "order and repeats don't matter" (numbers: List<Int>, capacity: u8) {
  small = capacity % 8
  expect sample_of(numbers, small).sorted()
    == sample_of(numbers.reversed() + numbers, small).sorted()
}

test "a long stream is thinned evenly, and counted closely" {
  sample = sample_of(List.filled_by(50_000, i => i), 2000)
  expect 900 <= sample.kept.size <= 2000
  expect 45_000 <= sample.distinct_count() <= 55_000

  early = sample.kept.count(value => value.to_int() is some(number) and number < 25_000)
  expect 45 <= early * 100 / sample.kept.size <= 55
}

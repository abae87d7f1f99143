import sim

// A name of each kind that a folder has.
type Name = picture(serial: u8, place: u8) | thumb(serial: u8) | odd(List<u8>)

fn Name.bytes(self) -> List<u8> {
  match self {
    :picture(serial, place) => concat(["ad{serial}_{place}.jpg"])
    :thumb(serial) => concat(["thumb{serial}.png"])
    :odd(text) => concat([".", text])
  }
}

fn Name.serial(self) -> Int? {
  match self {
    :picture(serial, _) | :thumb(serial) => Int(serial)
    :odd(_) => none
  }
}

fn Name.last_digit(self) -> Int? { (try @serial()) % 10 }

test "the counts match those from a plain list of the names" (names: List<Name>) {
  known: List<Pattern> = [patterns.parse(`ad{ad}_{n}.jpg`), patterns.parse(`thumb{ad}.png`)]
  var census = Census(known, [:suffix(1)])
  for name in names { census.add(name.bytes()) }

  odd = names.filter(name => name is :odd(_)).map(name => name.bytes()).sorted()
  by_digit = List.filled_by(10, digit => names.count(name => name.last_digit() == digit))
  expect census.examined == names.size and census.misfits == odd.size
  expect census.pattern_counts[1] == names.count(name => name is :thumb(_))
  expect census.misfit_examples == odd.first_items(5)
  expect census.tallies[0].counts == [odd.size] + by_digit

  ranked = names.filter_map(name => (-(try name.serial()), name.bytes())).sorted()
  expect census.highest_ad.map(serial => (-serial, census.highest_name)) == ranked.first()
}

test "counting a name that fits takes no memory at all" {
  tried = schemes.candidates("4####", 1000, has_dates: true)
  var census = Census([patterns.parse(`{date}_{ad}.jpg`)], tried)
  ending = each(".jpg", "_cfcd208495d5.png")
  names = List.filled_by(2000, i => "202603{10 + i / 100}_{41_000 + i}{ending}")
  expect sim.bytes_allocated(() => for name in names { census.add(name) }) == 0
  expect census.pattern_counts == [2000]
}

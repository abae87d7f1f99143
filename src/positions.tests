fn mask_of(numbers: [Text]) -> Text { digit_mask(numbers.map(number => copy number.bytes)) }

expect mask_of([]) == ""
expect mask_of(["0042"]) == "0042"
expect mask_of(["10250", "10990", "10310"]) == "10##0"
expect mask_of(["50", "990", "1310"]) == "###0"

test "one stray in a hundred isn't variation, but two are" {
  usual = List.filled_by(98, i => "77{i.zero_pad(2)}")
  expect mask_of(usual + ["7798", "123456789"]) == "77##"
  expect mask_of(usual + ["1234", "5678"]) == "####"
}

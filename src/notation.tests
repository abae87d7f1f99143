test "a pattern reads back as it's written" {
  text = each(`{ad}`, `ad{ad}_{n}.jpg`, `*{n}-{ad}*`, `é{ad}`)
  expect parse(text).text() == text
}

expect parse(`ad{id}`) fails :unknown_field
expect parse(`ad{ad`) fails :unknown_field
expect parse(`v2_{ad}`) fails :digit
expect parse(`a*{ad}`) fails :partial_star
expect parse(`{ad}{n}`) fails :touching_fields
expect parse(`{n}.jpg`) fails :not_one_ad
expect parse(`{ad}_{ad}`) fails :not_one_ad
expect parse(`{ad}_{year}`) fails :broken_date
expect parse(`{date}_{ad}_{date}`) fails :broken_date

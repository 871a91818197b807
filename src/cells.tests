test "periods" {
  expect parse_retention("1 year") == :months(12) and parse_retention("0 months") == :months(0)
  expect parse_retention("7 years") == :months(84) and parse_retention("1 month") == :months(1)
  expect parse_retention("permanent") == :permanent
  expect parse_retention(each("", "7", "-1 years", "1.5 years", "7 days")) is none
  expect parse_retention("9223372036854775807 years") is none
}

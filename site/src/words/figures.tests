test "risks have three digits" {
  risks: List<Risk> = [0, 1, 12_345_678, 500_000_000_000, 9_996_000_000_000, 1_234_000_000_000_000]
  expect risks.map(points) == ["0", "<0.00001", "0.0000123", "0.500", "10.0", "1,230"]
}

test "a half rounds up" {
  expect points(8_565_000_000_000) == "8.57" and dollars(1_005_000) == "$1.01M"
}

test "dollars are short" {
  expect [0, 999, 1_000, 850_000, 999_999, 1_250_000, 20_000_000, 3_100_000_000].map(dollars)
    == ["$0", "$999", "$1k", "$850k", "$1M", "$1.25M", "$20M", "$3.1B"]
}

test "a likely chance is a percentage, and a remote one is odds" {
  expect [1, 3, 100, 101, 500, 3_000_000].map(one_in => chance(certain / one_in))
    == ["100%", "33.3%", "1%", "1 in 101", "1 in 500", "1 in 3,000,000"]
}

expect [0, 1, 500, 999, 1000].map(part => share(part, 1000))
  == ["0%", "under 1%", "50%", "over 99%", "100%"]

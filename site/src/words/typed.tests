test "a chance can be written in several ways" {
  text = each("1 in 500", " 2 IN 1,000 ", "1/500", "0.2%", "0.2 %", "0.002", ".002", "2e-3")
  expect read_chance(text) == certain / 500
}

test "what isn't a chance is refused" {
  text =
    each("", "0", "0%", "5", "101%", "-1%", "1 in 0", "0 in 0", "2 in 1", "1e-13", "nan", "inf")
  expect read_chance(text) is none
}

test "a decimal comma is refused, and not read as another number" {
  expect read_chance(each("0,5%", "0,001", "1 in 1,00", "1 in 10.0,0")) is none
  expect read_dollars("1,5M") is none
}

test "a chance is unchanged by a trip through a form" (chance: Chance) {
  expect read_chance(chance_to_edit(chance)) == chance
}

test "a chance comes back as it was probably typed" {
  text = each("25%", "1 in 30", "1 in 1,234", "0.003", "100%")
  expect read_chance(text).map(chance_to_edit) == text
}

test "money can be written in several ways" {
  expect read_dollars(each("$1,200,000", "1200000", "1.2M", "$1.2 m", "1,200k")) == 1_200_000
  expect read_dollars(each("", "$", "M", "-5", "lots", "101B", "1e400")) is none
}

type Units = Int where 0 <= it <= 2_000
type Hundredths = Int where 0 <= it <= 99

test "a sum is read just when its size is plain" (units: Units, hundredths: Hundredths) {
  (whole, part) = (each(units, 0, 999, 1_000), each(hundredths, 0))
  (sign, unit) = (each("", "$"), each("", "k", " M"))
  text = if part == 0 { "{sign}{whole}{unit}" } else { "{sign}{whole}.{part.zero_pad(2)}{unit}" }
  expect read_dollars(text) == match unit {
    "k" => whole * 1_000 + part * 10
    " M" => whole * 1_000_000 + part * 10_000
    _ if whole >= 1_000 => if part < 50 { whole } else { whole + 1 }
    else => if part == 0 and (sign == "$" or whole == 0) { whole } else { none }
  }
}

test "any sum that's on a board reads back as its field shows it" (dollars: Dollars) {
  expect read_dollars("${dollars.with_commas()}") == dollars
}

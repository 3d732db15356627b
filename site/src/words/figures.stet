// Writes numbers for people to read. Three digits is already more than the estimates can justify.
import ../rules/estimate { Chance, certain }
import ../rules/risk { Risk, one_point }

fn rounded(top: i128, bottom: i128) -> i128 { (2 * top + bottom) / (2 * bottom) }

// Rounds a fraction to three significant digits. A float would round some halves down.
fn three_digits(top: i128, bottom: i128) -> Text {
  require top > 0 and bottom > 0

  var places = 0, unit = 1
  while rounded(top * 10.pow(places + 1), bottom) < 1000 { places += 1 }
  while rounded(top, bottom * unit) >= 1000 { unit *= 10 }

  digits = Int(rounded(top * 10.pow(places), bottom * unit))
  if places == 0 { return (digits * unit).with_commas() }
  "{digits / 10.pow(places)}.{(digits % 10.pow(places)).zero_pad(places)}"
}

fn without_last_zeros(number: Str) -> Text {
  if not number.has('.') { return number }
  number.trim_end_chars("0").trim_end_chars(".")
}

// A risk that's too small to print still never reads as zero.
pub fn points(risk: Risk) -> Text {
  if risk == 0 { return "0" }
  if risk < one_point / 100_000 { return "<0.00001" }
  three_digits(risk, one_point)
}

pub fn dollars(amount: Int) -> Text {
  for (unit, suffix) in [(1_000_000_000, "B"), (1_000_000, "M"), (1_000, "k")] {
    // From $999,500 up, an amount rounds to $1M.
    if amount >= unit - unit / 2000 {
      return "${without_last_zeros(three_digits(amount, unit))}{suffix}"
    }
  }

  "${amount}"
}

pub fn chance(trillionths: Chance) -> Text {
  if trillionths < certain / 100 { return "1 in {three_digits(certain, trillionths)}" }

  "{without_last_zeros(three_digits(trillionths * 100, certain))}%"
}

// A part of a whole, in percent, to size a bar.
pub fn percent_of(part: Risk, whole: Risk) -> F64 {
  if whole == 0 { 0.0 } else { (F64(part) * 100.0 / F64(whole)).round_to(2) }
}

// The same in words, which say "0%" only for none of it and "100%" only for all of it.
pub fn share(part: Risk, whole: Risk) -> Text {
  percent = percent_of(part, whole).round().to_int_clamped()
  if percent == 0 and part > 0 { return "under 1%" }
  if percent == 100 and part < whole { return "over 99%" }
  "{percent}%"
}

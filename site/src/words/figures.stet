// Writes numbers for people to read. Three digits is already more than the estimates can justify.
import ../rules/estimate { Chance, certain }
import ../rules/risk { Risk, one_point }

// Rounds a positive number to three significant digits.
fn three_digits(number: F64) -> Text {
  if number >= 99.95 {
    unit = 10.0.pow(max(number.log10().floor() - 2.0, 0.0))
    return ((number / unit).round() * unit).to_int_clamped().with_commas()
  }

  // The nudge gives 9.996 the places of the 10.0 that it rounds to.
  magnitude = (number * 1.0005).log10().floor().to_int_clamped(-12, 1)
  number.to_fixed(2 - magnitude)
}

fn without_last_zeros(number: Str) -> Text {
  if not number.has('.') { return number }
  number.trim_end_chars("0").trim_end_chars(".")
}

// A risk that's too small to print still never reads as zero.
pub fn points(risk: Risk) -> Text {
  if risk == 0 { return "0" }
  if risk < one_point / 100_000 { return "<0.00001" }
  three_digits(F64(risk) / F64(one_point))
}

pub fn dollars(amount: Int) -> Text {
  for (unit, suffix) in [(1e9, "B"), (1e6, "M"), (1e3, "k")] {
    count = F64(amount) / unit
    if count >= 0.9995 { return "${without_last_zeros(three_digits(count))}{suffix}" }
  }

  "${amount}"
}

pub fn chance(trillionths: Chance) -> Text {
  if trillionths < certain / 100 {
    return "1 in {three_digits(F64(certain) / F64(trillionths))}"
  }

  "{without_last_zeros(three_digits(F64(trillionths) * 100.0 / F64(certain)))}%"
}

// A part of a whole, in percent, to size a bar.
pub fn percent_of(part: Risk, whole: Risk) -> F64 {
  if whole == 0 { 0.0 } else { (F64(part) * 100.0 / F64(whole)).round_to(2) }
}

// The same in words, which say "0%" only for none of it and "100%" only for all of it.
pub fn share(part: Risk, whole: Risk) -> Text {
  percent = percent_of(part, whole).round().to_int_clamped()
  if percent == 0 and part > 0 { return "under 1%" }
  if percent == 100 and part < whole { return "over 99%" }
  "{percent}%"
}

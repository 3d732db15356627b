// Reads chances and sums of money in the ways that engineers write them.
import ../rules/dam { CutPercent, Dollars, Score }
import ../rules/estimate { Chance, certain }
import ./figures

// A comma has to set off thousands, so that "0,5" is refused and not taken for 5.
fn read_number(text: Str) -> F64? {
  (whole, fraction) = text.trim().cut('.')
  groups = whole.split(',').list()
  if groups.size > 1 {
    if not (1 <= groups[0].size <= 3) or groups[0].starts_with("0") { return none }
    if groups[1..].any(group => group.size != 3) { return none }
  }

  if fraction is some(digits) and digits.has(',') { return none }

  number = try text.trim().replace(",", "").to_float()
  if number.is_finite() and number >= 0.0 { number } else { none }
}

// Reads "1 in 500", "1/500", "0.2%", "0.002" or "2e-3". Zero is refused.
pub fn read_chance(typed: Str) -> Chance? {
  text = typed.trim().lower_ascii().replace("in", "/")
  fraction = if text.cut('/') is (cases, some(out_of)) {
    (try read_number(cases)) / (try read_number(out_of))
  } else if text.strip_suffix("%") is some(percent) {
    (try read_number(percent)) / 100.0
  } else {
    try read_number(text)
  }

  Chance.of(try (fraction * F64(certain)).round().to_int())
}

// The plainest text that reads back as just this chance, so that saving a form changes nothing.
pub fn chance_to_edit(chance: Chance) -> Text {
  tested claim read_chance(result) == chance

  odds = "1 in {((certain + chance / 2) / chance).with_commas()}"
  for text in [figures.chance(chance), odds] {
    if read_chance(text) == chance { return text }
  }

  "0.{chance.zero_pad(12)}".trim_end_chars("0")
}

pub fn read_score(typed: Str) -> Score? {
  number = try read_number(typed)
  if number == number.round() { Score.of(try number.to_int()) } else { none }
}

// Reads "60" or "60%".
pub fn read_cut(typed: Str) -> CutPercent? {
  CutPercent.of(try typed.trim().trim_end_chars("%").trim().to_int())
}

pub const small_sum_rule = "A number under 1,000 needs k, M or B, as in 2.4M, unless it's whole dollars with a $, as in $850."

// Reads "$1,200,000", "1.2M", "850k" or "$850". It refuses "2.4", which may have lost its M.
pub fn read_dollars(typed: Str) -> Dollars? {
  text = typed.trim().lower_ascii()
  amount = text.strip_prefix("$") else text
  for (suffix, unit) in [("k", 1e3), ("m", 1e6), ("b", 1e9), ("", 1.0)] {
    number = try read_number(amount.strip_suffix(suffix) else continue)
    is_whole_dollars = text.starts_with("$") and number == number.round()
    if suffix.is_empty() and 0.0 < number < 1000.0 and not is_whole_dollars { return none }
    return Dollars.of(try (number * unit).round().to_int())
  }

  none
}

// An engineer's estimate of one chance, and how far it can be trusted.
import json { Json }

pub const certain = 1_000_000_000_000

// A chance in trillionths. It's never zero, since one zero would make a whole chain look
// impossible.
pub type Chance = Int where 1 <= it <= certain, "must be more than 0, and at most a trillion"

// The true chance could be `spread` times lower or higher than its estimate.
pub table Confidence | label: Str   | spread: Int {
  firm               | "Firm"       | 1
  shaky              | "Shaky"      | 3
  very_shaky         | "Very shaky" | 10
}

pub data Estimate { chance: Chance, confidence: Confidence = :firm }
pub Estimate is Json

// The two ends of an estimate's range.
pub type End = lower | higher

pub fn Estimate.at(self, end: End) -> Chance {
  claim if end == :lower { result <= @chance } else { result >= @chance }
  claim if @confidence == :firm { result == @chance }

  // A lower chance is rounded up, so it's never zero.
  spec times = match @confidence {
    :firm => 1
    :shaky => 3
    :very_shaky => 10
  }

  claim if end == :lower { (result - 1) * times < @chance <= result * times }
  claim if end == :higher { result == min(@chance * times, certain) }

  match end {
    :lower => @chance.ceil_div(@confidence.spread)
    :higher => min(@chance * @confidence.spread, certain)
  }
}

// Divides a number of events by the exposure, and writes it to three significant figures.
import ./row { Signal }
import ./setup { Exposure }

pub const unit = "events per tonne-year"

// Rates are counted in ten-millionths, since the lowest but zero is 0.0000100.
const most_places = 7
const one = 10_000_000

pub type Rounding = down | up

// Three figures, what the last of them is worth, and how far past the point it stands.
data Rounded { figures: Int, last_place: Int, places: Int }

// The number that a student reads in a written rate, in ten-millionths.
spec fn value_of(text: Str) -> Int? {
  (whole, fraction) = text.cut('.')
  digits = fraction else return (try parsed_int(whole)) * one
  if digits.size > most_places { return none }
  (try parsed_int(whole)) * one
    + (try parsed_int(digits)) * Int(10).power(most_places - digits.size)
}

// A rate in ten-millionths, times an exposure in thousandths, is in ten-billionths of an event. The
// claims convert a signal's hundredths to those here, and the code does so by itself.
spec fn in_ten_billionths(signal: Signal) -> Int { signal.units * (10_000_000_000 / 100) }

// Whether a written rate is no higher than the signal's own, and whether it's no lower.
spec fn is_at_most(text: Str, signal: Signal, exposure: Exposure) -> Bool {
  value_of(text) is some(value) and value * exposure.units <= in_ten_billionths(signal)
}

spec fn is_at_least(text: Str, signal: Signal, exposure: Exposure) -> Bool {
  value_of(text) is some(value) and value * exposure.units >= in_ten_billionths(signal)
}

pub fn written(signal: Signal, exposure: Exposure, rounding: Rounding) -> Text {
  require signal >= 0
  claim (result == "0") == (signal == 0)
  claim every byte in result.bytes { byte is '0'..='9' | '.' }
  claim if signal > 0 and rounded(signal, exposure, rounding) returns number {
    value_of(result) == some(number.figures * number.last_place)
  }

  claim if rounding == :down { is_at_most(result, signal, exposure) }
  claim if rounding == :up { is_at_least(result, signal, exposure) }

  if signal == 0 { return "0" }
  Rounded { figures, last_place, places } = rounded(signal, exposure, rounding)
  value = figures * last_place
  if places <= 0 { return "{value / one}" }
  "{value / one}.{(value % one / last_place).zero_pad(places)}"
}

// The signal and the exposure are whole numbers of their units, so only the one division rounds.
fn rounded(signal: Signal, exposure: Exposure, rounding: Rounding) -> Rounded {
  require 0 < signal <= setup.max_top

  // The true rate and the worth of the last figure, each times the exposure.
  spec exact = in_ten_billionths(signal)
  spec last = result.last_place * exposure.units
  claim 100 <= result.figures <= 999
  claim -2 <= result.places <= 7 and result.last_place == Int(10).pow(7 - result.places)
  claim match rounding {
    :down => result.figures * last <= exact < (result.figures + 1) * last
    :up => (result.figures - 1) * last < exact <= result.figures * last
  }

  // Only what's over 99.9 is rounded up to 100.
  claim 10 * exact > 999 * last

  // Nobody copies down a rate that's out by as much as one percent.
  claim 100 * (result.figures * last - exact).abs() < exact

  // The signal is in hundredths, and the exposure in thousandths.
  dividend = signal.units * 10 * one
  var last_place = 1, places = most_places
  loop {
    divisor = exposure.units * last_place
    figures = if rounding == :up { dividend.ceil_div(divisor) } else { dividend / divisor }
    if figures < 1000 { return Rounded { figures, last_place, places } }
    last_place *= 10
    places -= 1
  }
}

// Ends that are rounded outward, as they're written, take in the rate of every signal between them.
pub proof fn rounding_outward_rules_out_no_signal(
  lower: Signal,
  signal: Signal,
  upper: Signal,
  exposure: Exposure,
) {
  require 0 <= lower <= signal <= upper <= setup.max_top
  claim if written(lower, exposure, :down) returns text { is_at_most(text, signal, exposure) }
  claim if written(upper, exposure, :up) returns text { is_at_least(text, signal, exposure) }
}

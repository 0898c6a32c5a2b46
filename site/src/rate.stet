// Divides a number of events by the exposure, and writes it to three significant figures.
import ./row { Signal }
import ./setup { Exposure }

pub const unit = "events per tonne-year"

// Rates are counted in ten-millionths, since the lowest but zero is 0.0000100.
const most_places = 7
const one = 10_000_000

pub type Rounding = down | up

// Three figures, what the last of them is worth, and how far past the point it stands.
data Rounded { figures: Int, last_place: Int, places: Int }

pub fn written(signal: Signal, exposure: Exposure, rounding: Rounding) -> Text {
  require signal >= 0
  claim (result == "0") == (signal == 0)
  claim every byte in result.bytes { byte is '0'..='9' | '.' }

  if signal == 0 { return "0" }
  Rounded { figures, last_place, places } = rounded(signal, exposure, rounding)
  value = figures * last_place
  if places <= 0 { return "{value / one}" }
  "{value / one}.{(value % one / last_place).zero_pad(places)}"
}

// The signal and the exposure are whole numbers of their units, so only the one division rounds.
fn rounded(signal: Signal, exposure: Exposure, rounding: Rounding) -> Rounded {
  require 0 < signal <= setup.max_top

  // Both of these are in ten-millionths, and multiplied by the exposure's thousandths.
  spec exact = signal.units * 100_000_000
  spec last = result.last_place * exposure.units
  claim 100 <= result.figures <= 999
  claim -2 <= result.places <= 7 and result.last_place == Int(10).pow(7 - result.places)
  claim match rounding {
    :down => result.figures * last <= exact < (result.figures + 1) * last
    :up => (result.figures - 1) * last < exact <= result.figures * last
  }

  // Only what's over 99.9 is rounded up to 100.
  claim 10 * exact > 999 * last

  // Nobody copies down a rate that's out by as much as one percent.
  claim 100 * (result.figures * last - exact).abs() < exact

  // The signal is in hundredths, and the exposure in thousandths.
  dividend = signal.units * 10 * one
  var last_place = 1, places = most_places
  loop {
    divisor = exposure.units * last_place
    figures = if rounding == :up { dividend.ceil_div(divisor) } else { dividend / divisor }
    if figures < 1000 { return Rounded { figures, last_place, places } }
    last_place *= 10
    places -= 1
  }
}

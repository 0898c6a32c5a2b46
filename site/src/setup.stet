// What a student can choose. The limits take in all of the paper's tables, and the tallest grid
// has room for the interval of the largest count.
import ./row { Signal, Target }

pub const max_background = 20.0
pub const max_observed = 30
pub const max_top = 50
pub const min_exposure: TonneYears = 0.001
pub const max_exposure: TonneYears = 1000

pub type Background = F64 where 0.0 <= it <= max_background
pub type Observed = Int where 0 <= it <= max_observed
pub type Top = Int where 1 <= it <= max_top

// It's a decimal so that dividing by it is exact.
pub type TonneYears = Decimal(3)
pub type Exposure = TonneYears where min_exposure <= it <= max_exposure

pub table Confidence | label: Str | target: Target {
  cl68               | "68.27%"   | 682_700_000_000
  cl90               | "90%"      | 900_000_000_000
  cl95               | "95%"      | 950_000_000_000
  cl99               | "99%"      | 990_000_000_000
}

pub table Step | size: Signal {
  whole        | 1.0
  half         | 0.5
  quarter      | 0.25
  tenth        | 0.1
  twentieth    | 0.05
  hundredth    | 0.01
}

// The signals to test, which go from zero to `top`.
pub data Grid { top: Top, step: Step }

pub fn Grid.last_row(self) -> Size {
  claim result * @step.size.units == @top * 100

  @top * 100 / @step.size.units
}

pub fn Grid.signal(self, row: Size) -> Signal {
  // The claims about rows above the top go through this, and a belt's own claims stop at the top.
  claim result.units == row * @step.size.units

  @step.size * row
}

pub fn Grid.row_at_or_below(self, signal: Signal) -> Size {
  (signal.units / @step.size.units).clamp(0, @last_row())
}

pub data Experiment {
  background: Background = 3.0,
  observed: Observed = 4,
  confidence: Confidence = :cl90,
  grid: Grid = Grid { top: 12, step: :quarter },
  exposure: Exposure? = none,
}

// Some keypads have only a decimal comma.
pub fn read_background(text: Str) -> Background? {
  Background.of(try text.replace(",", ".").to_float())
}

pub fn read_observed(text: Str) -> Observed? { Observed.of(try text.to_int()) }
pub fn read_top(text: Str) -> Top? { Top.of(try text.to_int()) }

pub fn read_exposure(text: Str) -> Exposure? {
  number = text.replace(",", ".")

  // A Decimal would also read an exponent, or zeros past its last place.
  places = number.cut('.').1?.size else 0
  if places > 3 or number.lower_ascii().has('e') { return none }
  Exposure.of(try TonneYears.read(number))
}

pub fn exposure_text(exposure: Exposure) -> Text { exposure.text().without_trailing_zeros() }

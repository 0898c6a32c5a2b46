// How far a result can be trusted. The interval and the expected limit go by this one rule.
import ./setup { Step }

// - `incomplete`: a taller grid may raise it.
// - `provisional`: it's complete, but the grid is too coarse for it to be quoted.
// - `final`: it's fit to quote.
pub type Standing = incomplete | provisional | final

pub const final_step = Step.hundredth

pub fn Standing.new(is_complete: Bool, step: Step) -> Standing {
  claim (result == :incomplete) == not is_complete

  // It's provisional on any step coarser than 0.01, even where refining wouldn't move it.
  claim (result == :provisional) == (is_complete and step.size > 0.01)

  if not is_complete { return :incomplete }
  if step == final_step { :final } else { :provisional }
}

// Puts the expected limit into words.
import ./forecast { Bounds, Figure, Standing }
import ./setup { Confidence }

pub fn figure(value: Figure) -> Text {
  if value.is_complete { "{value.signal}" } else { "at least {value.signal}" }
}

pub fn band(bounds: Bounds) -> Text {
  (low, high) = (bounds.low.upper_end, bounds.high.upper_end)
  if low.is_complete { "{low.signal} to {figure(high)}" } else { figure(low) }
}

pub fn badge(standing: Standing, confidence: Confidence) -> Text {
  match standing {
    :incomplete => "Incomplete, {confidence.label} CL"
    :provisional => "Provisional"
    :final => "Expected, {confidence.label} CL"
  }
}

// Puts the expected limit into words.
import ./forecast { Band, Bounds, Figure, Placing }
import ./rate
import ./setup { Confidence, Exposure }
import ./standing { Standing }

pub fn figure(value: Figure) -> Text {
  claim result.contains("at least") == not value.is_complete
  claim result.ends_with("{value.signal}") and not result.contains("≤")

  if value.is_complete { "{value.signal}" } else { "at least {value.signal}" }
}

pub fn figure_as_rate(value: Figure, exposure: Exposure) -> Text {
  claim result.contains("at least") == not value.is_complete
  claim result.ends_with("{rate.written(value.signal, exposure, :down)} events per tonne-year")
  claim not result.contains("≤")

  quotient = "{rate.written(value.signal, exposure, :down)} {rate.unit}"
  if value.is_complete { quotient } else { "at least {quotient}" }
}

pub fn band(bounds: Bounds) -> Text {
  claim result.contains("at least")
    == not (bounds.low.upper_end.is_complete and bounds.high.upper_end.is_complete)
  claim not result.contains("≤")

  (low, high) = (bounds.low.upper_end, bounds.high.upper_end)
  if low.is_complete { "{low.signal} to {figure(high)}" } else { figure(low) }
}

pub fn badge(standing: Standing, confidence: Confidence) -> Text {
  match standing {
    :incomplete => "Incomplete, {confidence.label} CL"
    :provisional => "Provisional"
    :final => "Expected, {confidence.label} CL"
  }
}

pub fn placing(place: Placing) -> Text {
  match place {
    :inside => "Your count is inside the {Band.inner.percent}% band."
    :above(outside) => "Your count is above the {outside.percent}% band."
    :below(outside) => "Your count is below the {outside.percent}% band. A tight limit here is luck, not a better detector."
  }
}

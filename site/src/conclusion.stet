// Puts a slice of the belt into words.
import ./belt { Belt }
import ./interval { Interval, Verdict }

pub table label(verdict: Verdict) -> Str {
  :upper_limit                    => "Upper limit"
  :two_sided                      => "Two-sided"
  :cut_off or :resumes or :missed => "Incomplete"
}

// An incomplete interval isn't written as a limit, which someone might quote.
pub fn limits(belt: Belt, found: Interval?, verdict: Verdict) -> Text {
  span = found else return "No interval yet"
  (lower, upper) = (belt.rows[span.first].signal, belt.rows[span.last].signal)
  if verdict.is_complete { "{lower} ≤ μ ≤ {upper}" } else { "{lower} to at least {upper}" }
}

pub fn explain(verdict: Verdict, observed: Int) -> Text {
  seen = observed.with_noun("event", "events")
  match verdict {
    :upper_limit => "Background alone can explain {seen}, so the interval reaches zero."
    :two_sided => "Background alone doesn’t accept {seen}, so zero is left out. A discovery takes a stricter test."
    :cut_off => "The top row still accepts {seen}. That’s the edge of the grid, and not a limit."
    :resumes => "The grid ends in a gap: a row above its top would accept {seen} again."
    :missed =>
      "None of these rows accepts {seen}. That takes a stronger signal than any on the grid."
  }
}

// The ways in which the grid shows through in an interval.
pub fn caveats(belt: Belt, observed: Int, span: Interval) -> Text {
  gaps = belt.rows[span.first..span.last].count(row => not row.contains(observed))
  untested = "Signals between the rows weren’t tested, and could widen it."
  if gaps == 0 { return untested }
  "It spans a gap of {gaps.with_noun("row", "rows")} without this count. {untested}"
}

// Puts a slice of the belt into words.
import ./belt { Belt }
import ./finding { Finding }
import ./interval { Interval }
import ./poisson { one_percent }
import ./rate
import ./row { Signal }
import ./setup { Background, Exposure, Observed }
import ./standing { Standing }
import ./wording { percentage }

pub fn badge(found: Finding) -> Text {
  is_upper_limit = found.verdict == :upper_limit
  level = "{found.confidence.label} CL"
  match found.standing {
    :incomplete => "Incomplete, {level}"
    :provisional => if is_upper_limit { "Provisional upper limit" } else { "Provisional two-sided" }
    :final => if is_upper_limit { "Upper limit, {level}" } else { "Two-sided, {level}" }
  }
}

pub fn limits(found: Finding) -> Text {
  claim result.contains("≤") == (found.standing == :final)

  span = found.span else return "No interval yet"
  worded(found.standing, "μ", "{span.lower}", "{span.upper}")
}

// The same interval for each tonne-year. It's no more fit to quote than it is in events. Its ends
// are rounded outward, except for one that follows "at least".
pub fn rates(found: Finding, exposure: Exposure?) -> Text? {
  claim (result is none) == (found.span is none or exposure is none)
  claim if result is some(text) { text.contains("≤") == (found.standing == :final) }

  (span, divisor) = (try found.span, try exposure)
  lower = rate.written(span.lower, divisor, :down)
  upper = rate.written(span.upper, divisor, if found.standing == :incomplete { :down } else { :up })
  worded(found.standing, "rate", lower, "{upper} {rate.unit}")
}

// An incomplete or provisional interval isn't written as a limit, which someone might quote.
fn worded(standing: Standing, quantity: Str, lower: Str, upper: Str) -> Text {
  match standing {
    :incomplete => "{lower} to at least {upper}"
    :provisional => "{lower} to {upper} on this grid"
    :final => "{lower} ≤ {quantity} ≤ {upper}"
  }
}

pub data Caption { figure: Text, note: Text? = none }

// What the chart writes at the interval's upper end.
pub fn upper_label(found: Finding) -> Caption? {
  figure = "{(try found.span).upper}"
  if found.standing == :incomplete {
    Caption { figure, note: "↑ incomplete" }
  } else {
    Caption { figure }
  }
}

pub fn explain(found: Finding) -> Text {
  seen = found.observed.with_noun("event", "events")
  match found.verdict {
    :upper_limit => "The row for no signal accepts {seen}, so the interval reaches zero."
    :two_sided => "The row for no signal doesn’t accept {seen}, so zero is left out. A discovery takes a stricter test."
    :cut_off => "The top row still accepts {seen}. That’s the edge of the grid, and not a limit."
    :resumes => "The grid ends in a gap: a row above its top would accept {seen} again."
    :missed =>
      "None of these rows accepts {seen}. That takes a stronger signal than any on the grid."
  }
}

// The ways in which the grid shows through in a complete interval.
pub fn caveats(found: Finding) -> Text? {
  untested = match found.standing {
    :incomplete => return none
    :provisional =>
      "The confidence level holds only for the signals tested, so refine before quoting."
    :final => "Signals between the rows weren’t tested, and could widen it."
  }

  if found.gaps == 0 { return untested }
  "It spans a gap of {found.gaps.with_noun("row", "rows")} without this count. {untested}"
}

// A count far below the background gives a tight limit, but more likely means a wrong background.
pub fn warning(background: Background, observed: Observed) -> Text? {
  claim (result is not none)
    == (poisson.probability_at_most(observed, background) * 100 < poisson.certain)

  chance = poisson.probability_at_most(observed, background)
  if chance >= one_percent { return none }
  "Background alone gives a count this low only {percentage(chance)} of the time. "
    + "Check the background before you trust this interval."
}

// Whether `span` runs from the lowest row that contains the count to the highest.
spec fn spans(span: Interval, belt: Belt, count: Int) -> Bool {
  span.first <= span.last < belt.rows.size
    and belt.rows[span.first].contains(count)
    and belt.rows[span.last].contains(count)
    and every at, row in belt.rows {
      if row.contains(count) { span.first <= at <= span.last }
    }
}

// These four go all the way from a belt's rows to the words that a student reads.
pub proof fn an_incomplete_interval_says_so(belt: Belt, observed: Int, span: Interval) {
  require spans(span, belt, observed)
  require not interval.is_complete(belt, observed)

  spec lower = belt.rows[span.first].signal
  spec upper = belt.rows[span.last].signal
  claim if Finding(belt, observed) returns found {
    (if badge(found) returns text { text == "Incomplete, {belt.confidence.label} CL" })
      and (if limits(found) returns text { text == "{lower} to at least {upper}" })
      and (if upper_label(found) returns label {
        label?.figure == "{upper}" and label?.note == "↑ incomplete"
      })
  }
}

pub proof fn a_provisional_interval_says_so(belt: Belt, observed: Int, span: Interval) {
  require spans(span, belt, observed)
  require interval.is_complete(belt, observed)
  require belt.grid.step.size != 0.01

  spec lower = belt.rows[span.first].signal
  spec upper = belt.rows[span.last].signal
  claim if Finding(belt, observed) returns found {
    (if badge(found) returns text {
      text == (if span.first == 0 { "Provisional upper limit" } else { "Provisional two-sided" })
    })
      and (if limits(found) returns text { text == "{lower} to {upper} on this grid" })
      and (if upper_label(found) returns label {
        label?.figure == "{upper}" and label?.note is none
      })
  }
}

pub proof fn a_final_interval_is_written_as_limits(belt: Belt, observed: Int, span: Interval) {
  require spans(span, belt, observed)
  require interval.is_complete(belt, observed)
  require belt.grid.step.size == 0.01

  spec lower = belt.rows[span.first].signal
  spec upper = belt.rows[span.last].signal
  claim if Finding(belt, observed) returns found {
    (if badge(found) returns text {
      text
        == if span.first == 0 {
          "Upper limit, {belt.confidence.label} CL"
        } else {
          "Two-sided, {belt.confidence.label} CL"
        }
    })
      and (if limits(found) returns text { text == "{lower} ≤ μ ≤ {upper}" })
      and (if upper_label(found) returns label {
        label?.figure == "{upper}" and label?.note is none
      })
  }
}

pub proof fn a_miss_gives_no_numbers(belt: Belt, observed: Int) {
  require not interval.is_on_grid(belt, observed)

  spec found = Finding(belt, observed)
  claim badge(found) == "Incomplete, {belt.confidence.label} CL"
  claim limits(found) == "No interval yet"
}

// A rate has the ends of this belt's interval, and is hedged just as that is.
pub proof fn a_rate_is_that_of_its_interval(
  belt: Belt,
  observed: Int,
  span: Interval,
  exposure: Exposure,
) {
  require spans(span, belt, observed)

  spec is_incomplete = not interval.is_complete(belt, observed)
  spec lower = rate.written(belt.rows[span.first].signal, exposure, :down)
  spec upper =
    rate.written(belt.rows[span.last].signal, exposure, if is_incomplete { :down } else { :up })
  claim if Finding(belt, observed) returns found {
    if rates(found, exposure) returns text {
      text == some(
        if is_incomplete {
          "{lower} to at least {upper} events per tonne-year"
        } else if belt.grid.step.size != 0.01 {
          "{lower} to {upper} events per tonne-year on this grid"
        } else {
          "{lower} ≤ rate ≤ {upper} events per tonne-year"
        }
      )
    }
  }

  prove interval.slice(belt, observed) is some(sliced)
    and sliced.first == span.first
    and sliced.last == span.last

  prove "{lower} to at least {upper} {rate.unit}"
    == "{lower} to at least {upper} events per tonne-year"
  prove "{lower} to {upper} {rate.unit} on this grid"
    == "{lower} to {upper} events per tonne-year on this grid"
}

// A quoted limit rules out every signal beyond it. So none that the page can write, up to the
// grid's top, is ruled out unless it has a row of its own, and that row rejects the count.
pub proof fn a_limit_rules_out_no_untested_signal(
  belt: Belt,
  observed: Int,
  span: Interval,
  signal: Signal,
) {
  require spans(span, belt, observed)
  require 0 <= signal.units <= belt.grid.top * 100
  require signal < belt.rows[span.first].signal or signal > belt.rows[span.last].signal

  claim if Finding(belt, observed) returns found {
    if limits(found) returns text {
      if text.contains("≤") {
        signal.units < belt.rows.size
          and belt.rows[signal.units].signal == signal
          and not belt.rows[signal.units].contains(observed)
      }
    }
  }
}

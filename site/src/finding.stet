// All that the page says of a slice. It's worked out in one go, so its parts belong together.
import ./belt { Belt }
import ./interval { Interval, Verdict }
import ./setup { Confidence }
import ./standing { Standing }

pub type Finding {
  pub readonly observed: Int,
  pub readonly confidence: Confidence,
  pub readonly span: Interval?,
  // How many rows inside the interval don't have the count.
  pub readonly gaps: Int,
  pub readonly verdict: Verdict,
  pub readonly standing: Standing,
}
  claim (@span is none) == (@verdict == :missed)
  claim (@standing != :incomplete) == @verdict.is_complete

pub fn Finding.new(belt: Belt, observed: Int) -> Finding {
  spec is_complete = interval.is_complete(belt, observed)
  claim (result.standing == :incomplete) == not is_complete
  claim (result.standing == :provisional) == (is_complete and belt.grid.step.size > 0.01)

  (span, verdict) = (interval.slice(belt, observed), interval.judge(belt, observed))
  gaps = if span is some(found) {
    belt.rows[found.first..found.last].count(row => not row.contains(observed))
  } else {
    0
  }

  standing = Standing(verdict.is_complete, belt.grid.step)
  Finding { observed, confidence: belt.confidence, span, gaps, verdict, standing }
}

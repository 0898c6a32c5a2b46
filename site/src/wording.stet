// The sentences that talk a student through a row.
import ./construction { Construction }
import ./poisson { one_percent }
import ./ranking { Candidate }

// This rounds down, so a row that's just short of its target never looks as if it had reached it.
// A small chance keeps three figures, so that a student can divide two of them and get R.
pub fn percentage(probability: Int) -> Text {
  var places = 2, last_place = one_percent / 100
  while 0 < probability < 100 * last_place and last_place > 1 {
    places += 1
    last_place /= 10
  }

  "{probability / one_percent}.{(probability % one_percent / last_place).zero_pad(places)}%"
}

pub data Narration { headline: Text, detail: Text }

pub fn narrate(work: Construction) -> Narration {
  newest = work.entered().last() else return opening(work)
  target = work.belt.confidence.label
  if work.is_row_finished() {
    return Narration {
      headline: "n = {newest.count} fills the row, which accepts {accepted_range(work.entered())}.",
      detail: "{reason(work, newest)} A count goes in whole, even if that overshoots {target}.",
    }
  }

  Narration {
    headline: "n = {newest.count} enters, with rank {work.admitted}.",
    detail: "{reason(work, newest)} The row is still short of {target}.",
  }
}

fn opening(work: Construction) -> Narration {
  Narration {
    headline: "Suppose that the signal is {work.row().signal}.",
    detail: "Which counts would be no surprise, with a background of {work.belt.background}? "
      + "Start with the one that has the highest ratio.",
  }
}

fn reason(work: Construction, newest: Candidate) -> Text {
  chance = "This signal gives it a chance of {percentage(newest.probability)}"
  if work.at == 0 and newest.ratio == 1.0 {
    is_tied = work.row().ranked[1].ratio == 1.0
    tie = if is_tied { " Ties go to the lower count." } else { "" }
    return "{chance}, and no other does better, since a signal can’t be negative. So R = 1.{tie}"
  }

  best = poisson.best_signal(newest.count, work.belt.background).to_fixed(2)
  best_chance = percentage(poisson.best_probability(newest.count, work.belt.background))
  "{chance}, and its best signal, {best}, gives {best_chance}. So R = {newest.ratio.to_fixed(3)}."
}

fn accepted_range(accepted: [Candidate]) -> Text {
  counts = accepted.map(candidate => candidate.count).sorted()
  if counts.size == 1 { "only {counts[0]}" } else { "{counts[0]} to {counts[counts.size - 1]}" }
}

expect percentage(899_999_999_999) == "89.99%"
expect percentage(30_500_000_000) == "3.05%"
expect percentage(2061) == "0.000000206%"
expect percentage(0) == "0.00%"
expect percentage(poisson.certain) == "100.00%"

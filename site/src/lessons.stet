// Experiments that each make a point, and a short account of the method.
import page { Window }
import widgets/shortcuts
import ./bench
import ./controls
import ./row { Signal }
import ./setup { Experiment, Grid }

// `signal` is that of the row to open, and `shows` is the id of the part to bring into view.
data Lesson {
  key title: Text,
  point: Text,
  experiment: Experiment,
  signal: Signal,
  shows: Text = "bench",
}

const lessons = [
  Lesson {
    title: "An empty detector",
    point: "Seeing nothing still sets a limit. The result reads 2.43, the last row that accepts "
      + "zero. Papers quote 2.44, the first that doesn’t.",
    experiment: Experiment {
      background: 0.0,
      observed: 0,
      grid: Grid { top: 6, step: :hundredth },
    },
    signal: 2.44,
  },
  Lesson {
    title: "Fewer than expected",
    point: "Zero events is unlikely, but no signal explains it much better. So it gets in, while "
      + "the likelier 7 stays out. This row is the paper’s Table I.",
    experiment: Experiment {
      background: 3.0,
      observed: 0,
      grid: Grid { top: 4, step: :twentieth },
    },
    signal: 0.5,
  },
  Lesson {
    title: "A limit lifts off zero",
    point: "Three events on a background of one give a two-sided interval. Take one away, or ask "
      + "for 95%, and it’s an upper limit again.",
    experiment: Experiment {
      background: 1.0,
      observed: 3,
      grid: Grid { top: 12, step: :hundredth },
    },
    signal: 0.0,
  },
  Lesson {
    title: "The grid runs out",
    point: "Ten events reach the top of the grid, and the interval is incomplete until you test "
      + "stronger signals.",
    experiment: Experiment { background: 3.0, observed: 10 },
    signal: 12.0,
  },
  Lesson {
    title: "A gap in the slice",
    point: "Counts are whole, so the belt’s edge is ragged. Zero leaves it and comes back, and "
      + "the interval spans the gap.",
    experiment: Experiment {
      background: 2.5,
      observed: 0,
      grid: Grid { top: 3, step: :twentieth },
    },
    signal: 1.0,
  },
  Lesson {
    title: "A lucky limit",
    point: "Seeing nothing, this noisy detector sets a limit of 0.85, which beats a quiet one’s 2.43. "
      + "That’s only luck: its sensitivity is 4.80, and the quiet one’s is 2.43.",
    experiment: Experiment {
      background: 4.0,
      observed: 0,
      grid: Grid { top: 17, step: :hundredth },
    },
    signal: 0.85,
    shows: "forecast",
  },
]

pub view Lessons() {
  <section>
    <h2>"Six experiments to try"</h2>
    <div class="lessons">
      for lesson in lessons {
        <button class="plain panel" on.click={open(lesson)}>
          <strong>{lesson.title}</strong>
          <small>
            "Background {lesson.experiment.background}, observed {lesson.experiment.observed}"
          </small>
          <span class="muted">{lesson.point}</span>
        </button>
      }
    </div>
  </section>
}

fn open(lesson: Lesson) {
  bench.show_finished(lesson.experiment, lesson.signal)
  Window.scroll_to(lesson.shows)
}

pub view Notes() {
  <div class="notes">
    <section>
      <h2>"Why rank by a ratio?"</h2>
      <p>
        "With a signal μ and a known background b, the count n is Poisson with mean μ + b. Its best "
        "signal is n − b, or zero if that’s negative."
      </p>
      <p class="formula">"R = P(n | μ) ÷ P(n | μ"<sub>"best"</sub>")"</p>
      <p>
        "A count only tells against a signal if another explains it better. So a low count never "
        "leaves you with an empty interval, and the belt chooses between an upper limit and a "
        "two-sided interval before you see the data."
      </p>
    </section>
    <section>
      <h2>"Before you quote a limit"</h2>
      <p>
        "The background here is taken as exact, and the limits are rows of the grid, so refine it "
        "first. Percentages are rounded down."
      </p>
      <p>
        "The method is from G. J. Feldman and R. D. Cousins, "<cite>"Phys. Rev. D"</cite>
        " 57, 3873 (1998). Their tables also lengthen some intervals, so that a limit never rises "
        "with the background. This page doesn’t: for no events on a background of 3, it gives 0.95 "
        "where they print 1.08."
      </p>
    </section>
    <section class="wide-only">
      <h2>"Keys"</h2>
      <shortcuts.Sheet commands={controls.commands}/>
    </section>
  </div>
}

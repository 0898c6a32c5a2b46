import widgets/toasts
import ./belt_chart { BeltChart }
import ./bench
import ./controls { Controls }
import ./row_panel { RowPanel }
import ./setup_panel { SetupPanel }

view Page() {
  <main>
    <header class="masthead">
      <h1>"Building a Confidence Belt"</h1>
      <p class="muted">"How a handful of events becomes a limit, the Feldman–Cousins way."</p>
    </header>
    <SetupPanel/>
    <div class="pair">
      <RowPanel/>
      <section class="panel">
        <header>
          <h2>"Stack the rows into a belt"</h2>
          <p id="stacked" class="muted">
            "{bench.work.stacked} of {bench.work.belt.rows.size} rows"
          </p>
        </header>
        <BeltChart/>
      </section>
    </div>
    <Controls/>
    <toasts.ToastList/>
  </main>
}

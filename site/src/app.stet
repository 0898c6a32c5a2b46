import widgets/shortcuts
import widgets/toasts
import ./belt_panel { BeltPanel }
import ./controls { Controls }
import ./forecast_panel { ForecastPanel }
import ./lessons { Lessons, Notes }
import ./ranking_table { RankingTable }
import ./row_panel { RowPanel }
import ./setup_panel { SetupPanel }
import ./trials_panel { TrialsPanel }
import ./pacing
import ./typing

// These two have only tasks, which start with the page.
import ./address_bar
import ./playback

view Page() {
  var keys = shortcuts.Listener()

  <main
    on.mount={typing.hold_entries_until_click()}
    on.keydown={
      if @keys.press(event, controls.commands) is some(move) { pacing.make_by_key(move, event) }
    }
  >
    <header class="masthead">
      <h1>"Building a Confidence Belt"</h1>
      <p class="muted">
        "Your detector counted a handful of events. How strong could a dark matter signal μ be? "
        "Find out the Feldman–Cousins way."
      </p>
    </header>
    <div id="bench">
      <SetupPanel/>
      <div class="pair">
        <RowPanel/>
        <BeltPanel/>
      </div>
      <Controls/>
      <div class="pair">
        <RankingTable/>
        <TrialsPanel/>
      </div>
      <ForecastPanel/>
    </div>
    <Lessons/>
    <Notes/>
    <toasts.ToastList/>
  </main>
}

// The buttons that step through the construction.
import icons { Icon }
import ./bench { Move }

pub view Controls() {
  <div class="controls" role="group" aria-label="Steps">
    <MoveButton move={:start_over} label="Start over" icon={icons.rotate_ccw} class="ghost"/>
    <div class="cluster">
      <MoveButton move={:previous_count} label="Previous count" icon={icons.arrow_left}/>
      <MoveButton move={:next_count} label="Next count" icon={icons.arrow_right} class="primary"/>
    </div>
    <div class="cluster">
      <MoveButton move={:previous_row} label="Previous row" icon={icons.arrow_down}/>
      <MoveButton
        move={:next_row}
        label={if bench.work.is_row_finished() { "Next row" } else { "Finish row" }}
        icon={icons.arrow_up}
        class="steady"
      />
    </div>
  </div>
}

view MoveButton(move: Move, label: Str, icon: icons.Drawing, ...button) {
  <button disabled={not bench.can(move)} aria-label={label} on.click={bench.make(move)} ...>
    <Icon name={icon}/>
    <span>{label}</span>
  </button>
}

// The buttons and keys that step through the construction.
import icons { Icon }
import widgets/shortcuts { Command }
import ./bench { Move }

pub const commands: List<Command<Move>> = [
  Command { id: :next_count, label: "Next count", keys: "right" },
  Command { id: :previous_count, label: "Previous count", keys: "left" },
  Command { id: :next_row, label: "Finish the row, or the next", keys: "shift+up" },
  Command { id: :previous_row, label: "Previous row", keys: "shift+down" },
  Command { id: :play_or_pause, label: "Play or pause", keys: "p" },
  Command { id: :slice, label: "Finish and slice", keys: "s" },
]

pub view Controls() {
  <div class="controls" role="group" aria-label="Steps">
    <MoveButton move={:start_over} label="Start over" icon={icons.rotate_ccw} class="ghost"/>
    <div class="cluster">
      <MoveButton move={:previous_count} label="Previous count" icon={icons.arrow_left}/>
      <MoveButton move={:next_count} label="Next count" icon={icons.arrow_right} class="primary"/>
    </div>
    <div class="cluster">
      <MoveButton move={:previous_row} label="Previous row" icon={icons.arrow_down}/>
      <MoveButton
        move={:next_row}
        label={if bench.work.is_row_finished() { "Next row" } else { "Finish row" }}
        icon={icons.arrow_up}
        class="steady"
      />
    </div>
    <MoveButton
      move={:play_or_pause}
      label={
        if bench.is_playing {
          "Pause"
        } else if bench.work.is_belt_finished() {
          "Replay"
        } else {
          "Play"
        }
      }
      icon={if bench.is_playing { icons.pause } else { icons.play }}
      class="steady"
    />
  </div>
}

view MoveButton(move: Move, label: Str, icon: icons.Drawing, ...button) {
  <button disabled={not bench.can(move)} aria-label={label} on.click={bench.make(move)} ...>
    <Icon name={icon}/>
    <span>{label}</span>
  </button>
}

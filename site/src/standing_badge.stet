// A result's badge, and the button that would make it more fit to quote.
import ./bench
import ./standing { Standing, final_step }

// Each result needs its own height of grid, so extending is left to the caller.
pub view StandingBadge(standing: Standing, label: Str, on.extend, ...span) {
  <span
    class="badge"
    class.warning={standing == :incomplete}
    class.provisional={standing == :provisional}
    ...
  >
    {label}
  </span>
  match standing {
    :incomplete => <button class="small extend" on.click={on.extend()}>"Extend the grid"</button>
    :provisional => <button class="small" on.click={bench.refine_grid()}>
      "Refine to {final_step.size}"
    </button>
    :final => {}
  }
}

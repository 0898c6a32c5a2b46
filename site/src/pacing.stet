// Keeps a held key or a moving slider from asking for more than the page can draw.
import page { Window }
import ./bench { Move }

// A held key can repeat faster than a large belt's rows can be drawn. So a repeat is dropped while
// the last step is still unseen, and the steps stop when the key is let go.
pub fn make_by_key(move: Move, key: KeyEvent) {
  if key.repeat and wait_for_frame.running { return }
  bench.make(move)
  wait_for_frame()
}

action wait_for_frame() {
  skip if running

  _ = await Window.next_frame()
}

// A slider can move faster than belts can be built, so each frame gets just the latest. That's
// built before the frame is drawn, so the slider is never seen ahead of its result.
task follow_slider {
  run while bench.slid_background is not none

  _ = await Window.next_frame()
  if bench.slid_background is some(background) { bench.set_background(background) }
}

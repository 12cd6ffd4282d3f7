// Moves a day on in real time, for as long as the player can see it.
import extra/term_ui as ui
import ./app { App }
import ./flight { ticks_per_second }

// `fits` is whether the terminal is large enough to show the game, and `is_stalled` is whether it's
// keeping a frame waiting, or has just done so.
pub fn run(edit app: App, fits: Bool, is_stalled: Bool) {
  // A stall can be over by the next tick, so it doesn't wait for one.
  if is_stalled {
    app.pause()
  } else if app.stage is :playing and ui.every("tick", 1s / ticks_per_second) {
    if fits { app.advance() } else { app.pause() }
  }
}

// Notices when the terminal stops taking output. The screen's timers go on regardless.
import screen_io { ScreenIo }

// A frame that has waited this long for the terminal has stalled.
const patience = 1s

pub shared port Frames = Watch { begin, finish, take_stall }

// `waiting_since` is when the frame that's being drawn was begun.
pub data Watch { waiting_since: MonotonicTime? = none, has_stalled: Bool = false }

fn Watch.is_stalled(self) -> Bool {
  @waiting_since is some(start) and Clock.monotonic() - start >= patience
}

fn Watch.begin(edit self) { @waiting_since = Clock.monotonic() }

fn Watch.finish(edit self) {
  if @is_stalled() { @has_stalled = true }
  @waiting_since = none
}

// Returns whether a frame is stalled now, or has been since the last call.
fn Watch.take_stall(edit self) -> Bool { replace(edit @has_stalled, false) or @is_stalled() }

// Passes everything on to the terminal, and tells `Frames` of each frame.
pub data WatchedScreen {}

pub WatchedScreen is ScreenIo {
  forward size, palette, is_full_screen, hold, release, write, read, wait_for_resize, suspend

  fn draw(self, text: Str) -> ScreenIo.draw {
    Frames.begin()
    outcome = ScreenIo.draw(text)
    Frames.finish()
    outcome
  }
}

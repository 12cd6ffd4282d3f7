// Runs the view with no terminal, and types at it.
import io
import extra/term_ui as ui
import extra/tui { Frame }
import ./app { App }
import ./keeper { Command }
import ./picture { Look }
import ./saving { Run }
import ./screens
import ./view
import ./week { Week }
import ./week_file
import ./window { Pane }

pub const left = "\x1b[D"
pub const right = "\x1b[C"
pub const up = "\x1b[A"
pub const escape = "\x1b"

pub const usual_size = (80, 24)
pub const smallest_size = (72, 22)

pub type Session { run: Run, terminal: ui.Session, look: Look }

pub fn Session.new(take app: App, size: (Int, Int) = usual_size, look: Look = :glyphs) -> Session {
  Session { run: Run.without_file(app), terminal: ui.Session.new(size), look }
}

// Day 1 has just begun.
pub fn in_play(size: (Int, Int) = usual_size) -> Session { Session.new(App.new(1, :playing), size) }

fn past_the_opening(take session: Session) -> Session {
  expect session.play("").contains("KEEPER OF THE ROSE WINDOW")
  expect session.play("\r").contains("THE SCHOOL WEEK")
  session
}

// The player has pressed Enter at the opening view of a week that has no file.
pub fn at_week(week: Week) -> Session { past_the_opening(Session.new(App.for_week(week))) }

// Starts on the week in saves/w, as main does, and presses Enter.
pub fn from_file() -> Session {
  run = Run.open("saves/w", 99)
  past_the_opening(Session { run, terminal: ui.Session.new(smallest_size), look: :glyphs })
}

pub fn from_new_file(week: Week) -> Session {
  io.make_folders("saves")
  week_file.write("saves/w", week, replacing: :nothing)
  from_file()
}

pub fn Session.app(self) -> App { @run.app }

pub fn Session.has_quit(self) -> Bool { @terminal.has_quit() }

pub fn Session.resize(edit self, size: (Int, Int)) { @terminal.resize(size) }

pub fn Session.render(edit self) -> Frame {
  @terminal.render((edit provider) => with ui.View = edit provider { view.show(edit @run, @look) })
}

// Types the keys, lets some ticks go by, and returns the text on the screen.
pub fn Session.play(edit self, keys: Str, ticks: Int = 0) -> Text {
  @terminal.send_keys(keys)
  var frame = @render()
  for _ in 0..ticks {
    @terminal.advance(1s / 30)
    frame = @render()
  }

  frame.text()
}

// Lets the day go on, with a command before each tick. To save time, this doesn't go through the
// view.
pub fn Session.skip(edit self, command: Command? = none, until: fn(App) -> Bool) {
  @run.change(
    (edit app) => while not until(app) {
      if command is some(pressed) { app.obey(pressed) }
      app.advance()
    }
  )
}

// Plays the rest of a day, with a command before each tick, and returns the final view. Only the
// last ticks go through the view.
pub fn Session.finish_day(edit self, command: Command? = none) -> Text {
  @skip(command, until: app => app.day.kicks.all(kick => app.day.tick >= kick.tick + 175))
  while @run.app.stage is :playing {
    if command is some(pressed) { @run.change((edit app) => app.obey(pressed)) }
    _ = @play("", 1)
  }

  @play("")
}

// Plays the next day from the week's view, and returns that view again.
pub fn Session.play_day(edit self, command: Command? = none) -> Text {
  _ = @play("\r")
  _ = @finish_day(command)
  @play("\r")
}

pub fn Session.panes_shown(edit self) -> Set<Int> { screens.panes_on_card(@render(), @look) }

pub fn Session.marked(edit self) -> Pane? { screens.marked_on_card(@render()) }

pub fn Session.move_marker_to(edit self, hole: Pane) {
  while @marked() != hole { _ = @play(right) }
}

// rose-window [--seed N] [--week FILE]
//
// Keeper of the Rose Window, a game for the terminal.
import cli
import io
import screen_io { ScreenIo }
import terminal
import extra/term_ui as ui
import ./app { App }
import ./picture { Look }
import ./view
import ./week_file

// Guard a cathedral's stained glass from a schoolyard ball game.
data Options {
  seed: u32?,       // play the day with this number, which always has the same kicks
  week: cli.File?,  // keep one window from Monday to Friday, and save the week in this file
}

Options is cli.Cli { seed as "--seed N", week as "--week FILE" }

// A day that's chosen at random has a number that's short enough to pass on.
const random_days = 100_000

// How long the program has to finish after a signal such as SIGTERM.
const time_to_stop = 5s

// Takes over the terminal, runs the view until it ends, and then puts the terminal back.
fn run_on_screen(edit app: App, file: Path?) -> ui.Ending {
  look: Look = if terminal.palette(:output) is :ansi256 | :true_color { :pixels } else { :glyphs }
  options = ui.Options { uses_mouse: false, uses_alt: false }
  (ending, received) = terminal.full_screen(time_to_stop, screen => with ScreenIo = screen.io() {
    ui.run(edit app, options, (edit draft, edit provider) => with ui.View = edit provider {
      view.show(edit draft, look, file)
    })
  })

  // If a signal stopped the program, it exits by that signal once main has returned.
  if received is some(signal) { Signals.exit_with_signal(signal) }
  ending
}

fn main() -> u8 {
  claim never uses files except [week_file.open, week_file.write]

  // Play begins from the week that was in the file. A run that keeps no week opens no file.
  claim before run_on_screen(start, kept_in) {
    if kept_in is some(path) {
      any week_file.open(from, _) returned week {
        from == path and start.week == week and start.on_file == week
      }
    } else {
      start.week is none and not week_file.open called
    }
  }

  options = cli.read<Options>("rose-window") catch e { return cli.report(e) }
  seed = options.seed else u32(Random.below(random_days))
  file = options.week?.path()
  var app = if file is some(path) {
    App.for_week(week_file.open(path, seed) catch e { return io.report(1, "rose-window: {e}") })
  } else {
    App.new(seed)
  }

  ending = run_on_screen(edit app, file) catch e {
    return io.report(1, "rose-window: can't use the terminal: {e}")
  }

  match ending {
    :quit => 0
    :interrupted => 130  // as a shell reports Ctrl-C
  }
}

// rose-window [--seed N] [--week FILE]
//
// Keeper of the Rose Window, a game for the terminal.
import cli
import io
import screen_io { ScreenIo }
import terminal
import extra/term_ui as ui
import ./app { App }
import ./picture { Look }
import ./saving { Run }
import ./stall { Frames, Watch, WatchedScreen }
import ./view
import ./week_file

// Guard a cathedral's stained glass from a schoolyard ball game.
data Options {
  seed: u32?,       // play the day with this number, which always has the same kicks
  week: cli.File?,  // keep one window from Monday to Friday, and save the week in this file
}

Options is cli.Cli { seed as "--seed N", week as "--week FILE" }

// A day that's chosen at random has a number that's short enough to pass on.
const random_days = 100_000

// How long the program has to finish after a signal such as SIGTERM.
const time_to_stop = 5s

// The exit status after Ctrl-C, as a shell reports it.
const interrupted: u8 = 130

// Takes over the terminal, runs the view until it ends, and then puts the terminal back. Returns
// none if a signal ended it.
fn run_on_screen(edit run: Run) -> ui.Ending? {
  look: Look = if terminal.palette(:output) is :ansi256 | :true_color { :pixels } else { :glyphs }
  options = ui.Options { uses_mouse: false, uses_alt: false }
  (ending, received) = terminal.full_screen(time_to_stop, screen => with ScreenIo = screen.io() {
    with Frames = Watch {}, ScreenIo = WatchedScreen {} {
      ui.run(edit run, options, (edit draft, edit provider) => with ui.View = edit provider {
        view.show(edit draft, look, is_stalled: Frames.take_stall())
      })
    }
  })

  // If a signal stopped the program, it exits by that signal once main has returned.
  if received is some(signal) { Signals.exit_with_signal(signal) }
  if ending is :interrupted and received is not none { none } else { ending }
}

// Returns `code`, or a failure's if the week is lost.
fn leave(take run: Run, code: u8) -> u8 {
  // The week as it stands gets one more try exactly if it's unsaved.
  spec is_owed = (old run).app.week() is not none and (old run).unsaved() is not none
  claim (week_file.write called) == is_owed
  claim before week_file.write(path, week, replacing) {
    (old run).file is some(file)
      and file.path == path
      and (old run).app.week() == week
      and replacing == :week(file.known)
      and not week_file.write called
  }

  claim (io.report called) == (week_file.write failed)
  claim result == if code == 0 and week_file.write failed { 1 } else { code }

  run.retry() catch e {
    return io.report(max(code, 1), "rose-window: the week wasn't saved: {e}")
  }

  code
}

fn main() -> u8 {
  claim never uses files except [week_file.open, week_file.write]

  // Play begins from the week that was in the file. A run that keeps no week opens no file.
  claim before run_on_screen(start) {
    if start.file is some(file) {
      any week_file.open(from, _) returned week {
        from == file.path
          and start.app.week() == week
          and file.known == week
          and file.unsaved is none
      }
    } else {
      start.app.week() is none and not week_file.open called
    }
  }

  // Unless a signal ended it, the game is left by way of `leave`, with the week as it stands.
  claim after run_on_screen(last) returned ending {
    ending is none or any leave(left, _) returned code { identical(left, last) and result == code }
  }

  options = cli.read<Options>("rose-window") catch e { return cli.report(e) }
  seed = options.seed else u32(Random.below(random_days))
  var run = if options.week is some(file) {
    Run.open(file.path(), seed) catch e { return io.report(1, "rose-window: {e}") }
  } else {
    Run.without_file(App.new(seed))
  }

  ending = run_on_screen(edit run) catch e {
    return leave(run, io.report(1, "rose-window: can't use the terminal: {e}"))
  }

  match ending {
    some(:quit) => leave(run, 0)
    some(:interrupted) => leave(run, interrupted)
    none => interrupted
  }
}

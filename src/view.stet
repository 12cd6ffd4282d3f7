// Each pass of the screen: it hands a tick or a key to the game, and draws the game's stage.
import system { FsError }
import extra/term_ui as ui
import extra/tui { Frame }
import ./app { App }
import ./cards
import ./day_clock
import ./keys
import ./picture { Look }
import ./play_screen { min_columns, min_rows }
import ./saving { Run }
import ./stained_glass
import ./week_file

fn draw(edit frame: Frame, app: App, look: Look, unsaved: FsError? = none) {
  // Any glass that's painted is painted from the week's own window in the week's view, and
  // otherwise, once play has begun, from the day's.
  claim before stained_glass.glass_paint(_, _, rose, _, _) {
    match app.stage {
      :opening => true
      :week(evening) => rose == evening.week.rose
      :playing | :paused | :asking | :final => rose == app.day.yard.rose
    }
  }

  match app.stage {
    :opening => cards.draw_opening(edit frame, look)
    :playing | :paused | :asking => play_screen.draw(edit frame, app, look)
    :final => cards.draw_final(edit frame, app.day.yard, app.seed, look, app.week())
    :week(evening) =>
      cards.draw_week(edit frame, evening.week, evening.marker, evening.refusal, look)
  }

  if unsaved is some(reason) and app.stage is :final | :week(_) {
    cards.draw_not_saved(edit frame, reason)
  }
}

fn show_at_size(edit run: Run, look: Look, is_stalled: Bool, columns: Size, rows: Size) {
  // A key is judged by the terminal's real size.
  claim before keys.press(_, _, is_in_sight) { is_in_sight == (columns >= 72 and rows >= 22) }

  // The day goes on only while it can be seen.
  claim before App.advance(_) { columns >= 72 and rows >= 22 and not is_stalled }

  // The week is written when it has changed, and at no other time.
  claim (week_file.write called)
    == (old run.file is not none and run.app.week() != (old run).app.week())

  fits = columns >= min_columns and rows >= min_rows

  // A change is saved before it can be seen.
  run.change((edit app) => {
    // The clock comes before the keys, so that a stall that's over doesn't undo a P.
    day_clock.run(edit app, fits, is_stalled)
    keys.listen(edit app, fits)
  })

  if fits {
    ui.canvas((edit frame) => draw(edit frame, run.app, look, run.unsaved()))
  } else {
    ui.text("Make the terminal at least {min_columns} by {min_rows}, or press Q to quit.")
  }
}

// This runs again after every key or timer, so it changes the state only for an event.
// `is_stalled` is whether the terminal is keeping a frame waiting, or has just done so.
pub fn show(edit run: Run, look: Look, is_stalled: Bool = false) {
  // Only a key starts a new day or week, buys, takes back, asks, plays on or quits, or else the
  // claims on `press` could be bypassed.
  claim never uses App.new except [keys.press]
  claim never uses App.new_week except [keys.press]
  claim never uses App.choose except [keys.press]
  claim never uses App.ask except [keys.press]
  claim never uses App.play_on except [keys.press]
  claim never uses App.begin_first_day except [keys.press]
  claim never uses App.begin_weekday except [keys.press]
  claim never uses App.see_week except [keys.press]
  claim never uses ui.quit except [keys.press]

  // Nor does the day go on anywhere else.
  claim never uses App.advance except [show_at_size]

  // Nor is the week written but for a change, or its file forgotten.
  claim never uses week_file.write except [Run.change]
  claim never uses Run.without_file

  ui.with_size((columns, rows) => show_at_size(edit run, look, is_stalled, columns, rows))
}

// What each key does.
import extra/term_ui as ui
import extra/tui { Key }
import ./app { App }
import ./keeper { Command }

table command_for(key: Key) -> Command? {
  :left or :char('a')                    => :run(:left)
  :right or :char('d')                   => :run(:right)
  :up or :char('w')                      => :climb_up
  :down or :char('s')                    => :climb_down
  :char('c') or :char('l') or :char(' ') => :raise_hands
  :char('x') or :char('k')               => :punch
  :char('z') or :char('j')               => :dive
  else                                   => none
}

fn press_at_opening(edit app: App, key: Key) {
  match key {
    :enter => if app.week is none { app.begin_first_day() } else { app.see_week() }
    :char('q') => ui.quit()
    else => {}
  }
}

fn press_in_play(edit app: App, key: Key) {
  match key {
    :char('p') | :escape => app.pause()
    :char('q') => app.ask()
    else => if command_for(key) is some(command) { app.obey(command) }
  }
}

fn press_in_pause(edit app: App, key: Key) {
  match key {
    :char('p') | :escape | :enter => app.play_on()
    :char('q') => app.ask()
    else => {}
  }
}

fn press_at_question(edit app: App, key: Key) {
  match key {
    :char('p') | :escape | :enter | :char('n') => app.play_on()
    :char('y') => ui.quit()
    else => {}
  }
}

fn press_at_final(edit app: App, key: Key) {
  match key {
    :enter => if app.week is none { app.begin_next_day() } else { app.see_week() }
    :char('r') => app.replay()
    :char('q') => ui.quit()
    else => {}
  }
}

fn press_at_week(edit app: App, key: Key) {
  match key {
    :enter => app.begin_weekday()
    :left | :char('a') => app.move_marker(:left)
    :right | :char('d') => app.move_marker(:right)
    :char('g') => app.buy()
    :char('u') => app.take_back()
    :char('b') => app.new_week()
    :char('q') => ui.quit()
    else => {}
  }
}

// `fits` is whether the terminal is large enough to show the game.
pub fn press(edit app: App, key: Key, fits: Bool) {
  // Until the day is over, no key changes its kicks, balls or panes, or ends it.
  claim if old app.stage is not :final | :week {
    identical(app.day.kicks, (old app).day.kicks)
      and identical(app.day.yard, (old app).day.yard)
      and app.stage is not :final
  }

  // Y quits at a question that can be seen. Q quits only if there's no unfinished day to be seen,
  // and no other key ever does.
  claim (ui.quit called) == match key {
    :char('y') => fits and old app.stage is :asking
    :char('q') => not fits or old app.stage is :opening | :final | :week
    else => false
  }

  // Only Q brings up the question, and it stays up until the player plays on.
  spec asks = old app.stage is :playing | :paused and fits and key is :char('q')
  spec plays_on = old app.stage is :asking and fits and key is :char('p' | 'n') | :escape | :enter
  claim if plays_on { app.stage is :playing }
  claim (app.stage is :asking) == (asks or (old app.stage is :asking and not plays_on))

  // Being asked costs nothing, whatever is pressed at the question.
  claim if old app.stage is :asking or app.stage is :asking { identical(app.day, (old app).day) }

  // Only R and Enter leave the final view.
  claim if old app.stage is :final and key is not :char('r') | :enter { identical(app, old app) }

  // In a week, R does nothing there, and Enter goes on to the week's view.
  claim if old app.stage is :opening | :final and old app.week is not none {
    app.week == old app.week and app.stage == if key is :enter { :week } else { old app.stage }
  }

  // No key drops a week.
  claim (app.week is none) == (old app.week is none)

  // Only Enter leaves the week's view, and not once the week is over.
  claim if old app.stage is :week and old app.week is some(was) {
    app.stage == if fits and key is :enter and not was.is_over() { :playing } else { :week }
  }

  // Only G, U and B change the week, and only at a week's view that can be seen. B needs it to be
  // over.
  claim if not (old app.stage is :week and fits and key is :char('g' | 'u' | 'b')) {
    app.week == old app.week
  }

  claim if old app.stage is :week and fits and key is :char('b') and old app.week is some(was) {
    app.week == if was.is_over() { was.following() } else { was }
  }

  // G fills the marked hole alone, for 3 saves, exactly when the glazier is willing.
  claim if old app.stage is :week and fits and key is :char('g') and old app.week is some(was) {
    can_buy = not was.is_over() and was.in_hand >= 3 and was.rows.last()?.bought != 4
    if can_buy and old app.marker is some(hole) {
      app.week is some(now) and now.in_hand == was.in_hand - 3 and every pane in 0..19 {
        now.rose.is_whole(pane) == (was.rose.is_whole(pane) or pane == hole)
      }
    } else {
      app.week == was
    }
  }

  // U takes back the last returnable pane alone, for 3 saves, and marks its hole.
  claim if old app.stage is :week and fits and key is :char('u') and old app.week is some(was) {
    if not was.is_over() and (old app.returnable).last() is some(last) {
      app.marker == last
        and app.week is some(now)
        and now.in_hand == was.in_hand + 3
        and now.rows[now.rows.size - 1].bought == was.rows[was.rows.size - 1].bought - 1
        and now.rose.whole_count() == was.rose.whole_count() - 1
        and every pane in 0..19 {
          now.rose.is_whole(pane) == (was.rose.is_whole(pane) and pane != last)
        }
    } else {
      app.week == was and app.marker == old app.marker
    }
  }

  // A pane becomes returnable when it's bought. No key ends that but its own U, or the Enter that
  // begins a day.
  claim if app.stage is not :week {
    app.returnable.is_empty()
  } else if app.week == old app.week or key is :char('b') {
    app.returnable == old app.returnable
  } else if key is :char('g') {
    old app.marker is some(hole) and app.returnable == old app.returnable + [hole]
  } else {
    (old app.returnable).last() is some(last) and app.returnable + [last] == old app.returnable
  }

  // A terminal that's too small offers only Q. Nothing can be answered or bought unseen.
  if not fits {
    if key is :char('q') { return ui.quit() }
    if app.stage is :asking | :week { return }
  }

  match app.stage {
    :opening => press_at_opening(edit app, key)
    :playing => press_in_play(edit app, key)
    :paused => press_in_pause(edit app, key)
    :asking => press_at_question(edit app, key)
    :final => press_at_final(edit app, key)
    :week => press_at_week(edit app, key)
  }
}

// This is never run. It proves that a purchase, and then U straight after it, leave the week just
// as it was.
pub fn is_purchase_undone(take app: App) -> Bool {
  claim result

  before = app.week
  press(edit app, :char('g'), fits: true)
  if app.week != before { press(edit app, :char('u'), fits: true) }
  app.week == before
}

// Nor is this. It proves that G can always put back the pane that U has just taken.
pub fn is_pane_put_back(take app: App) -> Bool {
  claim result

  before = app.week
  press(edit app, :char('u'), fits: true)
  if app.week != before { press(edit app, :char('g'), fits: true) }
  app.week == before
}

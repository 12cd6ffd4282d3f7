// What each key does.
import extra/term_ui as ui
import extra/tui { Key }
import ./app { App }
import ./keeper { Command }

table command_for(key: Key) -> Command? {
  :left or :char('a')                    => :run(:left)
  :right or :char('d')                   => :run(:right)
  :up or :char('w')                      => :climb_up
  :down or :char('s')                    => :climb_down
  :char('c') or :char('l') or :char(' ') => :raise_hands
  :char('x') or :char('k')               => :punch
  :char('z') or :char('j')               => :dive
  else                                   => none
}

fn press_at_opening(edit app: App, key: Key) {
  match key {
    :enter => if app.week() is none { app.begin_first_day() } else { app.see_week() }
    :char('q') => ui.quit()
    else => {}
  }
}

fn press_in_play(edit app: App, key: Key) {
  match key {
    :char('p') | :escape => app.pause()
    :char('q') => app.ask()
    else => if command_for(key) is some(command) { app.obey(command) }
  }
}

fn press_in_pause(edit app: App, key: Key) {
  match key {
    :char('p') | :escape | :enter => app.play_on()
    :char('q') => app.ask()
    else => {}
  }
}

fn press_at_question(edit app: App, key: Key) {
  match key {
    :char('p') | :escape | :enter | :char('n') => app.play_on()
    :char('y') => ui.quit()
    else => {}
  }
}

fn press_at_final(edit app: App, key: Key) {
  match key {
    :enter => if app.week() is none { app.begin_next_day() } else { app.see_week() }
    :char('r') => app.replay()
    :char('q') => ui.quit()
    else => {}
  }
}

fn press_at_week(edit app: App, key: Key) {
  match key {
    :enter => app.begin_weekday()
    :left | :char('a') => app.choose(:move_marker(:left))
    :right | :char('d') => app.choose(:move_marker(:right))
    :char('g') => app.choose(:buy)
    :char('u') => app.choose(:take_back)
    :char('b') => app.new_week()
    :char('q') => ui.quit()
    else => {}
  }
}

// `fits` is whether the terminal is large enough to show the game.
pub fn press(edit app: App, key: Key, fits: Bool) {
  // Until the day is over, no key changes its kicks, balls or panes, or ends it.
  claim if old app.stage is not :final | :week(_) {
    identical(app.day.kicks, (old app).day.kicks)
      and identical(app.day.yard, (old app).day.yard)
      and app.stage is not :final
  }

  // Y quits at a question that can be seen. Q quits only if there's no unfinished day to be seen,
  // and no other key ever does.
  claim (ui.quit called) == match key {
    :char('y') => fits and old app.stage is :asking
    :char('q') => not fits or old app.stage is :opening | :final | :week(_)
    else => false
  }

  // Only Q brings up the question, and it stays up until the player plays on.
  spec asks = old app.stage is :playing | :paused and fits and key is :char('q')
  spec plays_on = old app.stage is :asking and fits and key is :char('p' | 'n') | :escape | :enter
  claim if plays_on { app.stage is :playing }
  claim (app.stage is :asking) == (asks or (old app.stage is :asking and not plays_on))

  // Being asked costs nothing, whatever is pressed at the question.
  claim if old app.stage is :asking or app.stage is :asking { identical(app.day, (old app).day) }

  // Only R and Enter leave the final view.
  claim if old app.stage is :final and key is not :char('r') | :enter { identical(app, old app) }

  // In a week, R does nothing there, and Enter goes on to the week's view.
  claim if old app.stage is :opening | :final and (old app).week() is not none {
    app.week() == (old app).week()
      and if key is :enter { app.stage is :week(_) } else { app.stage == old app.stage }
  }

  // No key drops a week.
  claim (app.week() is none) == ((old app).week() is none)

  // Only Enter leaves the week's view, and not once the week is over.
  claim if old app.stage is :week(was) {
    if fits and key is :enter and not was.week.is_over() {
      app.stage is :playing
    } else {
      app.stage is :week(_)
    }
  }

  // Only G, U and B change the week, and only at a week's view that can be seen. B needs it to be
  // over.
  claim if not (old app.stage is :week(_) and fits and key is :char('g' | 'u' | 'b')) {
    app.week() == (old app).week()
  }

  claim if app.stage is :week(now) {
    if old app.stage is :week(was) {
      match key {
        :char('g') if fits => now.has_bought_since(was)
        :char('u') if fits => now.has_taken_back_since(was)
        :char('b') if fits and was.week.is_over() => {
          now.week == was.week.following() and now.returnable.is_empty()
        }
        else => now.has_no_deal_since(was)
      }
    } else {
      now.returnable.is_empty()
    }
  }

  // A terminal that's too small offers only Q. Nothing can be answered or bought unseen.
  if not fits {
    if key is :char('q') { return ui.quit() }
    if app.stage is :asking | :week(_) { return }
  }

  match app.stage {
    :opening => press_at_opening(edit app, key)
    :playing => press_in_play(edit app, key)
    :paused => press_in_pause(edit app, key)
    :asking => press_at_question(edit app, key)
    :final => press_at_final(edit app, key)
    :week(_) => press_at_week(edit app, key)
  }
}

// This is never run. It proves that a purchase, and then U straight after it, leave the week just
// as it was.
pub fn is_purchase_undone(take app: App) -> Bool {
  claim result

  before = copy app.week()
  press(edit app, :char('g'), fits: true)
  if app.week() != before { press(edit app, :char('u'), fits: true) }
  app.week() == before
}

// Nor is this. It proves that G can always put back the pane that U has just taken.
pub fn is_pane_put_back(take app: App) -> Bool {
  claim result

  before = copy app.week()
  press(edit app, :char('u'), fits: true)
  if app.week() != before { press(edit app, :char('g'), fits: true) }
  app.week() == before
}

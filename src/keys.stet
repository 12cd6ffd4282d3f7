// What each key does.
import extra/term_ui as ui
import extra/tui { Key }
import ./app { App }
import ./keeper { Command }

table command_for(key: Key) -> Command? {
  :left or :char('a')                    => :run(:left)
  :right or :char('d')                   => :run(:right)
  :up or :char('w')                      => :climb_up
  :down or :char('s')                    => :climb_down
  :char('c') or :char('l') or :char(' ') => :raise_hands
  :char('x') or :char('k')               => :punch
  :char('z') or :char('j')               => :dive
  else                                   => none
}

fn press_at_opening(edit app: App, key: Key) {
  match key {
    :enter => if app.week() is none { app.begin_first_day() } else { app.see_week() }
    :char('q') => ui.quit()
    else => {}
  }
}

fn press_in_play(edit app: App, key: Key) {
  match key {
    :char('p') | :escape => app.pause()
    :char('q') => app.ask()
    else => if command_for(key) is some(command) { app.obey(command) }
  }
}

fn press_in_pause(edit app: App, key: Key) {
  match key {
    :char('p') | :escape | :enter => app.play_on()
    :char('q') => app.ask()
    else => {}
  }
}

fn press_at_question(edit app: App, key: Key) {
  match key {
    :char('p') | :escape | :enter | :char('n') => app.play_on()
    :char('y') => ui.quit()
    else => {}
  }
}

fn press_at_final(edit app: App, key: Key) {
  match key {
    :enter => if app.week() is none { app.begin_next_day() } else { app.see_week() }
    :char('r') => app.replay()
    :char('q') => ui.quit()
    else => {}
  }
}

fn press_at_week(edit app: App, key: Key) {
  match key {
    :enter => app.begin_weekday()
    :left | :char('a') => app.choose(:move_marker(:left))
    :right | :char('d') => app.choose(:move_marker(:right))
    :char('g') => app.choose(:buy)
    :char('u') => app.choose(:take_back)
    :char('b') => app.new_week()
    :char('q') => ui.quit()
    else => {}
  }
}

// `fits` is whether the terminal is large enough to show the game.
fn press(edit app: App, key: Key, fits: Bool) {
  claim (ui.quit called) == quits(old app, key, fits)
  claim keeps_the_day(old app, app, key)
  claim keeps_to_the_question(old app, app, key, fits)
  claim keeps_the_week(old app, app, key, fits)
  claim keeps_the_glaziers_terms(old app, app, key, fits)

  // A terminal that's too small offers only Q. Nothing can be answered or bought unseen.
  if not fits {
    if key is :char('q') { return ui.quit() }
    if app.stage is :asking | :week(_) { return }
  }

  match app.stage {
    :opening => press_at_opening(edit app, key)
    :playing => press_in_play(edit app, key)
    :paused => press_in_pause(edit app, key)
    :asking => press_at_question(edit app, key)
    :final => press_at_final(edit app, key)
    :week(_) => press_at_week(edit app, key)
  }
}

// Takes this pass's key, if it has one. Capitals count as small letters.
pub fn listen(edit app: App, fits: Bool) {
  ui.intercept_keys(event => {
    :key(key, :plain | :shift) = event else return false
    press(edit app, if key is :char(letter) { :char(letter.lower_ascii()) } else { key }, fits)
    true
  })
}

// Y quits at a question that can be seen. Q quits only if there's no unfinished day to be seen, and
// no other key ever does.
spec fn quits(app: App, key: Key, fits: Bool) -> Bool {
  match key {
    :char('y') => fits and app.stage is :asking
    :char('q') => not fits or app.stage is :opening | :final | :week(_)
    else => false
  }
}

// Until the day is over, no key changes its kicks, balls or panes, or ends it. Only R and Enter
// then leave its final view.
spec fn keeps_the_day(was: App, now: App, key: Key) -> Bool {
  match was.stage {
    :opening | :playing | :paused | :asking => {
      identical(now.day.kicks, was.day.kicks)
        and identical(now.day.yard, was.day.yard)
        and now.stage is not :final
    }
    :final => key is :char('r') | :enter or identical(now, was)
    :week(_) => true
  }
}

// Only Q brings up the question, and it stays up until the player plays on. Being asked costs
// nothing, whatever is pressed.
spec fn keeps_to_the_question(was: App, now: App, key: Key, fits: Bool) -> Bool {
  if was.stage is :asking {
    plays_on = fits and key is :char('p' | 'n') | :escape | :enter
    identical(now.day, was.day) and now.stage == if plays_on { :playing } else { :asking }
  } else if was.stage is :playing | :paused and fits and key is :char('q') {
    identical(now.day, was.day) and now.stage is :asking
  } else {
    now.stage is not :asking
  }
}

// In a week, only Enter leads to the week's view, and only Enter leaves it, though not once the
// week is over. No key drops a week, and none changes it but one that stays at that view.
spec fn keeps_the_week(was: App, now: App, key: Key, fits: Bool) -> Bool {
  match was.stage {
    :week(evening) => if fits and key is :enter and not evening.week.is_over() {
      now.week() == evening.week and now.stage is :playing
    } else {
      now.stage is :week(_)
    }
    :opening | :final if was.week() is not none => {
      now.week() == was.week()
        and if key is :enter { now.stage is :week(_) } else { now.stage == was.stage }
    }
    else => now.week() == was.week()
  }
}

// At the week's view, only G, U and B change the week, and only if it can be seen. B needs the week
// to be over. A pane is returnable from its G until its own U, or until the evening ends.
spec fn keeps_the_glaziers_terms(was: App, now: App, key: Key, fits: Bool) -> Bool {
  :week(evening) = now.stage else return true
  :week(earlier) = was.stage else return evening.returnable.is_empty()
  match key {
    :char('g') if fits => evening.has_bought_since(earlier)
    :char('u') if fits => evening.has_taken_back_since(earlier)
    :char('b') if fits and earlier.week.is_over() => {
      evening.week == earlier.week.following() and evening.returnable.is_empty()
    }
    else => evening.has_no_deal_since(earlier)
  }
}

// This is never run. It proves that a purchase, and then U straight after it, leave the week just
// as it was.
pub fn is_purchase_undone(take app: App) -> Bool {
  claim result

  before = copy app.week()
  press(edit app, :char('g'), fits: true)
  if app.week() != before { press(edit app, :char('u'), fits: true) }
  app.week() == before
}

// Nor is this. It proves that G can always put back the pane that U has just taken.
pub fn is_pane_put_back(take app: App) -> Bool {
  claim result

  before = copy app.week()
  press(edit app, :char('u'), fits: true)
  if app.week() != before { press(edit app, :char('g'), fits: true) }
  app.week() == before
}

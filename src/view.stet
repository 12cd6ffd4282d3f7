// What the screen shows, and what each key does.
import extra/term_ui as ui
import extra/tui { Frame, Key, Style }
import ./app { App }
import ./flight
import ./game { Game }
import ./keeper { Command }
import ./news { Event, News }
import ./picture { Look }
import ./scene
import ./window

const min_columns = 72
const min_rows = 22

const bar = Style { color: :rgb(232, 224, 208), background: :rgb(20, 16, 30) }
const heading = Style { ..bar, color: :rgb(255, 208, 96), bold: true }

table command_for(key: Key) -> Command? {
  :left or :char('a')                    => :run(:left)
  :right or :char('d')                   => :run(:right)
  :up or :char('w')                      => :climb_up
  :down or :char('s')                    => :climb_down
  :char('c') or :char('l') or :char(' ') => :raise_hands
  :char('x') or :char('k')               => :punch
  :char('z') or :char('j')               => :dive
  else                                   => none
}

fn press(edit app: App, key: Key) {
  if command_for(key) is some(command) { app.obey(command) }
  match key {
    :char('q') => ui.quit()
    :char('p') | :escape => if app.stage is :paused { app.carry_on() } else { app.pause() }
    :enter => app.carry_on()
    else => {}
  }
}

fn put_centered(edit frame: Frame, row: Int, text: Str, style: Style) {
  frame.put((frame.columns - text.char_count()) / 2, row, text, style)
}

fn style_of(event: Event) -> Style {
  match event {
    :saved(_) => Style { ..heading, color: :rgb(128, 255, 144) }
    :shattered(..) | :own_goal(_) => Style { ..heading, color: :rgb(255, 112, 112) }
    else => bar
  }
}

fn draw_top_bar(edit frame: Frame, day: Game, recent: [News]) {
  frame.put(1, 0, "{day.period().title} {day.yard.shots.size}/{day.kicks.size}", heading)
  panes = "Panes {day.yard.rose.whole_count()}/{window.pane_count}"
  score = "{panes}  Saves {day.yard.count(:saved)}"
  frame.put(frame.columns - 1 - score.size, 0, score, heading)

  latest = recent.last_where(item => item.event.comment() is not none)
  if latest is some(item) and item.event.comment() is some(comment) {
    put_centered(edit frame, 0, comment, style_of(item.event))
  }
}

fn draw_play(edit frame: Frame, app: App, look: Look) {
  require frame.rows >= min_rows

  frame.put_frame(0, 1, scene.draw(frame.columns, frame.rows - 2, app.day, app.recent, look))
  for row in [0, frame.rows - 1] { frame.put(0, row, " ".repeat(frame.columns), bar) }
  draw_top_bar(edit frame, app.day, app.recent)
  keys = "←→ run  ↑↓ climb  C catch  X punch  Z dive  P pause  Q quit"
  put_centered(edit frame, frame.rows - 1, keys, bar)
}

fn draw(edit frame: Frame, app: App, look: Look) {
  draw_play(edit frame, app, look)
  if app.stage is :paused {
    put_centered(edit frame, frame.rows / 2, "  Paused. Press P to play on.  ", heading)
  }
}

// This runs again after every key or timer, so it changes the state only inside a handler.
pub fn show(edit app: App, look: Look) {
  ui.intercept_keys(event => {
    :key(key, :plain | :shift) = event else return false
    press(edit app, if key is :char(letter) { :char(letter.lower_ascii()) } else { key })
    true
  })

  ui.with_size((columns, rows) => {
    fits = columns >= min_columns and rows >= min_rows
    if app.stage is :playing and ui.every("tick", 1s / flight.ticks_per_second) {
      if fits { app.advance() } else { app.pause() }
    }

    if fits {
      ui.canvas((edit frame) => draw(edit frame, app, look))
    } else {
      ui.text("Make the terminal at least {min_columns} by {min_rows}, or press Q to quit.")
    }
  })
}

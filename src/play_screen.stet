// The screen during a day: the scene, with the score above it, the keys below, and any notice.
import extra/tui { Frame, Style }
import ./app { App }
import ./cards { heading, plain }
import ./children { Period }
import ./game { Game }
import ./news { Event, News }
import ./picture { Look }
import ./scene
import ./window

// The smallest terminal on which the game can be played.
pub const min_columns = 72
pub const min_rows = 22

fn put_centered(edit frame: Frame, row: Int, text: Str, style: Style) {
  frame.put((frame.columns - text.char_count()) / 2, row, text, style)
}

fn style_of(event: Event) -> Style {
  match event {
    :saved(_) => Style { ..heading, color: :rgb(128, 255, 144) }
    :shattered(..) | :own_goal(_) => cards.warning
    else => plain
  }
}

fn draw_top_bar(edit frame: Frame, day: Game, recent: [News]) {
  frame.put(1, 0, "{day.period().title} {day.yard.shots.size}/{day.kicks.size}", heading)
  panes = "Panes {day.yard.rose.whole_count()}/{window.pane_count}"
  score = "{panes}  Saves {day.yard.count(:saved)}"
  frame.put(frame.columns - 1 - score.size, 0, score, heading)

  if news.headline(recent, day.tick) is some(event) and event.comment() is some(comment) {
    put_centered(edit frame, 0, comment, style_of(event))
  }
}

table advice(period: Period) -> Str {
  :morning      => "Follow the shadow, and press C just before the ball arrives."
  :lunch        => "When two come at once, punch the first with X."
  :after_school => "Nobody wants to go home. Leave what you can to the stone."
}

// A notice goes over the yard, just above the keys, since a ball may be coming in anywhere on the
// wall.
fn draw_notice(edit frame: Frame, title: Str, detail: Str) {
  top = frame.rows - 3
  for row in top..top + 2 { put_centered(edit frame, row, " ".repeat(64), plain) }
  put_centered(edit frame, top, title, heading)
  put_centered(edit frame, top + 1, detail, plain)
}

// The banner is up from the start of a period until just before its first kick.
fn draw_banner(edit frame: Frame, day: Game) {
  first = day.kicks.first_where(kick => kick.period == day.period()) else return
  if day.tick > first.tick - 15 { return }
  draw_notice(edit frame, first.period.title, advice(first.period))
}

pub fn draw(edit frame: Frame, app: App, look: Look) {
  require frame.rows >= min_rows

  frame.put_frame(0, 1, scene.draw(frame.columns, frame.rows - 2, app.day, app.recent, look))
  for row in [0, frame.rows - 1] { frame.put(0, row, " ".repeat(frame.columns), plain) }
  draw_top_bar(edit frame, app.day, app.recent)
  draw_banner(edit frame, app.day)
  keys = "←→ run  ↑↓ climb  C catch  X punch  Z dive  P pause  Q quit"
  put_centered(edit frame, frame.rows - 1, keys, plain)

  if app.stage is :paused { draw_notice(edit frame, "Paused", "Press P to play on.") }
  if app.stage is :asking {
    draw_notice(edit frame, "Leave this day unfinished?", "Y to quit, P to play on.")
  }
}

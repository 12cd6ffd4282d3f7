// A Session runs the view with no terminal.

const left = "\x1b[D"
const up = "\x1b[A"

type Player { app: App, session: ui.Session }

fn Player.new(columns: Int = 80, rows: Int = 24) -> Player {
  Player { app: App.new(1, :playing), session: ui.Session.new((columns, rows)) }
}

// Types the keys, lets some ticks go by, and returns the text on the screen.
fn Player.play(edit self, keys: Str, ticks: Int = 0) -> Text {
  @session.send_keys(keys)
  var frame = @render()
  for _ in 0..ticks {
    @session.advance(1s / 30)
    frame = @render()
  }

  frame.text()
}

fn Player.render(edit self) -> Frame {
  @session.render((edit provider) => with ui.View = edit provider { show(edit @app, :glyphs) })
}

test "the screen has the score and the keys" {
  var player = Player.new()
  screen = player.play("")
  expect screen.contains("Morning break") and screen.contains("Panes 19/19  Saves 0")
  expect screen.contains("C catch")
}

test "the arrows or WASD move the keeper, even with Caps Lock on" {
  var player = Player.new()
  _ = player.play(each(left + up, "aw", "AW"), 13)
  expect player.app.day.keeper.x == -96 and player.app.day.keeper.y == 720
}

test "each hand's keys catch, punch and dive" {
  (keys, pose) = each(("cl ", keeper.Pose.catching), ("xk", :punching), ("zj", :diving))
  for key in keys.chars {
    var player = Player.new()
    _ = player.play("{key}")
    expect player.app.day.keeper.pose == pose
  }
}

test "a broken pane is announced and counted" {
  var player = Player.new(72, 22)
  while player.app.day.yard.rose.whole_count() == 19 { player.app.advance() }
  screen = player.play("")
  expect screen.contains(" breaks a pane! ") and screen.contains("Panes 18/19")
}

test "the instructions stay up until Enter, and then advice does until the first kick" {
  var player = Player { ..Player.new(), app: App.new(1) }
  expect player.play("pcr", 3).contains("KEEPER OF THE ROSE WINDOW") and player.app.day.tick == 0
  expect player.play("\r", 3).contains("Follow the shadow") and player.app.day.tick == 3
  while player.app.day.yard.shots.is_empty() { player.app.advance() }
  expect not player.play("").contains("Follow the shadow")
}

test "the final view outlasts stray keys, and leads to the same day or the next" {
  var player = Player.new()
  while player.app.stage is :playing { player.app.advance() }
  expect player.play("cxz p" + left, 3).contains("of 19 panes survived")

  (key, seed) = each(("r", u32(1)), ("\r", 2))
  expect player.play(key).contains("Panes 19/19  Saves 0")
  expect player.app.day.kicks == children.plan_day(seed)
}

test "no key throws the day away, during play or a pause" {
  var start = App.new(1, :playing)
  while start.day.yard.rose.whole_count() == 19 { start.advance() }
  if each(false, true) { start.pause() }
  for key in "abcdefghijklmnopqrstuvwxyzR0 \r\t\x7f".chars {
    var player = Player { app: start, session: ui.Session.new((72, 22)) }
    expect player.play("{key}").contains("Panes 18/19") or key == 'q'
    expect player.app.seed == 1 and player.app.day.tick == start.day.tick
    expect player.app.day.yard == start.day.yard and player.session.has_quit() == (key == 'q')
  }
}

test "a pause stops the balls and the keeper" {
  var player = Player.new()
  expect player.play("pa", 3).contains("Paused") and player.app.day.tick == 0
  expect not player.play("p", 3).contains("Paused") and player.app.day.tick == 3
  expect player.app.day.keeper.x == 0
}

test "play waits while the terminal is too small" {
  (columns, rows) = each((71, 24), (80, 21), (1, 1), (0, 0))
  var player = Player.new(columns, rows)
  screen = player.play("", 3)
  expect player.app.day.tick == 0 and (columns < 2 or screen.contains("72 by 22"))
  player.session.resize((72, 22))
  expect player.play("").contains("Paused")
}

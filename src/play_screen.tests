import vectors { vec2, vec3 }
import ./flight
import ./players { Player }
import ./scenery
import ./sessions { Session, in_play, smallest_size }

test "the screen has the score and the keys" {
  var session = in_play()
  screen = session.play("")
  expect screen.contains("Morning break") and screen.contains("Panes 19/19  Saves 0")
  expect screen.contains("C catch")
}

test "a broken pane is announced and counted" {
  var session = in_play(smallest_size)
  session.skip(until: app => app.day.yard.rose.whole_count() < 19)
  screen = session.play("")
  expect screen.contains(" breaks a pane! ") and screen.contains("Panes 18/19")
}

// The keeper catches a ball that's bound for the eye if `x` is 0, and for the tracery if it's 0.8.
fn top_bar_after_catch(x: F64) -> Text {
  ball = flight.Ball {
    position: vec3(x, 5.9, 1.9),
    velocity: vec3(0.0, 0.7, -6.0),
    spin: vec3(0.0, 0.0, 0.0),
  }

  var day = Game.new([children.Kick { tick: 1, period: :lunch, child: :marta, ball }])
  day.obey(:raise_hands)
  while not day.is_over() { day.advance() }
  expect day.yard.shots[0].handling is :caught
  var frame = Frame.new((min_columns, 1))
  draw_top_bar(edit frame, day, [])
  frame.text().trim_end()
}

test "the top bar counts a save, and not a needless touch" {
  expect top_bar_after_catch(0.0).ends_with("Panes 19/19  Saves 1")
  expect top_bar_after_catch(0.8).ends_with("Panes 19/19  Saves 0")
}

fn top_bar_of(app: App) -> Text {
  var session = Session.new(app, smallest_size)
  session.play("").lines()[0]
}

test "a ball that's left to break a pane isn't called well left as the glass falls" {
  // A ball breaks a pane in tick 2333, and an earlier one that hit stone lands in tick 2343.
  app = Player.idler.play_to_tick(10, 2343)
  expect app.recent.any(item => item.tick == 2333 and item.event is :shattered(..))
  expect app.recent.any(item => item.tick == 2343 and item.event is :left)
  expect top_bar_of(app).contains("breaks a pane!")
}

test "a ball that has just been saved isn't called well left" {
  app = Player.catcher.play_to_tick(0, 3754)
  expect app.recent.any(item => item.tick == 3752 and item.event is :saved(_))
  expect app.recent.any(item => item.tick == 3754 and item.event is :left)
  expect top_bar_of(app).contains("Saved!")
}

test "a ball that's still coming in when a period begins isn't hidden by the advice" {
  app = Player.puncher.play_to_tick(115, 1460)
  expect app.day.yard.shots.last()?.ball() is some(ball) and ball.is_incoming()
  var session = Session.new(app, smallest_size)
  screen = session.play("")
  expect screen.contains("When two come at once") and screen.contains("O")
}

// Everything that a player has to judge happens against the wall: the panes, the shadows, the
// keeper, and the balls in his reach.
fn expect_clear_wall(app: App, columns: Int, rows: Int) {
  var frame = Frame.new((columns, rows))
  draw(edit frame, app, :glyphs)
  shown = frame.runs()
  bare = scene.draw(columns, rows - 2, app.day, app.recent, :glyphs).runs()
  canvas = scenery.draw(columns, rows - 2, app.day.yard.rose, app.day.period())
  (_, ground) = canvas.pixel_at(vec2(0.0, 0.0))
  for row in 0..=ground / 2 { expect shown[row + 1] == bare[row] }
}

test "no text covers the wall at any time of day, in play, in a pause or at the question" {
  var app = App.new(1, :playing)
  while app.stage is :playing {
    if app.day.tick % 60 == 0 {
      var paused = app, asking = app
      paused.pause()
      asking.ask()
      for shown in [app, paused, asking] { expect_clear_wall(shown, 72, 22) }
    }

    app.advance()
  }
}

test "no notice covers the wall on a screen of any shape" (wider: u8, taller: u8) {
  var app = App.new(1, :playing)
  (columns, rows) = (min_columns + Int(wider) / 4, min_rows + Int(taller) / 8)
  expect_clear_wall(app, columns, rows)
  app.pause()
  expect_clear_wall(app, columns, rows)
  app.ask()
  expect_clear_wall(app, columns, rows)
}

// The keys of play, a pause, and the opening and final views.
import ./app { App, Stage }
import ./children
import ./keeper
import ./sessions { Session, in_play, left, smallest_size, up }

test "the arrows or WASD move the keeper, even with Caps Lock on" {
  var session = in_play()
  _ = session.play(each(left + up, "aw", "AW"), 13)
  expect session.app().day.keeper.x == -96 and session.app().day.keeper.y == 720
}

test "each hand's keys catch, punch and dive" {
  (keys, pose) = each(("cl ", keeper.Pose.catching), ("xk", :punching), ("zj", :diving))
  for key in keys.chars {
    var session = in_play()
    _ = session.play("{key}")
    expect session.app().day.keeper.pose == pose
  }
}

test "no key throws the day away, during play or a pause" {
  var start = App.new(1, :playing)
  while start.day.yard.rose.whole_count() == 19 { start.advance() }
  if each(false, true) { start.pause() }
  for key in "abcdefghijklmnopqrstuvwxyzR0 \r\t\x7f".chars {
    var session = Session.new(start, smallest_size)
    expect session.play("{key}").contains("Panes 18/19")
    expect session.app().seed == 1 and session.app().day.tick == start.day.tick
    expect session.app().day.yard == start.day.yard and not session.has_quit()
  }
}

test "a pause stops the balls and the keeper" {
  var session = in_play()
  expect session.play("pa", 3).contains("Paused") and session.app().day.tick == 0
  expect not session.play("p", 3).contains("Paused") and session.app().day.tick == 3
  expect session.app().day.keeper.x == 0
}

test "the instructions stay up until Enter, and then advice does until the first kick" {
  var session = Session.new(App.new(1))
  expect session.play("pcr", 3).contains("KEEPER OF THE ROSE WINDOW")
    and session.app().day.tick == 0
  expect session.play("\r", 3).contains("Follow the shadow") and session.app().day.tick == 3
  session.skip(until: app => not app.day.yard.shots.is_empty())
  expect not session.play("").contains("Follow the shadow")
}

test "in the opening and final views Y and N do nothing, and one Q quits" {
  var session = Session.new(App.new(1, each(Stage.opening, :playing)))
  session.skip(until: app => app.stage is not :playing)
  screen = session.play("")
  expect session.play("ynYN", 3) == screen and not session.has_quit()
  _ = session.play(each("q", "Q"))
  expect session.has_quit()
}

test "the final view outlasts stray keys, and leads to the same day or the next" {
  var session = in_play()
  session.skip(until: app => app.stage is not :playing)
  expect session.play("cxz p" + left, 3).contains("of 19 panes survived")

  (key, seed) = each(("r", u32(1)), ("\r", 2))
  expect session.play(key).contains("Panes 19/19  Saves 0")
  expect session.app().day.kicks == children.plan_day(seed)
}

// The keys of play, a pause, and the opening and final views.
import ./app { Stage }
import ./children
import ./sessions { Session, in_play, left, smallest_size, up }
import ./week { Week }

test "the arrows or WASD move the keeper, even with Caps Lock on" {
  var session = in_play()
  _ = session.play(each(left + up, "aw", "AW"), 13)
  expect session.app().day.keeper.x == -96 and session.app().day.keeper.y == 720
}

test "each hand's keys catch, punch and dive" {
  (keys, pose) = each(("cl ", keeper.Pose.catching), ("xk", :punching), ("zj", :diving))
  for key in keys.chars {
    var session = in_play()
    _ = session.play("{key}")
    expect session.app().day.keeper.pose == pose
  }
}

test "no key throws the day away, during play or a pause" {
  var start = App.new(1, :playing)
  while start.day.yard.rose.whole_count() == 19 { start.advance() }
  if each(false, true) { start.pause() }
  for key in "abcdefghijklmnopqrstuvwxyzR0 \r\t\x7f".chars {
    var session = Session.new(start, smallest_size)
    expect session.play("{key}").contains("Panes 18/19")
    expect session.app().seed == 1 and session.app().day.tick == start.day.tick
    expect session.app().day.yard == start.day.yard and not session.has_quit()
  }
}

test "a pause stops the balls and the keeper" {
  var session = in_play()
  expect session.play("pa", 3).contains("Paused") and session.app().day.tick == 0
  expect not session.play("p", 3).contains("Paused") and session.app().day.tick == 3
  expect session.app().day.keeper.x == 0
}

test "the instructions stay up until Enter, and then advice does until the first kick" {
  var session = Session.new(App.new(1))
  expect session.play("pcr", 3).contains("KEEPER OF THE ROSE WINDOW")
    and session.app().day.tick == 0
  expect session.play("\r", 3).contains("Follow the shadow") and session.app().day.tick == 3
  session.skip(until: app => not app.day.yard.shots.is_empty())
  expect not session.play("").contains("Follow the shadow")
}

test "in the opening and final views Y and N do nothing, and one Q quits" {
  var session = Session.new(App.new(1, each(Stage.opening, :playing)))
  session.skip(until: app => app.stage is not :playing)
  screen = session.play("")
  expect session.play("ynYN", 3) == screen and not session.has_quit()
  _ = session.play(each("q", "Q"))
  expect session.has_quit()
}

test "the final view outlasts stray keys, and leads to the same day or the next" {
  var session = in_play()
  session.skip(until: app => app.stage is not :playing)
  expect session.play("cxz p" + left, 3).contains("of 19 panes survived")

  (key, seed) = each(("r", u32(1)), ("\r", 2))
  expect session.play(key).contains("Panes 19/19  Saves 0")
  expect session.app().day.kicks == children.plan_day(seed)
}

fn is_final_view(screen: Str, day: u32, panes: Int) -> Bool {
  screen.lines().any(line => line.trim_end().ends_with("EVENSONG, DAY {day}"))
    and screen.contains(" {panes} of 19 panes survived")
}

test "after the day with the largest number, Enter begins day 0" {
  var session = Session.new(App.new(4294967295, :playing))
  expect is_final_view(session.finish_day(), 4294967295, 3)
  _ = session.play("\r")
  expect is_final_view(session.finish_day(), 0, 4)
}

test "Enter and R work at a final view that's out of sight, and the new day waits" {
  var session = Session.new(App.new(2, :playing), smallest_size)
  _ = session.finish_day()
  session.resize((71, 22))
  (key, day, panes) = each(("\r", u32(3), 5), ("r", 2, 4))
  _ = session.play(key, 3)
  session.resize(smallest_size)
  screen = session.play("")
  expect screen.contains("Paused") and screen.contains(" 0/60") and screen.contains("Panes 19/19")
  _ = session.play("p")
  expect is_final_view(session.finish_day(), day, panes)
}

test "in a week, Enter at an opening view that's out of sight leads to the week's view" {
  var session = Session.new(App.for_week(Week.new(2)), (71, 22))
  _ = session.play("\r", 3)
  session.resize(smallest_size)
  expect session.play("").contains("THE SCHOOL WEEK")
}

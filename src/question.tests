// Quitting a day, and the question that Q asks first.
import ./app { App }
import ./keeper
import ./players { Player }
import ./screens { is_question, number_after }
import ./sessions { Session, escape, in_play, smallest_size, usual_size }

// On day 2, the player has pressed Enter, waited ten seconds and pressed Q.
fn asked(size: (Int, Int) = usual_size) -> Session {
  var session = Session.new(App.new(2), size)
  _ = session.play("\r")
  session.skip(until: app => app.day.tick == 300)
  expect is_question(session.play("q")) and not session.has_quit()
  session
}

test "Q stops the day and asks, and Y then quits" {
  var session = asked()
  screen = session.play("")
  expect screen.lines()[0].contains("Panes 18/19")
  expect session.play("", 300) == screen and not session.has_quit()
  _ = session.play(each("y", "Y"))
  expect session.has_quit()
}

test "stray keys don't answer the question, and aren't remembered" {
  var session = asked()
  expect is_question(session.play("q".repeat(20) + "awcxz r")) and not session.has_quit()
  expect not is_question(session.play("n"))
  session.skip(until: app => {
    expect app.day.keeper == keeper.Keeper.new()
    app.stage is not :playing
  })

  screen = session.play("")
  expect screen.contains(" 4 of 19 panes survived") and not session.has_quit()
  expect number_after("Saves", screen) == 0 and number_after("Well left", screen) == 45
  expect session.app().day == Player.idler.play_to_tick(2, session.app().day.tick).day
  _ = session.play("q")
  expect session.has_quit()
}

test "P, Esc, Enter or N plays on from just where the day stopped" {
  var session = Session.new(Player.idler.play_to_tick(2, 280))
  before = session.play("awz", 3)
  app = session.app()
  expect app.day.keeper.pose is :diving and app.day.yard.shots.any(each => each.ball() is not none)
  expect is_question(session.play("q", 30))
  expect session.play(each("p", "P", escape, "\r", "n", "N")) == before and session.app() == app
  _ = session.play("", 3)
  expect session.app().day.tick == app.day.tick + 3 and not session.has_quit()
}

test "Y and N do nothing in play or a pause, and the question takes a pause's place" {
  var session = in_play()
  expect not is_question(session.play("yn", 3)) and session.app().day.tick == 3
  expect session.play("pyn", 3).contains("Paused") and session.app().day.tick == 3
  screen = session.play("Q", 3)
  expect is_question(screen) and not screen.contains("Paused") and session.app().day.tick == 3
  expect not is_question(session.play(escape, 3)) and session.app().day.tick == 6
  expect not is_question(session.play("y", 3)) and session.app().day.tick == 9
  expect not session.has_quit()
}

test "the question outlasts a resize, and can't be answered while it's out of sight" {
  var session = asked(smallest_size)
  screen = session.play("")
  session.resize((100, 30))
  expect is_question(session.play("", 3))
  session.resize((60, 20))
  expect session.play(each("", "y", "n", "p", "\r", escape), 3).contains("press Q to quit")
  session.resize(smallest_size)
  expect session.play("", 3) == screen and not session.has_quit()
}

test "one Q quits while the terminal is too small" {
  var session = in_play()
  _ = session.play(each("", "p", "q"))
  session.resize(each((60, 20), (71, 24), (80, 21), (1, 1), (0, 0)))
  _ = session.play("q")
  expect session.has_quit()
}

test "Q asks as soon as the terminal is large enough again" {
  var session = in_play((60, 20))
  _ = session.play("", each(0, 3))
  session.resize(smallest_size)
  expect is_question(session.play("q")) and not session.has_quit()
}

// What a player can do around the question. `stray` is a key that means nothing in play either.
type Step = q | y | n | p | esc | enter | stray | dive | wait | shrink | restore
type Steps = List<Step> where it.size <= 30

fn take_step(edit session: Session, step: Step) -> Text {
  match step {
    :q | :y | :n | :p => return session.play(step.name)
    :esc => return session.play(escape)
    :enter => return session.play("\r")
    :stray => return session.play("r")
    :dive => return session.play("z")
    :wait => return session.play("", 2)
    :shrink => session.resize((60, 20))
    :restore => session.resize(smallest_size)
  }

  session.play("")
}

test "a day that's in sight is lost only by Y, and only with the question on the screen" (
  steps: Steps,
) {
  var session = in_play(smallest_size)
  var screen = session.play("")
  for step in steps {
    (seen, day) = (screen, session.app().day)
    screen = take_step(edit session, step)
    is_leaving = match step {
      :y => is_question(seen)
      :q => seen.contains("press Q to quit")
      else => false
    }

    expect session.has_quit() == is_leaving
    if is_leaving { return }
    if is_question(seen) or is_question(screen) { expect session.app().day == day }
  }
}

// From one day of a week to the next, and to the following week.
import system { FakeDisk }
import ./app { App }
import ./children
import ./screens { is_over, number_after, rows_on }
import ./sessions { Session, at_week, escape, from_new_file, right }
import ./week { Week }
import ./weeks

with Fs, Disk, FileInfo, FileControl = FakeDisk.new()

test "a week has one window and five days, and B then begins another" {
  var session = at_week(Week.new(8))
  expect rows_on(session.play_day()) == [(5, 0, 0)]
  expect session.play("\r").contains("Panes 5/19")
    and session.app().day.kicks == children.plan_day(9)
  tuesday = session.finish_day()
  expect tuesday.contains("Tuesday") and tuesday.contains("DAY 9")
  expect number_after("Well left", tuesday) == 57 and not tuesday.contains("again")
  expect session.play("r", 3) == tuesday and not session.play("\r").contains("The week is over")

  for _ in 0..3 { _ = session.play_day() }
  friday = session.play("")
  expect rows_on(friday).map(row => row.0) == [5, 2, 1, 1, 1] and is_over(friday, 1, 1)
  expect session.panes_shown() == Set.of([7]) and session.play("g\r", 3) == friday

  fresh = session.play("b")
  expect rows_on(fresh) == [] and session.panes_shown().size == 19
  expect fresh.contains("Monday, day 13") and number_after("Saves in hand", fresh) == 0
  for _ in 0..3 { _ = session.play_day() }
  wednesday = session.play("")
  expect rows_on(wednesday).map(row => row.0) == [5, 1, 0] and is_over(wednesday, 0, 1)
}

test "the final view counts one day's saves, and the week's view all that are in hand" {
  var session = at_week(Week.new(7))
  _ = session.play_day(:raise_hands)
  expect session.play("\r").contains("Panes 6/19  Saves 0")
  tuesday = session.finish_day(:raise_hands)
  expect number_after("Saves", tuesday) == 3 and number_after("Needless touches", tuesday) == 2
  screen = session.play("\r")
  expect rows_on(screen) == [(6, 3, 0), (3, 3, 0)] and number_after("Saves in hand", screen) == 6
}

test "with no pane left, it takes 3 saves in hand to play on" {
  expect is_over(at_week(weeks.after([(14, 1), (10, 1), (0, 0)])).play(""), 0, 0)
  var session = at_week(weeks.after([(14, 1), (10, 1), (0, 1)]))
  (keys, panes) = each(("", 0), ("g", 1))
  expect session.play(keys).contains("Play Thursday")
  expect session.play("\r").contains("Panes {panes}/19")
}

test "until the week is over B does nothing, nor do the keys of play, and Q quits at once" {
  var session = at_week(each(Week.new(1), weeks.after([(13, 17)])))
  (screen, app) = (session.play(""), session.app())
  expect session.play("brpynwscxz " + escape, 3) == screen and session.app() == app
  expect not session.has_quit()
  _ = session.play("q")
  expect session.has_quit()
}

test "only Q works at a week's view that's out of sight" {
  var session = at_week(weeks.after([each((13, 17), (0, 0))]))
  app = session.app()
  session.resize((60, 20))
  _ = session.play("gdb\r", 3)
  expect session.app() == app
  _ = session.play("q")
  expect session.has_quit()
}

test "a week fits the smallest terminal without color, and goes on from the largest number to 0" {
  var session = from_new_file(Week.new(4294967295))
  expect session.play("").contains("Play Monday, day 4294967295")
  expect session.play_day().contains("Play Tuesday, day 0")
  for _ in 0..2 { _ = session.play_day() }
  expect rows_on(session.play("")).map(row => row.0) == [3, 1, 0]
    and is_over(session.play(""), 0, 0)
  for hole in 0..19 {
    expect session.marked() == hole
    _ = session.play(right)
  }
}

test "without a week, G and B do nothing at the final view" {
  var session = Session.new(App.new(2, :playing))
  screen = session.finish_day()
  expect screen.contains(" 4 of 19 panes survived") and number_after("Well left", screen) == 45
  expect number_after("Saves", screen) == 0 and session.play("gb", 3) == screen
  expect session.play("r").contains("Panes 19/19") and session.app().seed == 2
  expect Fs.files.is_empty()
}

// The marker, G and U, at the week's view.
import system { FakeDisk }
import ./app { App, Stage }
import ./screens { has_totals, is_over, number_after, rows_on }
import ./sessions { Session, at_week, from_new_file, left, right, smallest_size }
import ./weeks

with Fs, Disk, FileInfo, FileControl = FakeDisk.new()

test "the marker visits every hole, and wraps round" {
  var session = at_week(weeks.after([(13, 17)]))
  key = each(right, "d", "D", left, "a", "A")
  for hole in if [left, "a", "A"].has(key) { [5, 4, 3, 2, 1, 0] } else { [1, 2, 3, 4, 5, 0] } {
    _ = session.play(key)
    expect session.marked() == hole
  }
}

test "the glazier sets four panes an evening, and the marker moves on after each" {
  var session = at_week(weeks.after([(13, 17)]))
  _ = session.play(left + left)
  for hole in [5, 0, 1, 2] {
    expect not session.play(each("g", "G")).contains("No more tonight") and session.marked() == hole
  }

  screen = session.play("g")
  expect screen.contains("No more tonight") and number_after("Saves in hand", screen) == 5
  expect rows_on(screen) == [(13, 17, 4)] and session.panes_shown() == screens.all_but([2, 3])
  expect not session.play(right).contains("No more tonight")

  _ = session.play_day()
  tuesday = session.play("g")
  expect rows_on(tuesday)[1].2 == 1 and number_after("Saves in hand", tuesday) == 2
}

test "with a whole window there's no marker, and G says that there are no holes" {
  var session = at_week(each(Week.new(1), weeks.after([(19, 33)])))
  expect session.play(right + "g").contains("No holes") and session.marked() is none
  var mended = at_week(weeks.after([(18, 9)]))
  expect mended.play("gg").contains("No holes") and mended.marked() is none
}

test "G buys nothing after Friday, whatever is in hand" {
  var session = at_week(weeks.after([(18, 6), (17, 6), (16, 6), (15, 6), (14, 6)]))
  screen = session.play("")
  expect number_after("Saves in hand", screen) == 30 and is_over(screen, 14, 14)
  expect session.play("g") == screen
}

test "a pane that's bought counts like any other, and can break" {
  var session = at_week(Week.new(7))
  expect rows_on(session.play_day(:raise_hands)) == [(6, 3, 0)]
  var shown = session.panes_shown()
  for _ in 0..13 {
    if not session.play("").contains("outer, at 6 o'clock") { _ = session.play(right) }
  }

  screen = session.play("g")
  expect shown.add(13) and session.panes_shown() == shown and not screen.contains("Not enough")
  expect screen.contains("7 of 19") and number_after("Saves in hand", screen) == 0
  expect session.play("g").contains("Not enough saves") and session.panes_shown() == shown

  expect session.play("\r").contains("Panes 7/19")
  tuesday = session.finish_day(:raise_hands)
  expect number_after("Saves", tuesday) == 4 and number_after("Needless touches", tuesday) == 1
  expect not session.panes_shown().has(13)
  evening = session.play("\r")
  expect rows_on(evening) == [(6, 3, 1), (3, 4, 0)] and number_after("Saves in hand", evening) == 4
  expect not evening.contains("Not enough")
}

// On day 7, the player has saved 3 and kept 6 panes, and marked the outer hole at 6 o'clock.
fn after_day_seven() -> Session {
  var session = from_new_file(Week.new(7))
  screen = session.play_day(:raise_hands)
  expect has_totals(screen, 6, 3)
  session.move_marker_to(13)
  session
}

test "U takes back a pane, and the next day is played without it" {
  var session = after_day_seven()
  before = session.play("")
  expect has_totals(session.play("g"), 7, 0)
  screen = session.play("u")
  expect screen == before and rows_on(screen) == [(6, 3, 0)] and session.marked() == 13
  expect session.play("u").contains("Nothing to take back")

  _ = session.play("\r")
  expect number_after("Needless touches", session.finish_day(:raise_hands)) == 2
  tuesday = session.play("\r")
  expect rows_on(tuesday) == [(6, 3, 0), (3, 3, 0)] and has_totals(tuesday, 3, 6)
  expect not tuesday.contains("Nothing to take back")
}

test "U frees one of the glazier's four, and each further U takes back the pane before" {
  var session = at_week(weeks.usual_monday())
  expect session.play("ggggg").contains("No more tonight")
  var screen = session.play("u")
  expect not screen.contains("No more tonight") and screen.contains("outer, at 2 o'clock")
  expect has_totals(screen, 16, 8) and rows_on(screen) == [(13, 17, 3)] and session.marked() == 9

  expect has_totals(session.play(right + "g"), 17, 5)
  var shown = session.panes_shown()
  for pane in [13, 5, 2, 0] {
    screen = session.play("u")
    expect shown.swap_remove(pane) and session.panes_shown() == shown and session.marked() == pane
  }

  expect has_totals(screen, 13, 17) and rows_on(screen) == [(13, 17, 0)]
}

test "a capital U opens the only hole again, and marks it" {
  var session = at_week(weeks.after([(18, 20)]))
  expect session.play("gg").contains("No holes") and session.marked() is none
  screen = session.play("U")
  expect has_totals(screen, 18, 20) and session.marked() == 0 and not screen.contains("No holes")
}

test "taking back the only pane doesn't end the week" {
  var session = at_week(weeks.after([(14, 1), (10, 1), (0, 1)]))
  screen = session.play("gu")
  expect has_totals(screen, 0, 3) and screen.contains("Play Thursday")
  expect has_totals(session.play("g"), 1, 0)
}

test "with nothing to take back U says so, until the marker moves, G is pressed or a day begins" {
  expect at_week(Week.new(1)).play("u").contains("Nothing to take back")
  var session = at_week(weeks.after([(13, each(2, 17))]))
  (marked, week) = (session.marked(), session.app().week())
  expect session.play("ubxu", 3).contains("Nothing to take back")
  expect session.app().week() == week and session.marked() == marked
  expect not session.play(each(left, right, "g")).contains("Nothing to take back")
}

test "a pane that has broken isn't refunded, even once its hole has been filled again" {
  var session = after_day_seven()
  _ = session.play("g")
  _ = session.play_day(:raise_hands)
  expect not session.panes_shown().has(13)
  session.move_marker_to(13)
  screen = session.play(each("u", "guu"))
  expect screen.contains("Nothing to take back") and has_totals(screen, 3, 4)
  expect rows_on(screen) == [(6, 3, 1), (3, 4, 0)]
}

test "beginning a day makes my purchases final, even those that stand all day" {
  var session = at_week(weeks.usual_monday())
  _ = session.play("gggg")
  _ = session.play_day()
  screen = session.play("u")
  expect screen.contains("Nothing to take back") and has_totals(screen, 5, 5)
  expect rows_on(screen) == [(13, 17, 4), (5, 0, 0)] and session.panes_shown().has(2)

  expect has_totals(session.play("g"), 6, 2) and session.panes_shown().has(0)
  expect has_totals(session.play("u"), 5, 5) and session.play("u") == screen
}

test "too many presses of U remove no pane that G can't put back tonight" {
  var session = at_week(weeks.after_monday(9, [0, 1, 2, 3, 4, 5], 30))
  _ = session.play("gggg")
  _ = session.play_day(:raise_hands)
  expect has_totals(session.play("gggg"), 7, 11)
  mended = session.panes_shown()
  screen = session.play("u".repeat(10))
  expect has_totals(screen, 3, 23) and rows_on(screen) == [(13, 30, 4), (3, 5, 0)]
  expect has_totals(session.play("gggg"), 7, 11) and session.panes_shown() == mended
}

fn ignores_u(edit session: Session) -> Bool {
  (screen, app) = (session.play(""), session.app())
  session.play("uU") == screen and session.app() == app
}

test "U does nothing in any other view, or while the terminal is too small" {
  var session = Session.new(App.for_week(weeks.usual_monday()), smallest_size)
  expect ignores_u(edit session)
  bought = session.play("\rg")
  session.resize((71, 22))
  expect ignores_u(edit session)
  session.resize(smallest_size)
  expect session.play("") == bought and has_totals(bought, 14, 14)

  for (key, stage) in [("\r", Stage.playing), ("p", :paused), ("q", :asking), ("n", :playing)] {
    _ = session.play(key)
    expect session.app().stage == stage and ignores_u(edit session)
  }

  expect session.finish_day().contains("EVENSONG") and ignores_u(edit session)
}

test "once the week is over U does nothing and isn't offered, and it can't reach the week before" {
  // On Friday, nobody kicks at the outer pane at 12 o'clock.
  var week = Week.new(8)
  for _ in 0..4 { week.end_day(weeks.with_holes(8), 1) }
  var session = at_week(week)
  _ = session.play(left + "g")
  friday = session.play_day()
  expect friday.contains("The week is over") and session.panes_shown().has(7)
  expect not friday.contains("Take back") and ignores_u(edit session)
  screen = session.play("bu")
  expect screen.contains("Nothing to take back") and has_totals(screen, 19, 0)
}

import ./sessions { in_play, smallest_size }

test "play waits while the terminal is too small" {
  (columns, rows) = each((71, 24), (80, 21), (1, 1), (0, 0))
  var session = in_play((columns, rows))
  screen = session.play("", 3)
  expect session.app().day.tick == 0 and (columns < 2 or screen.contains("72 by 22"))
  session.resize(smallest_size)
  expect session.play("").contains("Paused")
}

import ./weeks { after, with_holes }

test "each day has the next number, and after the largest comes 0" {
  var week = Week.new(4294967295)
  expect week.next_day() == 4294967295 and week.rose.whole_count() == 19
  week.end_day(with_holes(2), 0)
  expect week.next_day() == 0 and week.rose == with_holes(2)
}

test "a day's saves go into the hand, and carry over" {
  week = after([(18, 4), (16, 7)])
  expect week.in_hand == 11 and not week.is_over()
  expect week.rows.map(row => (row.panes, row.saves)) == [(18, 4), (16, 7)]
}

test "the week is over after Friday" {
  var week = after([(18, 6), (17, 6), (16, 6), (15, 6)])
  expect not week.is_over() and week.best == 0
  week.end_day(with_holes(5), 6)
  expect week.is_over() and week.best == 14
}

test "a day that leaves no pane ends the week, unless there are 3 saves in hand" {
  expect after([(14, 1), (10, 1), (0, 0)]).is_over()
  expect not after([(14, 1), (10, 1), (0, 1)]).is_over()
  expect not after([(14, 0), (10, 0), (1, 0)]).is_over()
}

test "the following week starts afresh from the next number, and keeps the best result" {
  var week = after([(18, 6), (17, 6), (16, 6), (15, 6), (14, 6)]).following()
  expect week == Week.new(6, best: 14)
  (holes, best) = each((4, 15), (6, 14))
  for _ in 0..5 { week.end_day(with_holes(holes), 0) }
  expect week.best == best and week.following().monday == 11
  expect after([(0, 2)]).following().monday == 2
}

test "a pane costs 3 saves, and can break again" {
  var week = after([(17, 4)])
  week.buy(1)
  expect week.rose == with_holes(1) and week.in_hand == 1
  expect week.rows == [Row { panes: 17, saves: 4, bought: 1 }]
  week.end_day(with_holes(2), 0)
  expect week.rows[1] == Row { panes: 17, saves: 0, bought: 0 }
}

test "the glazier gives the first reason that applies" {
  (panes, saves, bought, reason) = each(
    (19, 0, 0, Refusal.no_holes),
    (15, 12, 4, :no_holes),
    (14, 12, 4, :no_more_tonight),
    (14, 15, 4, :no_more_tonight),
    (14, 11, 3, :not_enough_saves),
  )
  var week = after([(panes, saves)])
  for hole in 0..bought {
    expect week.refusal() is none
    week.buy(hole)
  }

  expect week.refusal() == reason
}

test "spending the last saves on the only pane doesn't end the week" {
  var week = after([(0, 3)])
  week.buy(7)
  expect week.in_hand == 0 and not week.is_over()
}

test "taking a pane back undoes its purchase, even if it was the only pane" {
  before = after([(18, 0), (each(18, 13, 0), 3)])
  var week = copy before
  week.buy(0)
  week.take_back(0)
  expect week == before and not week.is_over()
}

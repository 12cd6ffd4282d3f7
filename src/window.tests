fn pane_at(right: F64, up: F64) -> Pane? { glass_at(center + vec2(right, up))?.pane }

test "the panes are numbered outward, and clockwise from the top" {
  expect pane_at(0.0, 0.0) == 0
  expect pane_at(0.0, 1.6) == 1 and pane_at(-0.01, 1.6) == 1 and pane_at(0.0, -1.6) == 4
  expect pane_at(0.0, 3.2) == 7 and pane_at(3.2, 0.0) == 10 and pane_at(-1.6, 2.8) == 18
}

test "the tracery and the wall are stone" {
  expect pane_at(0.0, 0.85) is none
  expect pane_at(1.6, 0.0) is none
  expect pane_at(0.0, 2.4) is none
  expect pane_at(0.0, 3.95) is none
  expect pane_at(50.0, -50.0) is none
}

test "every pane covers more than a square meter" {
  var square_decimeters = [0; pane_count]
  for column in -40..=40 {
    for row in -40..=40 {
      if pane_at(F64(column) / 10.0, F64(row) / 10.0) is some(pane) { square_decimeters[pane] += 1 }
    }
  }

  expect square_decimeters.all(area => area > 100)
}

test "a pane breaks only the first time that it's struck" (strikes: List<Pane>) {
  var rose = Window.new()
  for at, pane in strikes { expect rose.strike(pane) == not strikes[..at].has(pane) }
  expect rose.whole_count() == pane_count - Set.of(strikes).size
}

test "a pane is named by its ring and its hour" {
  expect name_of(0) == "the center" and name_of(1) == "inner, at 12 o'clock"
  expect name_of(6) == "inner, at 10 o'clock" and name_of(7) == "outer, at 12 o'clock"
  expect name_of(13) == "outer, at 6 o'clock" and name_of(18) == "outer, at 11 o'clock"
}

test "the next hole goes through every hole in order, either way round" (strikes: List<Pane>) {
  var rose = Window.new()
  for pane in strikes { _ = rose.strike(pane) }
  holes = Set.of(strikes).keys().sorted()
  expect rose.first_hole() == holes.first()
  for index, hole in holes {
    following = holes[(index + 1) % holes.size]
    expect rose.next_hole(hole, 1) == following and rose.next_hole(following, -1) == hole
  }
}

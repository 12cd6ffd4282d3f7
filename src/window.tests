fn pane_at(right: F64, up: F64) -> Pane? { glass_at(center + vec2(right, up))?.pane }

test "the panes are numbered outward, and clockwise from the top" {
  expect pane_at(0.0, 0.0) == 0
  expect pane_at(0.0, 1.6) == 1 and pane_at(-0.01, 1.6) == 1 and pane_at(0.0, -1.6) == 4
  expect pane_at(0.0, 3.2) == 7 and pane_at(3.2, 0.0) == 10 and pane_at(-1.6, 2.8) == 18
}

test "the tracery and the wall are stone" {
  expect pane_at(0.0, 0.85) is none
  expect pane_at(1.6, 0.0) is none
  expect pane_at(0.0, 2.4) is none
  expect pane_at(0.0, 3.95) is none
  expect pane_at(50.0, -50.0) is none
}

test "every pane covers more than a square meter" {
  var square_decimeters = [0; pane_count]
  for column in -40..=40 {
    for row in -40..=40 {
      if pane_at(F64(column) / 10.0, F64(row) / 10.0) is some(pane) { square_decimeters[pane] += 1 }
    }
  }

  expect square_decimeters.all(area => area > 100)
}

test "a pane breaks only the first time that it's struck" (strikes: List<Pane>) {
  var rose = Window.new()
  for at, pane in strikes { expect rose.strike(pane) == not strikes[..at].has(pane) }
  expect rose.whole_count() == pane_count - Set.of(strikes).size
}

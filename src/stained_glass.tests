test "the portrait shows glass exactly where a pane is whole" (strikes: List<Pane>) {
  var rose = Window.new()
  for pane in strikes { _ = rose.strike(pane) }
  canvas = portrait(40, 20, rose)
  var seen = Set<Pane>()
  for row, line in canvas.to_frame(:glyphs).text().lines() {
    for column, glyph in line.char_list() {
      pane = window.glass_at(canvas.point_at(column, 2 * row + 1))?.pane
      expect (glyph == '+') == (pane is some(struck) and not strikes.has(struck))
      if glyph == '+' and pane is some(whole) { seen.add(whole) }
    }
  }

  expect seen.size == rose.whole_count()
}

test "a whole pane is far brighter than a broken one, by day and by night" {
  var broken = Window.new()
  for pane in 0..window.pane_count { _ = broken.strike(pane) }
  point = window.center + each(vec2(0.0, 0.0), vec2(0.0, 1.6), vec2(3.2, 0.0), vec2(0.0, 3.2))
  expect by_day(point, broken)?.color == hole and by_night(point, broken).color == night
  for whole in [by_day(point, Window.new()), by_night(point, Window.new())] {
    expect whole is some(lit) and lit.color.red + lit.color.green + lit.color.blue > 300.0
  }
}

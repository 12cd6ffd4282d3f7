import ./players { Player }

test "all of the text fits beside the window" {
  remarks = List.filled_by(pane_count + 1, panes => "\"{deans_remark(panes)}\"")
  for text in remarks + [instructions, report(Yard.new(), 4294967295)] {
    expect text.lines().size <= 22
    expect text.lines().all(line => line.char_count() < text_columns)
  }
}

test "the final view has the panes that no ball broke, and the day's score" {
  yard = each(Player.idler, :catcher).play(1).yard
  var frame = Frame.new((80, 24))
  draw_final(edit frame, yard, 1, :glyphs)
  screen = frame.text()

  var shown = Set<window.Pane>()
  canvas = stained_glass.portrait(42, 24, Window.new())
  for row, line in screen.lines() {
    for column, glyph in line.char_list() {
      place = window.glass_at(canvas.point_at(column, 2 * row + 1))
      if glyph == '+' { shown.add(place?.pane else panic("glass is drawn on stone")) }
    }
  }

  for pane in 0..pane_count {
    expect shown.has(pane) == not yard.shots.any(each => each.broken == pane)
  }

  expect screen.contains("{shown.size} of 19 panes survived")
  expect screen.contains("Saves               {yard.count(:saved)}")
}

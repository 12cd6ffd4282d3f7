import ./players { Player }
import ./screens
import ./weeks

test "all of the text fits beside the window" {
  remarks = List.filled_by(pane_count + 1, panes => "\"{deans_remark(panes)}\"")
  for text in remarks + [instructions, report(Yard.new(), 4294967295)] {
    expect text.lines().size <= 22
    expect text.lines().all(line => line.char_count() < text_columns)
  }
}

test "the final view has the panes that no ball broke, and the day's score" {
  yard = each(Player.idler, :catcher).play(1).yard
  var frame = Frame.new((80, 24))
  draw_final(edit frame, yard, 1, :glyphs)
  screen = frame.text()

  var shown = Set<window.Pane>()
  canvas = stained_glass.portrait(42, 24, Window.new())
  for row, line in screen.lines() {
    for column, glyph in line.char_list() {
      place = window.glass_at(canvas.point_at(column, 2 * row + 1))
      if glyph == '+' { shown.add(place?.pane else panic("glass is drawn on stone")) }
    }
  }

  for pane in 0..pane_count {
    expect shown.has(pane) == not yard.shots.any(each => each.broken == pane)
  }

  expect screen.contains("{shown.size} of 19 panes survived")
  expect screen.contains("Saves               {yard.count(:saved)}")
}

const every_pane = List.filled_by(pane_count, pane => window.Pane(pane))

fn expect_final_view(broken: [window.Pane], size: (Int, Int), look: Look) {
  var frame = Frame.new(size)
  draw_final(edit frame, screens.day_with_broken(broken).yard, 1, look)
  survivors = screens.all_but(broken)
  expect screens.panes_on_card(frame, look) == survivors
  expect frame.text().contains(" {survivors.size} of 19 panes survived")
}

test "the final view shows exactly the panes that survived, in both looks" (
  broken: List<window.Pane>,
) {
  for look in Look.all { expect_final_view(broken, (72, 22), look) }
}

test "the final view shows any one pane as the only loss, or the only survivor" {
  (pane, look) = (window.Pane(each(0..pane_count)), each(Look.all))
  expect_final_view([pane], (80, 24), look)
  expect_final_view(every_pane.filter(other => other != pane), (80, 24), look)
}

test "the final view shows all, some or none of the panes, on any size of screen" {
  (size, look) = (each(screens.sizes), each(Look.all))
  for broken in [[], every_pane.filter(pane => pane % 3 == 0), every_pane] {
    expect_final_view(broken, size, look)
  }
}

test "the Dean's words go by how many panes survived" {
  (fewest, most, words) = each(
    (19, 19, "Not a crack!"),
    (16, 18, "The glazier will be in and out"),
    (12, 15, "Still a rose"),
    (7, 11, "The choir has been asking"),
    (0, 6, "We shall call it the Rose"),
  )
  for panes in fewest..=most {
    var frame = Frame.new((72, 22))
    draw_final(edit frame, Yard.new(weeks.with_holes(19 - panes)), 1, :glyphs)
    expect frame.text().contains("\"{words}")
  }
}

test "the week's view shows its window, and the marker on any hole, on any size of screen" {
  (size, look) = (each(screens.sizes), each(Look.all))
  for hole in every_pane {
    var frame = Frame.new(size)
    draw_week(edit frame, weeks.after([(18 - hole, 3)]), hole, none, look)
    expect screens.marked_on_card(frame) == hole and frame.text().contains(window.name_of(hole))
    expect screens.panes_on_card(frame, look) == screens.all_but(every_pane[..=hole])
  }
}

test "all of a week's text fits beside the window" {
  var week = Week.new(4294967290)
  for _ in 0..5 {
    var texts = Refusal.all.map(refusal => week_report(week, 18, refusal))
    week.end_day(weeks.with_holes(1), 33)
    texts.extend([week_report(week, 18, none), report(Yard.new(), 4294967295, week)])
    for text in texts {
      expect text.lines().size < 22  // The last row is for "Not saved".
      expect text.lines().all(line => line.trim_prefix("#").char_count() < text_columns)
    }
  }
}

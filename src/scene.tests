import ./screens
import ./weeks
import ./window

// A day on which one ball has been flying for this long.
fn day_with(ball: Ball, ticks: Int) -> Game {
  var day = Game.new([children.Kick { tick: 1, period: :lunch, child: :marta, ball }])
  for _ in 0..=ticks { day.advance() }
  day
}

fn kicked(spin: cathedral.Vector) -> Ball {
  Ball { position: vec3(2.0, 0.0, 14.0), velocity: vec3(0.5, 6.8, -6.0), spin }
}

const straight = kicked(vec3(0.0, 0.0, 0.0))

fn places_of(glyph: Char, day: Game) -> List<(Int, Int)> {
  var places = List<(Int, Int)>()
  for row, line in draw(160, 44, day, [], :glyphs).text().lines() {
    for column, shown in line.char_list() {
      if shown == glyph { places.push((column, row)) }
    }
  }

  places
}

// In pixels, of which a row has two.
fn gap_to_shadow(day: Game) -> Int {
  (ball, shadow) = (places_of('O', day)[0], places_of('%', day)[0])
  (ball.0 - shadow.0).abs() + 2 * (ball.1 - shadow.1).abs()
}

test "a ball shrinks and closes on its shadow as it nears the wall" {
  (far, near) = (day_with(straight, 20), day_with(straight, 62))
  expect places_of('O', far).size > places_of('O', near).size > 0
  expect gap_to_shadow(far) > gap_to_shadow(near) + 5
}

test "a shadow is centered on the ball's true place against the wall" {
  day = day_with(straight, each(30, 45))
  place = (day.yard.shots[0].ball() else panic("it was caught")).position.xy()
  (x, y) = scenery.draw(160, 44, day.yard.rose, :lunch).pixel_at(place)
  cells = places_of('%', day)
  expect (cells.sum(cell => cell.0) / cells.size - x).abs() <= 1
  expect (cells.sum(cell => cell.1) / cells.size - y / 2).abs() <= 1
}

// The keeper has touched a ball as it came within reach, and this many ticks have gone by.
fn day_after(command: keeper.Command, ticks: Int) -> Game {
  ball = Ball { ..straight, position: vec3(0.3, 5.9, 1.9), velocity: vec3(0.0, 0.7, -6.0) }
  var day = day_with(ball, 0)
  day.obey(command)
  for _ in 0..=ticks { day.advance() }
  day
}

test "a punched ball and its shadow are drawn where it really is" {
  day = day_after(:punch, 8)
  real = day.yard.shots[0].ball() else panic("it was caught")
  expect real.position.x > 3.0 and day.yard.shots[0].as_kicked.ball.is_live()
  for glyph in ['O', '%'] {
    expect places_of(glyph, day) == places_of(glyph, day_with(real, 0))
    expect not places_of(glyph, day).is_empty()
  }
}

test "a caught ball is drawn only in the keeper's hands" {
  day = day_after(:raise_hands, 4)
  expect day.yard.shots[0].as_kicked.ball.is_live() and places_of('%', day) == []
  expect places_of('O', day) == places_of('O', day_after(:raise_hands, 20))
  expect not places_of('O', day).is_empty()
}

test "a mark shows which way the spin will bend a ball" {
  expect spin_mark(straight) is none
  expect spin_mark(kicked(vec3(0.0, 0.1, 0.0))) == '<'
  expect spin_mark(kicked(vec3(0.0, -0.4, 0.0))) == '»'

  curling = day_with(kicked(vec3(0.0, 0.4, 0.0)), 10)
  expect places_of('«', curling)[0].0 < places_of('O', curling)[0].0
  dipping = day_with(kicked(vec3(-0.3, 0.0, 0.0)), 10)
  expect places_of('v', dipping)[0].1 > places_of('O', dipping)[0].1
}

test "play shows exactly the panes that are whole, in both looks" (broken: List<window.Pane>) {
  day = screens.day_with_broken(broken)
  for look in Look.all {
    expect screens.panes_in_scene(draw(72, 20, day, [], look), look) == screens.all_but(broken)
  }
}

test "play shows any one pane as broken" {
  (pane, look) = (window.Pane(each(0..window.pane_count)), each(Look.all))
  frame = draw(80, 22, screens.day_with_broken([pane]), [], look)
  expect screens.panes_in_scene(frame, look) == screens.all_but([pane])
}

// The pixels that are as bright as a shadow's rim, and of its hue.
fn rim_pixels(frame: tui.Frame) -> List<(Int, Int)> {
  var pixels = List<(Int, Int)>()
  for row, runs in frame.runs() {
    cells = runs.flat_map(run => run.text.char_list().map(_ => run.style))
    for column, style in cells {
      for half, color in [style.color, style.background] {
        is_rim = color is :rgb(red, green, blue) and red < 130 and min(green, blue) > 200
        if is_rim { pixels.push((column, 2 * row + half)) }
      }
    }
  }

  pixels
}

test "a shadow over a hole has a bright rim or its own character, and a hole has neither" {
  (columns, rows) = each((72, 20), (80, 22), (160, 48))
  rose = weeks.with_holes(19)
  place = window.middle_of(each(7, 10, 13, 16))
  ball = Ball { ..straight, position: vec3(place.x, place.y, each(3.0, 8.0, 13.0)) }
  var canvas = scenery.draw(columns, rows, rose, :lunch)
  expect rim_pixels(canvas.to_frame(:pixels)) == [] and not canvas.to_frame(:glyphs).text().has('%')

  draw_shadow(edit canvas, ball)
  (x, y) = canvas.pixel_at(place)
  rim = rim_pixels(canvas.to_frame(:pixels))
  for (right, down) in [(-1, -1), (-1, 1), (1, -1), (1, 1)] {
    expect rim.any(pixel => (pixel.0 - x) * right > 0 and (pixel.1 - y) * down > 0)
  }

  expect not rim.has((x, y)) and canvas.to_frame(:glyphs).text().lines()[y / 2][x] == '%'
}

import vectors { vec3 }
import ./camera { project }

fn glyph_at(place: cathedral.Vector) -> Char {
  paint_at(project(place), Window.new(), light_of(:lunch)).glyph
}

test "things are drawn where the balls find them" {
  expect glyph_at(vec3(0.0, 5.9, 0.0)) == '+'
  expect glyph_at(vec3(each(-5.0, 5.9), 5.0, cathedral.buttress_depth)) == 'H'
  expect glyph_at(vec3(cathedral.buttress_inner_x, 5.0, each(0.1, 3.9))) == ':'
  expect glyph_at(vec3(2.0, 0.0, 10.0)) == '_'
}

test "the whole window and the children's feet are in view, on any shape of screen" {
  (columns, rows) = each((60, 18), (80, 22), (60, 60), (200, 18))
  canvas = Picture.new(columns, rows, view)
  for place in [vec3(0.0, 9.8, 0.0), vec3(4.95, 0.0, children.yard_z), vec3(6.0, 5.0, 4.0)] {
    (x, y) = canvas.pixel_at(project(place))
    expect 0 <= x < columns and 0 <= y < 2 * rows
  }
}

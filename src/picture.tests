const red = paint(0xff0000, '#')

// A pixel is a meter across, and (0, 0) is in the middle.
fn small() -> Picture {
  Picture.new(6, 3, View { center: vec2(0.0, 0.0), width: 6.0, height: 4.0 })
}

fn Picture.glyph_rows(self) -> List<Text> {
  @to_frame(:glyphs).text().lines().map(line => line.pad_end(6))
}

test "a pixel's middle is in that pixel" (x: i8, y: i8) {
  expect small().pixel_at(small().point_at(x, y)) == (Int(x), Int(y))
}

test "a cell shows two pixels" {
  var picture = small()
  picture.dab(0, 0, red)
  picture.dab(0, 1, red, opacity: 0.2)
  expect picture.cell(0, 0, :pixels)
    == ('▀', tui.Style { color: :rgb(255, 0, 0), background: :rgb(51, 0, 0) })
  expect picture.cell(1, 0, :pixels).0 == ' '
}

test "a dark glyph is still legible" {
  var picture = small()
  picture.dab(0, 0, paint(0, '%'))
  expect picture.cell(0, 0, :glyphs)
    == ('%', tui.Style { color: :rgb(140, 140, 140), background: :black })
}

test "shapes are cut off at the picture's edge" {
  var picture = small()
  picture.box(vec2(1.0, 9.0), vec2(9.0, 1.0), red)
  picture.disc(vec2(-3.0, -3.0), 1.8, red)
  expect picture.glyph_rows() == ["    ##", "      ", "##    "]
}

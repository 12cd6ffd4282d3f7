// A picture in pixels, two to a character cell, that's addressed in meters on the wall.
import vectors { vec2 }
import extra/tui
import ./window { Point }

// Each channel runs from 0 to 255.
pub data Color { red: F64, green: F64, blue: F64 }
pub Color is vector

pub fn hex(rgb: u32) -> Color {
  Color { red: F64(rgb >> 16), green: F64((rgb >> 8) & 255), blue: F64(rgb & 255) }
}

pub fn Color.mix(self, other: Color, share: F64) -> Color { self + (other - self) * share }

// Lightens a dark color until it can be read on black.
fn Color.legible(self) -> Color {
  lift = max(140.0 - max(@red, max(@green, @blue)), 0.0)
  self + Color { red: lift, green: lift, blue: lift }
}

fn channel(level: F64) -> u8 { u8(level.round().to_int_clamped(0, 255)) }

pub fn Color.on_terminal(self) -> tui.Color { :rgb(channel(@red), channel(@green), channel(@blue)) }

// `glyph` stands in for the color on a terminal that has too few.
pub data Paint { color: Color, glyph: Char }

pub fn paint(rgb: u32, glyph: Char) -> Paint { Paint { color: hex(rgb), glyph } }

pub type Look = pixels | glyphs

// The part of the wall that a picture has to show.
pub data View { center: Point, width: F64, height: F64 }

// `scale` is in pixels to the meter. `cells` has the paint that was last put in each cell.
pub type Picture {
  pub readonly columns: Size,
  pub readonly rows: Size,
  pub readonly scale: F64,
  center: Point,
  pixels: List<Color>,
  cells: List<Paint>,
}

pub fn Picture.new(columns: Size, rows: Size, view: View) -> Picture {
  blank = paint(0, ' ')
  Picture {
    columns,
    rows,
    scale: min(F64(columns) / view.width, F64(2 * rows) / view.height),
    center: view.center,
    pixels: List.filled(2 * rows * columns, blank.color),
    cells: List.filled(rows * columns, blank),
  }
}

// Returns the middle of a pixel.
pub fn Picture.point_at(self, x: Int, y: Int) -> Point {
  @center + vec2(F64(x) + 0.5 - F64(@columns) / 2.0, F64(@rows) - F64(y) - 0.5) / @scale
}

// The pixel may be outside the picture.
pub fn Picture.pixel_at(self, point: Point) -> (Int, Int) {
  offset = (point - @center) * @scale
  x = (F64(@columns) / 2.0 + offset.x).floor()
  y = (F64(@rows) - offset.y).floor()
  (x.to_int() else panic("a point is finite"), y.to_int() else panic("a point is finite"))
}

// Returns how many pixels a length covers, which is at least one.
pub fn Picture.pixels_in(self, length: F64) -> Int {
  max((length * @scale).round().to_int() else panic("a length is finite"), 1)
}

// Anything outside the picture is left out. A cell takes the glyph only if it's mostly covered.
pub fn Picture.dab(edit self, x: Int, y: Int, paint: Paint, opacity: F64 = 1.0) {
  if not (0 <= x < @columns and 0 <= y < 2 * @rows) { return }
  edit pixel = @pixels[y * @columns + x]
  pixel = pixel.mix(paint.color, opacity)
  if opacity > 0.4 { @cells[y / 2 * @columns + x] = paint }
}

// Paints every pixel. Near `detail`, each is the average of several samples, so that fine lines
// survive on a small screen.
pub fn Picture.fill(edit self, detail: View, paint_at: fn(Point) -> Paint) {
  quarter = 0.25 / @scale
  for y in 0..2 * @rows {
    for x in 0..@columns {
      point = @point_at(x, y)
      offset = (point - detail.center).abs()
      var sample = paint_at(point)
      if @scale < 10.0 and offset.x < detail.width / 2.0 and offset.y < detail.height / 2.0 {
        for (right, up) in [(-1.0, -1.0), (-1.0, 1.0), (1.0, -1.0), (1.0, 1.0)] {
          sample.color += paint_at(point + vec2(right, up) * quarter).color
        }

        sample.color = sample.color / 5.0
      }

      @dab(x, y, sample)
    }
  }
}

// Paints in and around a circle. `cover_at` says how much of a pixel to cover, from how far its
// middle is inside the circle, in meters.
fn Picture.circle(
  edit self,
  center: Point,
  radius: F64,
  paint: Paint,
  opacity: F64,
  cover_at: fn(F64) -> F64,
) {
  (left, top) = @pixel_at(center + vec2(-radius, radius))
  (right, bottom) = @pixel_at(center + vec2(radius, -radius))
  for y in top - 1..=bottom + 1 {
    for x in left - 1..=right + 1 {
      cover = cover_at(radius - (@point_at(x, y) - center).length())
      if cover > 0.0 { @dab(x, y, paint, opacity * min(cover, 1.0)) }
    }
  }
}

// Draws a disc with a soft edge, so that its size and place can change by less than a pixel.
pub fn Picture.disc(edit self, center: Point, radius: F64, paint: Paint, opacity: F64 = 1.0) {
  scale = @scale
  @circle(center, radius, paint, opacity, inset => inset * scale + 0.5)
}

// Draws a circle whose line is about a pixel wide, at any scale.
pub fn Picture.ring(edit self, center: Point, radius: F64, paint: Paint, opacity: F64) {
  scale = @scale
  @circle(center, radius, paint, opacity, inset => 1.5 - 2.0 * inset.abs() * scale)
}

// Fills the box between two corners.
pub fn Picture.box(
  edit self,
  top_left: Point,
  bottom_right: Point,
  paint: Paint,
  opacity: F64 = 1.0,
) {
  (left, top) = @pixel_at(top_left)
  size = (bottom_right - top_left).abs()
  for y in top..top + @pixels_in(size.y) {
    for x in left..left + @pixels_in(size.x) { @dab(x, y, paint, opacity) }
  }
}

fn Picture.cell(self, column: Size, row: Size, look: Look) -> (Char, tui.Style) {
  if look is :glyphs {
    last = @cells[row * @columns + column]
    return (last.glyph, tui.Style { color: last.color.legible().on_terminal(), background: :black })
  }

  upper = @pixels[2 * row * @columns + column].on_terminal()
  lower = @pixels[(2 * row + 1) * @columns + column].on_terminal()
  (if upper == lower { ' ' } else { '▀' }, tui.Style { color: upper, background: lower })
}

pub fn Picture.to_frame(self, look: Look) -> tui.Frame {
  var frame = tui.Frame.new((@columns, @rows))
  for row in 0..@rows {
    for column in 0..@columns {
      (glyph, style) = @cell(column, row, look)
      frame.put(column, row, "{glyph}", style)
    }
  }

  frame
}

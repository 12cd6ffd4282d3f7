// The cathedral and its yard.
import vectors { vec2 }
import ./camera
import ./cathedral
import ./children { Period }
import ./picture { Color, Paint, Picture, View, hex, paint }
import ./stained_glass { grain }
import ./window { Point, Window }

const view = View { center: camera.center, width: camera.width, height: camera.height }

data Light { stone: Color, high_sky: Color, low_sky: Color }

table light_of(period: Period) -> Light {
  :morning      => Light { stone: hex(0x968c7c), high_sky: hex(0x6c9cd0), low_sky: hex(0xc4d8e0) }
  :lunch        => Light { stone: hex(0xa08e70), high_sky: hex(0x4484d8), low_sky: hex(0x98c8f0) }
  :after_school => Light { stone: hex(0xa48060), high_sky: hex(0x5c5ca0), low_sky: hex(0xf4a870) }
}

// Courses of blocks, each a slightly different shade.
fn masonry(point: Point, stone: Color) -> Color {
  course = (point.y / 0.54).floor()
  stone * (0.95 + 0.04 * (3.0 * grain(vec2(point.x / 1.4 + course / 2.0, course))).floor())
}

// How far inside a pointed arch a point is. `offset` is from the middle of the arch's spring line.
fn arch_inset(offset: Point, half_width: F64) -> F64 {
  1.6 * half_width - vec2(offset.x.abs() + 0.6 * half_width, max(offset.y, 0.0)).length()
}

fn wall(point: Point, stone: Color) -> Paint {
  door = arch_inset(point - vec2(0.0, 0.2), 1.1)
  if door > 0.3 { return paint(0x4c2c1c, '#') }
  if door > 0.0 { return Paint { color: stone * 0.75, glyph: ' ' } }
  if point.x.abs() < cathedral.buttress_outer_x {
    return Paint { color: masonry(point, stone), glyph: ' ' }
  }

  // The aisles have a blind arcade, with no glass in it.
  if point.y > cathedral.roof_height(point.x) - 0.5 { return paint(0x48505c, '~') }
  niche = arch_inset(vec2((point.x.abs() - 7.3).floor_mod(1.9) - 0.95, point.y - 2.0), 0.55)
  shade = if niche > 0.0 and point.y > 0.7 { 0.62 } else { 0.86 }
  Paint { color: masonry(point, stone) * shade, glyph: ' ' }
}

fn paint_at(point: Point, rose: Window, light: Light) -> Paint {
  front = camera.in_front(point, cathedral.buttress_depth)
  if front.y >= 0.0 and cathedral.buttress_inner_x < front.x.abs() < cathedral.buttress_outer_x {
    is_ledge = front.y.floor_mod(2.4) > 2.15
    return Paint { color: light.stone * (if is_ledge { 0.9 } else { 1.17 }), glyph: 'H' }
  }

  if point.y < 0.0 { return Paint { color: hex(0x4c5058), glyph: '_' } }
  if point.x.abs() > cathedral.buttress_inner_x >= front.x.abs() {
    return Paint { color: light.stone * 0.62, glyph: ':' }
  }

  if point.y > cathedral.roof_height(point.x) {
    height = ((point.y - 3.0) / 8.0).clamp(0.0, 1.0)
    return Paint { color: light.low_sky.mix(light.high_sky, height), glyph: ' ' }
  }

  stained_glass.by_day(point, rose) else wall(point, light.stone)
}

pub fn draw(columns: Size, rows: Size, rose: Window, period: Period) -> Picture {
  var canvas = Picture.new(columns, rows, view)
  light = light_of(period)
  canvas.fill(stained_glass.bounds, point => paint_at(point, rose, light))
  canvas
}

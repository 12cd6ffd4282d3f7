// How the rose window looks.
import vectors { vec2 }
import ./picture { Color, Paint, Picture, View, hex, paint }
import ./window { Glass, Pane, Point, Window }

const frame_width = 0.4
const diameter = 2.0 * (window.radius + frame_width)
pub const bounds = View { center: window.center, width: diameter, height: diameter }

// This is light enough for a ball's shadow to show on it.
const hole = hex(0x403c4c)

// A pane's main color, and that of the medallion in its middle.
pub fn colors_of(pane: Pane) -> (Color, Color) {
  if pane == 0 { return (hex(0xf0b030), hex(0xffe27a)) }
  if pane <= 6 { return (hex(0xd42a44), hex(0xff7a5c)) }
  match pane % 4 {
    0 => (hex(0x1c9e62), hex(0x86dc70))
    2 => (hex(0x8c46d2), hex(0xdc8cf0))
    else => (hex(0x2a5ce0), hex(0x58b4ff))
  }
}

// Returns a number from 0 to 1 that looks random, and is the same all over one square of a grid.
pub fn grain(point: Point) -> F64 {
  ((point.x.floor() * 12.9898 + point.y.floor() * 78.233).sin() * 43758.5453).floor_mod(1.0)
}

// A broken pane is a dark hole, with a few shards left around its edge.
fn glass_paint(glass: Glass, point: Point, rose: Window, light: F64, gloom: Color) -> Paint {
  claim result.glyph == if rose.is_whole(glass.pane) { '+' } else { ' ' }

  (ground, medallion) = colors_of(glass.pane)
  piece = grain(vec2(point.x + point.y, point.x - point.y) * 2.6)
  if rose.is_whole(glass.pane) {
    is_lead = glass.inset < 0.05 or 0.34 < glass.inset < 0.38
    color = if is_lead { ground * 0.5 } else if glass.inset >= 0.38 { medallion } else { ground }
    return Paint { color: color * (light * (0.88 + 0.2 * piece)), glyph: '+' }
  }

  is_shard = glass.inset < 0.4 * (piece - 0.55)
  Paint { color: if is_shard { ground * 0.55 } else { gloom }, glyph: ' ' }
}

// The window by day, as the children see it. Returns none outside its frame.
pub fn by_day(point: Point, rose: Window) -> Paint? {
  if window.glass_at(point) is some(glass) { return glass_paint(glass, point, rose, 0.88, hole) }
  past_glass = (point - window.center).length() - window.radius
  if past_glass < 0.15 { return paint(0xb8a688, '.') }
  if past_glass < frame_width { paint(0x6a5a48, ':') } else { none }
}

pub const night = hex(0x14101e)

fn by_night(point: Point, rose: Window) -> Paint {
  if window.glass_at(point) is some(glass) { return glass_paint(glass, point, rose, 1.1, night) }
  past_glass = (point - window.center).length() - window.radius
  if past_glass < 0.12 { return paint(0x463c48, '.') }
  if past_glass < frame_width { paint(0x302836, '.') } else { Paint { color: night, glyph: ' ' } }
}

// The window alone, at dusk, with the candles lit behind it.
pub fn portrait(columns: Size, rows: Size, rose: Window) -> Picture {
  var canvas = Picture.new(columns, rows, bounds)
  canvas.fill(bounds, point => by_night(point, rose))
  canvas
}

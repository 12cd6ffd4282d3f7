// The rose window: where its panes are, and which of them are still whole.
//
// Lengths are in meters. On the wall, x runs right from the window's axis and y up from the ground.
import json { Json }
import math { pi, tau }
import vectors { vec2 }

pub type Point = vectors.Vec2<F64>

pub const center: Point = vec2(0.0, 5.9)
pub const radius = 3.9
pub const pane_count = 19

// Pane 0 is the eye in the middle. Six petals surround it, and twelve lights surround those.
pub type Pane = Int where 0 <= it < pane_count

const eye_radius = 0.72
const half_mullion = 0.12

// A ring of panes. Each is a wedge that starts at `inner_radius` and ends in a round head, whose
// center is `head_distance` from the window's.
data Ring { first: Pane, count: Int, inner_radius: F64, head_distance: F64 }

const petals = Ring { first: 1, count: 6, inner_radius: 0.95, head_distance: 1.62 }
const lights = Ring { first: 7, count: 12, inner_radius: 2.45, head_distance: 3.18 }

// A place on a pane. `inset` is its distance from the nearest stone.
pub data Glass { pane: Pane, inset: F64 }

fn Ring.glass_at(self, offset: Point) -> Glass? {
  half_angle = pi / F64(@count)
  clockwise = offset.x.atan2(offset.y).floor_mod(tau)
  wedge = (clockwise / (2.0 * half_angle)).round()
  off_axis = (clockwise - wedge * 2.0 * half_angle).abs()

  distance = offset.length()
  past_head = vec2(distance * off_axis.cos() - @head_distance, distance * off_axis.sin())
  to_mullion = if past_head.x > 0.0 {
    @head_distance * half_angle.sin() - past_head.length()
  } else {
    distance * (half_angle - off_axis).sin()
  }

  inset = min(to_mullion - half_mullion, distance - @inner_radius)
  if inset <= 0.0 { return none }
  index = wedge.to_int(0, @count) else panic("an angle is at most a whole turn")
  Glass { pane: @first + index % @count, inset }
}

// Returns none for stone, which includes the tracery between the panes. Both the balls and the
// pictures use this, so what looks like glass is glass.
pub fn glass_at(point: Point) -> Glass? {
  offset = point - center
  distance = offset.length()
  if distance < eye_radius { return Glass { pane: 0, inset: eye_radius - distance } }
  if distance < lights.inner_radius { return petals.glass_at(offset) }
  if distance < radius { lights.glass_at(offset) } else { none }
}

fn ring_of(pane: Pane) -> Ring? {
  if pane >= lights.first { lights } else if pane >= petals.first { petals } else { none }
}

pub fn middle_of(pane: Pane) -> Point {
  ring = ring_of(pane) else return center
  clockwise = tau * F64(pane - ring.first) / F64(ring.count)
  center + vec2(clockwise.sin(), clockwise.cos()) * ring.head_distance
}

pub fn name_of(pane: Pane) -> Text {
  ring = ring_of(pane) else return "the center"
  hour = (pane - ring.first) * 12 / ring.count
  side = if ring == lights { "outer" } else { "inner" }
  "{side}, at {if hour == 0 { 12 } else { hour }} o'clock"
}

pub type Window { whole: [Bool; pane_count] }
pub Window is Json

pub fn Window.new() -> Window {
  claim every pane in 0..pane_count { result.is_whole(pane) }

  Window { whole: [true; pane_count] }
}

pub fn Window.is_whole(self, pane: Pane) -> Bool { @whole[pane] }

pub fn Window.whole_count(self) -> Int { @whole.count(is_whole => is_whole) }

// Whether every hole in `other` is a hole in this window too.
pub spec fn Window.is_part_of(self, other: Window) -> Bool {
  every pane in 0..pane_count {
    if @is_whole(pane) { other.is_whole(pane) }
  }
}

// Returns whether the pane broke. A ball goes straight through one that's already broken.
pub fn Window.strike(edit self, pane: Pane) -> Bool {
  claim result == (old self).is_whole(pane)
  claim @whole_count() == (old self).whole_count() - if result { 1 } else { 0 }
  claim every other in 0..pane_count {
    @is_whole(other) == ((old self).is_whole(other) and other != pane)
  }

  replace(edit @whole[pane], false)
}

pub fn Window.glaze(edit self, hole: Pane) {
  proved require not @is_whole(hole)
  claim @whole_count() == (old self).whole_count() + 1
  claim every pane in 0..pane_count {
    @is_whole(pane) == ((old self).is_whole(pane) or pane == hole)
  }

  @whole[hole] = true
}

// Returns the first hole after a pane, or before it if `step` is -1, wrapping round.
pub fn Window.next_hole(self, from: Pane, step: Int) -> Pane? {
  require step == 1 or step == -1
  claim (result is none) == (@whole_count() == pane_count)
  claim if result is some(hole) { not @is_whole(hole) }

  for distance in 1..=pane_count {
    pane = (from + step * distance).floor_mod(pane_count)
    if not @is_whole(pane) { return pane }
  }

  none
}

pub fn Window.first_hole(self) -> Pane? { @next_hole(pane_count - 1, 1) }

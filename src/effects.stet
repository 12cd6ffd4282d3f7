// Dust, sparks and falling glass. Each is drawn from a piece of news and its age alone.
import math { tau }
import vectors { vec2, vec3 }
import ./camera { project }
import ./children
import ./flight
import ./news { News }
import ./picture { Paint, Picture, paint }
import ./stained_glass
import ./window { Pane, Point }

// A ring of specks that spreads to `radius` and fades, as `progress` goes from 0 to 1.
fn burst(edit canvas: Picture, center: Point, radius: F64, speck: Paint, progress: F64) {
  if progress >= 1.0 { return }
  for index in 0..12 {
    angle = tau * F64(index) / 12.0
    offset = vec2(angle.cos(), angle.sin()) * (radius * (0.4 + 0.6 * progress))
    canvas.disc(center + offset, 0.13, speck, 1.0 - progress * progress)
  }
}

fn shards(edit canvas: Picture, center: Point, pane: Pane, seconds: F64) {
  burst(edit canvas, center, 1.4, paint(0xffffff, '*'), seconds / 0.25)
  (ground, medallion) = stained_glass.colors_of(pane)
  for index in 0..22 {
    (across, up) = (F64(index), F64(pane + 1))
    toss = vec2(stained_glass.grain(vec2(across, up)), stained_glass.grain(vec2(across, -up)))
    place =
      center + (toss - vec2(0.5, 0.3)) * (0.6 + 4.5 * seconds) - vec2(0.0, 4.9 * seconds * seconds)
    color = if index % 2 == 0 { ground } else { medallion }
    if place.y > 0.0 {
      canvas.disc(place, 0.13, Paint { color: color * 1.2, glyph: '*' })
    }
  }
}

fn lob(edit canvas: Picture, item: News, progress: F64) {
  if progress >= 1.0 { return }
  arc = vec3(0.0, 5.0 * progress * (1.0 - progress), 0.0)
  place = item.place.mix(vec3(0.0, 0.2, children.yard_z), progress) + arc
  canvas.disc(project(place), 0.3 + 0.25 * progress, paint(0xd0d0d0, 'o'), 0.5)
}

pub fn draw(edit canvas: Picture, item: News, tick: Int) {
  seconds = F64(tick - item.tick) / F64(flight.ticks_per_second)
  center = project(item.place)
  match item.event {
    :hit_stone => burst(edit canvas, center, 0.8, paint(0xe8dcc0, '*'), seconds / 0.3)
    :caught | :punched => burst(edit canvas, center, 1.5, paint(0xfff04c, '*'), seconds / 0.25)
    :thrown_back => lob(edit canvas, item, seconds / 0.9)
    :shattered(pane, _) | :own_goal(pane) => shards(edit canvas, center, pane, seconds)
    :saved(_) => burst(edit canvas, center, 1.3, paint(0x80ff90, '*'), seconds / 0.7)
    :needless | :left => {}
  }
}

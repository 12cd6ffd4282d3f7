// Everything that moves, drawn over the scenery from the back to the front.
import vectors { vec2, vec3 }
import extra/tui
import ./camera { project }
import ./cathedral
import ./children { Child }
import ./effects
import ./flight { Ball }
import ./game { Game }
import ./keeper { Keeper, meters }
import ./news { News }
import ./picture { Look, Picture, paint }
import ./scenery
import ./sprites { Gait, Outfit }

const caretaker = Outfit { hair: 0x30302c, face: 0xffd0a8, shirt: 0xff8410, legs: 0xe8e0c8 }

table outfit_of(child: Child) -> Outfit {
  :pip     => Outfit { hair: 0xd06c24, face: 0xf8d0b0, shirt: 0x40c860, legs: 0x20242c }
  :marta   => Outfit { hair: 0x40240c, face: 0xe0ac80, shirt: 0xf04868, legs: 0x20242c }
  :big_tom => Outfit { hair: 0xf0d060, face: 0xf8d0b0, shirt: 0x4890ff, legs: 0x20242c }
  :yusuf   => Outfit { hair: 0x181414, face: 0xb88050, shirt: 0xf0e040, legs: 0x20242c }
  :odile   => Outfit { hair: 0x181414, face: 0x8c5834, shirt: 0xc878f8, legs: 0x20242c }
}

// A ball's radius on the screen, in meters. It shrinks faster than a real one would as it flies
// away, since a terminal has few pixels to show that with.
fn apparent_radius(z: F64) -> F64 { 0.27 + 0.032 * z }

fn draw_scaffolding(edit canvas: Picture) {
  end = meters(keeper.plank_end) + 0.4
  for x in [-end, end] {
    foot = project(vec3(x, 0.0, keeper.scaffold_z))
    canvas.box(vec2(foot.x, 8.8), foot, paint(0xc0c8d0, '|'))
  }

  for plank in 0..keeper.plank_count {
    right = project(vec3(end, meters(keeper.plank_height(plank)), keeper.scaffold_z))
    canvas.box(vec2(-right.x, right.y), right - vec2(0.0, 0.16), paint(0x7c4c20, '='))
  }
}

// The sun is low behind the children, so a shadow marks the ball's true place against the wall. It
// sharpens as the ball comes in. A hole is a dark disc too, so a shadow has a bright rim.
fn draw_shadow(edit canvas: Picture, ball: Ball) {
  place = ball.position
  if place.y > cathedral.roof_height(place.x) { return }
  nearness = max(1.0 - place.z / children.yard_z, 0.0)
  opacity = if ball.is_incoming() { 0.55 + 0.4 * nearness } else { 0.25 }
  radius = 0.75 - 0.3 * nearness
  canvas.disc(place.xy(), radius, paint(0x040210, '%'), opacity)
  canvas.ring(place.xy(), radius, paint(0x60ffff, '%'), if ball.is_incoming() { 1.0 } else { 0.25 })
}

// A ball that's on its way out is dull, so that the eye goes to the others.
fn draw_ball(edit canvas: Picture, ball: Ball, tick: Int) {
  center = project(ball.position)
  radius = apparent_radius(ball.position.z)
  if not ball.is_incoming() {
    return canvas.disc(center, radius, paint(0xd0d0d0, 'o'), 0.5)
  }

  canvas.disc(center, radius + 0.7 / canvas.scale, paint(0, ' '), 0.4)
  canvas.disc(center, radius, paint(0xffffff, 'O'))

  // A patch rolls across the ball, the way that the spin will take it.
  swerve = ball.swerve().xy()
  roll = (F64(tick) / 7.0).floor_mod(1.0) - 0.5
  patch = center + swerve.normalize_or_zero() * (1.3 * radius * roll)
  canvas.disc(patch, 0.3 * radius, paint(0x303040, 'O'), 0.7)
}

fn draw_keeper(edit canvas: Picture, man: Keeper, tick: Int) {
  is_moving = man.x != man.goal_x or man.y != keeper.plank_height(man.plank)
  sprite = sprites.keeper_sprite(man.pose, is_moving and tick / 3 % 2 == 0)
  sprites.draw(edit canvas, sprite, caretaker, project(man.feet()), man.facing)
}

fn gait_of(child: Child, day: Game) -> Gait {
  if day.kicks.any(kick => kick.child == child and -3 <= day.tick - kick.tick < 9) {
    return :kicking
  }

  if (day.tick + 4 * Int(child)) / 7 % 2 == 0 { :standing } else { :jogging }
}

// The next ball is passed across the yard to whoever will kick it.
fn draw_pass(edit canvas: Picture, day: Game) {
  kick = day.next_kick() else return
  wait = kick.tick - day.tick
  if wait > 30 { return }
  passer = if kick.child is :big_tom { Child.pip } else { :big_tom }
  place = kick.ball.position.mix(passer.place(kick.tick - 30), (F64(wait) / 30.0).powi(2))
  canvas.disc(project(place) + vec2(0.0, 0.3), 0.5, paint(0xd8d8d8, 'o'))
}

fn draw_children(edit canvas: Picture, day: Game) {
  for child in Child.all {
    sprite = sprites.child_sprite(gait_of(child, day))
    facing: keeper.Side = if child.home_x > 0.0 { :left } else { :right }
    feet = project(child.place(day.tick))
    sprites.draw(edit canvas, sprite, outfit_of(child), feet, facing, :whole_pixels)
  }
}

// Returns an arrow for the way that a ball's spin is bending it, doubled if that's strong.
fn spin_mark(ball: Ball) -> Char? {
  swerve = ball.swerve()
  if max(swerve.x.abs(), swerve.y.abs()) < 0.3 { return none }
  if swerve.y.abs() > swerve.x.abs() {
    return if swerve.y < 0.0 { 'v' } else { '^' }
  }

  if swerve.x < 0.0 {
    return if swerve.x < -1.6 { '«' } else { '<' }
  }

  if swerve.x > 1.6 { '»' } else { '>' }
}

// The mark goes just outside the ball, on the side that it's bending toward.
fn put_spin_mark(edit frame: tui.Frame, canvas: Picture, ball: Ball) {
  mark = spin_mark(ball) else return
  distance = apparent_radius(ball.position.z) + 1.6 / canvas.scale
  toward = ball.swerve().xy().normalize_or_zero()
  (x, y) = canvas.pixel_at(project(ball.position) + toward * distance)
  style = tui.Style { color: :rgb(255, 255, 255), background: :rgb(32, 28, 44), bold: true }
  frame.put(x, y.floor_div(2), "{mark}", style)
}

pub fn draw(columns: Size, rows: Size, day: Game, recent: [News], look: Look) -> tui.Frame {
  var canvas = scenery.draw(columns, rows, day.yard.rose, day.period())
  balls = day.yard.shots
    .filter_map(each => each.ball())
    .filter(ball => ball.is_live() and ball.position.z <= children.yard_z)
    .sorted_by(ball => ball.position.z)

  draw_scaffolding(edit canvas)
  for ball in balls { draw_shadow(edit canvas, ball) }
  draw_keeper(edit canvas, day.keeper, day.tick)
  for item in recent { effects.draw(edit canvas, item, day.tick) }
  draw_children(edit canvas, day)
  draw_pass(edit canvas, day)
  for ball in balls { draw_ball(edit canvas, ball, day.tick) }

  var frame = canvas.to_frame(look)
  for ball in balls.filter(ball => ball.is_incoming()) { put_spin_mark(edit frame, canvas, ball) }
  frame
}

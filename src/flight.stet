// How a ball flies. Nothing here knows where the keeper is, or which panes are broken.
import vectors { vec3 }
import ./cathedral { Vector }
import ./window { Pane }

pub const ticks_per_second = 30
const tick_seconds = 1.0 / F64(ticks_per_second)

// This is less than the Earth's, so that there's time to read a shot.
const gravity = 3.2

// The shares of its speed into a surface, and of its spin, that a ball keeps when it bounces.
const stone_bounce = 0.85
const ground_bounce = 0.75
const spin_kept = 0.5

// What a ball met in its latest tick. Its flight ends at a pane, or when it goes out of play.
pub type Contact = air | ground | buttress | wall | pane(Pane) | out_of_play

// Spin is in radians of turn per second: a positive y curls a shot left, and a negative x dips it.
pub data Ball {
  position: Vector,
  velocity: Vector,
  spin: Vector,
  contact: Contact = :air,
  has_bounced: Bool = false,
}

pub fn Ball.is_live(self) -> Bool {
  claim result == (@contact is :air | :ground | :buttress | :wall)

  @contact is not :pane(_) | :out_of_play
}

pub fn Ball.is_incoming(self) -> Bool { @is_live() and @velocity.z < 0.0 }

// The acceleration that the ball's spin gives it.
pub fn Ball.swerve(self) -> Vector { @spin.cross(@velocity) }

// Returns the ball a tick later, as if there were nothing to hit.
pub fn Ball.drifted(self) -> Ball {
  velocity = @velocity + (@swerve() - vec3(0.0, gravity, 0.0)) * tick_seconds
  position = @position + (@velocity + velocity) * (tick_seconds / 2.0)
  Ball { ..self, position, velocity, contact: :air }
}

// `scale` multiplies each part of the velocity.
fn Ball.bounced(self, contact: Contact, position: Vector, scale: Vector) -> Ball {
  Ball {
    position,
    velocity: @velocity * scale,
    spin: @spin * spin_kept,
    contact,
    has_bounced: true,
  }
}

fn Ball.off_buttress(self, from: Vector) -> Ball {
  if from.z >= cathedral.buttress_depth {
    @bounced(:buttress, Vector { ..@position, z: from.z }, vec3(1.0, 1.0, -stone_bounce))
  } else {
    @bounced(:buttress, Vector { ..@position, x: from.x }, vec3(-stone_bounce, 1.0, 1.0))
  }
}

fn Ball.at_wall(self, from: Vector) -> Ball {
  position = Vector { ..from.mix(@position, from.z / (from.z - @position.z)), z: 0.0 }
  if window.glass_at(position.xy()) is some(glass) {
    Ball { ..self, position, contact: :pane(glass.pane) }
  } else if position.y > cathedral.roof_height(position.x) {
    Ball { ..self, position, contact: :out_of_play }
  } else {
    @bounced(:wall, position, vec3(1.0, 1.0, -stone_bounce))
  }
}

// A shot may skip off the yard once on its way in. Any other ball that lands is out of play.
fn Ball.on_ground(self) -> Ball {
  position = Vector { ..@position, y: 0.0 }
  if @is_incoming() and not @has_bounced {
    @bounced(:ground, position, vec3(1.0, -ground_bounce, 1.0))
  } else {
    Ball { ..self, position, contact: :out_of_play }
  }
}

// Returns the ball a tick later.
pub fn Ball.next(self) -> Ball {
  claim if not @is_live() { identical(result, self) }
  claim if @is_live() and result.contact is :air { identical(result, @drifted()) }

  // A ball reaches a pane only on the wall, where that pane is, and it never bounces off glass.
  claim if @is_live() and result.contact is :pane(pane) {
    result.position.z == 0.0 and window.glass_at(result.position.xy())?.pane == pane
  }

  claim if result.contact is :wall { window.glass_at(result.position.xy()) is none }

  // No ball gets past the wall, or leaves play there, without hitting any pane that's in its way.
  claim if @is_live()
      and @drifted().position.z < 0.0
      and not cathedral.is_in_buttress(@drifted().position) {
    result.position.z == 0.0
      and (result.contact is :pane(_)) == (window.glass_at(result.position.xy()) is not none)
  }

  if not @is_live() { return self }
  var ball = @drifted()
  if cathedral.is_in_buttress(ball.position) { ball = ball.off_buttress(@position) }
  if ball.position.z < 0.0 { return ball.at_wall(@position) }
  if ball.position.y < 0.0 { ball.on_ground() } else { ball }
}

// Returns the ball at each tick, from this one to the end of its flight.
pub fn Ball.path(self) -> List<Ball> {
  var ball = self, path: List<Ball> = [self]
  while ball.is_live() {
    ball = ball.next()
    path.push(ball)
  }

  path
}

pub spec fn flown(launch: Ball, ticks: Int) -> Ball {
  if ticks <= 0 { launch } else { flown(launch, ticks - 1).next() }
}

// A ball that's been kicked or punched, and not touched since.
pub type Flight { pub readonly launch: Ball, pub readonly ticks: Size, pub readonly ball: Ball }
  // The ball is always where its launch alone would put it.
  claim identical(@ball, flown(@launch, @ticks))

pub fn Flight.new(launch: Ball) -> Flight {
  claim identical(result.launch, launch) and result.ticks == 0

  Flight { launch, ticks: 0, ball: launch }
}

// Moves the ball on by a tick, and returns the pane that it has just reached, if any.
pub fn Flight.advance(edit self) -> Pane? {
  claim identical(@launch, old @launch) and identical(@ball, (old @ball).next())
  claim result == if (old @ball).is_live() and @ball.contact is :pane(pane) { pane } else { none }

  if not @ball.is_live() { return none }
  self = Flight { launch: @launch, ticks: @ticks + 1, ball: @ball.next() }
  if @ball.contact is :pane(pane) { pane } else { none }
}

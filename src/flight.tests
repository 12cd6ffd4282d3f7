const no_spin: Vector = vec3(0.0, 0.0, 0.0)

// With no spin, this reaches the wall after two seconds, at the given place.
fn shot_at(x: F64, y: F64, spin: Vector = no_spin) -> Ball {
  Ball { position: vec3(0.0, 0.0, 14.0), velocity: vec3(x / 2.0, y / 2.0 + gravity, -7.0), spin }
}

fn contacts(ball: Ball) -> List<Contact> {
  ball.path().map(later => later.contact).filter(contact => contact is not :air)
}

fn arrival(ball: Ball) -> Vector {
  (ball.path().first_where(later => later.position.z == 0.0) else panic("it fell short")).position
}

test "a ball with no spin follows a parabola" {
  expect (arrival(shot_at(1.0, 5.0)) - vec3(1.0, 5.0, 0.0)).length() < 0.001
  expect contacts(shot_at(0.0, 5.9)) == [:pane(0)]
}

test "spin curls a ball to either side, or dips it" {
  expect arrival(shot_at(0.0, 6.0, vec3(0.0, 0.2, 0.0))).x < -2.0
  expect arrival(shot_at(0.0, 6.0, vec3(0.0, -0.2, 0.0))).x > 2.0
  expect arrival(shot_at(0.0, 6.0, vec3(-0.2, 0.0, 0.0))).y < 4.0
}

test "a ball bounces off the wall and the tracery, and is out of play when it lands" {
  expect contacts(shot_at(0.0, 1.0)) == [:wall, :out_of_play]
  expect contacts(shot_at(1.6, 5.9)) == [:wall, :out_of_play]
}

test "a buttress turns a ball back from its front, and toward the glass from its side" {
  expect contacts(shot_at(7.6, 5.9)) == [:buttress, :out_of_play]
  expect contacts(shot_at(6.5, 5.9)) == [:buttress, :pane(10)]
}

test "a ball can skip off the yard, or clear an aisle's roof" {
  expect contacts(shot_at(0.0, -2.0)) == [:ground, :wall, :out_of_play]
  expect contacts(shot_at(12.0, 8.0)) == [:out_of_play]
}

test "a bounce turns a ball from the surface, and takes some of its speed and half of its spin" {
  (position, velocity, contact, scale) = each(
    (vec3(0.0, 1.0, 0.1), vec3(1.0, 2.0, -6.0), Contact.wall, vec3(1.0, 1.0, -0.85)),
    (vec3(-5.5, 5.0, 4.1), vec3(1.0, 2.0, -6.0), Contact.buttress, vec3(1.0, 1.0, -0.85)),
    (vec3(-4.8, 5.0, 2.0), vec3(-6.0, 2.0, -1.0), Contact.buttress, vec3(-0.85, 1.0, 1.0)),
    (vec3(6.1, 5.0, 2.0), vec3(-6.0, 2.0, -1.0), Contact.buttress, vec3(-0.85, 1.0, 1.0)),
    (vec3(0.0, 0.1, 8.0), vec3(1.0, -6.0, -2.0), Contact.ground, vec3(1.0, -0.75, 1.0)),
  )
  ball = Ball { position, velocity, spin: vec3(-0.2, 0.4, 0.1) }
  after = ball.next()
  expect after.contact == contact and after.spin == vec3(-0.1, 0.2, 0.05)
  expect after.velocity == ball.drifted().velocity * scale
}

test "only a ball that's on its way in, and hasn't bounced, skips off the yard" {
  falling = Ball { position: vec3(0.0, 0.1, 8.0), velocity: vec3(0.0, -6.0, -2.0), spin: no_spin }
  expect Ball { ..falling, has_bounced: true }.next().contact is :out_of_play
  expect Ball { ..falling, velocity: vec3(0.0, -6.0, 2.0) }.next().contact is :out_of_play
  expect contacts(falling) == [:ground, :out_of_play]
}

test "a ball hits what's at the place where it crosses the wall, however far a tick takes it" {
  // In one tick it goes from in front of the eye to behind a petal, and crosses at the tracery.
  ball = Ball { position: vec3(0.0, 6.5, 0.1), velocity: vec3(0.0, 15.0, -6.0), spin: no_spin }
  expect ball.next().contact is :wall
  expect Ball { ..ball, position: vec3(0.0, 6.5, 0.02) }.next().contact == :pane(0)
  expect Ball { ..ball, position: vec3(0.0, 6.5, 0.19) }.next().contact == :pane(1)
}

// A slow model of free flight, in steps a hundred times as short.
fn modeled(kick: Ball, ticks: Int) -> Vector {
  var place = kick.position, speed = kick.velocity
  (spin, seconds) = (kick.spin, 1.0 / 3000.0)
  for _ in 0..100 * ticks {
    place += speed * seconds
    speed += vec3(
      spin.y * speed.z - spin.z * speed.y,
      spin.z * speed.x - spin.x * speed.z - 3.2,
      spin.x * speed.y - spin.y * speed.x,
    ) * seconds
  }

  place
}

test "a second of free flight agrees with a slow model, and keeps its spin" (x: i8, y: i8, z: i8) {
  kick = shot_at(1.0, 6.0, vec3(F64(x), F64(y), F64(z)) / 300.0)
  ball = kick.path()[30]
  expect (ball.position - modeled(kick, 30)).length() < 0.1 and ball.spin == kick.spin
}

test "a flight reports its pane once, and then stays there" {
  var flight = Flight.new(shot_at(0.0, 5.9)), reached = List<Pane>()
  for _ in 0..100 {
    if flight.advance() is some(pane) { reached.push(pane) }
  }

  expect reached == [0] and flight.ball.position.z == 0.0
}

test "a ball never enters the stonework, and its flight ends" (x: i8, y: i8, curl: i8, dip: u8) {
  spin = vec3(F64(dip) / -800.0, F64(curl) / 250.0, 0.0)
  path = shot_at(F64(x) / 10.0, F64(y) / 10.0, spin).path()
  expect path.size < 10 * ticks_per_second
  expect path.all(ball => ball.position.z >= 0.0 and not cathedral.is_in_buttress(ball.position))
}

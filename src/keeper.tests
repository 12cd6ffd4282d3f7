fn after(commands: [Command], ticks: Int = 0) -> Keeper {
  var keeper = Keeper.new()
  for command in commands { keeper.obey(command) }
  keeper.wait(ticks)
  keeper
}

fn Keeper.wait(edit self, ticks: Int) {
  for _ in 0..ticks { @advance() }
}

fn incoming(x: F64, y: F64 = 5.9, z: F64 = 1.7) -> Ball {
  Ball { position: vec3(x, y, z), velocity: vec3(0.0, 0.0, -6.0), spin: vec3(0.0, 0.2, 0.0) }
}

fn meeting(commands: [Command], ball: Ball, ticks: Int = 0) -> Touch? {
  var keeper = after(commands, ticks)
  keeper.meet(ball)
}

test "a key runs one stride, and a held key runs to the end of the plank" {
  expect after([:run(:left)], 3).x == -48 and after([:run(:left)], 30).x == -96
  var keeper = Keeper.new()
  for _ in 0..60 {
    keeper.obey(:run(:right))
    keeper.advance()
  }

  expect keeper.x == 420
}

test "he climbs as far as the top and bottom planks" {
  expect after([:climb_up], 5).y == 560
  expect after([:climb_up, :climb_up], 30).y == 720
  expect after([:climb_down, :climb_down], 30).y == 200
}

test "a dive goes the way he faces, and leaves him lying for a moment" {
  var keeper = after([:run(:left), :dive], 10)
  expect keeper.x == -320 and keeper.pose is :sprawled
  keeper.obey(:run(:right))
  keeper.wait(18)
  expect keeper.x == -320 and keeper.pose is :ready
}

test "after a dive in the middle of a climb he lies still, on a plank" {
  var keeper = after([:climb_down], 13)
  for command in [Command.climb_up, :climb_up, :dive] { keeper.obey(command) }
  keeper.wait(10)
  expect keeper.pose is :sprawled and keeper.y == 460
  keeper.wait(30)
  expect keeper.pose is :ready and keeper.y == 460
}

test "a dive still takes him up or down one story" {
  (climb, height) = each((Command.climb_up, 720), (:climb_down, 200))
  keeper = after([climb, :dive], 10)
  expect keeper.pose is :sprawled and keeper.x == 320 and keeper.y == height
}

test "a dive that meets a ball ends on the nearest plank" {
  (ticks, height) = each((6, 460), (7, 720))
  var keeper = after([:climb_up, :dive], ticks)
  expect keeper.meet(incoming(keeper.feet().x, 7.0)) is some(:punch(_))
  expect keeper.y == height
}

test "after a dive he can do nothing for 0.6 s, and after a punch he can only run for 0.2 s" {
  (command, from, to) = each((Command.dive, 10, 28), (:punch, 14, 20))
  for ticks in from..=to {
    var keeper = after([command], ticks)
    keeper.obey(:raise_hands)
    keeper.obey(:run(:left))
    expect (keeper.pose is :catching) == (ticks == to)
    expect (keeper.facing is :left) == (ticks == to or command is :punch)
  }
}

test "a second C starts the catch afresh" {
  var keeper = after([:raise_hands], 15)
  keeper.obey(:raise_hands)
  keeper.wait(20)
  expect keeper.pose is :catching
  keeper.wait(1)
  expect keeper.pose is :ready
}

test "a second X starts the punch afresh, and he can only run once that has run out" {
  var keeper = after([:punch], 10)
  keeper.obey(:punch)
  keeper.wait(13)
  expect keeper.pose is :punching
  keeper.wait(1)
  expect keeper.pose is :recoiling
  keeper.wait(2)
  keeper.obey(:punch)
  keeper.wait(3)
  expect keeper.pose is :recoiling
  keeper.wait(1)
  expect keeper.pose is :ready
}

test "holding C or X keeps his hands out" {
  (command, pose) = each((Command.raise_hands, Pose.catching), (:punch, :punching))
  var keeper = Keeper.new()
  for _ in 0..90 {
    keeper.obey(command)
    keeper.advance()
    expect keeper.pose == pose
  }
}

test "once a punch meets a ball he can only run for 0.2 s, even if X is held" {
  var keeper = after([:punch], 3)
  expect keeper.meet(incoming(0.0)) is some(:punch(_))
  for _ in 0..6 {
    keeper.obey(:punch)
    expect keeper.pose is :recoiling
    keeper.advance()
  }

  expect keeper.pose is :ready
}

test "he touches a ball only when he tries to, and in time" {
  expect meeting([], incoming(0.0)) is none
  expect meeting([:raise_hands], incoming(0.0), 20) == :hold
  expect meeting([:raise_hands], incoming(0.0), 21) is none
  expect meeting([:punch], incoming(0.0), 13) is some(:punch(_))
  expect meeting([:punch], incoming(0.0), 14) is none
  expect meeting([:dive], incoming(3.0), 6) is some(:punch(_))
}

test "he reaches only his own story, and further with a fist" {
  for ball in [incoming(1.0), incoming(0.0, 4.2), incoming(0.0, 7.6), incoming(0.0, z: 1.9)] {
    expect meeting([:raise_hands], ball) is none
  }

  expect meeting([:punch], incoming(1.2)) is some(:punch(_))
  expect meeting([:punch], incoming(-1.4)) is none
}

test "his reach goes with him, and ends where it should on every side" {
  (command, reach) = each((Command.raise_hands, 0.85), (:punch, 1.3), (:dive, 1.3))
  (climb, feet) = each((Command.climb_down, 2.0), (:climb_up, 7.2))
  var keeper = after([:run(:left), climb], 30)
  keeper.obey(command)
  for (margin, is_stopped) in [(-0.01, true), (0.01, false)] {
    edges = [
      incoming(-0.96 - reach - margin, feet),
      incoming(-0.96 + reach + margin, feet),
      incoming(-0.96, feet - 0.3 - margin),
      incoming(-0.96, feet + 2.9 + margin),
      incoming(-0.96, feet, 1.8 + margin),
    ]

    expect edges.all(ball => keeper.can_stop(ball) == is_stopped)
  }
}

test "he lets a rebound go by" {
  expect meeting([:raise_hands], Ball { ..incoming(0.0), velocity: vec3(0.0, 0.0, 5.0) }) is none
}

test "a catch occupies both hands for a second and a half" {
  var keeper = after([:raise_hands])
  expect keeper.meet(incoming(0.0)) == :hold
  command = each(Command.raise_hands, :punch, :dive, :climb_up)
  for _ in 0..45 {
    keeper.obey(command)
    expect keeper.meet(incoming(0.0)) is none and keeper.plank == 1
    keeper.advance()
  }

  keeper.obey(:raise_hands)
  expect keeper.meet(incoming(0.0)) == :hold
}

test "he can run with a ball in his hands, but it doesn't free them" {
  var keeper = after([:raise_hands])
  _ = keeper.meet(incoming(0.0))
  keeper.obey(:run(:left))
  keeper.wait(44)
  expect keeper.x == -96 and keeper.pose is :holding
}

fn punch_of(commands: [Command], ball: Ball) -> Ball {
  some(:punch(punched)) = meeting(commands, ball) else panic("he didn't punch it")
  punched
}

test "a punch or a dive leaves the ball where it was, with its spin still on it" {
  ball = Ball { ..incoming(each(-1.0, 0.0, 0.4)), spin: vec3(-0.3, 0.2, 0.1) }
  punched = punch_of([each(Command.punch, :dive)], ball)
  expect punched.spin == ball.spin and punched.position == ball.position and punched.is_incoming()
}

test "a punch goes to the side that the ball is on, or in a dive the way he's going" {
  facing = each(Side.all)
  expect punch_of([:run(facing), :punch], incoming(-0.5)).velocity.x < 0.0
  expect punch_of([:run(facing), :punch], incoming(0.5)).velocity.x > 0.0
  expect punch_of([:run(facing), :punch], incoming(0.0)).velocity.x.sign() == F64(facing.sign)
  for x in [-0.5, 0.5] {
    expect punch_of([:run(facing), :dive], incoming(x)).velocity.x.sign() == F64(facing.sign)
  }
}

test "the further he stretches, the faster a punched ball keeps coming" {
  side = each(-1.0, 1.0)
  speeds = [0.1, 0.6, 1.2].map(x => -punch_of([:punch], incoming(side * x)).velocity.z)
  expect 0.0 < speeds[0] < speeds[1] < speeds[2]
}

test "a punched ball is out of play as soon as it lands" {
  punched = punch_of([:punch], incoming(0.0))
  landing = Ball { ..punched, position: vec3(0.0, 0.01, 1.7), velocity: vec3(0.0, -2.0, -1.0) }
  expect landing.next().contact is :out_of_play
}

test "a punch that meets a ball ends his run or dive on the spot" {
  var keeper = after([:run(:left), each(Command.punch, :dive)], 2)
  x = keeper.x
  expect keeper.goal_x < x < 0 and keeper.meet(incoming(meters(x))) is some(:punch(_))
  keeper.wait(30)
  expect keeper.x == x
}

test "one punch or dive stops one ball" {
  var keeper = after([each(Command.punch, :dive)])
  expect keeper.meet(incoming(0.0)) is some(:punch(_))
  expect keeper.meet(incoming(0.0)) is none
}

// What the ball meets after he punches it from the middle of the window.
fn contacts_after_punch(x: F64) -> List<flight.Contact> {
  still = Ball { ..incoming(x), spin: vec3(0.0, 0.0, 0.0) }
  punch_of([:punch], still)
    .path()
    .map(later => later.contact)
    .filter(contact => contact is not :air)
}

test "a square punch rattles between the buttresses, and a stretched one comes back at the glass" {
  expect contacts_after_punch(0.05) == [:buttress, :buttress, :wall, :out_of_play]
  expect contacts_after_punch(each(-1.0, 1.0)) is [:buttress, :pane(_)]
}

import vectors { vec3 }
import ./players { Player }

fn Game.panes(self) -> Int { @yard.rose.whole_count() }

test "an idle keeper earns nothing, and loses most of the window" {
  day = Player.idler.play(each(1..=3))
  expect day.yard.shots.size == 60 and day.yard.count(:saved) == 0
  expect day.panes() <= 6 and day.yard.count(:broke_glass) == 19 - day.panes()
}

test "a good keeper keeps most of it, by catching or by punching" {
  day = each(Player.catcher, :puncher).play(each(1..=3))
  expect day.panes() >= 13 and day.yard.count(:saved) >= 20
}

test "following the shadows, with a person's slow reactions, keeps about half of it or more" {
  expect Player.follower.play(each(1..=3)).panes() >= 9
}

test "some punched balls come back off a buttress and break glass" {
  expect Player.puncher.play(1).yard.shots.any(each => {
    each.handling is :punched(flight)
      and each.broken is not none
      and flight.launch.path().any(ball => ball.contact is :buttress)
  })
}

// The rest are staged, so that they don't depend on the children or on how well anyone plays.

// A ball that's `z` from the wall, and heads straight for the glass in the keeper's story.
fn kick_at(tick: Int, x: F64, z: F64) -> Kick {
  ball = Ball {
    position: vec3(x, 5.9, z),
    velocity: vec3(0.0, 0.7, -6.0),
    spin: vec3(0.0, 0.0, 0.0),
  }

  Kick { tick, period: :morning, child: :marta, ball }
}

// Plays out the day, with a command before each tick.
fn Game.finish(edit self, command: Command?) -> List<shot.Verdict> {
  while not @is_over() {
    if command is some(pressed) { @obey(pressed) }
    @advance()
  }

  @yard.shots.filter_map(each => each.verdict())
}

test "of two balls that come within reach together, he stops only the first" {
  var day = Game.new([kick_at(1, 0.3, 2.7), kick_at(2, -0.3, 2.5)])
  day.obey(each(Command.raise_hands, :punch))
  while day.yard.shots.all(each => each.handling is :untouched) { day.advance() }
  expect day.yard.shots[1].ball() is some(second) and second.position.z < keeper.reach_z
  _ = day.finish(none)
  expect day.yard.shots[0].handling is not :untouched
  expect day.yard.shots[1].handling is :untouched and day.yard.shots[1].broken == 0
}

test "after a catch he can't stop another ball for a second and a half, whatever is pressed" {
  // A ball is in reach from 1 to 9 ticks after its kick, and the first is caught in tick 2.
  (tick, is_stopped) = each((2, false), (20, false), (37, false), (38, true))
  command = each(Command.raise_hands, :punch)
  var day = Game.new([kick_at(1, 0.0, 1.9), kick_at(tick, 0.0, 1.9)])
  day.obey(:raise_hands)
  for _ in 0..2 { day.advance() }
  expect day.finish(command).size == 2 and day.yard.shots[0].handling is :caught
  expect (day.yard.shots[1].handling is not :untouched) == is_stopped

  // The first moment that he's free is too late for a punch to turn the ball from the glass.
  expect day.panes() == if is_stopped and command is :raise_hands { 19 } else { 18 }
}

test "he can change his mind between a punch and a catch" {
  (first, second) = each((Command.punch, Command.raise_hands), (:raise_hands, :punch))

  // The ball comes into reach in tick 15, which is 10 ticks after the second key.
  var day = Game.new([kick_at(14, 0.0, 1.9)])
  day.obey(first)
  for _ in 0..5 { day.advance() }
  day.obey(second)
  for _ in 0..9 { day.advance() }
  expect day.yard.shots[0].handling is :untouched
  day.advance()
  handling = day.yard.shots[0].handling
  expect if second is :raise_hands { handling is :caught } else { handling is :punched(_) }
}

// He has just punched a ball at a stretch, so that it will come back off a buttress at the glass.
fn after_stretched_punch() -> Game {
  var day = Game.new([kick_at(1, 0.6, 1.9)])
  day.obey(:punch)
  for _ in 0..2 { day.advance() }
  expect day.yard.shots[0].handling is :punched(_)
  day
}

test "a punched ball that's left to come back breaks glass" {
  var day = after_stretched_punch()
  expect day.finish(none) == [:broke_glass] and day.panes() == 18
}

test "a punched ball that comes back can be caught, for one save" {
  var day = after_stretched_punch()
  expect day.finish(:raise_hands) == [:saved] and day.panes() == 19
  expect day.yard.shots[0].handling is :caught
}

test "a punched ball that comes back can be punched again" {
  var day = after_stretched_punch()
  :punched(first) = day.yard.shots[0].handling else panic("he missed")
  _ = day.finish(:punch)
  expect day.yard.shots[0].handling is :punched(second)
    and second.launch.position.z < first.launch.position.z
}

type Commands = List<Command> where 1 <= it.size <= 40

test "whatever is pressed, balls fly as in an empty yard until touched" (seed: u8, keys: Commands) {
  kicks = children.plan_day(seed).last_items(12).map(kick => Kick { ..kick, tick: kick.tick % 300 })
  var day = Game.new(kicks), unguarded = Game.new(kicks)
  while not day.is_over() {
    if day.tick % 3 == 0 { day.obey(keys[day.tick / 3 % keys.size]) }
    day.advance()
    unguarded.advance()
    expect day.tick < 900
    for index, each in day.yard.shots {
      if each.handling is :untouched { expect each.ball() == unguarded.yard.shots[index].ball() }
    }
  }

  expect day.yard.count(:broke_glass) == 19 - day.panes()
}

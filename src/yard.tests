import vectors { vec3 }

// A ball that's 1.9 m from the wall, and reaches it in its tenth tick.
fn toward(x: F64, y: F64) -> Ball {
  Ball { position: vec3(x, y, 1.9), velocity: vec3(0.0, 0.7, -6.0), spin: vec3(0.0, 0.0, 0.0) }
}

const at_eye = toward(0.0, 5.9)
const at_top_light = toward(0.0, 9.1)
const at_stone = toward(0.0, 1.0)
const away = Ball { ..at_eye, velocity: vec3(0.0, 0.0, 6.0) }

fn Yard.settle(edit self) -> List<Verdict> {
  while not @is_settled() { @advance() }
  @shots.filter_map(each => each.verdict())
}

// Returns the verdict on one ball, and how many panes are left.
fn outcome(ball: Ball, touches: [Touch]) -> (Verdict, Int) {
  var yard = Yard.new()
  yard.kick(ball)
  for touch in touches { yard.touch(0, touch) }
  verdicts = yard.settle()
  (verdicts[0], yard.rose.whole_count())
}

test "a ball that's left alone breaks glass or hits stone" {
  expect outcome(at_eye, []) == (:broke_glass, 18)
  expect outcome(at_stone, []) == (:left, 19)
}

test "a catch or a punch is a save only if the ball was bound for glass" {
  touch = each(Touch.hold, :punch(away))
  expect outcome(at_eye, [touch]) == (:saved, 19)
  expect outcome(at_stone, [touch]) == (:needless, 19)
}

test "a punched ball can break glass, and then it's no save" {
  expect outcome(at_eye, [:punch(at_top_light)]) == (:broke_glass, 18)
  expect outcome(at_stone, [:punch(at_top_light)]) == (:broke_glass, 18)
}

test "there's no credit for stopping a danger of the keeper's own making" {
  expect outcome(at_stone, [:punch(at_eye), :hold]) == (:needless, 19)
  expect outcome(at_eye, [:punch(at_top_light), :hold]) == (:saved, 19)
}

test "of two balls that reach a pane together, only the first breaks it" {
  var yard = Yard.new()
  for _ in 0..2 { yard.kick(at_eye) }
  expect yard.settle() == [:broke_glass, :left] and yard.rose.whole_count() == 18
}

test "a catch is no save if another ball breaks the pane before this one would have" {
  var yard = Yard.new()
  yard.kick(Ball { ..at_eye, position: vec3(0.0, 5.9, 2.5) })
  yard.touch(0, :hold)
  yard.kick(at_eye)
  expect yard.settle() == [:needless, :broke_glass]
}

test "two balls that are stopped on their way to one pane are two saves" {
  var yard = Yard.new()
  for index in 0..2 {
    yard.kick(at_eye)
    yard.touch(index, :hold)
  }

  expect yard.settle() == [:saved, :saved] and yard.count(:saved) == 2
}

test "stopping a ball that's bound for a broken pane is no save" {
  var yard = Yard.new()
  yard.kick(at_eye)
  _ = yard.settle()
  yard.kick(at_eye)
  yard.touch(1, each(Touch.hold, :punch(away)))
  expect yard.settle() == [:broke_glass, :needless] and yard.count(:saved) == 0
}

test "a punch is credited only once the ball is out of play" {
  var yard = Yard.new()
  yard.kick(at_eye)
  yard.touch(0, :punch(away))
  for _ in 0..20 { yard.advance() }
  expect yard.shots[0].threatened == 0 and yard.shots[0].is_in_play() and yard.count(:saved) == 0
  expect yard.settle() == [:saved]
}

type Aim = eye | top_light | stone
type Answer = leave | hold | clear | deflect(Aim)
data Play { aim: Aim, answer: Answer, pause: Int where 0 <= it <= 12 }
type Plays = List<Play> where it.size <= 8

fn Aim.ball(self) -> Ball {
  match self {
    :eye => at_eye
    :top_light => at_top_light
    :stone => at_stone
  }
}

fn verdicts_of(plays: [Play]) -> List<Verdict> {
  var yard = Yard.new()
  for index, play in plays {
    yard.kick(play.aim.ball())
    for _ in 0..play.pause / 2 { yard.advance() }
    match play.answer {
      :leave => {}
      :hold => yard.touch(index, :hold)
      :clear => yard.touch(index, :punch(away))
      :deflect(aim) => yard.touch(index, :punch(aim.ball()))
    }

    for _ in 0..play.pause { yard.advance() }
  }

  yard.settle()
}

test "a harmless touch is a save exactly if a replay without it breaks glass" (plays: Plays) {
  for index, verdict in verdicts_of(plays) {
    if verdict is :saved | :needless {
      var replay = copy plays[..]
      replay[index].answer = :leave
      expect (verdict is :saved) == (verdicts_of(replay)[index] is :broke_glass)
    }
  }
}

test "an old hole can't be broken or saved" {
  var rose = Window.new()
  _ = rose.strike(0)
  var yard = Yard.new(rose)
  for ball in [at_eye, at_eye, at_top_light] { yard.kick(ball) }
  yard.touch(0, each(Touch.hold, :punch(away)))
  expect yard.settle() == [:needless, :left, :broke_glass]
  expect yard.rose.whole_count() == 17 and yard.at_dawn == rose
}

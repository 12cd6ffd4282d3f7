// The caretaker on his scaffolding: how he moves, and what his hands can reach.
//
// His own place is in whole centimeters, and his speeds are in centimeters a tick.
import vectors { vec3 }
import ./cathedral { Vector }
import ./flight { Ball }
import ./shot { Touch }

pub const plank_count = 3
pub const plank_end = 420
pub const scaffold_z = 1.0
const lowest_plank = 200
const plank_spacing = 260

// A terminal doesn't say when a key is released, so each press runs one stride.
const stride = 96
const run_speed = 16
const climb_speed = 20
const dive_speed = 32

// His reach in meters: out from the wall, and below and above his feet. It covers his whole story
// of the scaffolding, and a little of its neighbors.
pub const reach_z = 1.8
const reach_below = 0.3
const reach_above = 2.9

pub type Plank = Int where 0 <= it < plank_count

pub fn plank_height(plank: Plank) -> Int { lowest_plank + plank_spacing * plank }

pub fn meters(centimeters: Int) -> F64 { F64(centimeters) / 100.0 }

pub table Side | sign: Int {
  left         | -1
  right        | 1
}

// A pose lasts for `ticks`. `reach_x` is how far to each side, in meters, it stops a ball.
pub table Pose | ticks: Size | reach_x: F64? | has_free_hands: Bool | is_upright: Bool {
  ready        | 0           | none          | true                 | true
  catching     | 21          | 0.85          | true                 | true
  holding      | 45          | none          | false                | true
  punching     | 14          | 1.3           | true                 | true
  recoiling    | 6           | none          | false                | true
  diving       | 10          | 1.3           | false                | false
  sprawled     | 18          | none          | false                | false
}

table pose_after(pose: Pose) -> Pose {
  :ready or :catching or :holding or :recoiling or :sprawled => :ready
  :punching => :recoiling
  :diving   => :sprawled
}

pub type Command = run(Side) | climb_up | climb_down | raise_hands | punch | dive

// He moves toward `goal_x`, and climbs toward `plank`.
pub type Keeper {
  pub readonly x: Int = 0,
  pub readonly y: Int,
  pub readonly goal_x: Int = 0,
  pub readonly plank: Plank,
  pub readonly facing: Side = :right,
  pub readonly pose: Pose = :ready,
  pub readonly ticks_left: Size = 0,
}
  // He never leaves the scaffolding.
  claim -plank_end <= @x <= plank_end and -plank_end <= @goal_x <= plank_end
  claim lowest_plank <= @y <= lowest_plank + plank_spacing * (plank_count - 1)
  // When he lies down it's on a plank, and he's going nowhere.
  claim if @pose is :sprawled { @y == plank_height(@plank) and @x == @goal_x }

pub fn Keeper.new() -> Keeper { Keeper { y: plank_height(1), plank: 1 } }

pub fn Keeper.feet(self) -> Vector { vec3(meters(@x), meters(@y), scaffold_z) }

// A dive ends any climb, on whichever plank is nearest.
fn Keeper.land(edit self) {
  @plank = (@y - lowest_plank + plank_spacing / 2) / plank_spacing
  @y = plank_height(@plank)
  @goal_x = @x
}

fn Keeper.begin(edit self, pose: Pose) {
  if pose is :sprawled { @land() }
  @pose = pose
  @ticks_left = pose.ticks
}

// The planks' ends stop him.
fn Keeper.head_for(edit self, distance: Int) {
  proved require @pose is not :sprawled

  @goal_x = (@x + @facing.sign * distance).clamp(-plank_end, plank_end)
}

// A command that his pose doesn't allow is dropped.
pub fn Keeper.obey(edit self, command: Command) {
  // With a ball in his hands, all that he can do is run.
  claim if old @pose is :holding {
    @pose is :holding and @ticks_left == old @ticks_left and @plank == old @plank
  }

  // While his hands are free, a catch or a punch starts afresh, in place of any that's under way.
  claim if old @pose is :ready | :catching | :punching and command is :raise_hands {
    @pose is :catching and @ticks_left == Pose.catching.ticks
  }

  claim if old @pose is :ready | :catching | :punching and command is :punch {
    @pose is :punching and @ticks_left == Pose.punching.ticks
  }

  if not (if command is :run(_) { @pose.is_upright } else { @pose.has_free_hands }) { return }
  match command {
    :run(side) => {
      @facing = side
      @head_for(stride)
    }
    :climb_up => if @plank < plank_count - 1 { @plank += 1 }
    :climb_down => if @plank > 0 { @plank -= 1 }
    :raise_hands => @begin(:catching)
    :punch => @begin(:punching)
    :dive => {
      @begin(:diving)
      @head_for(dive_speed * Pose.diving.ticks)
    }
  }
}

fn approach(from: Int, goal: Int, speed: Size) -> Int { from + (goal - from).clamp(-speed, speed) }

pub fn Keeper.advance(edit self) {
  // A hold is neither cut short nor drawn out, and only a catch begins one.
  claim (@pose is :holding) == (old @pose is :holding and old @ticks_left > 1)
  claim if @pose is :holding { @ticks_left == old @ticks_left - 1 }

  @x = approach(@x, @goal_x, if @pose is :diving { dive_speed } else { run_speed })
  @y = approach(@y, plank_height(@plank), climb_speed)
  if @ticks_left > 1 { @ticks_left -= 1 } else { @begin(pose_after(@pose)) }
}

// A punch sends the ball sideways with its spin still on it. A square one all but stops it coming
// in, while one at a stretch leaves it time to reach the wall after a buttress has turned it back.
fn Keeper.punched(self, ball: Ball) -> Ball {
  reach_x = @pose.reach_x else panic("a punch or a dive has a reach")
  offset = ball.position.x - meters(@x)
  sign = if @pose is :diving or offset == 0.0 { F64(@facing.sign) } else { offset.sign() }
  stretch = offset.abs() / reach_x
  velocity = vec3(sign * 11.0, 1.8, -0.6 - 2.6 * stretch)
  Ball { ..ball, velocity, has_bounced: true }
}

// Whether he's trying to stop a ball, and this one is coming in within his reach.
pub fn Keeper.can_stop(self, ball: Ball) -> Bool {
  claim if result {
    @pose is :catching | :punching | :diving and ball.is_incoming()
  }

  reach_x = @pose.reach_x else return false
  offset = ball.position - @feet()
  ball.is_incoming()
    and ball.position.z <= reach_z
    and offset.x.abs() <= reach_x
    and -reach_below <= offset.y <= reach_above
}

// Catches or punches the ball, if he can.
pub fn Keeper.meet(edit self, ball: Ball) -> Touch? {
  claim if old @pose is :holding { result is none }
  claim (result is not none) == (old self).can_stop(ball)
  claim if result is none { self == old self } else { ball.is_live() }

  // Raised hands catch, and are then full for the whole of a hold. A fist never catches.
  claim (result is some(:hold)) == (result is not none and old @pose is :catching)
  claim if result is some(:hold) { @pose is :holding and @ticks_left == Pose.holding.ticks }
  claim if result is some(:punch(punched)) { is_punch_of(punched, ball) and @pose is not :holding }

  if not @can_stop(ball) { return none }
  if @pose is :catching {
    @begin(:holding)
    return :hold
  }

  punched = @punched(ball)
  @begin(pose_after(@pose))
  @goal_x = @x
  :punch(punched)
}

// A punched ball is still live, in the same place and with the same spin.
pub spec fn is_punch_of(punched: Ball, ball: Ball) -> Bool {
  punched.is_live()
    and identical(punched.position, ball.position)
    and identical(punched.spin, ball.spin)
}

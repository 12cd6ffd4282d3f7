// Stand-ins for a person at the keys.
import ./app { App }
import ./children
import ./flight { Ball }
import ./game { Game }
import ./keeper { Command }
import ./window

// `catcher` and `puncher` read every ball perfectly, and always stop it in the one way. `follower`
// chases shadows, and catches.
pub type Player = idler | catcher | puncher | follower

// A ball that's bound for a whole pane, as it will be when it comes within reach.
data Danger { ticks: Int, ball: Ball }

fn nearest_danger(day: Game) -> Danger? {
  dangers = day.yard.shots.filter_map(each => {
    path = (try each.ball()).path()
    :pane(pane) = (try path.last()).contact else return none
    if not day.yard.rose.is_whole(pane) { return none }
    ticks = try path.find_where(ball => ball.position.z <= keeper.reach_z and ball.is_incoming())
    Danger { ticks, ball: path[ticks] }
  })

  copy dangers.min_by(danger => danger.ticks)
}

// Guesses where the nearest ball is going from its shadow as it was a third of a second ago,
// allowing for neither spin nor bounces.
fn nearest_shadow(day: Game) -> Danger? {
  dangers = day.yard.shots.filter_map(each => {
    if not (each.handling is :untouched and each.as_kicked.ball.is_incoming()) { return none }
    seen = copy try each.as_kicked.launch.path().get(each.as_kicked.ticks - 10)
    seconds = (seen.position.z - keeper.reach_z) / -seen.velocity.z
    position = seen.position + seen.velocity * min(seconds, 0.6)
    if (position.xy() - window.center).length() > window.radius + 0.5 { return none }
    Danger { ticks: (try (seconds * 30.0).to_int()) - 10, ball: Ball { ..seen, position } }
  })

  copy dangers.min_by(danger => danger.ticks)
}

// The player presses at most one key in every four ticks.
pub fn Player.command(self, day: Game) -> Command? {
  if self is :idler or day.tick % 4 != 0 { return none }
  danger = try (if self is :follower { nearest_shadow(day) } else { nearest_danger(day) })
  height = danger.ball.position.y - keeper.meters(keeper.plank_height(day.keeper.plank))
  offset = danger.ball.position.x - keeper.meters(day.keeper.goal_x)
  if height > 2.7 and day.keeper.plank < 2 { return :climb_up }
  if height < -0.1 and day.keeper.plank > 0 { return :climb_down }
  if offset.abs() > 0.6 and danger.ticks > 4 {
    return :run(if offset > 0.0 { :right } else { :left })
  }

  if danger.ticks > 8 { return none }
  if self is :puncher { :punch } else { :raise_hands }
}

pub fn Player.play(self, seed: Int) -> Game {
  var day = Game.new(children.plan_day(seed))
  while not day.is_over() {
    if @command(day) is some(command) { day.obey(command) }
    day.advance()
  }

  day
}

// Plays a real day, as the program would, and stops partway.
pub fn Player.play_until(self, seed: u32, is_time: fn(Game) -> Bool) -> App {
  var app = App.new(seed, :playing)
  while not is_time(app.day) {
    if @command(app.day) is some(command) { app.obey(command) }
    app.advance()
  }

  app
}

pub fn Player.play_to_tick(self, seed: u32, tick: Int) -> App {
  @play_until(seed, day => day.tick >= tick)
}

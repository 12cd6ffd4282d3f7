// The children, and the whole day's kicks, which a seed fixes before play begins.
import random { Rng }
import vectors { vec3 }
import ./camera
import ./cathedral { Vector }
import ./flight { Ball, ticks_per_second }
import ./window

pub const yard_z = 14.0

// Each child has a favorite shot. A ball takes about `ticks` to reach the wall, `curl` and `dip`
// are the most spin that it gets, and one who `banks` plays it off the far buttress.
pub table Child | title: Str | home_x: F64 | ticks: Int | curl: F64 | dip: F64 | banks: Bool {
  pip           | "Pip"      | -4.4        | 84         | 0.0       | 0.0      | true
  marta         | "Marta"    | -2.2        | 78         | 0.42      | 0.0      | false
  big_tom       | "Big Tom"  | 0.0         | 62         | 0.0       | 0.0      | false
  yusuf         | "Yusuf"    | 2.2         | 78         | -0.42     | 0.0      | false
  odile         | "Odile"    | 4.4         | 82         | 0.0       | 0.4      | false
}

// Where a child's feet are. They jog about on their own patches of the yard.
pub fn Child.place(self, tick: Int) -> Vector {
  sway = (F64(tick) / 23.0 + 2.4 * F64(Int(self))).sin()
  vec3(@home_x + 0.55 * sway, 0.0, yard_z)
}

// `gap` is the usual number of ticks between kicks, and every `rush`th kick follows hard on the
// one before. `pace` is a flight's time, as a percentage of the child's usual.
pub table Period | title: Str      | kicks: Size | threats: Size | gap: Int | rush: Int? | pace: Int {
  morning        | "Morning break" | 12          | 6             | 96       | none       | 110
  lunch          | "Lunchtime"     | 20          | 11            | 76       | 5          | 100
  after_school   | "After school"  | 28          | 16            | 60       | 3          | 92
}

pub const kicks_per_day = Period.all.sum(period => period.kicks)
pub const threats_per_day = Period.all.sum(period => period.threats)

const rushed_gap = 32

// The lull before each period's first kick.
pub const lull = 6 * ticks_per_second

pub data Kick { tick: Int, period: Period, child: Child, ball: Ball }

fn between(edit rng: Rng, low: F64, high: F64) -> F64 { low + (high - low) * rng.float() }

// Returns a kick that would be close to `target` after `ticks`, if nothing were in its way.
fn aimed(from: Vector, target: Vector, spin: Vector, ticks: Int) -> Ball {
  var kick = Ball { position: from, velocity: vec3(0.0, 0.0, 0.0), spin }
  for _ in 0..12 {
    var trial = kick
    for _ in 0..ticks { trial = trial.drifted() }
    kick.velocity += (target - trial.position) * (F64(ticks_per_second) / F64(ticks))
  }

  kick
}

fn Child.attempt(self, edit rng: Rng, tick: Int, period: Period) -> Ball {
  x = if @banks { between(edit rng, 5.0, 9.5) } else { between(edit rng, -6.5, 6.5) }
  target = vec3(x, between(edit rng, -1.5, 10.0), 0.0)
  spin = vec3(-@dip, @curl, 0.0) * between(edit rng, 0.45, 1.0)
  aimed(@place(tick), target, spin, @ticks * period.pace / 100)
}

// A kick stays in view all the way in. A threat ends at a pane, and any other kick stays clear of
// the whole rose, since nobody could tell in time that it would hit the tracery.
fn is_as_planned(kick: Ball, is_threat: Bool) -> Bool {
  path = kick.path()
  if path.any(ball => ball.is_incoming() and not camera.can_see(ball.position)) { return false }
  if is_threat { return path.any(ball => ball.contact is :pane(_)) }
  not path.any(ball => {
    ball.position.z == 0.0 and (ball.position.xy() - window.center).length() < window.radius
  })
}

fn Child.kick(self, edit rng: Rng, tick: Int, period: Period, is_threat: Bool) -> Kick {
  loop {
    ball = @attempt(edit rng, tick, period)
    if is_as_planned(ball, is_threat) { return Kick { tick, period, child: self, ball } }
  }
}

fn Period.gap_before(self, edit rng: Rng, index: Int) -> Int {
  if index == 0 { return lull }
  if @rush is some(rush) and (index + 1) % rush == 0 { return rushed_gap }
  @gap + rng.below(20)
}

// Returns the kicks in order, no two in the same tick.
pub fn plan_day(seed: Int) -> List<Kick> {
  var rng = random.new(seed), kicks = List<Kick>(), tick = 0
  for period in Period.all {
    var threats = List.filled_by(period.kicks, index => index < period.threats)
    rng.shuffle(edit threats)
    for index, is_threat in threats {
      tick += period.gap_before(edit rng, index)
      rested = Child.all.filter(child => not kicks.last_items(2).any(kick => kick.child == child))
      child = rng.choice(rested) else panic("only two of the children have just kicked")
      kicks.push(child.kick(edit rng, tick, period, is_threat))
    }
  }

  kicks
}

// The window, and every shot that's been kicked at it. The score is worked out from these alone.
import ./flight { Ball }
import ./shot { Shot, Touch, Verdict }
import ./window { Pane, Window }

// `at_dawn` is the window as the day found it.
pub type Yard {
  pub readonly at_dawn: Window,
  pub readonly rose: Window,
  pub readonly shots: List<Shot>,
}
  // An old hole stays a hole.
  claim @rose.is_part_of(@at_dawn)
  // A pane that has gone since dawn was broken by exactly one shot, and any other by none.
  claim every pane in 0..window.pane_count {
    @shots.count(each => each.broken == pane)
      == if @at_dawn.is_whole(pane) and not @rose.is_whole(pane) { 1 } else { 0 }
  }
  claim @rose.whole_count()
    == @at_dawn.whole_count() - @shots.count(each => each.broken is not none)
  claim every method { @at_dawn == old @at_dawn }

pub fn Yard.new(rose: Window = Window.new()) -> Yard { Yard { at_dawn: rose, rose, shots: [] } }

pub fn Yard.kick(edit self, ball: Ball) { @shots.push(Shot.new(ball)) }

pub fn Yard.touch(edit self, index: Size, touch: Touch) {
  require index < @shots.size and @shots[index].is_in_play()

  @shots[index].touch(touch)
}

// Moves every shot on by a tick. If two reach a pane together, the one kicked first breaks it.
pub fn Yard.advance(edit self) {
  claim @shots.size == (old @shots).size
  claim every index, before in old @shots { @shots[index].has_flown_on_from(before) }
  claim every index in 0..@shots.size { @has_judged(index, old self) }
  claim every index, before in old @shots { @shots[index].keeps_verdict_of(before) }

  // A broken pane stays broken.
  claim @rose.is_part_of(old @rose)

  for index in 0..@shots.size {
    invariant every later in index..@shots.size { identical(@shots[later], (old @shots)[later]) }
    invariant every pane in 0..window.pane_count {
      @rose.is_whole(pane) == ((old @rose).is_whole(pane) and not @is_broken_before(index, pane))
    }

    invariant every done in 0..index { @has_judged(done, old self) }

    spec before = self
    @shots[index].advance(edit @rose)

    // This shot can't change the window by which it, or any before it, was judged.
    prove every done in 0..=index {
      every pane in 0..window.pane_count {
        @is_broken_before(done, pane) == before.is_broken_before(done, pane)
      }
    }

    prove @has_judged(index, old self)
  }
}

pub fn Yard.count(self, verdict: Verdict) -> Int {
  // Each ball that was kept from breaking glass is one save, and nothing else is.
  claim if verdict is :saved {
    result == @shots.count(
      each => each.threatened is not none and each.broken is none and not each.is_in_play()
    )
  }

  @shots.count(each => each.verdict() == verdict)
}

pub fn Yard.is_settled(self) -> Bool { @shots.all(each => each.verdict() is not none) }

pub spec fn Yard.is_broken_before(self, index: Int, pane: Pane) -> Bool {
  any earlier in 0..min(index, @shots.size) { @shots[earlier].broken == pane }
}

// The pane that `ball` would have broken in the tick since `before`, in the turn of shot `index`.
spec fn Yard.pane_hit_by(self, ball: Ball, index: Int, before: Yard) -> Pane? {
  pane = try shot.breaks(ball, before.rose)
  if @is_broken_before(index, pane) { none } else { pane }
}

// Whether a shot has had its due in the tick since `before`. The real ball breaks a whole pane that
// it reaches, and the untouched one flies on and is judged by the very same window.
pub spec fn Yard.has_judged(self, index: Int, before: Yard) -> Bool {
  if not (0 <= index < min(@shots.size, before.shots.size)) { return false }
  (now, was) = (@shots[index], before.shots[index])
  hit = if was.ball() is some(ball) { @pane_hit_by(ball, index, before) } else { none }
  now.broken == (hit else was.broken)
    and identical(now.as_kicked.ball, was.as_kicked.ball.next())
    and now.threatened == (@pane_hit_by(was.as_kicked.ball, index, before) else was.threatened)
}

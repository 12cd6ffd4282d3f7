// The window, and every shot that's been kicked at it. The score is worked out from these alone.
import ./flight { Ball }
import ./shot { Shot, Touch, Verdict }
import ./window { Window }

pub type Yard { pub readonly rose: Window, pub readonly shots: List<Shot> }
  // A missing pane was broken by exactly one shot, and a whole pane by none.
  claim every pane in 0..window.pane_count {
    @shots.count(each => each.broken == pane) == if @rose.is_whole(pane) { 0 } else { 1 }
  }

pub fn Yard.new() -> Yard { Yard { rose: Window.new(), shots: [] } }

pub fn Yard.kick(edit self, ball: Ball) { @shots.push(Shot.new(ball)) }

pub fn Yard.touch(edit self, index: Size, touch: Touch) {
  require index < @shots.size and @shots[index].is_in_play()

  @shots[index].touch(touch)
}

// Moves every shot on by a tick. If two reach a pane together, the one kicked first breaks it.
pub fn Yard.advance(edit self) {
  claim @shots.size == (old @shots).size
  claim every index, before in old @shots { @shots[index].has_flown_on_from(before) }

  // A broken pane stays broken.
  claim every pane in 0..window.pane_count {
    if @rose.is_whole(pane) { (old @rose).is_whole(pane) }
  }

  for index in 0..@shots.size { @shots[index].advance(edit @rose) }
}

pub fn Yard.count(self, verdict: Verdict) -> Int { @shots.count(each => each.verdict() == verdict) }

pub fn Yard.is_settled(self) -> Bool { @shots.all(each => each.verdict() is not none) }

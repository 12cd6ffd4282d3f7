// A day's play: the children's kicks, the keeper and the window, moved on a tick at a time.
import ./children { Kick, Period }
import ./flight { Ball, ticks_per_second }
import ./keeper { Command, Keeper, Pose }
import ./shot { Shot }
import ./window { Window }
import ./yard { Yard }

// The day ends no sooner than this after its last kick.
const closing_ticks = 6 * ticks_per_second

// `yard.shots[n]` is what became of `kicks[n]`.
pub type Game {
  pub readonly kicks: List<Kick>,
  pub readonly tick: Size = 0,
  pub readonly keeper: Keeper,
  pub readonly yard: Yard,
}
  // Every shot is the kick that was planned before play began.
  claim @yard.shots.size <= @kicks.size
  claim every index, each in @yard.shots { identical(each.as_kicked.launch, @kicks[index].ball) }
  // Nothing that's done to a game undoes any of it.
  claim every method { @carries_on_from(old self) }

pub fn Game.new(take kicks: List<Kick>, rose: Window = Window.new()) -> Game {
  Game { kicks, keeper: Keeper.new(), yard: Yard.new(rose) }
}

pub fn Game.next_kick(self) -> Kick? { copy @kicks.get(@yard.shots.size) }

// A period begins halfway through the lull before its first kick.
pub fn Game.period(self) -> Period {
  @kicks.last_where(kick => kick.tick - children.lull / 2 <= @tick)?.period else :morning
}

pub fn Game.is_over(self) -> Bool {
  // No kick is left out of the final view, and no ball can still break a pane or earn a save.
  claim if result {
    @yard.shots.size == @kicks.size
      and every each in @yard.shots { not each.is_in_play() and not each.as_kicked.ball.is_live() }
  }

  @next_kick() is none
    and @yard.is_settled()
    and @kicks.all(kick => @tick >= kick.tick + closing_ticks)
}

pub fn Game.obey(edit self, command: Command) {
  // A key moves only the keeper.
  claim identical(@kicks, old @kicks) and identical(@yard, old @yard)
  claim @tick == old @tick

  // No key frees his hands.
  claim if old @keeper.pose is :holding {
    @keeper.pose is :holding and @keeper.ticks_left == old @keeper.ticks_left
  }

  @keeper.obey(command)
}

// Lets the keeper catch or punch the first ball that he can.
fn Game.use_hands(edit self) {
  claim identical(@kicks, old @kicks) and @yard.rose == (old @yard).rose
  claim @yard.shots.size == (old @yard).shots.size

  // No ball is touched while he holds one, or unless he's trying to.
  claim if old @keeper.pose is not :catching | :punching | :diving { identical(@yard, old @yard) }

  // He stops the first ball at hand, and nothing else changes.
  claim @tick == old @tick
  claim every index, before in (old @yard).shots {
    now = @yard.shots[index]
    if (old self).is_first_at_hand(index) and before.ball() is some(ball) {
      is_stopped(now, ball, old @keeper.pose)
        and identical(now.as_kicked, before.as_kicked)
        and now.threatened == before.threatened
        and now.broken == before.broken
        and (@keeper.pose is :holding) == (old @keeper.pose is :catching)
        and (@keeper.pose is not :holding or @keeper.ticks_left == Pose.holding.ticks)
    } else {
      identical(now, before)
    }
  }

  claim @keeper == old @keeper
    or any index in 0..@yard.shots.size { (old self).is_first_at_hand(index) }

  for index in 0..@yard.shots.size {
    invariant identical(self, old self)
    invariant every earlier in 0..index { not @is_at_hand(earlier) }

    ball = @yard.shots[index].ball() else continue
    if @keeper.meet(ball) is some(touch) {
      @yard.touch(index, touch)
      return
    }
  }
}

pub fn Game.advance(edit self) {
  claim identical(@kicks, old @kicks) and @yard.shots.size >= (old @yard).shots.size

  // He stops the first ball that flies into his reach, even one that he has punched before. Every
  // other ball just flies on, as they all do unless he's trying, by `Keeper.can_stop`'s claim.
  claim every index, before in (old @yard).shots {
    if (old self).is_first_to_arrive(index) and before.ball() is some(ball) {
      is_stopped(@yard.shots[index], ball.next(), old @keeper.pose)
    } else {
      @yard.shots[index].has_flown_on_from(before)
    }
  }

  // A catch fills his hands, and they stay full for the whole of a hold.
  claim every index, before in (old @yard).shots {
    if before.handling is not :caught and @yard.shots[index].handling is :caught {
      @keeper.pose is :holding and @keeper.ticks_left == Pose.holding.ticks - 1
    }
  }

  claim if old @keeper.pose is :holding and old @keeper.ticks_left > 1 {
    @keeper.pose is :holding and @keeper.ticks_left == old @keeper.ticks_left - 1
  }

  // Whatever he does, glass is broken and threatened by the yard's rules alone.
  claim every index in 0..(old @yard).shots.size { @yard.has_judged(index, old @yard) }

  // The next ball is kicked when it's due, wherever he is.
  claim @tick == old @tick + 1
  claim if (old self).next_kick() is some(kick) and kick.tick <= @tick {
    @yard.shots.size == (old @yard).shots.size + 1
      and @yard.shots.last() is some(kicked)
      and identical(kicked.ball(), some(kick.ball))
      and kicked.handling is :untouched
      and kicked.broken is none
  } else {
    @yard.shots.size == (old @yard).shots.size
  }

  @tick += 1
  @yard.advance()

  // The balls that were about to arrive are the ones that are now at hand.
  spec flown = self
  prove every index in 0..@yard.shots.size { @is_at_hand(index) == (old self).is_arriving(index) }
  prove every index in 0..@yard.shots.size {
    @is_first_at_hand(index) == (old self).is_first_to_arrive(index)
  }

  @use_hands()
  @keeper.advance()
  if @next_kick() is some(kick) and kick.tick <= @tick { @yard.kick(kick.ball) }

  // Neither a touch nor a kick has changed which shots broke glass.
  prove every index, was in flown.yard.shots { @yard.shots[index].broken == was.broken }
  prove every index in 0..flown.yard.shots.size {
    every pane in 0..window.pane_count {
      @yard.is_broken_before(index, pane) == flown.yard.is_broken_before(index, pane)
    }
  }
}

// Whether this is the same day as `before`, with no pane mended and no verdict changed.
pub spec fn Game.carries_on_from(self, before: Game) -> Bool {
  identical(@kicks, before.kicks)
    and @yard.at_dawn == before.yard.at_dawn
    and @tick >= before.tick
    and @yard.shots.size >= before.yard.shots.size
    and (every index, was in before.yard.shots { @yard.shots[index].keeps_verdict_of(was) })
    and @yard.rose.is_part_of(before.yard.rose)
}

// Whether the keeper has just stopped `ball`: with raised hands by a catch, and otherwise by a
// punch.
spec fn is_stopped(now: Shot, ball: Ball, pose: Pose) -> Bool {
  if pose is :catching { return now.handling is :caught }
  now.handling is :punched(flight) and keeper.is_punch_of(flight.ball, ball)
}

// Whether the keeper can stop a shot where it is now.
spec fn Game.is_at_hand(self, index: Int) -> Bool {
  @yard.shots.get(index) is some(each) and each.ball() is some(ball) and @keeper.can_stop(ball)
}

spec fn Game.is_first_at_hand(self, index: Int) -> Bool {
  @is_at_hand(index) and every earlier in 0..index { not @is_at_hand(earlier) }
}

// Whether he can stop it where it will be in a tick.
spec fn Game.is_arriving(self, index: Int) -> Bool {
  @yard.shots.get(index) is some(each)
    and each.ball() is some(ball)
    and @keeper.can_stop(ball.next())
}

spec fn Game.is_first_to_arrive(self, index: Int) -> Bool {
  @is_arriving(index) and every earlier in 0..index { not @is_arriving(earlier) }
}

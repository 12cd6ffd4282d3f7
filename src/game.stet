// A day's play: the children's kicks, the keeper and the window, moved on a tick at a time.
import ./children { Kick, Period }
import ./flight { ticks_per_second }
import ./keeper { Command, Keeper }
import ./window
import ./yard { Yard }

// The day ends no sooner than this after its last kick.
const closing_ticks = 6 * ticks_per_second

// `yard.shots[n]` is what became of `kicks[n]`.
pub type Game {
  pub readonly kicks: List<Kick>,
  pub readonly tick: Size = 0,
  pub readonly keeper: Keeper,
  pub readonly yard: Yard,
}
  // Every shot is the kick that was planned before play began.
  claim @yard.shots.size <= @kicks.size
  claim every index, each in @yard.shots { identical(each.as_kicked.launch, @kicks[index].ball) }

pub fn Game.new(take kicks: List<Kick>) -> Game {
  Game { kicks, keeper: Keeper.new(), yard: Yard.new() }
}

pub fn Game.next_kick(self) -> Kick? { copy @kicks.get(@yard.shots.size) }

// A period begins halfway through the lull before its first kick.
pub fn Game.period(self) -> Period {
  @kicks.last_where(kick => kick.tick - children.lull / 2 <= @tick)?.period else :morning
}

pub fn Game.is_over(self) -> Bool {
  @next_kick() is none
    and @yard.is_settled()
    and @kicks.all(kick => @tick >= kick.tick + closing_ticks)
}

pub fn Game.obey(edit self, command: Command) {
  // A key moves only the keeper.
  claim identical(@kicks, old @kicks) and identical(@yard, old @yard)

  @keeper.obey(command)
}

// Lets the keeper catch or punch the first ball that he can.
fn Game.use_hands(edit self) {
  claim identical(@kicks, old @kicks) and @yard.rose == (old @yard).rose
  claim @yard.shots.size == (old @yard).shots.size

  // No ball is touched while he holds one, or unless he's trying to.
  claim if old @keeper.pose is not :catching | :punching | :diving { identical(@yard, old @yard) }

  for index in 0..@yard.shots.size {
    ball = @yard.shots[index].ball() else continue
    if @keeper.meet(ball) is some(touch) {
      @yard.touch(index, touch)
      return
    }
  }
}

pub fn Game.advance(edit self) {
  claim identical(@kicks, old @kicks) and @yard.shots.size >= (old @yard).shots.size

  // Unless he's trying to stop one, which he can't while he holds one, every ball just flies on.
  claim if old @keeper.pose is not :catching | :punching | :diving {
    every index, before in (old @yard).shots { @yard.shots[index].has_flown_on_from(before) }
  }

  // A broken pane stays broken.
  claim every pane in 0..window.pane_count {
    if @yard.rose.is_whole(pane) { (old @yard).rose.is_whole(pane) }
  }

  @tick += 1
  @yard.advance()
  @use_hands()
  @keeper.advance()
  if @next_kick() is some(kick) and kick.tick <= @tick { @yard.kick(kick.ball) }
}

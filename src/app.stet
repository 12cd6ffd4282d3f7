// What the program is showing, and how that changes. This module knows nothing about the terminal.
import ./children
import ./game { Game }
import ./keeper { Command }
import ./news { News }

// `asking` is a pause in which the player is asked whether to leave the day unfinished.
pub type Stage = opening | playing | paused | asking | final

pub type App {
  pub readonly seed: u32,
  pub readonly stage: Stage,
  pub readonly day: Game,
  pub readonly recent: List<News> = [],
}
  // The final view is never shown early, and nothing throws a day away before it.
  claim if @stage is :final { @day.is_over() }
  claim every method {
    if old @stage is not :final { @seed == old @seed and @day.carries_on_from(old @day) }
  }

pub fn App.new(seed: u32, stage: Stage = :opening) -> App {
  proved require stage is not :final
  claim result.seed == seed and result.stage == stage and result.day.yard.shots.is_empty()

  App { seed, stage, day: Game.new(children.plan_day(seed)) }
}

pub fn App.pause(edit self) {
  claim if old @stage is not :playing { identical(self, old self) }

  if @stage is :playing { @stage = :paused }
}

pub fn App.ask(edit self) {
  if @stage is :playing | :paused { @stage = :asking }
}

pub fn App.carry_on(edit self) {
  if @stage is :final { self = App.new(@seed +% 1, :playing) } else { @stage = :playing }
}

pub fn App.replay(edit self) {
  if @stage is :final { self = App.new(@seed, :playing) }
}

pub fn App.obey(edit self, command: Command) {
  claim if old @stage is not :playing { identical(self, old self) }

  if @stage is :playing { @day.obey(command) }
}

pub fn App.advance(edit self) {
  claim if old @stage is not :playing { identical(self, old self) }

  // Time goes on a tick at a time, and the final view comes as soon as the day is over.
  claim if old @stage is :playing {
    @day.tick == (old @day).tick + 1 and @stage == if @day.is_over() { :final } else { :playing }
  }

  if @stage is not :playing { return }
  before = @day
  @day.advance()
  news.update(edit @recent, before, @day)
  if @day.is_over() { @stage = :final }
}

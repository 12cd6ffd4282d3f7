// What the program is showing, and how that changes. This module knows nothing about the terminal.
import ./children
import ./game { Game }
import ./keeper { Command }
import ./news { News }

pub type Stage = playing | paused

pub type App {
  pub readonly seed: Int,
  pub readonly stage: Stage,
  pub readonly day: Game,
  pub readonly recent: List<News> = [],
}

pub fn App.new(seed: Int) -> App {
  App { seed, stage: :playing, day: Game.new(children.plan_day(seed)) }
}

pub fn App.pause(edit self) {
  if @stage is :playing { @stage = :paused }
}

pub fn App.carry_on(edit self) { @stage = :playing }

pub fn App.obey(edit self, command: Command) {
  claim if old @stage is not :playing { identical(self, old self) }

  if @stage is :playing { @day.obey(command) }
}

pub fn App.advance(edit self) {
  claim if old @stage is not :playing { identical(self, old self) }

  if @stage is not :playing { return }
  before = @day
  @day.advance()
  news.update(edit @recent, before, @day)
}

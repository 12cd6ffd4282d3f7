// What the program is showing, and how that changes. This module knows nothing about the terminal.
import ./children
import ./evening { Choice, Evening }
import ./game { Game }
import ./keeper { Command }
import ./news { News }
import ./week { Week }

// `asking` is a pause in which the player is asked whether to leave the day unfinished.
pub type Stage = opening | playing | paused | asking | final | week(Evening)

// `week_of_day` is the week that `day` belongs to, or none if each day has a window of its own. An
// evening carries the week on from there, so ask `week()` for the week as it stands.
pub type App {
  pub readonly seed: u32,
  pub readonly stage: Stage,
  pub readonly day: Game,
  pub readonly recent: List<News> = [],
  week_of_day: Week? = none,
}
  // The final view is never shown early, and nothing throws a day away before it.
  claim if @stage is :final { @day.is_over() }
  claim every method {
    if old @stage is not :final | :week(_) { @seed == old @seed and @day.carries_on_from(old @day) }
  }
  // A week is never dropped.
  claim every method { (@week() is none) == ((old self).week() is none) }
  // Nothing rewrites a finished day, until a new week takes this one's place.
  claim every method except [new_week] {
    if (old self).week() is some(was) { @week() is some(now) and now.keeps_days_of(was) }
  }
  // The day that's under way is the week's next, and began with the window as the evening left it.
  claim if @stage is :playing | :paused | :asking and @week() is some(week) {
    not week.is_over() and @seed == week.next_day() and @day.yard.at_dawn == week.rose
  }
  // A day counts for nothing until it ends, and it leads to the week's view only by the final view.
  claim every method {
    if old @stage is :playing | :paused | :asking and @stage is not :final {
      @week() == (old self).week() and @stage is :playing | :paused | :asking
    }
  }

pub fn App.new(seed: u32, stage: Stage = :opening) -> App {
  proved require stage is not :final | :week(_)
  claim result.seed == seed and result.stage == stage and result.day.yard.shots.is_empty()

  App { seed, stage, day: Game.new(children.plan_day(seed)) }
}

pub fn App.for_week(week: Week) -> App {
  claim result.week() == week and result.stage is :opening

  App { ..App.new(week.next_day()), week_of_day: week }
}

pub fn App.week(self) -> read Week? {
  claim if @stage is :week(evening) { result == evening.week }

  if @stage is :week(evening) { evening.week } else { @week_of_day }
}

pub fn App.pause(edit self) {
  claim if old @stage is not :playing { identical(self, old self) }

  if @stage is :playing { @stage = :paused }
}

pub fn App.ask(edit self) {
  if @stage is :playing | :paused { @stage = :asking }
}

pub fn App.play_on(edit self) {
  if @stage is :paused | :asking { @stage = :playing }
}

pub fn App.begin_first_day(edit self) {
  if @stage is :opening and @week() is none { @stage = :playing }
}

pub fn App.begin_next_day(edit self) {
  if @stage is :final and @week() is none { self = App.new(@seed +% 1, :playing) }
}

pub fn App.replay(edit self) {
  if @stage is :final and @week() is none { self = App.new(@seed, :playing) }
}

pub fn App.see_week(edit self) {
  if @stage is :opening | :final and @week() is some(week) { @stage = :week(Evening.new(week)) }
}

pub fn App.choose(edit self, choice: Choice) {
  if edit @stage is :week(evening) { evening.choose(choice) }
}

pub fn App.begin_weekday(edit self) {
  :week(Evening { week, .. }) = @stage else return
  if week.is_over() { return }
  seed = week.next_day()
  day = Game.new(children.plan_day(seed), week.rose)
  self = App { seed, stage: :playing, day, week_of_day: week }
}

pub fn App.new_week(edit self) {
  if @stage is :week(evening) and evening.week.is_over() {
    @stage = :week(Evening.new(evening.week.following()))
  }
}

pub fn App.obey(edit self, command: Command) {
  claim if old @stage is not :playing { identical(self, old self) }

  if @stage is :playing { @day.obey(command) }
}

pub fn App.advance(edit self) {
  claim if old @stage is not :playing { identical(self, old self) }

  // Time goes on a tick at a time, and the final view comes as soon as the day is over.
  claim if old @stage is :playing {
    @day.tick == (old @day).tick + 1 and @stage == if @day.is_over() { :final } else { :playing }
  }

  // The week then gets that day's window and saves.
  claim if old @stage is :playing and @stage is :final and (old self).week() is some(was) {
    saves = @day.yard.count(:saved)
    @week() is some(now)
      and now.rose == @day.yard.rose
      and now.rows == was.rows + [week.Row { panes: now.rose.whole_count(), saves, bought: 0 }]
  }

  if @stage is not :playing { return }
  before = @day
  @day.advance()
  news.update(edit @recent, before, @day)
  if not @day.is_over() { return }
  @stage = :final
  if edit @week_of_day is some(week) { week.end_day(@day.yard.rose, @day.yard.count(:saved)) }
}

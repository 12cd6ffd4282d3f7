// What the program is showing, and how that changes. This module knows nothing about the terminal.
import ./children
import ./game { Game }
import ./keeper { Command, Side }
import ./news { News }
import ./week { Refusal, Week }
import ./window { Pane }

// `asking` is a pause in which the player is asked whether to leave the day unfinished.
pub type Stage = opening | playing | paused | asking | final | week

// `week` is none if each day has a window of its own. In the week's view, `marker` is the hole that
// the glazier would fill, and `refusal` is why he has just declined to set a pane or take one back.
// `returnable` has the panes that were bought this evening and in this run, oldest first.
pub type App {
  pub readonly seed: u32,
  pub readonly stage: Stage,
  pub readonly day: Game,
  pub readonly recent: List<News> = [],
  pub readonly week: Week? = none,
  pub readonly marker: Pane? = none,
  pub readonly refusal: Refusal? = none,
  pub readonly returnable: List<Pane> = [],
}
  // The final view is never shown early, and nothing throws a day away before it.
  claim if @stage is :final { @day.is_over() }
  claim every method {
    if old @stage is not :final | :week { @seed == old @seed and @day.carries_on_from(old @day) }
  }
  // A week is never dropped.
  claim every method { (@week is none) == (old @week is none) }
  // Nothing rewrites a finished day, until a new week takes this one's place.
  claim every method except [new_week] {
    if old @week is some(was) { @week is some(now) and now.keeps_days_of(was) }
  }
  // The week's view marks a hole if there is one.
  claim if @stage is :week {
    @week is some(week) and match @marker {
      some(pane) => not week.rose.is_whole(pane)
      none => week.rose.whole_count() == window.pane_count
    }
  }
  // Only this evening's purchases can be refunded, and none of them twice.
  claim if not @returnable.is_empty() {
    @stage is :week
      and @week is some(week)
      and not week.is_over()
      and week.rows.last() is some(tonight)
      and @returnable.size <= tonight.bought
  }
  claim every index, pane in @returnable {
    @week is some(week)
      and week.rose.is_whole(pane)
      and every earlier in 0..index { @returnable[earlier] != pane }
  }
  // The day that's under way is the week's next, and began with the window as the evening left it.
  claim if @stage is :playing | :paused | :asking and @week is some(week) {
    not week.is_over() and @seed == week.next_day() and @day.yard.at_dawn == week.rose
  }
  // A day counts for nothing until it ends, and it leads to the week's view only by the final view.
  claim every method {
    if old @stage is :playing | :paused | :asking and @stage is not :final {
      @week == old @week and @stage is :playing | :paused | :asking
    }
  }

pub fn App.new(seed: u32, stage: Stage = :opening) -> App {
  proved require stage is not :final | :week
  claim result.seed == seed and result.stage == stage and result.day.yard.shots.is_empty()

  App { seed, stage, day: Game.new(children.plan_day(seed)) }
}

pub fn App.for_week(week: Week) -> App {
  claim result.week == week and result.stage is :opening and result.returnable.is_empty()

  App { ..App.new(week.next_day()), week }
}

pub fn App.pause(edit self) {
  claim if old @stage is not :playing { identical(self, old self) }

  if @stage is :playing { @stage = :paused }
}

pub fn App.ask(edit self) {
  if @stage is :playing | :paused { @stage = :asking }
}

pub fn App.play_on(edit self) {
  if @stage is :paused | :asking { @stage = :playing }
}

pub fn App.begin_first_day(edit self) {
  if @stage is :opening and @week is none { @stage = :playing }
}

pub fn App.begin_next_day(edit self) {
  if @stage is :final and @week is none { self = App.new(@seed +% 1, :playing) }
}

pub fn App.replay(edit self) {
  if @stage is :final and @week is none { self = App.new(@seed, :playing) }
}

pub fn App.see_week(edit self) {
  if @stage is :opening | :final and @week is some(week) {
    @marker = week.rose.first_hole()
    @stage = :week
  }
}

pub fn App.begin_weekday(edit self) {
  if @stage is not :week { return }
  week = @week else panic("the week's view has a week")
  if week.is_over() { return }
  @seed = week.next_day()
  @day = Game.new(children.plan_day(@seed), week.rose)
  @recent = []
  @refusal = none
  @returnable = []
  @stage = :playing
}

pub fn App.new_week(edit self) {
  if @stage is :week and @week is some(week) and week.is_over() {
    @week = week.following()
    @marker = none
  }
}

pub fn App.move_marker(edit self, side: Side) {
  if @stage is :week and @week is some(week) and @marker is some(hole) {
    @marker = week.rose.next_hole(hole, side.sign)
    @refusal = none
  }
}

pub fn App.buy(edit self) {
  if @stage is not :week { return }
  edit week = @week else panic("the week's view has a week")
  if week.is_over() { return }
  @refusal = week.refusal()
  if @refusal is none and @marker is some(hole) {
    week.buy(hole)
    @returnable.push(hole)
    @marker = week.rose.next_hole(hole, 1)
  }
}

pub fn App.take_back(edit self) {
  if @stage is not :week { return }
  edit week = @week else panic("the week's view has a week")
  if week.is_over() { return }
  if @returnable.pop() is some(pane) {
    week.take_back(pane)
    @marker = pane
    @refusal = none
  } else {
    @refusal = :nothing_to_take_back
  }
}

pub fn App.obey(edit self, command: Command) {
  claim if old @stage is not :playing { identical(self, old self) }

  if @stage is :playing { @day.obey(command) }
}

pub fn App.advance(edit self) {
  claim if old @stage is not :playing { identical(self, old self) }

  // Time goes on a tick at a time, and the final view comes as soon as the day is over.
  claim if old @stage is :playing {
    @day.tick == (old @day).tick + 1 and @stage == if @day.is_over() { :final } else { :playing }
  }

  // The week then gets that day's window and saves.
  claim if old @stage is :playing and @stage is :final and old @week is some(was) {
    saves = @day.yard.count(:saved)
    @week is some(now)
      and now.rose == @day.yard.rose
      and now.rows == was.rows + [week.Row { panes: now.rose.whole_count(), saves, bought: 0 }]
  }

  if @stage is not :playing { return }
  before = @day
  @day.advance()
  news.update(edit @recent, before, @day)
  if not @day.is_over() { return }
  @stage = :final
  if edit @week is some(week) { week.end_day(@day.yard.rose, @day.yard.count(:saved)) }
}

import json
import ./screens
import ./weeks
import ./window { Pane }

fn App.this_week(self) -> Week { @week() else panic("it has no week") }

fn App.evening(self) -> Evening {
  :week(evening) = @stage else panic("it isn't at the week's view")
  evening
}

// Plays a short day, in which a ball hits each of these panes, and comes back to the week's view.
fn App.lose(edit self, panes: [Pane]) {
  @begin_weekday()
  @day = Game.new(screens.kicks_at(panes), @this_week().rose)
  while @stage is :playing { @advance() }
  @see_week()
}

fn app_in_evening(week: Week) -> App {
  var app = App.for_week(week)
  app.see_week()
  app
}

fn App.rows(self) -> List<(Int, Int, Int)> {
  @this_week().rows.map(row => (Int(row.panes), Int(row.saves), Int(row.bought)))
}

test "U stops at this evening's first purchase, whether the earlier ones have broken or not" {
  var app = app_in_evening(weeks.after([(13, 17)]))
  for _ in 0..2 { app.choose(:buy) }
  app.lose([1, 18])
  app.choose(:move_marker(:right))
  app.choose(:buy)
  expect app.rows() == [(13, 17, 2), (13, 0, 1)]
  app.choose(:take_back)
  expect app.evening().marker == 2 and app.rows() == [(13, 17, 2), (13, 0, 0)]
  app.choose(:take_back)
  expect app.evening().marker == 2 and app.rows() == [(13, 17, 2), (13, 0, 0)]
  expect app.evening().refusal == :nothing_to_take_back and app.this_week().in_hand == 11
}

// A slow model: the story of a week, from which U strikes out a purchase as if it had never been
// made.
type Event = bought(Pane) | hit(List<Pane>) | came_back

fn retold(start: Week, story: [Event]) -> Week {
  var week = copy start
  for event in story {
    match event {
      :bought(pane) => week.buy(pane)
      :hit(panes) => {
        var rose = copy week.rose
        for pane in panes { _ = rose.strike(pane) }
        week.end_day(rose, 0)
      }
      :came_back => {}
    }
  }

  week
}

// Returns where the story has its last purchase, unless a day or quitting has made that final.
fn last_to_take_back(story: [Event]) -> Size? {
  if story.last() is some(:bought(_)) { story.size - 1 } else { none }
}

// These are arrays, since generated lists are seldom long enough to press U a day after a purchase.
type Step = buy | take_back | move
data Plan { steps: [Step; 8], hit_next_day: [Pane; 4] }

test "after any steps, the week is as if the panes that were taken back had never been bought" (
  saves: week.Saves,
  plans: [Plan; 4],
  quits_after: week.Bought,
) {
  start = weeks.after([(each(13, 0), max(saves, 3))])
  var app = app_in_evening(start), story = List<Event>()
  for index, plan in plans {
    if app.this_week().is_over() { break }
    for step in plan.steps {
      match step {
        :buy => {
          marked = app.evening().marker
          app.choose(:buy)
          if app.evening().refusal is none and marked is some(hole) { story.push(:bought(hole)) }
        }
        :take_back => {
          app.choose(:take_back)
          if last_to_take_back(story) is some(at) {
            expect story.remove(at) is :bought(pane)
              and app.evening().marker == pane
              and app.evening().refusal is none
          } else {
            expect app.evening().refusal == :nothing_to_take_back
          }
        }
        :move => app.choose(:move_marker(:left))
      }

      expect app.week() == retold(start, story)
      expect json.decode_saved<Week>(json.encode(app.this_week())) == app.week()
    }

    app.lose(plan.hit_next_day)
    story.push(:hit(plan.hit_next_day))
    if index == quits_after {
      app = app_in_evening(app.this_week())
      story.push(:came_back)
    }
  }
}

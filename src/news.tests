import vectors { vec3 }
import ./players { Player }

// Returns every event of a day, and the day as it ended.
fn events_in_day(player: Player) -> (List<Event>, Game) {
  var day = Game.new(children.plan_day(1)), recent = List<News>(), events = List<Event>()
  while not day.is_over() {
    if player.command(day) is some(command) { day.obey(command) }
    before = day
    day.advance()
    update(edit recent, before, day)
    for item in recent {
      if item.tick == day.tick { events.push(item.event) }
    }

    expect recent.size < 20
  }

  (events, day)
}

test "the news reports each save, each broken pane and each catch once" {
  (events, day) = events_in_day(each(Player.all))
  expect events.count(event => event is :saved(_)) == day.yard.count(:saved)
  expect events.count(event => event is :left) == day.yard.count(:left)
  expect events.count(event => event is :shattered(..) | :own_goal(_))
    == 19 - day.yard.rose.whole_count()
  expect events.count(event => event is :own_goal(_))
    == day.yard.shots.count(each => each.handling is :punched(_) and each.broken is not none)

  catches = day.yard.shots.count(each => each.handling is :caught)
  expect events.count(event => event is :caught) == catches
  expect events.count(event => event is :thrown_back) == catches
}

test "only a save is announced as one" {
  expect Event.saved(:pip).comment() == "Saved! Bad luck, Pip."
  event = each(Event.caught, :punched, :shattered(0, :pip), :own_goal(0), :needless, :left)
  expect event.comment() is some(comment) and not comment.contains("Saved")
}

fn news_at(tick: Int, event: Event) -> News { News { tick, place: vec3(0.0, 0.0, 0.0), event } }

test "news that matters less waits for a second, and no longer" {
  (first, second) = each(
    (Event.shattered(0, :pip), Event.left),
    (Event.own_goal(0), Event.saved(:pip)),
    (Event.saved(:pip), Event.left),
  )
  recent = [news_at(100, first), news_at(101, second)]
  expect headline(recent, 129) == first and headline(recent, 130) == second
}

test "other news is shown as soon as it comes" {
  (first, second) = each(
    (Event.caught, Event.saved(:pip)),
    (Event.punched, Event.own_goal(0)),
    (Event.shattered(0, :pip), Event.shattered(1, :marta)),
    (Event.left, Event.punched),
  )
  expect headline([news_at(100, first), news_at(101, second)], 101) == second
}

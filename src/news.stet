// What has just happened, for the commentary and the effects. Play never depends on any of this.
import ./cathedral { Vector }
import ./children { Child }
import ./game { Game }
import ./shot { Shot }
import ./window { Pane }

// How many ticks a piece of news lasts.
const lifetime = 60

// How many ticks it takes to read.
const reading_time = 30

pub type Event =
  | hit_stone
  | caught
  | punched
  | thrown_back
  | shattered(Pane, Child)
  | own_goal(Pane)
  | saved(Child)
  | needless
  | left

pub data News { tick: Int, place: Vector, event: Event }

pub fn Event.comment(self) -> Text? {
  match self {
    :hit_stone | :thrown_back => none
    :caught => "Caught. Your hands are full!"
    :punched => "Punched. It's still live!"
    :shattered(_, child) => "{child.title} breaks a pane!"
    :own_goal(_) => "Your punch broke a pane!"
    :saved(child) => "Saved! Bad luck, {child.title}."
    :needless => "No save: it was harmless."
    :left => "Well left."
  }
}

fn Event.is_breakage(self) -> Bool { self is :shattered(..) | :own_goal(_) }

fn Event.is_keepers_doing(self) -> Bool { self is :caught | :punched | :saved(_) | :needless }

fn News.is_fresh(self, tick: Int) -> Bool { tick - @tick < reading_time }

// Returns the event for the commentary at this tick. A verdict can come long after its ball reached
// the wall, so the latest news waits for any that matters more and is still being read.
pub fn headline(recent: [News], tick: Int) -> Event? {
  // It's never made up, and there's always one if there's anything to say.
  claim if result is some(event) {
    any item in recent { item.event == event }
  }

  claim (result is none) == every item in recent { item.event is :hit_stone | :thrown_back }

  // While the news of a broken pane is fresh, nothing else is said.
  claim every item in recent {
    if item.is_fresh(tick) and item.event is :shattered(..) | :own_goal(_) {
      result is some(:shattered(..) | :own_goal(_))
    }
  }

  // "Well left" is never said while there's fresh news of a ball that he touched.
  claim every item in recent {
    if item.is_fresh(tick) and item.event is :caught | :punched | :saved(_) | :needless {
      result is not some(:left)
    }
  }

  latest = recent.last_where(item => item.is_fresh(tick) and item.event.is_breakage())
    else recent.last_where(item => item.is_fresh(tick) and item.event.is_keepers_doing())
    else recent.last_where(item => item.event.comment() is not none)

  latest?.event
}

// Returns what happened to a shot in one tick, and where.
fn events_of(before: Shot, after: Shot, child: Child, hands: Vector) -> List<(Event, Vector)> {
  var events = List<(Event, Vector)>()
  if after.ball() is some(ball) {
    if ball.contact is :wall | :buttress { events.push((:hit_stone, ball.position)) }
    if after.handling is :punched(flight) and flight.ticks == 0 { events.push((:punched, hands)) }
    if before.broken is none and after.broken is some(pane) {
      event: Event = if after.handling is :untouched {
        :shattered(pane, child)
      } else {
        :own_goal(pane)
      }

      events.push((event, ball.position))
    }
  } else if before.ball() is not none {
    events.push((:caught, hands))
  }

  if before.verdict() is none and after.verdict() is some(verdict) {
    place = after.as_kicked.ball.position
    match verdict {
      :saved => events.push((:saved(child), place))
      :needless => events.push((:needless, place))
      :left => events.push((:left, place))
      :broke_glass => {}
    }
  }

  events
}

// Adds what happened in the tick between two states of a day, and drops what's stale.
pub fn update(edit recent: List<News>, before: Game, after: Game) {
  recent.retain(item => after.tick - item.tick < lifetime)
  feet = after.keeper.feet()
  hands = Vector { ..feet, y: feet.y + 1.3 }
  for index, earlier in before.yard.shots {
    child = after.kicks[index].child
    for (event, place) in events_of(earlier, after.yard.shots[index], child, hands) {
      recent.push(News { tick: after.tick, place, event })
    }
  }

  if before.keeper.pose is :holding and after.keeper.pose is not :holding {
    recent.push(News { tick: after.tick, place: hands, event: :thrown_back })
  }
}

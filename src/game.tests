import ./players { Player }

fn Game.panes(self) -> Int { @yard.rose.whole_count() }

test "an idle keeper earns nothing, and loses most of the window" {
  day = Player.idler.play(each(1..=3))
  expect day.yard.shots.size == 60 and day.yard.count(:saved) == 0
  expect day.panes() <= 6 and day.yard.count(:broke_glass) == 19 - day.panes()
}

test "a good keeper keeps most of it, by catching or by punching" {
  day = each(Player.catcher, :puncher).play(each(1..=3))
  expect day.panes() >= 13 and day.yard.count(:saved) >= 20
}

test "following the shadows, with a person's slow reactions, keeps about half of it or more" {
  expect Player.follower.play(each(1..=3)).panes() >= 9
}

test "some punched balls come back off a buttress and break glass" {
  expect Player.puncher.play(1).yard.shots.any(each => {
    each.handling is :punched(flight)
      and each.broken is not none
      and flight.launch.path().any(ball => ball.contact is :buttress)
  })
}

type Commands = List<Command> where 1 <= it.size <= 40

test "whatever is pressed, balls fly as in an empty yard until touched" (seed: u8, keys: Commands) {
  kicks = children.plan_day(seed).last_items(12).map(kick => Kick { ..kick, tick: kick.tick % 300 })
  var day = Game.new(kicks), unguarded = Game.new(kicks)
  while not day.is_over() {
    if day.tick % 3 == 0 { day.obey(keys[day.tick / 3 % keys.size]) }
    day.advance()
    unguarded.advance()
    expect day.tick < 900
    for index, each in day.yard.shots {
      if each.handling is :untouched { expect each.ball() == unguarded.yard.shots[index].ball() }
    }
  }

  expect day.yard.count(:broke_glass) == 19 - day.panes()
}

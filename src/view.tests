import ./players { Player }
import ./screens { number_after }
import ./sessions { Session }
import ./shot

// A real day, a moment before its end, when nothing is in front of the window. On the way the
// keeper has made saves and needless touches, left balls alone and lost panes.
fn day_near_its_end() -> App {
  var app = Player.follower.play_until(1, day => day.next_kick() is none and day.yard.is_settled())
  for _ in 0..60 {
    for command in screens.out_of_the_way { app.obey(command) }
    app.advance()
  }

  // If a change of difficulty breaks this, choose another day. Otherwise a mix-up could pass.
  totals = shot.Verdict.all.map(verdict => app.day.yard.count(verdict))
  expect app.stage is :playing and not totals.has(0) and Set.of(totals).size == totals.size
  app
}

test "from play to the final view, the screen has the day's own panes and saves" {
  app = day_near_its_end()
  survivors = screens.all_but(app.day.yard.shots.filter_map(each => each.broken))
  saves = app.day.yard.shots.count(each => each.verdict() == :saved)
  for look in Look.all {
    for size in screens.sizes {
      var session = Session.new(app, size, look)
      for keys in ["", "p", "q"] {
        screen = session.play(keys)
        expect screen.lines()[0].trim_end().ends_with(" Panes {survivors.size}/19  Saves {saves}")
        expect screens.panes_in_scene(session.render(), look, bar_rows: 1) == survivors
      }

      _ = session.play("p")
      session.skip(until: later => later.stage is not :playing)
      expect screens.panes_on_card(session.render(), look) == survivors
      screen = session.play("")
      expect screen.contains(" {survivors.size} of 19 panes survived")
      expect number_after("Saves", screen) == saves
      expect number_after("Well left", screen) == app.day.yard.count(:left)
      expect number_after("Needless touches", screen) == app.day.yard.count(:needless)
    }
  }
}

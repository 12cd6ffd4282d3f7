import io
import json
import system { FakeDisk }
import vectors { vec2, vec3 }
import ./players { Player }
import ./scenery
import ./screens { has_totals, is_over, is_question, number_after, rows_on }
import ./sessions {
  Session, at_week, escape, from_file, from_new_file, in_play, left, right, smallest_size, up,
  usual_size,
}
import ./shot
import ./week { Week }
import ./weeks

with Fs, Disk, FileInfo, FileControl = FakeDisk.new()

test "the screen has the score and the keys" {
  var session = in_play()
  screen = session.play("")
  expect screen.contains("Morning break") and screen.contains("Panes 19/19  Saves 0")
  expect screen.contains("C catch")
}

test "a broken pane is announced and counted" {
  var session = in_play(smallest_size)
  session.skip(until: app => app.day.yard.rose.whole_count() < 19)
  screen = session.play("")
  expect screen.contains(" breaks a pane! ") and screen.contains("Panes 18/19")
}

test "play waits while the terminal is too small" {
  (columns, rows) = each((71, 24), (80, 21), (1, 1), (0, 0))
  var session = in_play((columns, rows))
  screen = session.play("", 3)
  expect session.app().day.tick == 0 and (columns < 2 or screen.contains("72 by 22"))
  session.resize(smallest_size)
  expect session.play("").contains("Paused")
}

// A real day, a moment before its end, when nothing is in front of the window. On the way the
// keeper has made saves and needless touches, left balls alone and lost panes.
fn day_near_its_end() -> App {
  var app = Player.follower.play_until(1, day => day.next_kick() is none and day.yard.is_settled())
  for _ in 0..60 {
    for command in screens.out_of_the_way { app.obey(command) }
    app.advance()
  }

  // If a change of difficulty breaks this, choose another day. Otherwise a mix-up could pass.
  totals = shot.Verdict.all.map(verdict => app.day.yard.count(verdict))
  expect app.stage is :playing and not totals.has(0) and Set.of(totals).size == totals.size
  app
}

test "from play to the final view, the screen has the day's own panes and saves" {
  app = day_near_its_end()
  survivors = screens.all_but(app.day.yard.shots.filter_map(each => each.broken))
  saves = app.day.yard.shots.count(each => each.verdict() == :saved)
  for look in Look.all {
    for size in screens.sizes {
      var session = Session.new(app, size, look)
      for keys in ["", "p", "q"] {
        screen = session.play(keys)
        expect screen.lines()[0].trim_end().ends_with(" Panes {survivors.size}/19  Saves {saves}")
        expect screens.panes_in_scene(session.render(), look, bar_rows: 1) == survivors
      }

      _ = session.play("p")
      session.skip(until: later => later.stage is not :playing)
      expect screens.panes_on_card(session.render(), look) == survivors
      screen = session.play("")
      expect screen.contains(" {survivors.size} of 19 panes survived")
      expect number_after("Saves", screen) == saves
      expect number_after("Well left", screen) == app.day.yard.count(:left)
      expect number_after("Needless touches", screen) == app.day.yard.count(:needless)
    }
  }
}

// The keeper catches a ball that's bound for the eye if `x` is 0, and for the tracery if it's 0.8.
fn top_bar_after_catch(x: F64) -> Text {
  ball = flight.Ball {
    position: vec3(x, 5.9, 1.9),
    velocity: vec3(0.0, 0.7, -6.0),
    spin: vec3(0.0, 0.0, 0.0),
  }

  var day = Game.new([children.Kick { tick: 1, period: :lunch, child: :marta, ball }])
  day.obey(:raise_hands)
  while not day.is_over() { day.advance() }
  expect day.yard.shots[0].handling is :caught
  var frame = Frame.new((min_columns, 1))
  draw_top_bar(edit frame, day, [])
  frame.text().trim_end()
}

test "the top bar counts a save, and not a needless touch" {
  expect top_bar_after_catch(0.0).ends_with("Panes 19/19  Saves 1")
  expect top_bar_after_catch(0.8).ends_with("Panes 19/19  Saves 0")
}

test "a ball that's still coming in when a period begins isn't hidden by the advice" {
  app = Player.puncher.play_to_tick(115, 1460)
  expect app.day.yard.shots.last()?.ball() is some(ball) and ball.is_incoming()
  var session = Session.new(app, smallest_size)
  screen = session.play("")
  expect screen.contains("When two come at once") and screen.contains("O")
}

// Everything that a player has to judge happens against the wall: the panes, the shadows, the
// keeper, and the balls in his reach.
fn expect_clear_wall(app: App, columns: Int, rows: Int) {
  var frame = Frame.new((columns, rows))
  draw(edit frame, app, :glyphs)
  shown = frame.runs()
  bare = scene.draw(columns, rows - 2, app.day, app.recent, :glyphs).runs()
  canvas = scenery.draw(columns, rows - 2, app.day.yard.rose, app.day.period())
  (_, ground) = canvas.pixel_at(vec2(0.0, 0.0))
  for row in 0..=ground / 2 { expect shown[row + 1] == bare[row] }
}

test "no text covers the wall at any time of day, in play, in a pause or at the question" {
  var app = App.new(1, :playing)
  while app.stage is :playing {
    if app.day.tick % 60 == 0 {
      var paused = app, asking = app
      paused.pause()
      asking.ask()
      for shown in [app, paused, asking] { expect_clear_wall(shown, 72, 22) }
    }

    app.advance()
  }
}

test "no notice covers the wall on a screen of any shape" (wider: u8, taller: u8) {
  var app = App.new(1, :playing)
  (columns, rows) = (min_columns + Int(wider) / 4, min_rows + Int(taller) / 8)
  expect_clear_wall(app, columns, rows)
  app.pause()
  expect_clear_wall(app, columns, rows)
  app.ask()
  expect_clear_wall(app, columns, rows)
}

fn top_bar_of(app: App) -> Text {
  var session = Session.new(app, smallest_size)
  session.play("").lines()[0]
}

test "a ball that's left to break a pane isn't called well left as the glass falls" {
  // A ball breaks a pane in tick 2333, and an earlier one that hit stone lands in tick 2343.
  app = Player.idler.play_to_tick(10, 2343)
  expect app.recent.any(item => item.tick == 2333 and item.event is :shattered(..))
  expect app.recent.any(item => item.tick == 2343 and item.event is :left)
  expect top_bar_of(app).contains("breaks a pane!")
}

test "a ball that has just been saved isn't called well left" {
  app = Player.catcher.play_to_tick(0, 3754)
  expect app.recent.any(item => item.tick == 3752 and item.event is :saved(_))
  expect app.recent.any(item => item.tick == 3754 and item.event is :left)
  expect top_bar_of(app).contains("Saved!")
}

test "a week has one window and five days, and B then begins another" {
  var session = at_week(Week.new(8))
  expect rows_on(session.play_day()) == [(5, 0, 0)]
  expect session.play("\r").contains("Panes 5/19")
    and session.app().day.kicks == children.plan_day(9)
  tuesday = session.finish_day()
  expect tuesday.contains("Tuesday") and tuesday.contains("DAY 9")
  expect number_after("Well left", tuesday) == 57 and not tuesday.contains("again")
  expect session.play("r", 3) == tuesday and not session.play("\r").contains("The week is over")

  for _ in 0..3 { _ = session.play_day() }
  friday = session.play("")
  expect rows_on(friday).map(row => row.0) == [5, 2, 1, 1, 1] and is_over(friday, 1, 1)
  expect session.panes_shown() == Set.of([7]) and session.play("g\r", 3) == friday

  fresh = session.play("b")
  expect rows_on(fresh) == [] and session.panes_shown().size == 19
  expect fresh.contains("Monday, day 13") and number_after("Saves in hand", fresh) == 0
  for _ in 0..3 { _ = session.play_day() }
  wednesday = session.play("")
  expect rows_on(wednesday).map(row => row.0) == [5, 1, 0] and is_over(wednesday, 0, 1)
}

test "the final view counts one day's saves, and the week's view all that are in hand" {
  var session = at_week(Week.new(7))
  _ = session.play_day(:raise_hands)
  expect session.play("\r").contains("Panes 6/19  Saves 0")
  tuesday = session.finish_day(:raise_hands)
  expect number_after("Saves", tuesday) == 3 and number_after("Needless touches", tuesday) == 2
  screen = session.play("\r")
  expect rows_on(screen) == [(6, 3, 0), (3, 3, 0)] and number_after("Saves in hand", screen) == 6
}

test "with no pane left, it takes 3 saves in hand to play on" {
  expect is_over(at_week(weeks.after([(5, 1), (9, 1), (19, 0)])).play(""), 0, 0)
  var session = at_week(weeks.after([(5, 1), (9, 1), (19, 1)]))
  (keys, panes) = each(("", 0), ("g", 1))
  expect session.play(keys).contains("Play Thursday")
  expect session.play("\r").contains("Panes {panes}/19")
}

test "until the week is over B does nothing, nor do the keys of play, and Q quits at once" {
  var session = at_week(each(Week.new(1), weeks.after([(6, 17)])))
  (screen, app) = (session.play(""), session.app())
  expect session.play("brpynwscxz " + escape, 3) == screen and session.app() == app
  expect not session.has_quit()
  _ = session.play("q")
  expect session.has_quit()
}

test "only Q works at a week's view that's out of sight" {
  var session = at_week(weeks.after([each((6, 17), (19, 0))]))
  app = session.app()
  session.resize((60, 20))
  _ = session.play("gdb\r", 3)
  expect session.app() == app
  _ = session.play("q")
  expect session.has_quit()
}

test "without a week, G and B do nothing at the final view" {
  var session = Session.new(App.new(2, :playing))
  screen = session.finish_day()
  expect screen.contains(" 4 of 19 panes survived") and number_after("Well left", screen) == 45
  expect number_after("Saves", screen) == 0 and session.play("gb", 3) == screen
  expect session.play("r").contains("Panes 19/19") and session.app().seed == 2
  expect Fs.files.is_empty()
}

test "a day is written as it ends, a purchase as it's made, and an unfinished day never" {
  var session = from_new_file(Week.new(7))
  _ = session.play("\r")
  expect session.finish_day(:raise_hands).contains("EVENSONG")

  session = from_file()
  expect rows_on(session.play("")) == [(6, 3, 0)] and number_after("in hand", session.play("")) == 3
  session.move_marker_to(13)
  _ = session.play("g")
  (panes, written) = (session.panes_shown(), io.read("saves/w"))
  _ = session.play("\r")
  session.skip(:raise_hands, until: app => {
    app.day.yard.count(:saved) > 0 and app.day.yard.rose.whole_count() < 7
  })

  expect is_question(session.play("q", 3))
  _ = session.play(each("y", "\x03"))
  expect io.read("saves/w") == written

  session = from_file()
  screen = session.play("")
  expect panes.size == 7 and session.panes_shown() == panes and rows_on(screen) == [(6, 3, 1)]
  expect number_after("in hand", screen) == 0 and screen.contains("Play Tuesday, day 8")
  expect session.play("\r").contains("Panes 7/19  Saves 0") and session.app().day.tick == 0
}

test "coming back doesn't bring the glazier back that evening" {
  var session = from_new_file(weeks.after([(6, 17)]))
  screen = session.play("ggggg")
  var again = from_file()
  expect screen.contains("No more tonight") and again.play("g") == screen
}

test "a week that's over comes back as it was, and so does the one that B begins" {
  var session = from_new_file(Week.new(13, best: 1))
  for _ in 0..3 { _ = session.play_day() }
  var again = from_file()
  expect is_over(session.play(""), 0, 1) and again.play("") == session.play("")
  _ = again.play("b")
  expect week_file.open("saves/w", 99) == Week.new(16, best: 1)
}

test "after a write fails, play goes on, and the views say so until one succeeds" {
  var session = from_new_file(Week.new(7))
  _ = session.play("\r")
  io.remove_tree("saves")
  expect session.finish_day(:raise_hands).contains("Not saved")
  io.make_folders("saves")
  expect session.play("\r" + right).contains("Not saved") and not io.exists("saves/w")
  expect not session.play("g").contains("Not saved")
  var again = from_file()
  expect rows_on(again.play("")) == [(6, 3, 1)] and again.panes_shown() == session.panes_shown()
}

test "a purchase that couldn't be written is written with the next day" {
  var session = from_new_file(weeks.after([(6, 17)]))
  room = replace(edit Fs.free_bytes, 0)
  expect session.play("g").contains("Not saved")
  expect week_file.open("saves/w", 99) == weeks.after([(6, 17)])
  Fs.free_bytes = room
  expect not session.play_day().contains("Not saved")
  expect week_file.open("saves/w", 99) == session.app().week
}

test "a week fits the smallest terminal without color, and goes on from the largest number to 0" {
  var session = from_new_file(Week.new(4294967295))
  expect session.play("").contains("Play Monday, day 4294967295")
  expect session.play_day().contains("Play Tuesday, day 0")
  for _ in 0..2 { _ = session.play_day() }
  expect rows_on(session.play("")).map(row => row.0) == [3, 1, 0]
    and is_over(session.play(""), 0, 0)
  for hole in 0..19 {
    expect session.marked() == hole
    _ = session.play(right)
  }
}

type Evening = g | b | next | enter | q | y | come_back
type Evenings = List<Evening> where it.size <= 25

test "whatever is pressed, and however I come back, each new pane costs 3 saves" (
  holes: week.Panes,
  saves: weeks.Saves,
  steps: Evenings,
) {
  var session = from_new_file(weeks.after([(min(holes, 18), saves)]))
  first = session.panes_shown()
  for step in steps {
    _ = session.play(match step {
      :g | :b | :q | :y => step.name
      :next => right
      :enter => "\r"
      :come_back => ""
    })

    if step is :come_back or session.has_quit() { session = from_file() }
  }

  session = from_file()
  bought = session.panes_shown().size - first.size
  expect session.panes_shown().has_all(first) and bought <= min(4, saves / 3)
  expect number_after("in hand", session.play("")) == saves - 3 * bought
}

test "a pane that's taken back is written, or else the view says that it isn't" {
  var session = from_new_file(weeks.usual_monday())
  _ = session.play("gu")
  expect week_file.open("saves/w", 99) == weeks.usual_monday()
  _ = session.play("g")
  io.remove_tree("saves")
  screen = session.play("uu")
  expect has_totals(screen, 13, 17)
  for text in [
    "Nothing to take back",
    "Not saved",
    "← →    Mark another hole  (or A D)",
    "G      Buy its pane, for 3 saves",
    "U      Take back the last pane",
    "Enter  Play Tuesday, day 8",
    "Q      Quit",
  ] {
    expect screen.contains(text)
  }

  io.make_folders("saves")
  expect session.play("u") == screen and not io.exists("saves/w")
  mended = session.play("g")
  expect not mended.contains("Nothing to take back") and not mended.contains("Not saved")
  expect rows_on(from_file().play("")) == [(13, 17, 1)]
}

const has_changed = "Not saved: the file has changed"

test "a run leaves a newer week alone, says so, and plays on with its own" {
  var first = from_new_file(weeks.usual_monday()), second = from_file()
  _ = second.play("ggg")
  newer = io.read("saves/w")
  screen = first.play("g")
  expect io.read("saves/w") == newer
  expect has_totals(screen, 14, 14) and screen.contains(has_changed)
  expect has_totals(from_file().play(""), 16, 8)
}

test "other text in the file is left alone, and the week is written again once the file has gone" {
  var session = from_new_file(weeks.usual_monday())
  io.save("saves/w", "hello")
  screen = session.play("g")
  expect io.read_text("saves/w") == "hello" and screen.contains(has_changed)
  io.remove("saves/w")
  expect not session.play("g").contains("Not saved")
  expect rows_on(from_file().play("")) == [(13, 17, 2)]
}

test "a file that's replaced during a day is left alone, and the final view says so" {
  var session = from_new_file(weeks.usual_monday())
  _ = session.play("\r")
  io.save("saves/w", "hello")
  screen = session.finish_day()
  expect io.read_text("saves/w") == "hello"
  expect screen.contains("EVENSONG") and screen.contains(has_changed)
}

// What can happen to a file that two runs share. `indent` changes its bytes, but not its week.
type Sharing = press(Bool, Purchasing) | come_back(Bool) | scribble | indent | restore | remove
type Purchasing = g | u

fn shared_text() -> Text? {
  io.read_text("saves/w") catch io.Error { reason: :missing, .. } { none }
}

fn shared_week() -> Week? { json.try_decode<Week>(try shared_text()) }

test "whatever happens to the file, a run replaces only the week that it last read or wrote" (
  steps: [Sharing; 16],
) {
  start = weeks.usual_monday()
  var runs: List<Session> = [from_new_file(start), from_file()], known: List<Week?> = [start, start]
  for step in steps {
    (text, found) = (shared_text(), shared_week())
    match step {
      :press(is_second, key) => {
        who = if is_second { 1 } else { 0 }
        was = runs[who].app().week
        screen = runs[who].play(key.name)
        if runs[who].app().week == was {
          expect shared_text() == text
        } else if text is none or found == known[who] {
          expect shared_week() == runs[who].app().week and not screen.contains("Not saved")
          known[who] = shared_week()
        } else {
          expect shared_text() == text and screen.contains(has_changed)
        }
      }
      :come_back(is_second) => if found is not none {
        who = if is_second { 1 } else { 0 }
        (runs[who], known[who]) = (from_file(), found)
      }
      :scribble => io.save("saves/w", "hello")
      :indent => if text is some(contents) { io.save("saves/w", "  {contents}\n") }
      :restore => io.save("saves/w", json.encode(start))
      :remove => io.remove("saves/w")
    }
  }
}

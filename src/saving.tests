import io
import json
import system { FakeDisk }
import ./screens { has_totals, is_over, is_question, number_after, rows_on }
import ./sessions { Session, from_file, from_new_file, right }
import ./week { Week }
import ./week_file
import ./weeks

with Fs, Disk, FileInfo, FileControl = FakeDisk.new()

test "a day is written as it ends, a purchase as it's made, and an unfinished day never" {
  var session = from_new_file(Week.new(7))
  _ = session.play("\r")
  expect session.finish_day(:raise_hands).contains("EVENSONG")

  session = from_file()
  expect rows_on(session.play("")) == [(6, 3, 0)] and number_after("in hand", session.play("")) == 3
  session.move_marker_to(13)
  _ = session.play("g")
  (panes, written) = (session.panes_shown(), io.read("saves/w"))
  _ = session.play("\r")
  session.skip(:raise_hands, until: app => {
    app.day.yard.count(:saved) > 0 and app.day.yard.rose.whole_count() < 7
  })

  expect is_question(session.play("q", 3))
  _ = session.play(each("y", "\x03"))
  expect io.read("saves/w") == written

  session = from_file()
  screen = session.play("")
  expect panes.size == 7 and session.panes_shown() == panes and rows_on(screen) == [(6, 3, 1)]
  expect number_after("in hand", screen) == 0 and screen.contains("Play Tuesday, day 8")
  expect session.play("\r").contains("Panes 7/19  Saves 0") and session.app().day.tick == 0
}

test "coming back doesn't bring the glazier back that evening" {
  var session = from_new_file(weeks.after([(13, 17)]))
  screen = session.play("ggggg")
  var again = from_file()
  expect screen.contains("No more tonight") and again.play("g") == screen
}

test "leaving a day unfinished puts me back at the evening before, where G works and U starts afresh" {
  var session = from_new_file(weeks.usual_monday())
  _ = session.play("gg\rqy")
  expect session.has_quit()

  var again = from_file()
  expect again.play("u").contains("Nothing to take back")
  full = again.play("ggg")
  expect rows_on(full) == [(13, 17, 4)] and full.contains("No more tonight")
  undone = again.play("uuu")
  expect rows_on(undone) == [(13, 17, 2)] and undone.contains("Nothing to take back")
  expect again.panes_shown() == screens.all_but([5, 9, 13, 18])
}

test "a week that's over comes back as it was, and so does the one that B begins" {
  var session = from_new_file(Week.new(13, best: 1))
  for _ in 0..3 { _ = session.play_day() }
  var again = from_file()
  expect is_over(session.play(""), 0, 1) and again.play("") == session.play("")
  _ = again.play("b")
  expect week_file.open("saves/w", 99) == Week.new(16, best: 1)
}

type Step = g | b | next | enter | q | y | come_back
type Steps = List<Step> where it.size <= 25

test "whatever is pressed, and however I come back, each new pane costs 3 saves" (
  panes: week.Panes,
  saves: week.Saves,
  steps: Steps,
) {
  var session = from_new_file(weeks.after([(max(panes, 1), saves)]))
  first = session.panes_shown()
  for step in steps {
    _ = session.play(match step {
      :g | :b | :q | :y => step.name
      :next => right
      :enter => "\r"
      :come_back => ""
    })

    if step is :come_back or session.has_quit() { session = from_file() }
  }

  session = from_file()
  bought = session.panes_shown().size - first.size
  expect session.panes_shown().has_all(first) and bought <= min(4, saves / 3)
  expect number_after("in hand", session.play("")) == saves - 3 * bought
}

test "after a write fails, play goes on, and the views say so until one succeeds" {
  var session = from_new_file(Week.new(7))
  _ = session.play("\r")
  io.remove_tree("saves")
  expect session.finish_day(:raise_hands).contains("Not saved")
  io.make_folders("saves")
  expect session.play("\r" + right).contains("Not saved") and not io.exists("saves/w")
  expect not session.play("g").contains("Not saved")
  var again = from_file()
  expect rows_on(again.play("")) == [(6, 3, 1)] and again.panes_shown() == session.panes_shown()
}

test "a purchase that couldn't be written is written with the next day" {
  var session = from_new_file(weeks.after([(13, 17)]))
  room = replace(edit Fs.free_bytes, 0)
  expect session.play("g").contains("Not saved")
  expect week_file.open("saves/w", 99) == weeks.after([(13, 17)])
  Fs.free_bytes = room
  expect not session.play_day().contains("Not saved")
  expect week_file.open("saves/w", 99) == session.app().week()
}

test "a pane that's taken back is written, or else the view says that it isn't" {
  var session = from_new_file(weeks.usual_monday())
  _ = session.play("gu")
  expect week_file.open("saves/w", 99) == weeks.usual_monday()
  _ = session.play("g")
  io.remove_tree("saves")
  screen = session.play("uu")
  expect has_totals(screen, 13, 17)
  for text in [
    "Nothing to take back",
    "Not saved",
    "← →    Mark another hole  (or A D)",
    "G      Buy its pane, for 3 saves",
    "U      Take back the last pane",
    "Enter  Play Tuesday, day 8",
    "Q      Quit",
  ] {
    expect screen.contains(text)
  }

  io.make_folders("saves")
  expect session.play("u") == screen and not io.exists("saves/w")
  mended = session.play("g")
  expect not mended.contains("Nothing to take back") and not mended.contains("Not saved")
  expect rows_on(from_file().play("")) == [(13, 17, 1)]
}

const has_changed = "Not saved: the file has changed"

test "a run leaves a newer week alone, says so, and plays on with its own" {
  var first = from_new_file(weeks.usual_monday()), second = from_file()
  _ = second.play("ggg")
  newer = io.read("saves/w")
  screen = first.play("g")
  expect io.read("saves/w") == newer
  expect has_totals(screen, 14, 14) and screen.contains(has_changed)
  expect has_totals(from_file().play(""), 16, 8)
}

test "other text in the file is left alone, and the week is written again once the file has gone" {
  var session = from_new_file(weeks.usual_monday())
  io.save("saves/w", "hello")
  screen = session.play("g")
  expect io.read_text("saves/w") == "hello" and screen.contains(has_changed)
  io.remove("saves/w")
  expect not session.play("g").contains("Not saved")
  expect rows_on(from_file().play("")) == [(13, 17, 2)]
}

test "a file that's replaced during a day is left alone, and the final view says so" {
  var session = from_new_file(weeks.usual_monday())
  _ = session.play("\r")
  io.save("saves/w", "hello")
  screen = session.finish_day()
  expect io.read_text("saves/w") == "hello"
  expect screen.contains("EVENSONG") and screen.contains(has_changed)
}

// What can happen to a file that two runs share. `indent` changes its bytes, but not its week.
type Sharing = press(Bool, Purchasing) | come_back(Bool) | scribble | indent | restore | remove
type Purchasing = g | u

fn shared_text() -> Text? {
  io.read_text("saves/w") catch io.Error { reason: :missing, .. } { none }
}

fn shared_week() -> Week? { json.try_decode<Week>(try shared_text()) }

test "whatever happens to the file, a run replaces only the week that it last read or wrote" (
  steps: [Sharing; 16],
) {
  start = weeks.usual_monday()
  var runs: List<Session> = [from_new_file(start), from_file()], known: List<Week?> = [start, start]
  for step in steps {
    (text, found) = (shared_text(), shared_week())
    match step {
      :press(is_second, key) => {
        who = if is_second { 1 } else { 0 }
        was = runs[who].app().week()
        screen = runs[who].play(key.name)
        if runs[who].app().week() == was {
          expect shared_text() == text
        } else if text is none or found == known[who] {
          expect shared_week() == runs[who].app().week() and not screen.contains("Not saved")
          known[who] = shared_week()
        } else {
          expect shared_text() == text and screen.contains(has_changed)
        }
      }
      :come_back(is_second) => if found is not none {
        who = if is_second { 1 } else { 0 }
        (runs[who], known[who]) = (from_file(), found)
      }
      :scribble => io.save("saves/w", "hello")
      :indent => if text is some(contents) { io.save("saves/w", "  {contents}\n") }
      :restore => io.save("saves/w", json.encode(start))
      :remove => io.remove("saves/w")
    }
  }
}

// These tests run several copies of the real main on one simulated machine.
import io
import json
import sim
import extra/tui
import server/scenarios { HostProcess, becomes_true, read_file, start_command, write_file }
import ./main
import ./week
import ./weeks

const ctrl_c = "\x03"

fn shows(game: HostProcess, text: Str) -> Bool {
  var pane = tui.Pane.new(80, 24, 0)
  _ = pane.push(game.terminal_output().bytes)
  pane.frame(0).text().contains(text)
}

fn press(game: HostProcess, keys: Str, expected: Str) {
  game.type_text(keys)
  expect becomes_true(5s, () => shows(game, expected))
}

// Starts a run, and goes on to the week's view.
fn start_run(file: Str = "saves/w", options: Str = "") -> HostProcess {
  game = start_command("--week {file} {options}", has_terminal: true)
  press(game, "", "KEEPER OF THE ROSE WINDOW")
  press(game, "\r", "THE SCHOOL WEEK")
  game
}

fn start_run_with(staged: week.Week, file: Str = "saves/w") -> HostProcess {
  write_file(file, json.encode(staged))
  start_run(file)
}

fn week_in_file() -> week.Week {
  json.decode_saved<week.Week>(read_file("saves/w") else panic("it's gone"))
}

// Whether the file has a Monday with this many purchases.
fn has_bought(panes: Int) -> Bool {
  contents = read_file("saves/w") else return false
  json.try_decode<week.Week>(contents) is some(found) and found.rows[0].bought == panes
}

fn exit_code_after(game: HostProcess, keys: Str) -> Int? {
  game.type_text(keys)
  game.wait_for_exit(5s)
}

// What the game has printed since it put the terminal back.
fn last_words(game: HostProcess) -> Text {
  game.terminal_output().cut_text("\x1b[?1049l").1 else panic("it's still on the screen")
}

fn has_warned(game: HostProcess, reason: Str = "") -> Bool {
  ["the week wasn't saved", "saves/w", reason].all(words => last_words(game).contains(words))
}

test "a purchase that has been seen outlasts SIGKILL" with scenarios {
  scenarios.run(main.main, autostart: false, () => {
    game = start_run_with(weeks.after([(13, 17)]))
    press(game, "g", "14 of 19")
    game.signal(:kill)
    expect shows(start_run(), "14 of 19")
  })
}

test "a pane that's taken back stays so after SIGKILL, and the other purchases are final"
    with scenarios {
  scenarios.run(main.main, autostart: false, () => {
    game = start_run_with(weeks.after([(13, 17)]))
    press(game, "gg", "15 of 19")
    press(game, "u", "14 of 19")
    game.signal(:kill)
    again = start_run()
    press(again, "u", "Nothing to take back")
    expect shows(again, "14 of 19") and shows(again, "Saves in hand       14")
    left = week_in_file()
    expect left.rose.is_whole(0) and left.rows == [week.Row { panes: 13, saves: 17, bought: 1 }]
  })
}

// Holds `first` up for a moment at each of its file operations in turn, and meanwhile begins
// `second`.
fn overlap(first: concurrent fn(), second: concurrent fn()) {
  operation = each(1..=40)
  (_, overlapped) = sim.pause_at_file_operation(operation, 1s, first, _ => second())
  if operation == 40 { expect overlapped is none }  // So no operation was left out.
  if overlapped is none { second() }
}

test "of two runs that buy at once, one is saved and the other is warned" with scenarios {
  scenarios.run(main.main, autostart: false, () => {
    (first, second) = (start_run_with(weeks.after([(13, 17)])), start_run())
    overlap(() => press(first, "g", "14 of 19"), () => press(second, "ag", "14 of 19"))
    left = week_in_file()
    expect left.in_hand == 14 and left.rose.is_whole(0) != left.rose.is_whole(5)
    (saved, warned) = if left.rose.is_whole(0) { (first, second) } else { (second, first) }
    expect shows(warned, "Not saved: the file has changed") and not shows(saved, "Not saved")
  })
}

fn expect_week_of_file(options: Str) {
  game = start_run(options: options)
  scenarios.wait(3s)
  expect shows(game, "Play Monday, day {week_in_file().monday}")
}

test "two runs that both find no file play the same week" with scenarios {
  scenarios.run(main.main, autostart: false, () => {
    io.make_folders("saves")
    overlap(() => expect_week_of_file("--seed 1"), () => expect_week_of_file("--seed 2"))
  })
}

// A pane has been bought on the usual Monday, while the file's folder is away.
fn unsaved() -> HostProcess {
  game = start_run_with(weeks.usual_monday())
  io.rename("saves", "away")
  press(game, "g", "Not saved")
  game
}

test "leaving tries a write that failed once more" with scenarios {
  scenarios.run(main.main, autostart: false, () => {
    game = unsaved()
    io.rename("away", "saves")
    (keys, code) = each(("q", 0), (ctrl_c, 130), ("\rqy", 0))
    expect exit_code_after(game, keys) == code and last_words(game) == ""
    expect week_in_file().rows == [week.Row { panes: 13, saves: 17, bought: 1 }]
  })
}

test "leaving says so if the week still can't be written" with scenarios {
  scenarios.run(main.main, autostart: false, () => {
    game = unsaved()
    (keys, code) = each(("q", 1), (ctrl_c, 130), ("\rqy", 1))
    expect exit_code_after(game, keys) == code and has_warned(game, "no such file or folder")
  })
}

test "leaving doesn't overwrite a newer week, and says that mine wasn't saved" with scenarios {
  scenarios.run(main.main, autostart: false, () => {
    (first, second) = (start_run_with(weeks.usual_monday()), start_run())
    expect exit_code_after(second, "gggq") == 0
    newer = read_file("saves/w")
    press(first, "g", "Not saved: the file has changed")
    expect exit_code_after(first, "q") == 1 and has_warned(first, "changed")
    expect read_file("saves/w") == newer and shows(start_run(), "16 of 19")
  })
}

test "a new week doesn't overwrite a changed file, and leaving says so in one line" with scenarios {
  scenarios.run(main.main, autostart: false, () => {
    var finished = week.Week.new(7)
    for _ in 0..5 { finished.end_day(weeks.with_holes(5), 6) }
    game = start_run_with(finished, "w")
    write_file("w", "hello")
    press(game, "b", "Play Monday, day 12")
    expect shows(game, "Not saved: the file has changed")
    expect exit_code_after(game, "q") == 1 and read_file("w") == "hello"
    expect last_words(game).lines()
      == [`rose-window: the week wasn't saved: "w": it has changed since it was read`]
  })
}

test "once the file has its week back, in any layout, the next write is the one on leaving"
    with scenarios {
  scenarios.run(main.main, autostart: false, () => {
    game = start_run_with(weeks.usual_monday())
    write_file("saves/w", "hello")
    press(game, "g", "Not saved: the file has changed")
    write_file("saves/w", json.pretty(json.encode(weeks.usual_monday())))
    press(game, "d", "inner, at 8 o'clock")
    expect shows(game, "Not saved: the file has changed") and has_bought(0)
    expect exit_code_after(game, "q") == 0 and last_words(game) == ""
    expect week_in_file().rows == [week.Row { panes: 13, saves: 17, bought: 1 }]
  })
}

test "leaving writes nothing unless the last write failed" with scenarios {
  scenarios.run(main.main, autostart: false, () => {
    game = start_run_with(weeks.usual_monday())
    if each(false, true) { press(game, "g", "14 of 19") }
    if each(false, true) { write_file("saves/w", "hello") } else { io.remove("saves/w") }
    left = read_file("saves/w")
    expect exit_code_after(game, "q") == 0 and last_words(game) == ""
    expect read_file("saves/w") == left
  })
}

type Happening = buy | take_back | move_folder | scribble | remove

table Exit      | keys: Str | code: Int {
  at_week       | "q"       | 0
  too_small     | "q"       | 0
  at_question   | "\rqy"    | 0
  interrupt     | "\x03"    | 130
  interrupt_day | "\r\x03"  | 130
}

test "however I leave by a key, either my week is in the file or I'm told that it isn't" (
  happenings: [Happening; 6],
  exit: Exit,
) with scenarios {
  scenarios.run(main.main, autostart: false, () => {
    game = start_run_with(weeks.usual_monday())
    var bought = 0, folder: Path = "saves", elsewhere: Path = "away", is_owed = false
    for happening in happenings {
      match happening {
        :buy | :take_back => {
          now = (bought + if happening is :buy { 1 } else { -1 }).clamp(0, 4)
          game.type_text(if happening is :buy { "g" } else { "u" })
          scenarios.wait(1s)
          if now != bought { (bought, is_owed) = (now, not has_bought(now)) }
        }
        :move_folder => {
          io.rename(folder, elsewhere)
          swap(edit folder, edit elsewhere)
        }
        :scribble => io.save("{folder}/w", "hello")
        :remove => io.remove("{folder}/w")
      }
    }

    if exit is :too_small { game.resize(60, 20) }
    scenarios.wait(1s)
    before = read_file("saves/w")
    code = exit_code_after(game, exit.keys)
    if is_owed and not has_bought(bought) {
      expect code == max(exit.code, 1) and has_warned(game) and read_file("saves/w") == before
      expect before == "hello" or not io.exists("saves")
    } else {
      expect code == exit.code and last_words(game) == ""
      expect read_file("saves/w") == before or (is_owed and before != "hello")
    }
  })
}

test "a signal ends the game at once, even after a write has failed" with scenarios {
  scenarios.run(main.main, autostart: false, () => {
    game = unsaved()
    io.rename("away", "saves")
    game.signal(:term)
    expect game.wait_for_exit(5s) == 143 and last_words(game) == "" and has_bought(0)
  })
}

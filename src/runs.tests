// These tests run several copies of the real main on one simulated machine.
import json
import sim
import extra/tui
import server/scenarios { HostProcess, becomes_true, read_file, start_command, write_file }
import ./main
import ./week
import ./weeks

fn shows(game: HostProcess, text: Str) -> Bool {
  var pane = tui.Pane.new(80, 24, 0)
  _ = pane.push(game.terminal_output().bytes)
  pane.frame(0).text().contains(text)
}

fn press(game: HostProcess, keys: Str, expected: Str) {
  game.type_text(keys)
  expect becomes_true(5s, () => shows(game, expected))
}

fn at_week(options: Str = "") -> HostProcess {
  game = start_command("--week w {options}", has_terminal: true)
  press(game, "", "KEEPER OF THE ROSE WINDOW")
  press(game, "\r", "THE SCHOOL WEEK")
  game
}

test "a purchase that has been seen outlasts SIGKILL" with scenarios {
  scenarios.run(main.main, autostart: false, () => {
    write_file("w", json.encode(weeks.after([(6, 17)])))
    game = at_week()
    press(game, "g", "14 of 19")
    game.signal(:kill)
    expect shows(at_week(), "14 of 19")
  })
}

test "a pane that's taken back stays so after SIGKILL, and the other purchases are final"
    with scenarios {
  scenarios.run(main.main, autostart: false, () => {
    write_file("w", json.encode(weeks.after([(6, 17)])))
    game = at_week()
    press(game, "gg", "15 of 19")
    press(game, "u", "14 of 19")
    game.signal(:kill)
    again = at_week()
    press(again, "u", "Nothing to take back")
    expect shows(again, "14 of 19") and shows(again, "Saves in hand       14")
    left = week_in_file()
    expect left.rose.is_whole(0) and left.rows == [week.Row { panes: 13, saves: 17, bought: 1 }]
  })
}

fn week_in_file() -> week.Week {
  json.decode_saved<week.Week>(read_file("w") else panic("it's gone"))
}

// Holds `first` up for a moment at each of its file operations in turn, and meanwhile begins
// `second`.
fn overlap(first: concurrent fn(), second: concurrent fn()) {
  operation = each(1..=40)
  (_, overlapped) = sim.pause_at_file_operation(operation, 1s, first, _ => second())
  if operation == 40 { expect overlapped is none }  // So no operation was left out.
  if overlapped is none { second() }
}

test "of two runs that buy at once, one is saved and the other is warned" with scenarios {
  scenarios.run(main.main, autostart: false, () => {
    write_file("w", json.encode(weeks.after([(6, 17)])))
    (first, second) = (at_week(), at_week())
    overlap(() => press(first, "g", "14 of 19"), () => press(second, "ag", "14 of 19"))
    left = week_in_file()
    expect left.in_hand == 14 and left.rose.is_whole(0) != left.rose.is_whole(5)
    (saved, warned) = if left.rose.is_whole(0) { (first, second) } else { (second, first) }
    expect shows(warned, "Not saved: the file has changed") and not shows(saved, "Not saved")
  })
}

test "two runs that both find no file play the same week" with scenarios {
  scenarios.run(main.main, autostart: false, () => {
    overlap(() => expect_week_of_file("--seed 1"), () => expect_week_of_file("--seed 2"))
  })
}

fn expect_week_of_file(options: Str) {
  game = at_week(options)
  scenarios.wait(3s)
  expect shows(game, "Play Monday, day {week_in_file().monday}")
}

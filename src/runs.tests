// These tests run several copies of the real main on one simulated machine.
import json
import extra/tui
import server/scenarios { HostProcess, becomes_true, read_file, start_command, write_file }
import ./main
import ./week
import ./weeks

fn shows(game: HostProcess, text: Str) -> Bool {
  var pane = tui.Pane.new(80, 24, 0)
  _ = pane.push(game.terminal_output().bytes)
  pane.frame(0).text().contains(text)
}

fn press(game: HostProcess, keys: Str, expected: Str) {
  game.type_text(keys)
  expect becomes_true(5s, () => shows(game, expected))
}

fn at_week() -> HostProcess {
  game = start_command("--week w", has_terminal: true)
  press(game, "", "KEEPER OF THE ROSE WINDOW")
  press(game, "\r", "THE SCHOOL WEEK")
  game
}

test "a purchase that has been seen outlasts SIGKILL" with scenarios {
  scenarios.run(main.main, autostart: false, () => {
    write_file("w", json.encode(weeks.after([(6, 17)])))
    game = at_week()
    press(game, "g", "14 of 19")
    game.signal(:kill)
    expect shows(at_week(), "14 of 19")
  })
}

test "a pane that's taken back stays so after SIGKILL, and the other purchases are final"
    with scenarios {
  scenarios.run(main.main, autostart: false, () => {
    write_file("w", json.encode(weeks.after([(6, 17)])))
    game = at_week()
    press(game, "gg", "15 of 19")
    press(game, "u", "14 of 19")
    game.signal(:kill)
    again = at_week()
    press(again, "u", "Nothing to take back")
    expect shows(again, "14 of 19") and shows(again, "Saves in hand       14")
    left = json.decode_saved<week.Week>(read_file("w") else panic("it's gone"))
    expect left.rose.is_whole(0) and left.rows == [week.Row { panes: 13, saves: 17, bought: 1 }]
  })
}

test "two runs that buy at once leave the whole week of one of them" with scenarios {
  scenarios.run(main.main, autostart: false, () => {
    start = weeks.after([(6, 17)])
    write_file("w", json.encode(start))
    (first, second) = (at_week(), at_week())
    first.type_text("g")
    second.type_text("ag")
    for game in [first, second] { press(game, "", "14 of 19") }
    left = json.decode_saved<week.Week>(read_file("w") else panic("it's gone"))
    expect left.in_hand == 14 and left.rose.is_whole(0) != left.rose.is_whole(5)
  })
}

// Types into the built program, PROGRAM, on a terminal of its own, and checks what it draws.
import exec
import io
import net
import tasks
import extra/tui

// `screen` is a terminal emulator, on which the program's output is played.
type Game { child: exec.Child, terminal: net.ConnId, screen: tui.Pane }

fn program() -> Setting { Env.get("PROGRAM") else panic("PROGRAM isn't set") }

// Starts the program, and waits for its opening view.
fn Game.start(command: Command) -> Game {
  options = exec.Start {
    input: :terminal,
    output: :terminal,
    rows: 24,
    columns: 80,
    error: :terminal,
    input_permit: exec.any_input(),
    settings: [exec.EnvVar { name: "COLORTERM", value: "truecolor" }],
  }

  :started(child) = exec.start(command, options) else panic("it didn't start")
  terminal = Exec.stream(child, :input) else panic("it has no terminal")
  var game = Game { child, terminal, screen: tui.Pane.new(80, 24, 0) }
  game.wait_for("KEEPER OF THE ROSE WINDOW")
  game
}

fn Game.text(self) -> Text { @screen.frame(0).text() }

// The limit is on the whole wait, since the game is never silent while it's being played.
fn Game.wait_for(edit self, text: Str) {
  tasks.limit_waits(
    60s,
    () => while not @text().contains(text) {
      output = @terminal.next() catch _ { none }
      _ = @screen.push(output else panic("it didn't show {text}, but {@text()}"))
    },
  )
}

fn Game.press(edit self, keys: Str, expected: Str) {
  @terminal.add(keys.bytes)
  @wait_for(expected)
}

// Reads to the end, since the program can't end while the terminal's buffer is full. Returns what
// it printed.
fn Game.leave(self, keys: Str, expected_code: Int) -> List<u8> {
  @terminal.add(keys.bytes)
  var printed = List<u8>()
  while tasks.limit_waits(10s, () => @terminal.next()) is some(output) { printed.append(output) }
  if not (exec.wait_for_end(@child) is :exited(code) and code == expected_code) {
    panic("it didn't exit with {expected_code}")
  }

  printed
}

fn Game.kill(self) { _ = exec.stop(@child, :kill, 10s) }

fn start_day() -> Game { Game.start("{program()} --seed 2") }

fn start_week() -> Game { Game.start("{program()} --week saves/w") }

// Puts a week in saves/w whose Monday ended with 13 panes and 17 saves.
fn stage_monday() {
  whole = List.filled_by(19, pane => "{pane >= 6}").join(",")
  totals = `"monday":1,"rows":[{"panes":13,"saves":17,"bought":0}],"in_hand":17,"best":0`
  io.make_folders("saves")
  io.save("saves/w", "\{{totals},\"rose\":\{\"whole\":[{whole}]}}")
}

fn play_a_day() {
  var game = start_day()
  game.press("\r", "Panes 19/19")

  // The first kick of day 2 is bound for glass, and nobody stops it.
  game.wait_for("Marta breaks a pane!")
  game.wait_for("Panes 18/19")
  game.press("p", "Paused")
  game.press("q", "Leave this day unfinished?")

  // The question is still there after the terminal has been too small.
  for (rows, columns, text) in [(20, 60, "press Q to quit"), (24, 80, "Y to quit")] {
    :done = Exec.resize(game.terminal, rows, columns) else panic("its terminal wasn't resized")
    game.wait_for(text)
  }

  _ = game.leave("y", 0)
}

// The program may edit only the file that it's given, even once that file's folder is a new one.
fn keep_a_week() {
  stage_monday()
  var game = start_week()
  game.press("\r", "13 of 19")
  io.remove_tree("saves")
  game.press("g", "Not saved")
  io.make_folders("saves")
  game.press("g", "15 of 19")
  game.kill()

  var again = start_week()
  again.press("\r", "15 of 19")
  again.kill()
}

fn take_back_a_pane() {
  stage_monday()
  var game = start_week()
  game.press("\rgg", "15 of 19")
  game.press("u", "14 of 19")
  game.kill()

  // The pane that was kept is now final.
  var again = start_week()
  again.press("\ru", "Nothing to take back")
  again.wait_for("14 of 19")
  again.kill()
}

// The purchase and the key that leaves arrive together.
fn leave_a_changed_file(key: Str, code: Int) {
  stage_monday()
  game = start_week()
  io.save("saves/w", "hello")
  printed = game.leave("\rg{key}", code)
  if not printed.contains(`the week wasn't saved: "saves/w"`) { panic("it didn't say so") }
  if io.read_text("saves/w") != "hello" { panic("it overwrote the file") }
}

// The terminal isn't read for long enough that its buffer fills, and the first ball would arrive.
fn freeze_the_terminal() {
  var game = start_day()
  game.press("\r", "Morning break")
  _ = tasks.sleep(10s)
  game.wait_for("Paused")
  if not game.text().contains("Panes 19/19") { panic("a pane broke unseen") }
  game.press("p", "Marta breaks a pane!")
  _ = game.leave("qy", 0)
}

fn main() {
  play_a_day()
  keep_a_week()
  take_back_a_pane()
  leave_a_changed_file("q", 1)
  leave_a_changed_file("\x03", 130)
  freeze_the_terminal()
}

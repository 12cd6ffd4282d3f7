// Types into the built program, PROGRAM, on a terminal of its own, and checks what it draws.
import exec
import io
import net
import tasks
import extra/tui

// Plays the program's output on `screen`, which is a terminal emulator, until that shows `text`.
// The limit is on the whole wait, since the game is never silent while it's being played.
fn wait_for(terminal: net.Conn, edit screen: tui.Pane, text: Str) {
  tasks.limit_waits(
    60s,
    () => while not screen.frame(0).text().contains(text) {
      output = terminal.next() catch _ { none }
      _ = screen.push(output else panic("it didn't show {text}, but {screen.frame(0).text()}"))
    },
  )
}

fn program() -> Setting { Env.get("PROGRAM") else panic("PROGRAM isn't set") }

fn start(command: Command) -> exec.Child {
  options = exec.Start {
    input: :terminal,
    output: :terminal,
    rows: 24,
    columns: 80,
    error: :terminal,
    input_permit: exec.any_input(),
    settings: [exec.EnvVar { name: "COLORTERM", value: "truecolor" }],
  }

  :started(child) = exec.start(command, options) else panic("it didn't start")
  child
}

fn play_a_day() {
  child = start("{program()} --seed 2")
  terminal = Exec.stream(child, :input) else panic("it has no terminal")
  var screen = tui.Pane.new(80, 24, 0)
  wait_for(terminal, edit screen, "KEEPER OF THE ROSE WINDOW")
  terminal.add("\r".bytes)
  wait_for(terminal, edit screen, "Panes 19/19")

  // The first kick of day 2 is bound for glass, and nobody stops it.
  wait_for(terminal, edit screen, "Marta breaks a pane!")
  wait_for(terminal, edit screen, "Panes 18/19")
  terminal.add("p".bytes)
  wait_for(terminal, edit screen, "Paused")
  terminal.add("q".bytes)
  wait_for(terminal, edit screen, "Leave this day unfinished?")

  // The question is still there after the terminal has been too small.
  for (rows, columns, text) in [(20, 60, "press Q to quit"), (24, 80, "Y to quit")] {
    :done = Exec.resize(terminal, rows, columns) else panic("its terminal wasn't resized")
    wait_for(terminal, edit screen, text)
  }

  terminal.add("y".bytes)
  _ = expect_exit(child, terminal, 0)
}

// Monday ended with 6 holes and 17 saves.
fn after_monday() -> Text {
  whole = List.filled_by(19, pane => "{pane >= 6}").join(",")
  `{"monday":1,"rows":[{"panes":13,"saves":17,"bought":0}],"in_hand":17,"best":0,"rose":{"whole":[`
    + whole
    + "]}}"
}

// Starts on the week in saves/w, takes some steps at the week's view, and kills the program.
fn at_week<E>(steps: fn(net.Conn, edit tui.Pane) fails E) {
  child = start("{program()} --week saves/w")
  terminal = Exec.stream(child, :input) else panic("it has no terminal")
  var screen = tui.Pane.new(80, 24, 0)
  wait_for(terminal, edit screen, "KEEPER OF THE ROSE WINDOW")
  terminal.add("\r".bytes)
  steps(terminal, edit screen)
  _ = exec.stop(child, :kill, 10s)
}

// The program may edit only the file that it's given, even once that file's folder is a new one.
fn keep_a_week() {
  io.make_folders("saves")
  io.save("saves/w", after_monday())
  at_week((terminal, edit screen) => {
    wait_for(terminal, edit screen, "13 of 19")
    io.remove_tree("saves")
    terminal.add("g".bytes)
    wait_for(terminal, edit screen, "Not saved")
    io.make_folders("saves")
    terminal.add("g".bytes)
    wait_for(terminal, edit screen, "15 of 19")
  })

  at_week((terminal, edit screen) => wait_for(terminal, edit screen, "15 of 19"))
}

fn take_back_a_pane() {
  io.save("saves/w", after_monday())
  at_week((terminal, edit screen) => {
    for (keys, text) in [("gg", "15 of 19"), ("u", "14 of 19")] {
      terminal.add(keys.bytes)
      wait_for(terminal, edit screen, text)
    }
  })

  // The pane that was kept is now final.
  at_week((terminal, edit screen) => {
    terminal.add("u".bytes)
    for text in ["Nothing to take back", "14 of 19"] { wait_for(terminal, edit screen, text) }
  })
}

// Reads to the end, since the program can't end while the terminal's buffer is full. Returns what
// it printed.
fn expect_exit(child: exec.Child, terminal: net.Conn, expected: Int) -> List<u8> {
  var printed = List<u8>()
  while tasks.limit_waits(10s, () => terminal.next()) is some(output) { printed.append(output) }
  if not (exec.wait_for_end(child) is :exited(code) and code == expected) {
    panic("it didn't exit with {expected}")
  }

  printed
}

// The terminal isn't read for long enough that its buffer fills, and the first ball would arrive.
fn freeze_the_terminal() {
  child = start("{program()} --seed 2")
  terminal = Exec.stream(child, :input) else panic("it has no terminal")
  var screen = tui.Pane.new(80, 24, 0)
  wait_for(terminal, edit screen, "KEEPER OF THE ROSE WINDOW")
  terminal.add("\r".bytes)
  wait_for(terminal, edit screen, "Morning break")
  _ = tasks.sleep(10s)
  wait_for(terminal, edit screen, "Paused")
  if not screen.frame(0).text().contains("Panes 19/19") { panic("a pane broke unseen") }
  terminal.add("p".bytes)
  wait_for(terminal, edit screen, "Marta breaks a pane!")
  terminal.add("qy".bytes)
  _ = expect_exit(child, terminal, 0)
}

// The purchase and the key that leaves arrive together.
fn leave_a_changed_file(key: Str, code: Int) {
  io.save("saves/w", after_monday())
  child = start("{program()} --week saves/w")
  terminal = Exec.stream(child, :input) else panic("it has no terminal")
  var screen = tui.Pane.new(80, 24, 0)
  wait_for(terminal, edit screen, "KEEPER OF THE ROSE WINDOW")
  io.save("saves/w", "hello")
  terminal.add("\rg{key}".bytes)
  printed = expect_exit(child, terminal, code)
  if not printed.contains(`the week wasn't saved: "saves/w"`) { panic("it didn't say so") }
  if io.read_text("saves/w") != "hello" { panic("it overwrote the file") }
}

fn main() {
  play_a_day()
  keep_a_week()
  take_back_a_pane()
  leave_a_changed_file("q", 1)
  leave_a_changed_file("\x03", 130)
  freeze_the_terminal()
}

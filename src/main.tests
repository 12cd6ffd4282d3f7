// These tests run the real main on a fake terminal. Time is simulated, so waiting takes no time.
import json
import sockets { FakeSignals }
import system { FakeDisk, FakeEnv, FakeLog, FakeStdin, FakeStdout }
import tasks
import unix { FakeTerminal }
import extra/tui
import ./week
import ./weeks

with Env = FakeEnv.new(),
  Fs, Disk, FileInfo, FileControl = FakeDisk.new(),
  Log = FakeLog.new(),
  Signals = FakeSignals.new(),
  Stdin = FakeStdin { input: [], stays_open: true },
  Stdout, Console = FakeStdout.new(),
  Terminal = FakeTerminal.new()

test "Q and then Y quits a day, and the terminal is put back" {
  // If either key were lost, the program would rightly keep running.
  run_as_written()
  Stdin.after(100ms, "\r")
  Stdin.after(200ms, "q")
  Stdin.after(10s, "y")
  start = Clock.monotonic()
  expect main() == 0 and Terminal.mode is :normal and Clock.monotonic() - start >= 10s
  expect Stdout.out.contains("Panes") and Stdout.out.contains("unfinished?")
  expect not Stdout.out.contains("EVENSONG")
}

test "at the opening view Y does nothing, and one Q quits" {
  run_as_written()
  Stdin.after(100ms, "y")
  Stdin.after(1s, "q")
  start = Clock.monotonic()
  expect main() == 0 and Terminal.mode is :normal and Clock.monotonic() - start >= 1s
}

test "the picture is in pixels only if the terminal has the colors for it" {
  run_as_written()
  (name, value, has_pixels) = each(("COLORTERM", "truecolor", true), ("NO_COLOR", "1", false))
  Env.vars = Map.of_pairs([("TERM", "xterm-256color"), (name, value)])
  Stdin.after(200ms, "q")
  expect main() == 0 and Stdout.out.contains("▀") == has_pixels
}

test "a day's number picks its kicks" {
  run_as_written()

  // On each of these days, the first kick breaks a pane within ten seconds.
  (seed, child) = each(("2", "Marta"), ("4", "Odile"), ("7", "Yusuf"))
  Env.arguments = ["--seed", seed]
  Stdin.after(100ms, "\r")
  Stdin.after(10s, "qy")
  expect main() == 0 and Stdout.out.contains(child)
}

test "a day's number has to be in range" {
  run_as_written()
  Env.arguments = ["--seed", each("-1", "4294967296", "monday")]
  expect main() == 2 and Terminal.mode is :normal
}

test "Ctrl-C isn't a success" {
  run_as_written()
  Stdin.after(100ms, each("y", "\r", "\rp", "\rq"))
  Stdin.after(200ms, "\x03")
  expect main() == 130
}

test "the terminal is put back after SIGTERM" {
  run_as_written()  // If the signal were lost, the program would rightly keep running.
  Signals.after(200ms, :term)
  _ = main()
  expect Terminal.mode is :normal and Signals.exit_signal == :term
}

test "it says so if there's no terminal" {
  Terminal.attached = false
  expect main() == 1 and Log.lines.any(line => line.contains("can't use the terminal"))
}

test "--week begins a week on --seed's day, and ignores --seed when there's a week already" {
  run_as_written()
  for seed in ["8", "99"] {
    Env.arguments = ["--week", "w", "--seed", seed]
    Stdin.after(100ms, "\r")
    Stdin.after(200ms, "q")
    expect main() == 0 and week_file.open("w", 0) == week.Week.new(8)
  }

  expect Stdout.out.contains("Monday, day 8") and not Stdout.out.contains("day 99")
}

test "a file that can't be used is named and left untouched, and the exit status is 1" {
  run_as_written()
  good = json.encode(weeks.after([(13, 17)]))
  io.make_folders("folder")
  io.save("empty", "")
  io.save("hello", "hello")
  io.save("half", good.first_bytes(good.size / 2))
  before = (copy Fs.files, copy Fs.folders)
  file = each("empty", "hello", "half", "folder", "nowhere/w")
  Env.arguments = ["--week", file]
  expect main() == 1 and Log.lines.any(line => line.contains(file))
  expect (Fs.files, Fs.folders) == before and Stdout.out.is_empty()
}

test "a week with more saves than a day can give is named and left untouched" {
  run_as_written()
  (rows, panes, in_hand) = each(
    ([(0, 60, 0)][..], 0, 60),
    ([(19, 34, 0)][..], 19, 34),
    ([(19, 5, 0), (19, 34, 0)][..], 19, 39),
  )
  contents = weeks.file_with(rows, panes, in_hand, 0)
  io.save("cheat", contents)
  Env.arguments = ["--week", "cheat"]
  Stdin.after(100ms, "q")
  expect main() == 1 and Log.lines.any(line => line.contains("cheat"))
  expect io.read_text("cheat") == contents
}

// A terminal that takes `length` over the first frame that's drawn from the time `from` on.
shared port Freezes = Freeze { take_wait }
type Freeze { from: MonotonicTime, length: Duration }

fn Freeze.take_wait(edit self) -> Duration {
  if Clock.monotonic() < @from { 0s } else { replace(edit @length, 0s) }
}

type FreezingOutput {}

FreezingOutput is Stdout {
  forward write, flush

  fn write_unbuffered(self, data: [u8], more_ms: Int) -> Stdout.write_unbuffered {
    wait = Freezes.take_wait()
    if wait > 0s { _ = tasks.sleep(wait) }
    Stdout.write_unbuffered(data, more_ms)
  }
}

// Presses Enter at a terminal that later freezes, and returns the screen as it is at the time
// `until`.
fn screen_after_freeze(
  from: Duration,
  length: Duration,
  until: Duration,
  arguments: List<Text> = ["--seed", "2"],
) -> Text {
  Env.arguments = arguments
  Stdin.after(0s, "\r")
  Stdin.after(until, "\x03")
  with Freezes = Freeze { from: Clock.monotonic() + from, length }, Stdout = FreezingOutput {} {
    expect main() == 130
  }

  var pane = tui.Pane.new(80, 24, 0)
  _ = pane.push(Stdout.out.cut_bytes("\x1b[?1049l").0)
  pane.frame(0).text()
}

test "play pauses while the terminal is frozen, and stays paused" {
  run_as_written()
  Env.vars = Map.of_pairs([("TERM", "xterm-256color"), ("COLORTERM", "truecolor")])
  screen = screen_after_freeze(7s, 40s, until: 60s)
  expect screen.contains("Paused") and screen.contains(" 1/60") and screen.contains("Panes 19/19")
}

test "a day of a week pauses too, and its file is left as it was" {
  run_as_written()
  Env.vars = Map.of_pairs([("TERM", "xterm-256color"), ("COLORTERM", "truecolor")])
  contents = json.encode(weeks.usual_monday())
  io.save("w", contents)
  Stdin.after(0s, "\r")
  screen = screen_after_freeze(2s, 20s, until: 25s, arguments: ["--week", "w"])
  expect screen.contains("Paused") and screen.contains(" 0/60") and screen.contains("Panes 13/19")
  expect io.read_text("w") == contents
}

test "a terminal that's frozen for a third of a second doesn't pause play" {
  run_as_written()
  screen = screen_after_freeze(7s, 333ms, until: 10s)
  expect not screen.contains("Paused") and screen.contains("Panes 18/19")
}

test "play pauses exactly when a frame has waited a second, wherever that falls between ticks" {
  run_as_written()
  (from, length) = (each(50ms, 150ms), each(500ms, 990ms, 1s, 1010ms, 1040ms, 3s))
  screen = screen_after_freeze(from, length, until: from + length + 300ms)
  expect screen.contains("Morning break") and screen.contains("Paused") == (length >= 1s)
}

test "no key makes the day go on while the terminal is frozen" {
  run_as_written()
  keys = each("", "p", "pp", "\r", "\x1b", "qn", "c")
  first = each(700ms, 1500ms)
  for count in 0..each(1, 80) { Stdin.after(first + 100ms * count, keys) }

  // The first kick comes after six seconds of play.
  expect screen_after_freeze(100ms, 10s, until: 10500ms).contains("Morning break 0/60")
}

test "once the terminal takes output again, one P plays on, even if it froze in a pause" {
  run_as_written()
  if each(false, true) { Stdin.after(200ms, "p") }
  Stdin.after(4s, "p")
  screen = screen_after_freeze(200ms, 3s, until: 4500ms)
  expect screen.contains("Morning break") and not screen.contains("Paused")
}

import sim
import system { FakeDisk }
import tasks
import ./children
import ./weeks { file_with }
import ./window { Pane, Window }

with Fs, Disk, FileInfo, FileControl = FakeDisk.new()

test "a week begins if there's no file, and otherwise the file's week carries on" {
  expect open("w", 8) == Week.new(8)
  expect open("w", 99) == Week.new(8)
}

data Day { broken: List<Pane>, saves: week.Saves, wanted: List<Pane> }

test "any week comes back as it was written, hole for hole" (monday: u32, days: List<Day>) {
  var week = open("w", monday)
  for day in days {
    known = week
    if week.is_over() { week = week.following() }
    var rose = copy week.rose
    for pane in day.broken { _ = rose.strike(pane) }
    week.end_day(rose, day.saves)
    for pane in day.wanted {
      if not week.is_over() and week.refusal() is none and not week.rose.is_whole(pane) {
        week.buy(pane)
      }
    }

    write("w", week, replacing: :week(known))
    expect open("w", 0) == week
  }
}

const good = file_with([(6, 4, 1), (3, 4, 0)], 3, 5, 0)
const to_thursday = [(9, 1, 0), (8, 1, 0), (7, 1, 0), (6, 1, 0)]

test "a file in this format opens" {
  var week = weeks.after([(6, 4)])
  week.buy(12)
  week.end_day(weeks.with_holes(16), 4)
  io.save("w", good)
  expect open("w", 0) == week
  io.save("w", file_with(to_thursday + [(5, 0, 0)], 5, 4, 5))
  expect open("w", 0).is_over()
}

test "a perfect day opens, and so does a week from when U could reach an earlier evening" {
  io.save("w", file_with([(19, 33, 0)], 19, 33, 0))
  expect open("w", 0).in_hand == 33
  io.save("w", file_with([(13, 17, 3), (4, 0, 0)], 4, 8, 0))
  expect open("w", 0).in_hand == 8
}

fn expect_refused(contents: [u8]) {
  io.save("w", contents)
  expect open("w", 0) fails NotAWeek { name: "w" }
  expect io.read("w") == contents
}

test "a file that doesn't hold a complete week is refused, and left untouched" {
  for size in 0..good.size { expect_refused(good.bytes[..size]) }
  for contents in ["hello", "\{}", "null", good + good] { expect_refused(contents) }
  for part in [`"monday":1,`, `,"best":0`, `,"bought":0`, "false,"] {
    expect_refused(good.replace(part, ""))
  }
}

test "a week whose totals don't add up is refused, and left untouched" {
  for contents in [
    file_with([(6, 4, 1)], 7, 4, 0),  // a pane that wasn't paid for
    file_with([(6, 4, 1)], 7, 0, 0),  // a save that's gone missing
    file_with([(6, 2, 1)], 7, -1, 0),  // a debt
    file_with([(6, 0, 1), (6, 3, 0)], 6, 0, 0),  // a debt that was paid the next day
    file_with([(6, 4, 1)], 8, 1, 0),  // a hole that filled itself
    file_with([], 18, 0, 0),  // a hole before Monday
    file_with([(6, 4, 1), (8, 0, 0)], 8, 1, 0),  // a hole that was filled during a day
    file_with([(19, 3, 1), (19, 0, 0)], 19, 0, 0),  // a pane for no hole
    file_with([(6, 15, 5)], 11, 0, 0),  // five panes in an evening
    file_with([(6, 61, 0)], 6, 61, 0),  // more saves than kicks
    file_with([(0, 2, 0), (0, 1, 0)], 0, 3, 0),  // a day after the week was lost
    file_with(to_thursday + [(5, 0, 1)], 6, 1, 6),  // a purchase after Friday
    file_with(to_thursday + [(5, 0, 0), (5, 0, 0)], 5, 4, 5),  // Saturday
    file_with(to_thursday + [(5, 0, 0)], 5, 4, 4),  // a result that beats the best
    file_with([], 19, 0, 20),  // a best that's more than a whole window
  ] {
    expect_refused(contents)
  }
}

test "a file that can't be read isn't taken for a missing one" {
  io.save("w", good)
  Fs.read.answer_next(:failed(:denied))
  expect open("w", 0) fails io.Error { reason: :denied, .. }
  expect io.read("w") == good.bytes
}

test "a huge file is refused without being read whole" {
  io.save("w", "x".repeat(max_bytes + 1))
  expect open("w", 0) fails io.Error { reason: :too_large, .. }
}

test "a write leaves alone a file that holds anything but the known week" {
  known = weeks.after([(13, 17)])
  contents = each("", "hello", good, json.encode(known) + "x", "x".repeat(max_bytes + 1))
  io.save("w", contents)
  expect write("w", Week.new(1), replacing: :week(known)) fails io.Error { reason: :changed, .. }
  expect io.read_text("w") == contents and Fs.files.size == 1
}

test "a file that can't be read or can't grow is left alone, and isn't said to have changed" {
  week = open("w", 1)
  Fs.max_file_size = 10
  expect write("w", Week.new(2), replacing: :week(week)) fails io.Error { reason: :too_large, .. }
  Fs.denied = ["w"]
  expect write("w", Week.new(2), replacing: :week(week)) fails io.Error { reason: :denied, .. }
  expect Fs.files["w"] == json.encode(week).bytes
}

test "a write that fails at its last sync may be in the file, which then counts as changed" {
  known = open("w", 1)
  Disk.syncs_before_failure = 1
  expect write("w", Week.new(2), replacing: :week(known)) fails io.Error { reason: :other, .. }
  Disk.syncs_before_failure = none
  expect write("w", Week.new(3), replacing: :week(known)) fails io.Error { reason: :changed, .. }
  expect open("w", 0) == Week.new(2)
}

test "a run that's stopped in its turn holds up another for only ten seconds" {
  run_as_written()
  week = open("w", 1)
  start = Clock.monotonic()
  _ = tasks.all(
    () => io.update("w", _ => {
      _ = tasks.sleep(1m)
      json.encode(week).into_bytes()
    }),
    () => {
      _ = tasks.sleep(1s)
      expect write("w", Week.new(2), replacing: :week(week)) fails io.Error { reason: :busy, .. }
      expect Clock.monotonic() - start < 12s
    },
  )
}

test "a write that's cut short leaves the week as it was just before or just after" {
  before = weeks.after([(13, 17)])
  var after = copy before
  after.buy(2)
  write("w", before, replacing: :nothing)
  Disk.power_loss_after = each(0..20)
  was_written = {
    write("w", after, replacing: :week(before))
    true
  } catch _ {
    false
  }

  Disk.restart(each(0..10))
  found = open("w", 0)
  expect found == after or (found == before and not was_written)
}

test "any day of a file may have a save for each of its kicks that's bound for a pane, and no more" {
  day = each(0..5)
  threats =
    children.plan_day(1 + day).count(kick => kick.ball.path().any(ball => ball.contact is :pane(_)))
  panes = each(1, 19)
  for saves in -1..=100 {
    rows = List.filled_by(5, index => (panes, if index == day { saves } else { 2 }, 0))
    contents = file_with(rows, panes, saves + 8, panes)
    if 0 <= saves <= threats {
      io.save("w", contents)
      expect open("w", 0).rows[day].saves == saves
    } else {
      expect_refused(contents)
    }
  }
}

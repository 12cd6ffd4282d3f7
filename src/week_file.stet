// Keeps a week in a file.
import io
import json
import ./week { Week }

// A week takes under 400 bytes. A file that's named by mistake may not even fit in memory.
const max_bytes = 1_000_000

// Runs take turns to write, for a moment each. One that's stopped in its turn mustn't freeze the
// rest.
const time_for_a_turn = 10s

pub data NotAWeek { name: Text }

pub NotAWeek is Shown {
  fn text(self) -> LogLine {
    "{@name}: it doesn't hold a complete week whose totals add up"
  }
}

// What a write may replace. Any write may create a file that's missing.
pub type Replaceable = nothing | week(Week)

// If the file holds anything but what `replacing` allows, this leaves it alone, and fails with
// `changed`. After a crash, the file has the old week or the new, and never a part of one.
pub fn write(file: Path, week: Week, replacing: Replaceable) fails io.Error {
  claim never uses files except [files.read, io.update]
  claim before io.update(path, _, _, _) { path == file }
  claim if succeeds { io.update returned _ }

  io.update(file, max_bytes, time_for_a_turn, found => {
    claim if succeeds { json.spells(result, week) }
    claim succeeds == if found is some(contents) { may_replace(contents, replacing) } else { true }

    if found is some(contents) and not may_replace(contents, replacing) {
      fail io.error(file, :changed)
    }

    json.encode(week).into_bytes()
  }) catch e {
    // A file that's too large to read holds no week. But a write can be too large for its disk too.
    is_huge = e.reason is :too_large and io.stat(file) is some(found) and found.size > max_bytes
    fail if is_huge { io.error(file, :changed) } else { e }
  }
}

fn may_replace(contents: [u8], replacing: Replaceable) -> Bool {
  claim if result {
    replacing is :week(held) and json.means_as_saved(json.unmarked(contents), held)
  }

  claim every written: Week {
    if json.spells(contents, written) { result == (replacing == :week(written)) }
  }

  :week(known) = replacing else return false
  (json.decode_saved<Week>(contents) == known) catch _ { false }
}

// Returns false if another run or program has just made the file.
fn create(file: Path, week: Week) -> Bool fails io.Error {
  write(file, week, replacing: :nothing) catch io.Error { reason: :changed, .. } { return false }
  true
}

// Returns the week that's in the file. If there's no such file, this begins one on day `monday`.
pub fn open(file: Path, monday: u32) -> Week fails io.Error | NotAWeek {
  // A file that could be read is left untouched, whatever it holds.
  claim never uses files except [files.read, write]
  claim before write(_, _, replacing) { replacing is :nothing and not io.read returned _ }

  // Coming back gives just the week that was written.
  claim every written: Week {
    if any io.read(_, _) returned contents { json.spells(contents, written) } {
      succeeds and result == written
    }
  }

  contents = io.read(file, max_bytes) catch io.Error { reason: :missing, .. } {
    week = Week.new(monday)
    if create(file, week) { return week }
    io.read(file, max_bytes)
  }

  json.decode_saved<Week>(contents) catch _ { fail NotAWeek { name: file.display() } }
}

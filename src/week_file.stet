// Keeps a week in a file.
import io
import json
import ./week { Week }

// A week takes under 400 bytes. A file that's named by mistake may not even fit in memory.
const max_bytes = 1_000_000

pub data NotAWeek { name: Text }

pub NotAWeek is Shown {
  fn text(self) -> LogLine {
    "{@name}: it doesn't hold a complete week whose totals add up"
  }
}

// After a crash, the file has the old week or the new, and never a part of one.
pub fn write(file: Path, week: Week) fails io.Error {
  claim before io.save(path, contents, _) { path == file and json.spells(contents, week) }
  claim if succeeds { io.save returned _ }

  io.save(file, json.encode(week))
}

// Returns the week that's in the file. If there's no such file, this begins one on day `monday`.
pub fn open(file: Path, monday: u32) -> Week fails io.Error | NotAWeek {
  // A file that could be read is left untouched, whatever it holds.
  claim never uses files except [files.read, write]
  claim if io.read returned _ { write never called }

  // Coming back gives just the week that was written.
  claim every written: Week {
    if any io.read(_, _) returned contents { json.spells(contents, written) } {
      succeeds and result == written
    }
  }

  contents = io.read(file, max_bytes) catch io.Error { reason: :missing, .. } {
    week = Week.new(monday)
    write(file, week)
    return week
  }

  json.decode_saved<Week>(contents) catch _ { fail NotAWeek { name: file.display() } }
}

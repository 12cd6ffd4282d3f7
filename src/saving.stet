// Decides when the week is written, and remembers what came of it. Every save starts here.
import io
import system { FsError }
import ./app { App }
import ./week { Week }
import ./week_file { NotAWeek }

// `known` is the week that this run last read or wrote, and `unsaved` is why its last write failed,
// if it did.
pub data File { path: Path, known: Week, unsaved: FsError? = none }

// One run of the program. `file` is none if it keeps no week. Only `change` can edit the app, so
// the week can't change without being written.
pub type Run { pub readonly app: App, pub readonly file: File? }

pub fn Run.without_file(take app: App) -> Run { Run { app, file: none } }

// Carries on with the week that's in the file. If there's no such file, this begins one on day
// `monday`.
pub fn Run.open(path: Path, monday: u32) -> Run fails io.Error | NotAWeek {
  week = week_file.open(path, monday)
  Run { app: App.for_week(week), file: File { path, known: week } }
}

pub fn Run.unsaved(self) -> FsError? { @file?.unsaved }

// Lets `step` edit the app, and then writes the week if it has changed.
pub fn Run.change(edit self, step: fn(edit App)) {
  // A week that has changed is written as it now is, and nothing else ever is.
  claim (week_file.write called) == (old @file is not none and @app.week() != (old @app).week())
  claim if week_file.write returned _ {
    any week_file.write(path, written, _) returned _ {
      @file?.path == path and @app.week() == written
    }
  }

  // It may replace only the week that this run last read or wrote.
  claim before week_file.write(_, _, replacing) {
    replacing is :week(known) and known == (old @file)?.known
  }

  claim @file?.known == if week_file.write returned _ { @app.week() } else { (old @file)?.known }
  claim @file?.path == (old @file)?.path

  // It counts as unsaved from a write that fails until one that succeeds.
  claim if week_file.write called {
    (@unsaved() is not none) == (week_file.write failed)
  } else {
    @unsaved() == (old self).unsaved()
  }

  before = copy @app.week()
  step(edit @app)

  // Play goes on after a failure, which `unsaved` reports.
  if @app.week() != before {
    @save() catch _ {}
  }
}

// If the last write failed, this tries once more.
pub fn Run.retry(edit self) fails io.Error {
  if @unsaved() is not none { @save() }
}

fn Run.save(edit self) fails io.Error {
  claim identical(@app, old @app)

  edit file = @file else return
  week = @app.week() else return
  week_file.write(file.path, week, replacing: :week(file.known)) catch e {
    file.unsaved = e.reason
    fail e
  }

  (file.known, file.unsaved) = (week, none)
}

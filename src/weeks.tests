// Stages weeks, for the cases that would take a good player to reach.
import ./week { Week }
import ./window { Window }

// A window whose holes are the panes with the lowest numbers.
pub fn with_holes(holes: Int) -> Window {
  var rose = Window.new()
  for pane in 0..holes { _ = rose.strike(pane) }
  rose
}

// A week that began on day 1, in which each of these days ended with so many holes and saves.
pub fn after(days: [(Int, Int)]) -> Week {
  var staged = Week.new(1)
  for (holes, saves) in days { staged.end_day(with_holes(holes), saves) }
  staged
}

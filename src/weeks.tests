// Stages weeks, for the cases that would take a good player to reach.
import ./week { Week }
import ./window { Window }

// A window whose holes are the panes with the lowest numbers.
pub fn with_holes(holes: Int) -> Window {
  var rose = Window.new()
  for pane in 0..holes { _ = rose.strike(pane) }
  rose
}

// A week that began on day 1, in which each of these days ended with so many panes and saves.
pub fn after(days: [(Int, Int)]) -> Week {
  var staged = Week.new(1)
  for (panes, saves) in days { staged.end_day(with_holes(19 - panes), saves) }
  staged
}

// A week whose Monday had this number, and ended with these holes and saves.
pub fn after_monday(day: u32, holes: [window.Pane], saves: Int) -> Week {
  var staged = Week.new(day), rose = Window.new()
  for hole in holes { _ = rose.strike(hole) }
  staged.end_day(rose, saves)
  staged
}

// The holes are the center, the inner ones at 2 and 8 o'clock, and the outer ones at 2, 6 and 11.
pub fn usual_monday() -> Week { after_monday(7, [0, 2, 5, 9, 13, 18], 17) }

// What a file could hold. Each row has a day's panes, saves and purchases.
pub fn file_with(rows: [(Int, Int, Int)], panes: Int, in_hand: Int, best: Int) -> Text {
  days = rows.map(row => "\{\"panes\":{row.0},\"saves\":{row.1},\"bought\":{row.2}}").join(",")
  whole = List.filled_by(19, pane => "{pane >= 19 - panes}").join(",")
  "\{\"monday\":1,\"rows\":[{days}],\"rose\":\{\"whole\":[{whole}]},\"in_hand\":{in_hand},\"best\":{best}}"
}

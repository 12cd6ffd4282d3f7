// Reads the text and the window off a screen as a player would, and stages days to show.
import math { tau }
import vectors { vec2, vec3 }
import extra/tui { Frame }
import ./camera
import ./children { Kick }
import ./flight { Ball }
import ./game { Game }
import ./keeper
import ./picture { Look, Picture, View }
import ./stained_glass
import ./window { Pane, Point }

// The smallest terminal, the usual one, a tall one and a large one.
pub const sizes = [(72, 22), (80, 24), (72, 50), (160, 50)]

fn middle_of(pane: Pane) -> Point {
  if pane == 0 { return window.center }
  (turn, distance) = if pane <= 6 {
    (F64(pane - 1) / 6.0, 1.6)
  } else {
    (F64(pane - 7) / 12.0, 3.2)
  }

  window.center + vec2((tau * turn).sin(), (tau * turn).cos()) * distance
}

pub fn kicks_at(panes: [Pane]) -> List<Kick> {
  panes.map(pane => {
    position = vectors.Vec3.of(middle_of(pane), 0.1)
    ball = Ball { position, velocity: vec3(0.0, 0.0, -6.0), spin: vec3(0.0, 0.0, 0.0) }
    Kick { tick: 1, period: :lunch, child: :marta, ball }
  })
}

// A finished day on which a ball was kicked at each of these panes, with the keeper out of the way.
pub fn day_with_broken(panes: [Pane]) -> Game {
  var day = Game.new(kicks_at(panes))
  while day.tick < 30 or not day.is_over() {
    for command in out_of_the_way { day.obey(command) }
    day.advance()
  }

  day
}

pub const out_of_the_way = [keeper.Command.climb_down, :run(:left)]

pub fn all_but(broken: [Pane]) -> Set<Int> {
  Set.of(List.filled_by(19, pane => pane).filter(pane => not broken.any(each => each == pane)))
}

// Glass is brighter than a hole, a plank or the night.
fn is_bright(color: tui.Color) -> Bool {
  color is :rgb(red, green, blue) and max(red, max(green, blue)) > 135
}

// Whether the upper and lower halves of a cell look like glass. A glyph stands for the lower.
fn glass_in(glyph: Char, style: tui.Style, look: Look) -> [Bool; 2] {
  if look is :glyphs { return [false, glyph == '+'] }
  match glyph {
    '▀' => [is_bright(style.color), is_bright(style.background)]
    ' ' => [is_bright(style.background); 2]
    else => [false; 2]
  }
}

// Returns the panes that have glass in them. `layout` is a picture like the one that's on the
// screen, which starts at row `top`.
fn panes_seen(frame: Frame, look: Look, layout: Picture, top: Int) -> Set<Int> {
  // In pixels, a broken pane has shards around its edge, and the tracery blurs into it.
  edge = if look is :pixels { 0.3 } else { 0.0 }
  var seen = Set<Int>()
  for row, runs in frame.runs() {
    cells = runs.flat_map(run => run.text.char_list().map(glyph => (glyph, run.style)))
    for column, (glyph, style) in cells {
      for half, is_glass in glass_in(glyph, style, look) {
        place = window.glass_at(layout.point_at(column, 2 * (row - top) + half))
        if is_glass and place is some(glass) and glass.inset > edge { seen.add(glass.pane) }
      }
    }
  }

  seen
}

// `bar_rows` is the number of rows above the scene, and below it.
pub fn panes_in_scene(frame: Frame, look: Look, bar_rows: Size = 0) -> Set<Int> {
  view = View { center: camera.center, width: camera.width, height: camera.height }
  panes_seen(frame, look, Picture.new(frame.columns, frame.rows - 2 * bar_rows, view), bar_rows)
}

// A card's picture is centered in the columns that its text leaves.
pub fn panes_on_card(frame: Frame, look: Look) -> Set<Int> {
  panes_seen(frame, look, Picture.new(frame.columns - 38, frame.rows, stained_glass.bounds), 0)
}

// Returns the pane that the middle of the marker is on.
pub fn marked_on_card(frame: Frame) -> Pane? {
  layout = Picture.new(frame.columns - 38, frame.rows, stained_glass.bounds)
  for row, line in frame.text().lines() {
    (before, some(_)) = line.cut_text("[X]") else continue
    column = before.char_count() + 1
    middle = (layout.point_at(column, 2 * row) + layout.point_at(column, 2 * row + 1)) / 2.0
    return window.glass_at(middle)?.pane
  }

  none
}

pub fn is_question(screen: Str) -> Bool {
  screen.contains("Leave this day unfinished?") and screen.contains("Y to quit, P to play on.")
}

pub fn number_after(label: Str, screen: Str) -> Int? {
  (_, rest) = screen.cut_text(label)
  (try (try rest).words().first()).to_int()
}

// Reads each row of the week's view, as panes, saves and bought.
pub fn rows_on(screen: Str) -> List<(Int, Int, Int)> {
  ["Monday", "Tuesday", "Wednesday", "Thursday", "Friday"].filter_map(name => {
    numbers =
      (try screen.cut_text("{name} ").1).words().list()[..3].filter_map(word => word.to_int())
    (numbers[0], numbers[1], numbers[2])
  })
}

pub fn has_totals(screen: Str, panes: Int, in_hand: Int) -> Bool {
  number_after("Panes now", screen) == panes and number_after("Saves in hand", screen) == in_hand
}

pub fn is_over(screen: Str, result: Int, best: Int) -> Bool {
  screen.contains("The week is over")
    and number_after("Result", screen) == result
    and number_after("Best result", screen) == best
}

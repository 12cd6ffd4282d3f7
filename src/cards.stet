// The opening, final and week's views: the window on the left, and some text on the right.
import system { FsError }
import extra/tui { Frame, Style }
import ./picture { Look }
import ./stained_glass
import ./week { Refusal, Week, pane_price, panes_per_evening, weekday }
import ./window { Pane, Window, pane_count }
import ./yard { Yard }

pub const plain = Style {
  color: :rgb(232, 224, 208),
  background: stained_glass.night.on_terminal(),
}

pub const heading = Style { ..plain, color: :rgb(255, 208, 96), bold: true }
pub const warning = Style { ..heading, color: :rgb(255, 112, 112) }

// The marker has a shape of its own, for a terminal with no color.
const marker_text = "[X]"
const marker_style = Style { color: heading.background, background: heading.color, bold: true }

const text_columns = 38

// A line that begins with # is a heading.
const instructions = """
  #KEEPER OF THE ROSE WINDOW

  The children are playing soccer, and
  you're up on the scaffolding.

  A ball shrinks as it flies in, and
  meets its shadow at the wall. Get to
  the shadow. Spin marks (« < v > »)
  show which way it will bend. Leave
  the ones that will only hit stone.

  ← →  Run a stride      (or A D)
  ↑ ↓  Climb a story     (or W S)
  C    Catch: safe, but fills your
       hands for a moment
  X    Punch: quick, but the ball
       stays live
  Z    Dive the way you're facing

  #Enter to begin, Q to quit
  """

table deans_remark(panes: Int) -> Str {
  19      => "Not a crack! You shall have a\nstatue, with gloves on."
  16..=18 => "The glazier will be in and out\nbefore lunch. Bless you."
  12..=15 => "Still a rose, if a little\npast its best."
  7..=11  => "The choir has been asking for\nmore fresh air."
  else    => "We shall call it the Rose\nOpening from now on."
}

const keys_after_a_day = """
  #Enter  Play the next day
  #R      Play this day again
  #Q      Quit
  """

const keys_after_a_weekday = """
  #Enter  See the week
  #Q      Quit
  """

fn report(yard: Yard, seed: u32, week: Week? = none) -> Text {
  panes = yard.rose.whole_count()
  (subtitle, keys) = if week is some(so_far) {
    ("\n#{weekday(so_far.rows.size - 1)}", keys_after_a_weekday)
  } else {
    ("", keys_after_a_day)
  }

  """
    #EVENSONG, DAY {seed}{subtitle}

    #{panes} of {pane_count} panes survived

    Saves               {yard.count(:saved)}
    Well left           {yard.count(:left)}
    Needless touches    {yard.count(:needless)}

    The Dean looks up, and says:
    "{deans_remark(panes)}"

    {keys}
    """
}

fn table_line(title: Str, cells: [Text]) -> Text {
  title.pad_end(9) + cells.map(cell => cell.pad_start(8)).join("")
}

// The table has room for five days, so that nothing below it moves as the week goes on.
fn week_table(week: Week) -> Text {
  var lines: List<Text> = [table_line("", ["Panes", "Saves", "Bought"])]
  for index, row in week.rows {
    lines.push(table_line(weekday(index), ["{row.panes}", "{row.saves}", "{row.bought}"]))
  }

  lines.grow_to(6, "")
  lines.join("\n")
}

fn glaziers_offer(week: Week, marker: Pane?, refusal: Refusal?) -> Text {
  """
    The glazier sets {panes_per_evening} panes an evening.
    {if marker is some(hole) { "Marked: {window.name_of(hole)}" } else { "" }}
    #{refusal?.message else ""}

    #← →    Mark another hole  (or A D)
    #G      Buy its pane, for {pane_price} saves
    #U      Take back the last pane
    #Enter  Play {weekday(week.rows.size)}, day {week.next_day()}
    """
}

fn outcome(week: Week) -> Text {
  """
    #The week is over

    Result              {week.rose.whole_count()}
    Best result         {week.best}


    #B      Begin a new week
    """
}

fn week_report(week: Week, marker: Pane?, refusal: Refusal?) -> Text {
  """
    #THE SCHOOL WEEK

    {week_table(week)}

    Panes now           {week.rose.whole_count()} of {pane_count}
    Saves in hand       {week.in_hand}

    {if week.is_over() { outcome(week) } else { glaziers_offer(week, marker, refusal) }}
    #Q      Quit
    """
}

data Layout { picture_left: Size, picture_columns: Size, text_left: Size }

fn layout_of(frame: Frame) -> Layout {
  require frame.columns > text_columns

  picture_columns = min(frame.columns - text_columns, 2 * frame.rows + 4)
  picture_left = (frame.columns - text_columns - picture_columns) / 2
  Layout { picture_left, picture_columns, text_left: picture_left + picture_columns + 1 }
}

fn draw_card(edit frame: Frame, rose: Window, text: Str, look: Look, marker: Pane? = none) {
  for row in 0..frame.rows { frame.put(0, row, " ".repeat(frame.columns), plain) }
  layout = layout_of(frame)
  portrait = stained_glass.portrait(layout.picture_columns, frame.rows, rose)
  frame.put_frame(layout.picture_left, 0, portrait.to_frame(look))
  if marker is some(hole) {
    (x, y) = portrait.pixel_at(window.middle_of(hole))
    frame.put(layout.picture_left + x - 1, y / 2, marker_text, marker_style)
  }

  lines = text.lines()
  for index, line in lines {
    style = if line.starts_with("#") { heading } else { plain }
    row = (frame.rows - lines.size) / 2 + index
    frame.put(layout.text_left, row, line.trim_prefix("#"), style)
  }
}

pub fn draw_opening(edit frame: Frame, look: Look) {
  draw_card(edit frame, Window.new(), instructions, look)
}

pub fn draw_final(edit frame: Frame, yard: Yard, seed: u32, look: Look, week: Week? = none) {
  draw_card(edit frame, yard.rose, report(yard, seed, week), look)
}

pub fn draw_week(edit frame: Frame, week: Week, marker: Pane?, refusal: Refusal?, look: Look) {
  draw_card(edit frame, week.rose, week_report(week, marker, refusal), look, marker)
}

// This goes in the last row, which a final view and a week's view leave free.
pub fn draw_not_saved(edit frame: Frame, reason: FsError) {
  text = if reason is :changed { "Not saved: the file has changed" } else { "Not saved" }
  frame.put(layout_of(frame).text_left, frame.rows - 1, text, warning)
}

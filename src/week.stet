// A school week: one window that's kept from Monday to Friday, and the saves that pay to mend it.
import json { Json }
import ./children
import ./window { Pane, Window, pane_count }

pub const pane_price = 3
pub const panes_per_evening = 4

const weekdays = ["Monday", "Tuesday", "Wednesday", "Thursday", "Friday"]

pub fn weekday(index: Int) -> Str { weekdays[index] }

pub type Panes = Int where 0 <= it <= pane_count
pub type Bought = Int where 0 <= it <= panes_per_evening

// The saves that a day can give, since only a kick that's bound for a pane can be saved.
pub type Saves = Int where 0 <= it <= children.threats_per_day

// FILE's layout was recorded with this wider range, and narrowing it would mean declaring old files
// lost, or changing what's written. So it's Week's first claim that holds a row to `Saves`.
pub type SavesOnFile = Int where 0 <= it <= children.kicks_per_day

// A finished day. `panes` is how many survived it, and `bought` how many were set that evening.
pub data Row { panes: Panes, saves: SavesOnFile, bought: Bought }
pub type Rows = List<Row> where it.size <= 5

pub table Refusal      | message: Str {
  no_holes             | "No holes"
  no_more_tonight      | "No more tonight"
  not_enough_saves     | "Not enough saves"
  nothing_to_take_back | "Nothing to take back"
}

// `monday` is the number of the week's first day, and `best` is the best result of this week, if
// it's over, and of those before it. A week that's read from a file is tested against the claims.
pub type Week {
  pub readonly monday: u32,
  pub readonly rows: Rows,
  pub readonly rose: Window,
  pub readonly in_hand: Size,
  pub readonly best: Panes,
}
  // No day has more saves than it can give.
  claim every row in @rows { row.saves <= children.threats_per_day }
  // Every new pane is paid for, and none on credit.
  claim @in_hand == unspent(@rows)
  claim every days in 0..@rows.size { unspent(@rows[..days]) >= 0 }
  // The window has the panes that the rows account for, and no day added any.
  claim @rose.whole_count() == panes_after(@rows)
  claim every index, row in @rows { row.panes <= panes_after(@rows[..index]) }
  claim every row in @rows { row.panes + row.bought <= pane_count }
  // Nothing is played or bought once the week is over, and its result counts toward the best.
  claim every days in 0..@rows.size {
    panes_after(@rows[..days]) > 0 or unspent(@rows[..days]) >= 3
  }
  claim if @rows.size == 5 { @rows[4].bought == 0 }
  claim if ends_week(@rows.size, @rose.whole_count(), @in_hand) { @best >= @rose.whole_count() }
  // Only a purchase fills a hole.
  claim every method except [buy] { @rose.is_part_of(old @rose) }

pub Week is Json { is_saved = true }

fn unspent(rows: [Row]) -> Int { rows.sum(row => row.saves - 3 * row.bought) }

fn panes_after(rows: [Row]) -> Int {
  if rows.last() is some(row) { row.panes + row.bought } else { pane_count }
}

pub fn Week.new(monday: u32, best: Panes = 0) -> Week {
  Week { monday, rows: [], rose: Window.new(), in_hand: 0, best }
}

// The number of the day after the last one that was finished.
pub fn Week.next_day(self) -> u32 { @monday +% u32(@rows.size) }

fn ends_week(days: Int, panes: Int, in_hand: Int) -> Bool {
  days == weekdays.size or (panes == 0 and in_hand < pane_price)
}

pub fn Week.is_over(self) -> Bool {
  claim result == (@rows.size == 5 or (@rose.whole_count() == 0 and @in_hand < 3))

  ends_week(@rows.size, @rose.whole_count(), @in_hand)
}

pub fn Week.end_day(edit self, survivors: Window, saves: Saves) {
  proved require not @is_over()
  proved require survivors.is_part_of(@rose) and survivors.whole_count() <= @rose.whole_count()
  claim @rose == survivors and @in_hand == old @in_hand + saves and @monday == old @monday
  claim @rows == old @rows + [Row { panes: survivors.whole_count(), saves, bought: 0 }]
  claim @best == if @is_over() { max(old @best, survivors.whole_count()) } else { old @best }

  panes = survivors.whole_count()
  @rows.push(Row { panes, saves, bought: 0 })
  @rose = survivors
  @in_hand += saves
  if ends_week(@rows.size, panes, @in_hand) { @best = max(@best, panes) }
}

// Returns the first reason why the glazier can't set a pane.
pub fn Week.refusal(self) -> Refusal? {
  if @rose.whole_count() == pane_count { return :no_holes }
  if @rows.last()?.bought == panes_per_evening { return :no_more_tonight }
  if @in_hand < pane_price { :not_enough_saves } else { none }
}

pub fn Week.buy(edit self, hole: Pane) {
  proved require not @is_over() and @refusal() is none and not @rose.is_whole(hole)
  claim @in_hand == old @in_hand - 3 and @monday == old @monday and @best == old @best
  claim every pane in 0..pane_count {
    @rose.is_whole(pane) == ((old @rose).is_whole(pane) or pane == hole)
  }

  // It goes in this evening's row, and the rest stay as they were.
  claim @rows.size == (old @rows).size
  claim every index, was in old @rows {
    now = @rows[index]
    now.panes == was.panes
      and now.saves == was.saves
      and now.bought == was.bought + if index == @rows.size - 1 { 1 } else { 0 }
  }

  @rows[@rows.size - 1].bought += 1
  @rose.glaze(hole)
  @in_hand -= pane_price
}

// The pane has to be one that was bought this evening.
pub fn Week.take_back(edit self, pane: Pane) {
  proved require not @is_over() and @rose.is_whole(pane)
  proved require @rows.last() is some(tonight) and tonight.bought > 0
  claim @in_hand == old @in_hand + 3 and @monday == old @monday and @best == old @best
  claim not @is_over()
  claim every other in 0..pane_count {
    @rose.is_whole(other) == ((old @rose).is_whole(other) and other != pane)
  }

  // It leaves this evening's row, and the rest stay as they were.
  claim @rows.size == (old @rows).size
  claim every index, was in old @rows {
    now = @rows[index]
    now.panes == was.panes
      and now.saves == was.saves
      and now.bought == was.bought - if index == @rows.size - 1 { 1 } else { 0 }
  }

  @rows[@rows.size - 1].bought -= 1
  _ = @rose.strike(pane)
  @in_hand += pane_price
}

pub fn Week.following(self) -> Week {
  claim result.rows.is_empty() and result.rose.whole_count() == 19 and result.in_hand == 0
  claim result.monday == (@monday + @rows.size) % (1 << 32) and result.best == @best

  Week.new(@next_day(), @best)
}

// Whether each day of `before` still has its panes and saves, and each evening that's over has its
// purchases.
pub spec fn Week.keeps_days_of(self, before: Week) -> Bool {
  @rows.size >= before.rows.size and every index, was in before.rows {
    now = @rows[index]
    now.panes == was.panes
      and now.saves == was.saves
      and (now.bought == was.bought or index == @rows.size - 1)
  }
}

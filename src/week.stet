// A school week: one window that's kept from Monday to Friday, and the saves that pay to mend it.
import ./children
import ./window { Window, pane_count }

pub const pane_price = 3

const weekdays = ["Monday", "Tuesday", "Wednesday", "Thursday", "Friday"]

pub fn weekday(index: Int) -> Str { weekdays[index] }

pub type Panes = Int where 0 <= it <= pane_count
pub type Saves = Int where 0 <= it <= children.kicks_per_day

// A finished day. `panes` is how many survived it.
pub data Row { panes: Panes, saves: Saves }

// `monday` is the number of the week's first day, and `best` is the best result of this week, if
// it's over, and of those before it.
pub type Week {
  pub readonly monday: u32,
  pub readonly rows: List<Row>,
  pub readonly rose: Window,
  pub readonly in_hand: Size,
  pub readonly best: Panes,
}
  claim @rows.size <= 5
  claim @in_hand == @rows.sum(row => row.saves)
  // The window has the panes that the rows account for, and no day added any.
  claim @rose.whole_count() == panes_after(@rows)
  claim every index, row in @rows { row.panes <= panes_after(@rows[..index]) }
  claim if ends_week(@rows.size, @rose.whole_count(), @in_hand) { @best >= @rose.whole_count() }

fn panes_after(rows: [Row]) -> Int { rows.last()?.panes else pane_count }

pub fn Week.new(monday: u32, best: Panes = 0) -> Week {
  Week { monday, rows: [], rose: Window.new(), in_hand: 0, best }
}

// The number of the day after the last one that was finished.
pub fn Week.next_day(self) -> u32 { @monday +% u32(@rows.size) }

fn ends_week(days: Int, panes: Int, in_hand: Int) -> Bool {
  days == weekdays.size or (panes == 0 and in_hand < pane_price)
}

pub fn Week.is_over(self) -> Bool {
  claim result == (@rows.size == 5 or (@rose.whole_count() == 0 and @in_hand < 3))

  ends_week(@rows.size, @rose.whole_count(), @in_hand)
}

pub fn Week.end_day(edit self, survivors: Window, saves: Saves) {
  proved require not @is_over()
  proved require survivors.is_part_of(@rose) and survivors.whole_count() <= @rose.whole_count()
  claim @rose == survivors and @in_hand == old @in_hand + saves and @monday == old @monday
  claim @rows == old @rows + [Row { panes: survivors.whole_count(), saves }]
  claim @best == if @is_over() { max(old @best, survivors.whole_count()) } else { old @best }

  panes = survivors.whole_count()
  @rows.push(Row { panes, saves })
  @rose = survivors
  @in_hand += saves
  if ends_week(@rows.size, panes, @in_hand) { @best = max(@best, panes) }
}

pub fn Week.following(self) -> Week {
  claim result.rows.is_empty() and result.rose.whole_count() == 19 and result.in_hand == 0
  claim result.monday == (@monday + @rows.size) % (1 << 32) and result.best == @best

  Week.new(@next_day(), @best)
}

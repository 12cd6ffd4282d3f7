// The week's view, between two days, where the glazier sets panes and takes them back.
import ./keeper { Side }
import ./week { Refusal, Week }
import ./window { Pane, pane_count }

// `marker` is the hole that the glazier would fill, and `refusal` is why he has just declined to
// set a pane or take one back. `returnable` has the panes that were bought this evening and in this
// run, oldest first.
pub type Evening {
  pub readonly week: Week,
  pub readonly marker: Pane?,
  pub readonly refusal: Refusal? = none,
  pub readonly returnable: List<Pane> = [],
}
  // A hole is marked if there is one.
  claim match @marker {
    some(pane) => not @week.rose.is_whole(pane)
    none => @week.rose.whole_count() == pane_count
  }
  // Only this evening's purchases can be refunded, and none of them twice.
  claim if not @returnable.is_empty() {
    not @week.is_over()
      and @week.rows.last() is some(tonight)
      and @returnable.size <= tonight.bought
  }
  claim every index, pane in @returnable {
    @week.rose.is_whole(pane) and every earlier in 0..index { @returnable[earlier] != pane }
  }

pub type Choice = move_marker(Side) | buy | take_back

pub fn Evening.new(week: Week) -> Evening { Evening { week, marker: week.rose.first_hole() } }

pub fn Evening.choose(edit self, choice: Choice) {
  match choice {
    :move_marker(side) => @move_marker(side)
    _ if @week.is_over() => {}
    :buy => @buy()
    :take_back => @take_back()
  }
}

fn Evening.move_marker(edit self, side: Side) {
  hole = @marker else return
  @marker = @week.rose.next_hole(hole, side.sign)
  @refusal = none
}

fn Evening.buy(edit self) {
  proved require not @week.is_over()

  @refusal = @week.refusal()
  if @refusal is none and @marker is some(hole) {
    @week.buy(hole)
    @returnable.push(hole)
    @marker = @week.rose.next_hole(hole, 1)
  }
}

fn Evening.take_back(edit self) {
  if @returnable.pop() is some(pane) {
    @week.take_back(pane)
    @marker = pane
    @refusal = none
  } else {
    @refusal = :nothing_to_take_back
  }
}

// Whether the week is as it was in `before`, and the same panes can be taken back.
pub spec fn Evening.has_no_deal_since(self, before: Evening) -> Bool {
  @week == before.week and @returnable == before.returnable
}

// A purchase fills the marked hole alone, for 3 saves, exactly when the glazier is willing. Its
// pane can then be taken back.
pub spec fn Evening.has_bought_since(self, before: Evening) -> Bool {
  was = before.week
  is_willing = not was.is_over() and was.in_hand >= 3 and was.rows.last()?.bought != 4
  if is_willing and before.marker is some(hole) {
    @returnable == before.returnable + [hole]
      and @week.in_hand == was.in_hand - 3
      and every pane in 0..19 {
        @week.rose.is_whole(pane) == (was.rose.is_whole(pane) or pane == hole)
      }
  } else {
    @has_no_deal_since(before)
  }
}

// Taking back removes the last returnable pane alone, refunds its 3 saves, and marks its hole.
pub spec fn Evening.has_taken_back_since(self, before: Evening) -> Bool {
  was = before.week
  if not was.is_over() and before.returnable.last() is some(last) {
    @returnable + [last] == before.returnable
      and @marker == last
      and @week.in_hand == was.in_hand + 3
      and @week.rows.last() is some(tonight)
      and was.rows.last()?.bought == tonight.bought + 1
      and @week.rose.whole_count() == was.rose.whole_count() - 1
      and every pane in 0..19 {
        @week.rose.is_whole(pane) == (was.rose.is_whole(pane) and pane != last)
      }
  } else {
    @has_no_deal_since(before) and @marker == before.marker
  }
}

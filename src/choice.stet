// The car that the planner has chosen on the watch list, which `a` and `c` act on.
//
// The choice stays on its car as rows come and go. If it has to move by itself, a key that's on its
// way may still be meant for the old car. So that starts a wait, in which those keys are refused.
import ./forecast { Watched }
import ./plan { Slot }

const time_to_notice = 2s

pub type Choice {
  // This is none from when a car is let go until a list with any rows is drawn.
  pub readonly slot: Slot? = none,
  // The row that was last drawn as chosen. The choice stays there if its car is let go.
  row: Size = 0,
  // Whether the planner has scrolled the first row out of view.
  is_scrolled: Bool = false,
  wait_ends: MonotonicTime = MonotonicTime.distant_past(),
}

pub fn Choice.new() -> Choice { Choice {} }

pub fn Choice.row_in(self, rows: [Watched]) -> Size {
  rows.find_where(row => row.slot == @slot) else min(@row, max(rows.size - 1, 0))
}

pub fn Choice.is_waiting(self, now: MonotonicTime) -> Bool { now < @wait_ends }

pub fn Choice.end_wait(edit self) { @wait_ends = MonotonicTime.distant_past() }

// Takes the row that the list has just drawn as chosen, after any key or click. `room` is how many
// rows fit.
pub fn Choice.select(edit self, rows: [Watched], row: Size, room: Size) {
  @is_scrolled = @is_scrolled or (row >= room and row != @row_in(rows))
  (@slot, @row) = (rows[row].slot, row)
}

// Any wait goes on.
pub fn Choice.return_to_top(edit self) { self = Choice { wait_ends: @wait_ends } }

// After the planner's own decision, the car's row moves or goes, and the choice is left on the next
// one. They expect that, so it starts no wait.
pub fn Choice.let_go_of_decided(edit self) { @slot = none }

pub fn Choice.let_go_of_unlisted(edit self, rows: [Watched], now: MonotonicTime) {
  if @slot is some(slot) and not rows.any(row => row.slot == slot) {
    @slot = none
    @wait_ends = now + time_to_notice
  }
}

// The list scrolls to wherever the choice is. So unless the planner has scrolled, a choice that's
// beyond the `room` rows that fit has to go to the first. `drawn` is the range of rows that the
// last frame showed.
pub fn Choice.keep_top_in_view(
  edit self,
  rows: [Watched],
  drawn: (Size, Size),
  room: Size,
  now: MonotonicTime,
) {
  (first, end) = drawn
  if first == 0 and @row < end { @is_scrolled = false }
  if @is_scrolled or @row_in(rows) < max(room, 1) { return }

  @return_to_top()
  @wait_ends = now + time_to_notice
}

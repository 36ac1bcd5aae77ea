// The state of the interface, and what passes between it and main.
import ./app { App }
import ./logs { Ruling }
import ./plan { Slot }
import ./watch_list { Cursor }

// For this long after the chosen car has left the list or the view, a key may still be meant for
// it.
const time_to_notice = 2s

// The state of the interface.
pub data Screen {
  tab: Size = 0,
  cursor: Cursor = Cursor {},
  // Until then, the keys that decide on a car are refused.
  wait_ends: MonotonicTime = MonotonicTime.distant_past(),
  misplaced_row: Size = 0,
  has_tabbed_to_lanes: Bool = false,
  confirming: Ruling? = none,
  request: Request? = none,
  outcome: Outcome? = none,
  are_notices_current: Bool = true,
  // Why the logs couldn't be read at the last try.
  read_failure: Text? = none,
}

pub fn Screen.start_wait(edit self) { @wait_ends = Clock.monotonic() + time_to_notice }

// What the planner has asked for, which main carries out.
pub type Request = decide(Ruling) | save_notices

pub type Outcome = done(Text) | failed(Text) | in_doubt(Text)

// Says why nothing can be decided for a car that has left the list.
pub fn unlisted(app: App, slot: Slot) -> Outcome {
  car = app.floor.cars[slot]
  reason = if car.place is :built {
    "is already built"
  } else if car.is_canceled {
    "is already canceled"
  } else {
    "no longer has a gap"
  }

  :failed("Not saved: {app.car_name(slot)} {reason}, so it has left the list.")
}

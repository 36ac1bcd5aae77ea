// The state of the interface, and what passes between it and main.
import ./app { App }
import ./choice { Choice }
import ./logs { Ruling }
import ./plan { Slot }

pub data Screen {
  tab: Size = 0,
  choice: Choice = Choice.new(),
  misplaced_row: Size = 0,
  has_tabbed_to_lanes: Bool = false,
  confirming: Ruling? = none,
  request: Request? = none,
  outcome: Outcome? = none,
  are_notices_current: Bool = true,
  // Why the logs couldn't be read at the last try.
  read_failure: Text? = none,
}

// What the planner has asked for, which main carries out.
pub type Request = decide(Ruling) | save_notices

pub type Outcome = done(Text) | failed(Text) | in_doubt(Text)

// Takes the outcome of a request, once `app` has read back whatever was saved.
pub fn Screen.report(edit self, app: App, request: Request, take outcome: Outcome) {
  if request is :decide(ruling) and is_settled(app, ruling, outcome) { @choice.let_go_of_decided() }
  @outcome = outcome
}

// A cancel that's in doubt is settled if it took its car off the list. A skip that's in doubt
// leaves its car listed, so that stays chosen.
fn is_settled(app: App, ruling: Ruling, outcome: Outcome) -> Bool {
  match outcome {
    :done(_) => true
    :in_doubt(_) => ruling.decision is :cancel and app.floor.cars[ruling.slot].is_canceled
    :failed(_) => false
  }
}

// Says why nothing can be decided for a car that has left the list.
pub fn unlisted(app: App, slot: Slot) -> Outcome {
  car = app.floor.cars[slot]
  reason = if car.place is :built {
    "is already built"
  } else if car.is_canceled {
    "is already canceled"
  } else {
    "no longer has a gap"
  }

  :failed("Not saved: {app.car_name(slot)} {reason}, so it has left the list.")
}

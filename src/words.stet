// How things are put to people.
import ./floor { Place }
import ./gaps { Loss }
import ./plan { Slot, slot_number }

// Minutes and seconds, as in 12:05.
pub fn minutes(span: Duration) -> Text {
  require span >= 0s

  "{span.seconds() / 60}:{(span.seconds() % 60).zero_pad(2)}"
}

expect minutes(0s) == "0:00" and minutes(65900ms) == "1:05" and minutes(2h) == "120:00"

pub fn countdown(time_left: Duration) -> Text {
  if time_left < 0s { "-{minutes(0s - time_left)}" } else { minutes(time_left) }
}

expect countdown(61s) == "1:01" and countdown(-61s) == "-1:01"

// Names the first slot, and counts the others.
pub fn slots(listed: [Slot]) -> Text {
  require listed.size > 0

  first = "slot {slot_number(listed[0])}"
  if listed.size == 1 { first } else { "{first} and {listed.size - 1} more" }
}

expect slots([2]) == "slot 3" and slots([2, 3, 7]) == "slot 3 and 2 more"

pub fn loss(reason: Loss) -> Text {
  match reason {
    :stuck_behind(later) => "stuck behind {slot_number(later)}"
    :no_clear_lane => "every lane has a later car"
    :no_room => "the lanes will fill first"
    :too_late => "can't arrive in time"
  }
}

pub fn place(body: Place) -> Text {
  match body {
    :unpainted => "not painted"
    :repair => "in repair"
    :out => "taken out"
    :conveyor(_) => "arriving"
    :lane(lane) => "in lane {lane + 1}"
    :built => "built"
  }
}

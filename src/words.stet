// How things are put to people.
import ./floor { Place }

// Minutes and seconds, as in 12:05.
pub fn minutes(span: Duration) -> Text {
  require span >= 0s

  "{span.seconds() / 60}:{(span.seconds() % 60).zero_pad(2)}"
}

expect minutes(0s) == "0:00" and minutes(65900ms) == "1:05" and minutes(2h) == "120:00"

pub fn place(body: Place) -> Text {
  match body {
    :unpainted => "not painted"
    :repair => "in repair"
    :out => "taken out"
    :conveyor(_) => "arriving"
    :lane(lane) => "in lane {lane + 1}"
    :built => "built"
  }
}

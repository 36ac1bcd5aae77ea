// Parses and writes the lines of the logs, which are `TIME CAR WHAT`.
import time
import ./floor { Checkpoint, Decision }
import ./plan { Plan, Slot }

pub table LogFile | file_name: Str {
  scans           | "scans.log"
  decisions       | "decisions.log"
}

pub table BadLine | message: Str {
  incomplete      | "it needs a time, a car and what happened"
  bad_time        | "the time isn't like 2027-01-07T06:00:00Z"
  unknown_car     | "that car isn't in the plan"
  bad_checkpoint  | "it isn't paint, repair, out, lane N or line"
  bad_decision    | "it isn't skip or cancel"
  resent          | "it was sent again while a line was missing"
}

data Fields { time: Moment, slot: Slot, what: Text }

fn parse_fields(plan: Plan, line: Str) -> Fields {
  words = line.words().list()
  [stamp, id, _, ..] = words else fail BadLine.incomplete
  Fields {
    time: time.parse(stamp) else fail BadLine.bad_time,
    slot: plan.slot_of(id) else fail BadLine.unknown_car,
    what: words[2..].join(" "),
  }
}

pub data Scan { time: Moment, slot: Slot, checkpoint: Checkpoint }

pub fn parse_scan(plan: Plan, line: Str) -> Scan {
  fields = parse_fields(plan, line)
  checkpoint = parse_checkpoint(fields.what) else fail BadLine.bad_checkpoint
  Scan { time: fields.time, slot: fields.slot, checkpoint }
}

fn parse_checkpoint(what: Str) -> Checkpoint? {
  match what {
    "paint" => :paint
    "repair" => :repair
    "out" => :out
    "line" => :line
    else => {
      digits = try what.strip_prefix("lane ")
      number = try digits.parse_digits(10)
      :lane(try Size.of(number - 1))
    }
  }
}

pub data Ruling { slot: Slot, decision: Decision }

pub fn parse_ruling(plan: Plan, line: Str) -> Ruling {
  fields = parse_fields(plan, line)
  decision = Decision.from_name(fields.what) else fail BadLine.bad_decision
  Ruling { slot: fields.slot, decision }
}

// The decisions are saved whole, so a last line with no ending is one that an editor left that way.
pub fn with_last_line_ended(log: [u8]) -> List<u8> {
  if log.is_empty() or log.ends_with("\n") { log } else { concat([log, "\n"]) }
}

// Returns the log with one more line.
pub fn with_ruling(log: [u8], plan: Plan, ruling: Ruling, now: Moment) -> List<u8> {
  claim result.starts_with(log)
  claim result.ends_with(" {plan.cars[ruling.slot].id} {ruling.decision.name}\n")

  var longer = with_last_line_ended(log)
  longer.extend("{time.format(now)} {plan.cars[ruling.slot].id} {ruling.decision.name}\n")
  longer
}

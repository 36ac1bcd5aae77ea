// The logs that the monitor follows, whose lines are `TIME CAR WHAT`.
import time
import ./floor { Checkpoint, Decision }
import ./plan { Plan, Slot }

pub data Line { number: Int, text: Text }

// Remembers how much of a growing file has been read.
pub type Follower {
  consumed: List<u8> = [],
  line_count: Int = 0,
  // The lines that were read before the file was cut, edited or replaced.
  earlier_lines: Set<Text> = Set(),
}

pub fn Follower.new() -> Follower { Follower {} }

pub fn Follower.was_rewritten(self) -> Bool { not @earlier_lines.is_empty() }

// Takes all that the file now holds. A line that hasn't ended yet is left for a later call.
pub fn Follower.new_lines(edit self, contents: [u8]) -> List<Line> {
  if not contents.starts_with(@consumed) {
    for line in split_lines(@consumed) { @earlier_lines.add(line) }
    @consumed.clear()
    @line_count = 0
  }

  unread = contents[@consumed.size..]
  last_break = unread.find_last('\n') else return []
  whole_lines = unread[..last_break + 1]
  @consumed.extend(whole_lines)

  var lines = List<Line>()
  for text in split_lines(whole_lines) {
    @line_count += 1
    if text.is_empty() or @earlier_lines.has(text) { continue }
    lines.push(Line { number: @line_count, text })
  }

  lines
}

// Any line may begin with a byte-order mark, since a scanner can write one each time that it
// starts.
fn split_lines(whole_lines: [u8]) -> List<Text> {
  joined = whole_lines.strip_suffix("\n") else return []
  joined.split('\n').map(line => copy line.utf8_lossy().trim_prefix("\u{feff}").trim())
}

pub table BadLine | message: Str {
  incomplete      | "it needs a time, a car and what happened"
  bad_time        | "the time isn't like 2027-01-07T06:00:00Z"
  unknown_car     | "that car isn't in the plan"
  bad_checkpoint  | "it isn't paint, repair, out, lane N or line"
  bad_decision    | "it isn't skip or cancel"
}

data Entry { time: Moment, slot: Slot, what: Text }

fn parse_entry(plan: Plan, line: Str) -> Entry {
  words = line.words().list()
  [stamp, id, _, ..] = words else fail BadLine.incomplete
  Entry {
    time: time.parse(stamp) else fail BadLine.bad_time,
    slot: plan.slot_of(id) else fail BadLine.unknown_car,
    what: words[2..].join(" "),
  }
}

pub data Scan { time: Moment, slot: Slot, checkpoint: Checkpoint }

pub fn parse_scan(plan: Plan, line: Str) -> Scan {
  entry = parse_entry(plan, line)
  checkpoint = parse_checkpoint(entry.what) else fail BadLine.bad_checkpoint
  Scan { time: entry.time, slot: entry.slot, checkpoint }
}

fn parse_checkpoint(what: Str) -> Checkpoint? {
  match what {
    "paint" => :paint
    "repair" => :repair
    "out" => :out
    "line" => :line
    else => {
      digits = try what.strip_prefix("lane ")
      number = try digits.parse_digits(10)
      :lane(try Size.of(number - 1))
    }
  }
}

pub data Ruling { slot: Slot, decision: Decision }

pub fn parse_ruling(plan: Plan, line: Str) -> Ruling {
  entry = parse_entry(plan, line)
  decision = Decision.from_name(entry.what) else fail BadLine.bad_decision
  Ruling { slot: entry.slot, decision }
}

// The decisions are saved whole, so a last line with no ending is one that an editor left that way.
pub fn with_last_line_ended(log: [u8]) -> List<u8> {
  if log.is_empty() or log.ends_with("\n") { log } else { concat([log, "\n"]) }
}

// Returns the log with one more line.
pub fn with_ruling(log: [u8], plan: Plan, ruling: Ruling, now: Moment) -> List<u8> {
  claim result.starts_with(log)
  claim result.ends_with(" {plan.cars[ruling.slot].id} {ruling.decision.name}\n")

  var longer = with_last_line_ended(log)
  longer.extend("{time.format(now)} {plan.cars[ruling.slot].id} {ruling.decision.name}\n")
  longer
}

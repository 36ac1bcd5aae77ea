// What the monitor knows. There are no ports here, so the caller passes in each file's contents.
import ./floor { Floor, Refusal }
import ./logs { BadLine, Follower }
import ./order { Misplaced }
import ./plan { Plan }
import ./plant { Plant }

// A line of a log that was ignored.
pub data BadEntry { file: Text, line: logs.Line, reason: Text }

pub type App {
  pub readonly plan: Plan,
  pub readonly plant: Plant,
  pub readonly floor: Floor,
  pub readonly misplaced: List<Misplaced> = [],
  pub readonly bad_entries: List<BadEntry> = [],
  pub readonly last_scan: Moment? = none,
  scans: Follower = Follower.new(),
}

pub fn App.new(take plan: Plan, plant: Plant) -> App {
  floor = Floor.new(plan.cars.size, plant.lanes)
  App { plan, plant, floor }
}

pub fn App.read_scans(edit self, contents: [u8]) {
  lines = @scans.new_lines(contents)
  for line in lines {
    @apply_scan(line.text) catch e {
      reason = match e {
        BadLine(problem) => problem.message
        Refusal(refusal) => refusal.message
      }

      @bad_entries.push(BadEntry { file: "scans.log", line, reason })
    }
  }

  if not lines.is_empty() { @misplaced = order.misplaced(@floor.painted) }
}

fn App.apply_scan(edit self, line: Str) {
  scan = logs.parse_scan(@plan, line)
  @floor.scan(scan.slot, scan.checkpoint, scan.time)
  @last_scan = scan.time
}

pub fn App.were_scans_rewritten(self) -> Bool { @scans.was_rewritten() }

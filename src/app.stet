// What the monitor knows. There are no ports here, so the caller passes in each file's contents.
import ./advice { Advice }
import ./floor { Floor, Refusal }
import ./gaps { Gap }
import ./logs { BadLine, Follower }
import ./notices
import ./order { Misplaced }
import ./plan { Plan, Slot, slot_number }
import ./plant { Plant }

// A line of a log that was ignored.
pub data BadEntry { file: Text, line: logs.Line, reason: Text }

// A row of the watch list. It has no gap if the slot has been skipped.
pub data Watched { slot: Slot, gap: Gap? = none }

pub type App {
  pub readonly plan: Plan,
  pub readonly plant: Plant,
  pub readonly floor: Floor,
  pub readonly misplaced: List<Misplaced> = [],
  pub readonly bad_entries: List<BadEntry> = [],
  pub readonly last_scan: Moment? = none,
  scans: Follower = Follower.new(),
  decisions: Follower = Follower.new(),

  // These are as of the last `refresh`.
  pub readonly now: Moment = Moment.epoch(),
  pub readonly watch_list: List<Watched> = [],
  pub readonly advice: Advice = :lanes_empty,
  pub readonly notice_entries: List<notices.Entry> = [],
}

pub fn App.new(take plan: Plan, plant: Plant) -> App {
  floor = Floor.new(plan.cars.size, plant.lanes)
  App { plan, plant, floor }
}

pub fn App.read_scans(edit self, contents: [u8]) {
  lines = @scans.new_lines(contents)
  for line in lines {
    @apply_scan(line.text) catch e {
      reason = match e {
        BadLine(problem) => problem.message
        Refusal(refusal) => refusal.message
      }

      @bad_entries.push(BadEntry { file: "scans.log", line, reason })
    }
  }

  if not lines.is_empty() { @misplaced = order.misplaced(@floor.painted) }
}

fn App.apply_scan(edit self, line: Str) {
  scan = logs.parse_scan(@plan, line)
  @floor.scan(scan.slot, scan.checkpoint, scan.time)
  @last_scan = scan.time
}

pub fn App.read_decisions(edit self, contents: [u8]) {
  for line in @decisions.new_lines(contents) {
    ruling = logs.parse_ruling(@plan, line.text) catch e {
      @bad_entries.push(BadEntry { file: "decisions.log", line, reason: e.message })
      continue
    }

    @floor.decide(ruling.slot, ruling.decision)
  }
}

// As in "12 (K1012)".
pub fn App.car_name(self, slot: Slot) -> Text { "{slot_number(slot)} ({@plan.cars[slot].id})" }

pub fn App.was_log_rewritten(self) -> Bool { @scans.was_rewritten() or @decisions.was_rewritten() }

// Works out what depends on the time. Call it after reading the logs, too.
pub fn App.refresh(edit self, now: Moment) {
  claim every slot in 0..@floor.cars.size {
    if @floor.is_skipped(slot) { @watch_list.has(Watched { slot }) }
  }

  @now = now
  open_gaps = gaps.find(@floor, @plant, now)
  @watch_list = watch_list(@floor, open_gaps)
  @advice = advice.recommend(@floor, gaps.lost(open_gaps))
  @notice_entries = notices.entries(@floor)
}

spec fn lists_each_once(rows: [Watched]) -> Bool {
  every j in 0..rows.size {
    every i in 0..j { rows[i].slot != rows[j].slot }
  }
}

// What needs a planner comes first, so that old skips don't push it off the screen.
fn watch_list(floor: Floor, open_gaps: [Gap]) -> List<Watched> {
  proved require gaps.are_in_order(open_gaps)
  proved require every gap in open_gaps { gap.slot < floor.cars.size and floor.is_open(gap.slot) }

  claim every slot in 0..floor.cars.size {
    if floor.is_skipped(slot) { result.has(Watched { slot }) }
  }

  claim every gap in open_gaps { result.has(Watched { slot: gap.slot, gap }) }

  // It lists nothing else.
  claim every row in result {
    if row.gap is some(gap) {
      gap.slot == row.slot and open_gaps.has(gap)
    } else {
      row.slot < floor.cars.size and floor.is_skipped(row.slot)
    }
  }

  claim lists_each_once(result)

  skipped = floor.skipped().map(slot => Watched { slot })
  skipped.filter(row => not floor.cars[row.slot].is_acknowledged)
    + open_gaps.map(gap => Watched { slot: gap.slot, gap })
    + skipped.filter(row => floor.cars[row.slot].is_acknowledged)
}

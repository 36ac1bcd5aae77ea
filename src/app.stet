// What the monitor knows. There are no ports here, so the caller passes in each file's contents.
import ./entry { KeptLanes }
import ./floor { Floor, Refusal, keeps_skipped }
import ./follower { Follower, Line }
import ./forecast { Forecast }
import ./logs { BadLine, LogFile, Scan }
import ./order { Misplaced }
import ./plan { Plan, Slot, slot_number }
import ./plant { Plant }

pub data IgnoredLine { log: LogFile, line: Line, reason: Text }

pub data CountedScan { line_number: Int, scan: Scan }

pub type App {
  pub readonly plan: Plan,
  pub readonly plant: Plant,
  pub readonly floor: Floor,
  pub readonly misplaced: List<Misplaced> = [],
  pub readonly ignored_lines: List<IgnoredLine> = [],
  pub readonly counted_scans: List<CountedScan> = [],
  pub readonly scans: Follower = Follower.new(),
  pub readonly decisions: Follower = Follower.new(),
  pub readonly now: Moment,
  pub readonly kept_lanes: KeptLanes = Map(),
  pub readonly forecast: Forecast,
}
  // What the screen reads is never older than the floor that it draws.
  claim @forecast == Forecast.new(@floor, @plant, @now, @kept_lanes)
  claim @misplaced == order.misplaced(@floor.painted)
  claim every row in @forecast.watch_list {
    row.slot < @floor.cars.size and @floor.is_owed(row.slot)
  }

  claim @floor.cars.size == @plan.cars.size and @floor.lanes.size == @plant.lanes

  // Whatever the logs hold, even if they're rewritten, no skipped car is forgotten.
  claim every method { keeps_skipped(old @floor, @floor) }

pub fn App.new(take plan: Plan, plant: Plant) -> App {
  floor = Floor.new(plan.cars.size, plant.lanes)
  now = Moment.epoch()
  App { plan, plant, now, forecast: Forecast.new(floor, plant, now), floor }
}

pub fn App.read_scans(edit self, contents: [u8]) {
  // A scan can end a kept lane, but can't start or change one.
  claim every body, lane in @kept_lanes { (old @kept_lanes).get(body) == lane }

  news = @scans.read(contents)
  if news.lines.is_empty() { return }

  trips = last_trips(@kept_lanes, @counted_scans)
  if news.starts_over {
    replay_scans(edit @floor, edit @counted_scans, edit @ignored_lines, @plan, news.lines)
  } else {
    apply_scans(edit @floor, edit @counted_scans, edit @ignored_lines, @plan, news.lines)
  }

  end_kept_lanes(edit @kept_lanes, trips, @counted_scans)
  @misplaced = order.misplaced(@floor.painted)
  @forecast = Forecast.new(@floor, @plant, @now, @kept_lanes)
}

// Forgets what the scans have done so far, and applies `lines` in their place.
fn replay_scans(
  edit floor: Floor,
  edit counted: List<CountedScan>,
  edit ignored: List<IgnoredLine>,
  plan: Plan,
  lines: [Line],
) {
  claim keeps_skipped(old floor, floor) and floor.lanes.size == old floor.lanes.size

  line_was_at = floor.line_at
  floor = floor.without_scans()
  counted.clear()
  ignored.retain(each => each.log != :scans)
  apply_scans(edit floor, edit counted, edit ignored, plan, lines)

  // This check is what guards the skipped cars, which would leave the list if the line moved back.
  // It can't, since a Follower hands back every line that it has read, but that's only tested.
  if floor.line_at < line_was_at { panic("starting over repeats every build") }
}

// Adds each line to either `counted` or `ignored`.
fn apply_scans(
  edit floor: Floor,
  edit counted: List<CountedScan>,
  edit ignored: List<IgnoredLine>,
  plan: Plan,
  lines: [Line],
) {
  claim floor.line_at >= old floor.line_at and floor.lanes.size == old floor.lanes.size
  claim has_same_decisions(old floor, floor)

  for line in lines {
    scan = apply_scan(edit floor, plan, line) catch e {
      reason = match e {
        BadLine(problem) => problem.message
        Refusal(refusal) => refusal.message
      }

      ignored.push(IgnoredLine { log: :scans, line, reason })
      continue
    }

    counted.push(CountedScan { line_number: line.number, scan })
  }
}

spec fn has_same_decisions(before: Floor, after: Floor) -> Bool {
  after.cars.size == before.cars.size and every slot, car in before.cars {
    after.cars[slot].is_acknowledged == car.is_acknowledged
      and after.cars[slot].is_canceled == car.is_canceled
  }
}

fn apply_scan(edit floor: Floor, plan: Plan, line: Line) -> Scan {
  scan = logs.parse_scan(plan, line.text)

  // A copy never counts, though the floor would take it for a new scan if its car has had another
  // with the same time. The floor is only asked so that its own reason, if it has one, is listed.
  if line.is_resent {
    floor.check_scan(scan.slot, scan.checkpoint, scan.time)
    fail BadLine.resent
  }

  floor.scan(scan.slot, scan.checkpoint, scan.time)
  scan
}

// A trip is known by the scan that began it and not by its line, since a rewritten log is replayed
// with its lines moved. `alike` tells apart the trips whose scans have the same time.
data Trip { scan: Scan, alike: Size }

fn last_trip(scans: [CountedScan], body: Slot) -> Trip? {
  last = try scans.last_where(counted => counted.scan.slot == body)
  Trip { scan: last.scan, alike: scans.count(counted => counted.scan == last.scan) }
}

fn last_trips(kept_lanes: KeptLanes, scans: [CountedScan]) -> List<(Slot, Trip?)> {
  kept_lanes.map((body, _) => (body, last_trip(scans, body)))
}

// A lane is only kept while its body is still on the trip that it was on before these scans.
fn end_kept_lanes(edit kept_lanes: KeptLanes, trips_before: [(Slot, Trip?)], scans: [CountedScan]) {
  kept_lanes.retain((body, _) => trips_before.has((body, last_trip(scans, body))))
}

pub fn App.read_decisions(edit self, contents: [u8]) {
  claim @kept_lanes == old @kept_lanes

  news = @decisions.read(logs.with_last_line_ended(contents))
  if news.lines.is_empty() { return }
  if news.starts_over { @ignored_lines.retain(each => each.log != :decisions) }

  for line in news.lines {
    ruling = logs.parse_ruling(@plan, line.text) catch e {
      @ignored_lines.push(IgnoredLine { log: :decisions, line, reason: e.message })
      continue
    }

    @floor.decide(ruling.slot, ruling.decision)
  }

  @forecast = Forecast.new(@floor, @plant, @now, @kept_lanes)
}

// As in "12 (K1012)".
pub fn App.car_name(self, slot: Slot) -> Text { "{slot_number(slot)} ({@plan.cars[slot].id})" }

pub fn App.is_listed(self, slot: Slot) -> Bool { @forecast.watch_list.any(row => row.slot == slot) }

pub fn App.has_missing_lines(self) -> Bool {
  @scans.has_missing_lines() or @decisions.has_missing_lines()
}

// The first scan that counted and is dated more than a minute from now.
pub fn App.future_scan(self) -> CountedScan? {
  @counted_scans.first_where(counted => counted.scan.time > @now + 1m)
}

// Call this once the advice is on the screen. The operator never saw the forecasts in between.
pub fn App.keep_named_lane(edit self) {
  claim identical(self, App { ..old self, kept_lanes: @kept_lanes, forecast: @forecast })
  claim every slot: Slot {
    if (old @forecast).entry is :enter(lane, body, _) and body == slot {
      @kept_lanes.get(slot) == lane
    } else {
      @kept_lanes.get(slot) == (old @kept_lanes).get(slot)
    }
  }

  // What the operator has just read stands.
  claim if (old @forecast).entry is :enter(lane, body, _) {
    @forecast.entry is :enter(kept, next, _) and kept == lane and next == body
  }

  :enter(lane, body, _) = @forecast.entry else return
  if @kept_lanes.get(body) == lane { return }

  @kept_lanes[body] = lane
  @forecast = Forecast.new(@floor, @plant, @now, @kept_lanes)
}

// Moves the clock on.
pub fn App.refresh(edit self, now: Moment) {
  claim @now == now and @floor == old @floor and @kept_lanes == old @kept_lanes

  @now = now
  @forecast = Forecast.new(@floor, @plant, now, @kept_lanes)
}
